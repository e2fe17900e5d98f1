// A byte array that's mirrored on several computers by a simulated register-insertion ring.
//
// Each node owns a region of the array. It writes there and publishes, and as the ring runs, every
// other node's copy gets the whole update at once. Time is counted in ticks, and a link carries one
// word of 8 bytes in each.

pub module

part src/clock

import ./src/bounds { Bounds, NodeState }
import ./src/changes
import ./src/mirror { are_laid_out, lay_out, max_region_size }
import ./src/node as station { Node }
import ./src/wire { FrameSize, Route, Word, max_frame_words, max_nodes }

// A range of addresses, from `start` up to but not including `end`.
pub type Span = changes.Span
pub type Traffic = station.Traffic

pub data Options {
  // The ticks that a word takes to get from one node to the next.
  link_delay: Int = 4,

  // The most words in a frame, including the one that's its head.
  frame_words: Int = 16,

  // The size of each node's insertion buffer, which has to hold at least one frame.
  buffer_words: Int = 16,
}

pub type SetupError =
  | bad_node_count(Int)
  | bad_region_size(Int)
  | bad_link_delay(Int)
  | bad_frame_words(Int)
  | bad_buffer_words(Int)
  | delay_too_long(Int)

SetupError is Shown {
  fn text(self) -> Text {
    match self {
      :bad_node_count(count) => "a ring has 1 to {max_nodes} nodes, not {count}"
      :bad_region_size(size) => "a region has 0 to {max_region_size} bytes, not {size}"
      :bad_link_delay(ticks) => "link_delay has to be 1 to {max_setting}, not {ticks}"
      :bad_frame_words(words) => "frame_words has to be 2 to {max_frame_words}, not {words}"
      :bad_buffer_words(words) => "buffer_words has to be frame_words to {max_setting}, not {words}"
      :delay_too_long(node) => "node {node}'s region could take over 2^54 ticks to send"
    }
  }
}

// A link or a buffer of this many words would fill 64 GiB.
const max_setting = 0xffff_ffff

pub type Refusal =
  | no_such_node(Int)
  | dead(Int)
  | outside_region(Int)
  | still_joining(Int)
  | alive(Int)
  | no_live_node

Refusal is Shown {
  fn text(self) -> Text {
    match self {
      :no_such_node(node) => "the ring has no node {node}"
      :dead(node) => "node {node} is dead"
      :outside_region(node) => "node {node} can only write inside its own region"
      :still_joining(node) => "node {node} is still joining"
      :alive(node) => "node {node} is alive"
      :no_live_node => "no node is alive to learn from"
    }
  }
}

pub type Ring {
  options: Options,
  regions: List<Span>,
  bounds: Bounds,

  // A node is none while it's dead.
  nodes: List<Node?>,

  // The words on all the links. A word stays in its slot, and the nodes move past it: see `slot`.
  links: List<Word>,

  // Where `are_links_empty` last found a word.
  busy_slot: Size = 0,

  // The ticks that have passed.
  pub readonly now: Int = 0,

  // Whether everything that was published has been delivered, no frame is left on the ring, and no
  // node is joining.
  pub readonly is_quiet: Bool = true,
}
  claim @regions.size == @bounds.transfers.size == @nodes.size and @nodes.size <= max_nodes

  // The nodes agree on who owns which addresses.
  claim are_laid_out(@regions, @regions.last()?.end else 0)
  claim every id, node in @nodes {
    if node is some(live) { live.id == id and live.mirror.regions == @regions }
  }

  // The ring skips time while it's quiet, so it's never called quiet with work left to do.
  claim if @is_quiet {
    @links.all(word => word is :idle) and every node in @nodes {
      if node is some(live) { live.has_nothing_left() }
    }
  }

// No node has died or been restarted, and all that a live one has done is to get newer versions of
// the others' regions.
spec fn Ring.has_only_delivered(self, earlier: Ring) -> Bool {
  @nodes.size == earlier.nodes.size and every id, node in earlier.nodes {
    if node is some(was) {
      @nodes[id] is some(now) and now.has_only_received(was)
    } else {
      @nodes[id] is none
    }
  }
}

// Every node but this one is just as it was.
spec fn Ring.has_only_changed(self, node: Int, earlier: Ring) -> Bool {
  @nodes.size == earlier.nodes.size
    and every id, was in earlier.nodes { id == node or identical(@nodes[id], was) }
}

// Only the node's own copy of its own region has changed, and it has the whole draft. That's this
// version, which is one more than before if any byte changed.
spec fn Ring.has_published(self, node: Int, version: Int, earlier: Ring) -> Bool fails Refusal {
  writer = earlier.nodes[node] else return false
  Span { start, end } = @regions[node]
  was = earlier.memory(node)
  @has_only_changed(node, earlier)
    and @memory(node) == was[..start] + writer.draft + was[end..]
    and version == @version(node, node)
    and version == earlier.version(node, node) + Int(@memory(node) != was)
    and every owner in 0..@nodes.size {
      owner == node or @version(node, owner) == earlier.version(node, owner)
    }
}

// Makes a node for each size, numbered from 0 in ring order. Their regions lie end to end, and
// start as zeros. A node that only reads can have a size of 0.
pub fn Ring.new(region_sizes: [Int], options: Options = Options {}) -> Ring fails SetupError {
  // Each node gets a region of the size that it asked for, and no two overlap.
  claim if succeeds {
    result.regions.size == region_sizes.size
      and are_laid_out(result.regions, result.regions.last()?.end else 0)
      and every node, size in region_sizes {
        result.is_alive(node) and result.regions[node].end == result.regions[node].start + size
      }
  }

  // With the default options, any number of nodes and size of region within the limits will do.
  claim if options == (Options {}) {
    succeeds == (1 <= region_sizes.size <= 256 and region_sizes.all(size => 0 <= size < 1 << 32))
  }

  Options { link_delay, frame_words, buffer_words } = options
  if not (1 <= region_sizes.size <= max_nodes) { fail :bad_node_count(region_sizes.size) }
  for size in region_sizes {
    if not (0 <= size <= max_region_size) { fail :bad_region_size(size) }
  }

  if not (1 <= link_delay <= max_setting) { fail :bad_link_delay(link_delay) }
  frame_size = FrameSize.of(frame_words) else fail :bad_frame_words(frame_words)
  if not (frame_size <= buffer_words <= max_setting) { fail :bad_buffer_words(buffer_words) }

  bounds = Bounds.new(region_sizes, link_delay, frame_size, buffer_words) catch too_slow {
    fail :delay_too_long(too_slow.node)
  }

  regions = lay_out(region_sizes)
  nodes =
    List.filled_by(regions.size, id => some(Node.new(u8(id), regions, frame_size, buffer_words)))
  links = List.filled(regions.size * link_delay, Word.idle)
  Ring { options, regions, bounds, nodes, links }
}

pub fn Ring.node_count(self) -> Size { @nodes.size }

// The addresses that a node owns.
pub fn Ring.region(self, node: Int) -> Span fails Refusal {
  claim succeeds == (0 <= node < @nodes.size)
  claim if succeeds { result == @regions[node] }

  @regions.get(node) else fail :no_such_node(node)
}

pub fn Ring.is_alive(self, node: Int) -> Bool {
  @nodes.get(node) is some(some(found)) and not found.is_joining()
}

// Whether the node has been restarted, and is still catching up.
pub fn Ring.is_joining(self, node: Int) -> Bool {
  @nodes.get(node) is some(some(found)) and found.is_joining()
}

fn Ring.has_live_node(self) -> Bool {
  claim result == any node in 0..@nodes.size { @is_alive(node) }

  @nodes.any(node => node is some(found) and not found.is_joining())
}

// Writes to the node's own region, at an address in the whole array. Nobody can read the bytes
// until they're published, not even this node.
pub fn Ring.write(edit self, node: Int, address: Int, bytes: [u8]) fails Refusal {
  claim succeeds
    == ((old self).is_alive(node)
      and @regions[node].start <= address
      and address + bytes.size <= @regions[node].end)

  // No node's memory changes.
  claim every id, before in old @nodes {
    if before is some(was) {
      @nodes[id] is some(reader) and reader.mirror.bytes == was.mirror.bytes
    }
  }

  // The bytes go to their own place in this node's draft, and nowhere else.
  claim @has_only_changed(node, old self)
  claim if succeeds {
    offset = address - @regions[node].start
    old @nodes[node] is some(was)
      and @nodes[node] is some(writer)
      and writer.draft == was.draft[..offset] + bytes + was.draft[offset + bytes.size..]
      and identical(writer.mirror, was.mirror)
  } else {
    identical(self, old self)
  }

  region = @region(node)
  edit owner = @live_node(node)
  if not (region.start <= address <= region.end - bytes.size) { fail :outside_region(node) }
  owner.write(address - region.start, bytes)
}

// Makes the node's writes into one update, which it sees at once and the others see as the ring
// runs. Returns the region's version, which counts the updates that have changed it.
pub fn Ring.publish(edit self, node: Int) -> ignorable Int fails Refusal {
  claim succeeds == (old self).is_alive(node)
  claim if fails { identical(self, old self) }
  claim if succeeds { @has_published(node, result, old self) }

  edit owner = @live_node(node)
  owner.publish()
  has_work = not owner.is_idle()
  version = owner.mirror.versions[node]
  if has_work { @is_quiet = false }
  version
}

// Like `publish`, except that it replaces the update that the node is sending, unless that one's
// last frame has started. The node finishes the frame that it's in and then sends the correction,
// with every change that's still to go, so readers skip the replaced version. A correction that
// changes no byte does nothing.
//
// The replaced changes are still due within `delay_bound`. Once the oldest has waited for longer
// than `correction_limit`, there may be no time to start over, and a correction is an ordinary
// publish.
pub fn Ring.correct(edit self, node: Int) -> ignorable Int fails Refusal {
  // It's refused, and changes what can be read, just as a publish does.
  claim succeeds == (old self).is_alive(node)
  claim if fails { identical(self, old self) }
  claim if succeeds { @has_published(node, result, old self) }

  // It cuts no frame short and leaves dead regions alone. With no change, it replaces nothing.
  claim @links == old @links
  claim if succeeds {
    old @nodes[node] is some(was)
      and @nodes[node] is some(sender)
      and sender.has_same_frames(was)
      and if result == was.mirror.versions[node] { sender.publisher.has_same_update(was.publisher) }
  }

  before = @version(node, node)
  version = @publish(node)
  if version > before { @live_node(node).replace_update(@correction_limit(node)) }
  version
}

// The whole array, as this node sees it now.
pub fn Ring.memory(self, node: Int) -> [u8] fails Refusal {
  claim succeeds == @is_alive(node)
  claim if succeeds {
    @nodes[node] is some(reader) and result == reader.mirror.bytes
  }

  @live_node(node).mirror.bytes
}

// Which version of the owner's region is in the reader's memory.
pub fn Ring.version(self, reader: Int, owner: Int) -> Int fails Refusal {
  claim succeeds == (@is_alive(reader) and 0 <= owner < @nodes.size)
  claim if succeeds {
    @nodes[reader] is some(node) and result == node.mirror.versions[owner]
  }

  @live_node(reader).mirror.versions.get(owner) else fail :no_such_node(owner)
}

pub fn Ring.traffic(self, node: Int) -> Traffic fails Refusal { @live_node(node).traffic }

// Stops a live or joining node, even in the middle of a frame, and bypasses it. What was in its
// buffer is lost, and the senders send it again. Its region stays as the latest update that a
// survivor got. If it was the last live node, those that are joining die with it.
pub fn Ring.kill(edit self, node: Int) fails Refusal {
  spec has_survivor = any other in 0..(old @nodes).size {
    other != node and (old self).is_alive(other)
  }

  claim succeeds == ((old self).is_alive(node) or (old self).is_joining(node))
  claim if fails { identical(self, old self) }
  claim not @is_alive(node) and not @is_joining(node)
  claim if has_survivor { @has_only_changed(node, old self) }
  claim if succeeds and not has_survivor { @is_quiet and @nodes.all(other => other is none) }

  if not @is_joining(node) { _ = @live_node(node) }
  @is_quiet = false
  @nodes[node] = none
  if @has_live_node() {
    // The word that arrives as the switch closes is lost too.
    @links[@slot(node, @now)] = :purge(Route { origin: u8(node) })
  } else {
    // Nothing is left to learn from, or to drive the links.
    for edit other in @nodes { other = none }
    @links.fill(:idle)
    @is_quiet = true
  }
}

// Starts a dead node again, remembering nothing. It's joining until the others have sent it every
// region, and its own then continues from the latest update that a survivor got.
//
// Each live node's updates wait while it sends its whole region, so keep fast-changing state in a
// small one.
pub fn Ring.restart(edit self, node: Int) fails Refusal {
  claim if not (0 <= node < @nodes.size) {
    fails :no_such_node(_)
  } else if (old self).is_alive(node) {
    fails :alive(_)
  } else if (old self).is_joining(node) {
    fails :still_joining(_)
  } else if not (old self).has_live_node() {
    fails :no_live_node
  } else {
    succeeds
  }

  claim if fails { identical(self, old self) }
  claim if succeeds { @is_joining(node) and not @is_alive(node) and not @is_quiet }

  // It disturbs no other node and no word on the ring, and is handed nothing.
  claim @has_only_changed(node, old self) and @links == old @links
  claim if succeeds {
    @nodes[node] is some(fresh)
      and fresh.traffic == (Traffic {})
      and fresh.mirror.versions.all(version => version == 0)
      and fresh.mirror.bytes.all(byte => byte == 0)
      and fresh.draft.all(byte => byte == 0)
  }

  if not (0 <= node < @nodes.size) { fail :no_such_node(node) }
  if @is_alive(node) { fail :alive(node) }
  if @is_joining(node) { fail :still_joining(node) }
  if not @has_live_node() { fail :no_live_node }

  Options { frame_words, buffer_words, .. } = @options
  @is_quiet = false
  @nodes[node] = Node.restarted(u8(node), @regions, frame_words, buffer_words, @links.size)
}

// The most ticks that an update of this node's can take to reach every live node, whatever the
// others send. After a death or a restart, count from the end of `recovery_bound` if that's later.
// Until then it takes at most twice this, from the publish or from two laps of the links after the
// latest death. For a reader that has come back, count from no earlier than when it became alive.
pub fn Ring.delay_bound(self, owner: Int) -> Int fails Refusal {
  claim never panics

  if not (0 <= owner < @nodes.size) { fail :no_such_node(owner) }
  @bounds.delay(owner)
}

// The most ticks that the oldest change in this node's update can have waited, if a correction is
// to make the node start over. A change waits from its publish, or from when the node learned of
// the latest death if that's later.
pub fn Ring.correction_limit(self, owner: Int) -> Int fails Refusal {
  claim never panics
  claim if 0 <= owner < @nodes.size { succeeds } else { fails :no_such_node(_) }

  if not (0 <= owner < @nodes.size) { fail :no_such_node(owner) }
  @bounds.correction_limit(owner)
}

// The most ticks from the latest death or restart until the live nodes agree on every dead node's
// region, and every joining node is alive. Ask for it just after that event.
pub fn Ring.recovery_bound(self) -> Int {
  claim never panics

  @bounds.recovery(node => @state_of(node))
}

fn Ring.state_of(self, node: Size) -> NodeState {
  found = @nodes[node] else return :dead
  if found.is_joining() { :joining } else { :alive }
}

// Lets time pass. Once the ring is quiet, the rest of the ticks cost nothing.
pub fn Ring.run(edit self, ticks: Int) {
  require 0 <= ticks <= Int.max_value() - @now

  claim @has_only_delivered(old self) and @now == old @now + ticks

  end = @now + ticks
  @run_while_busy(ticks)
  @now = end
}

// Runs until the ring is quiet. The clock may go past that moment, by less than two laps of the
// links.
pub fn Ring.settle(edit self) {
  claim @is_quiet and @has_only_delivered(old self)

  @run_while_busy(Int.max_value() - @now)
  if not @is_quiet {
    panic("the clock reached the largest Int before the ring went quiet")
  }
}

fn Ring.live_node(self, node: Int) -> edit Node fails Refusal {
  if not (0 <= node < @nodes.size) { fail :no_such_node(node) }
  if @is_joining(node) { fail :still_joining(node) }
  @nodes[node] else fail :dead(node)
}
