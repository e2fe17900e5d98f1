// One computer and its ring adapter. It knows of the others only by the words that reach it.
import ./changes { Changes, Span }
import ./frames { Inbox, Outbox }
import ./insertion { InsertionBuffer }
import ./mirror { Mirror }
import ./wire { FrameSize, RingSize, Route, Word, links_between }

// What a node has put on the ring itself. `words` includes the frames' heads.
pub data Traffic { frames: Int = 0, words: Int = 0 }

pub type Node {
  id: u8,
  ring_size: RingSize,
  pub readonly mirror: Mirror,

  // The node's own region with its unpublished writes, and where those are.
  draft: List<u8>,
  written: Changes,

  // What has been published since the outbox was last loaded.
  unsent: Changes,

  // How many nodes in a row are known to be dead just before this one, and how many of their
  // regions it has dealt with.
  dead_before: Size = 0,
  regions_inherited: Size = 0,

  inbox: Inbox,
  outbox: Outbox,
  buffer: InsertionBuffer,

  // Whether the frame that's arriving goes on to the next node.
  is_forwarding: Bool = false,
  pub readonly traffic: Traffic = Traffic {},
}

pub fn Node.new(id: u8, regions: [Span], frame_size: FrameSize, buffer_size: Size) -> Node {
  Node {
    id,
    ring_size: regions.size,
    mirror: Mirror.new(regions),
    draft: List.filled(regions[id].size(), u8(0)),
    written: Changes.new(regions[id].size()),
    unsent: Changes.new(regions[id].size()),
    inbox: Inbox.new(regions.size),
    outbox: Outbox.new(id, frame_size),
    buffer: InsertionBuffer.new(buffer_size),
  }
}

// `offset` is from the start of the node's region.
pub fn Node.write(edit self, offset: Size, bytes: [u8]) {
  @draft[offset..offset + bytes.size].copy_from(bytes)
  @written.mark(Span { start: offset, end: offset + bytes.size })
}

pub fn Node.publish(edit self) {
  @mirror.publish(@id, @draft, @written, edit @unsent)
  @written.clear()
}

// Whether the node would stay silent for as long as nothing reached it.
pub fn Node.is_idle(self) -> Bool {
  @outbox.is_empty()
    and @unsent.is_empty()
    and @buffer.size == 0
    and @regions_inherited == @dead_before
}

// Takes a word from the link before the node, and returns the word for the link after it.
pub fn Node.tick(edit self, arrived: Word) -> Word {
  @inbox.receive(arrived, (update, head) => {
    if head.route.origin == @id { @outbox.confirm(head.serial) } else { @mirror.apply(update) }
  })

  passing = @to_pass_on(arrived)
  if passing is :purge(_) {
    // The buffer is emptied too. It drains into the gaps that the node's own frames leave when they
    // return, and those frames may now be lost, so on a busy ring it might never drain.
    @buffer.purge()
    @outbox.restart()
    return passing
  }

  if @outbox.is_empty() { @load_outbox() }

  if @buffer.is_speaking() {
    @buffer.hold(passing)
    @traffic.words += 1
    @outbox.next_data()
  } else if @outbox.next_frame_size() is some(size) and @buffer.try_start(size, passing) {
    @buffer.hold(passing)
    @traffic.frames += 1
    @traffic.words += 1
    @outbox.next_head(size)
  } else {
    @buffer.pass(passing)
  }
}

// A frame that has been all the way around is replaced by a gap.
fn Node.to_pass_on(edit self, arrived: Word) -> Word {
  match arrived {
    :head(head) => {
      onward = head.route.onward(@id, @ring_size)
      @is_forwarding = onward is not none
      if onward is some(route) { :head(wire.Head { ..head, route }) } else { :idle }
    }
    :purge(route) => {
      @count_dead_before(route)
      @is_forwarding = false
      if route.onward(@id, @ring_size) is some(onward) { :purge(onward) } else { :idle }
    }
    :data(_) if @is_forwarding => arrived
    :data(_) | :idle => :idle
  }
}

// A purge shows which live node last passed it on, and the nodes since that one are dead. If none
// has yet, this node will find out when the purge comes back to it.
fn Node.count_dead_before(edit self, purge: Route) {
  if purge.reached == 0 { return }
  neighbor = u8((Int(purge.origin) + purge.reached) % @ring_size)
  @dead_before = (Int(links_between(neighbor, @id, @ring_size)) - 1).floor_mod(@ring_size)
}

// A dead node's last update may have reached only some of the others. The first live node after it
// got everything that any of them did, so that one sends its copy of the region around.
fn Node.load_outbox(edit self) {
  while @regions_inherited < @dead_before {
    @regions_inherited += 1
    owner = u8((@id - @regions_inherited).floor_mod(@ring_size))
    if @mirror.versions[owner] > 0 {
      @outbox.load((edit update) => @mirror.encode_region(owner, edit update))
      return
    }
  }

  if @unsent.is_empty() { return }
  @outbox.load((edit update) => @mirror.encode_changes(@id, edit @unsent, edit update))
}
