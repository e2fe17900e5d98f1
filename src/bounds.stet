// How long things can take on a ring, whatever its nodes send.
//
// The bounds aren't proved, so this file has all of their reasoning. Each builds on the one before:
// a frame, a transfer of a whole region, an update's delay, and a recovery. They rely on these
// rules in other files, and have to be thought through again if one changes.
//
// - A passing word waits for at most one of a node's own frames (insertion.stet).
// - An heir's copies and its own updates take turns, frame by frame (transmit.stet).
// - An heir finishes a copy even if its owner comes alive meanwhile (copying.stet).
// - A node has one update on the ring at a time, and the next has all that waited (publisher.stet).
// - No update is longer than one that has the whole region (mirror.stet).
// - A restarted node waits for a lap without a purge, and then asks just once (rejoin.stet).
import ./mirror { max_update_words }
import ./wire { FrameSize, max_nodes }

// With this limit, the bounds fit in an Int however many nodes have died.
const max_transfer_ticks = 1 << 54

type TransferTicks = Int where 0 <= it <= max_transfer_ticks

// Asking takes at most 258 frames, and each takes under 2^42 ticks.
type AskingTicks = Int where 0 <= it <= 258 << 42

// There are at most 256 links, and each takes under 2^32 ticks.
type LapTicks = Int where 0 <= it <= 256 << 32

// A transfer of this node's region could take more than `max_transfer_ticks`.
pub data TooSlow { node: Int }

pub type NodeState = alive | joining | dead

pub type Bounds {
  // The ticks that a word takes to cross all the links, if it never waits in a buffer.
  lap_of_links: LapTicks,

  // The most that each frame adds to the time to send a message and get it back.
  frame: TransferTicks,

  // For each region, the most that it takes to send all of it and get it back.
  pub readonly transfers: List<TransferTicks>,

  // The most from when a joining node begins to ask until the others can begin to answer.
  asking: AskingTicks,
}
  claim @transfers.size <= max_nodes

pub fn Bounds.new(
  region_sizes: [Int],
  link_delay: Size,
  frame_words: FrameSize,
  buffer_words: Size,
) -> Bounds fails TooSlow {
  require region_sizes.size <= max_nodes

  node_count = region_sizes.size

  // At each node a word waits for at most the words ahead of it, and one of that node's frames.
  slowest_lap = node_count * (link_delay + buffer_words + frame_words)

  // A node's buffer never holds more words than the node has on the ring, so it's empty a lap after
  // the node last spoke. The node then lets one passing frame finish, and sends its own.
  frame = slowest_lap + 2 * frame_words

  var transfers = List<TransferTicks>()
  for node, size in region_sizes {
    transfers.push(transfer_bound(size, frame_words, frame) else fail TooSlow { node })
  }

  // A roll call has a word for each node. One more frame is the request, and another lets an heir
  // end the frame that it's in, if it has to begin that copy again.
  asking = (frames_for(node_count, frame_words) + 2) * frame
  Bounds { lap_of_links: node_count * link_delay, frame, transfers, asking }
}

// One word of each frame is its head.
fn frames_for(words: Size, frame_words: FrameSize) -> Size { words.ceil_div(frame_words - 1) }

fn transfer_bound(region_size: Size, frame_words: FrameSize, frame_ticks: Int) -> TransferTicks? {
  frames = frames_for(max_update_words(region_size), frame_words)
  TransferTicks.of(try frames.checked_mul(frame_ticks))
}

// An update takes at most one transfer, and may first have to wait for the one before it.
pub fn Bounds.delay(self, owner: Size) -> Int { 2 * @transfers[owner] }

// A change that has waited for this long can be sent again from the start, and still be within its
// `delay`. There's time for the frame that's going out, and then for the whole region, since more
// may be published meanwhile. So `delay` holds however many corrections there are.
pub fn Bounds.correction_limit(self, owner: Size) -> Int {
  @delay(owner) - @frame - @transfers[owner]
}

// A recovery counts from the latest death or restart, which left the nodes in these states.
//
// 1. Within two laps of the links, a death's purge has shown each heir who its wards are.
// 2. A joining node waits for one more lap, and then asks. The heirs begin their copies again.
// 3. The heirs copy their wards' regions, while the live owners supply any joining node with
//    theirs.
pub fn Bounds.recovery(self, state_of: fn(Size) -> NodeState) -> Int {
  backlog = @backlog(state_of)
  purging = 2 * @lap_of_links

  // With no live node there's no heir, and nothing to recover, so any answer is long enough. This
  // one counts each region once, since twice all 256 might not fit in an Int.
  if not backlog.has_live_node { return purging + backlog.wards }

  if backlog.joiners == 0 { return purging + backlog.copying() }
  purging + @lap_of_links + @asking + max(backlog.copying(), backlog.supplying())
}

// What a recovery has to send, and who is there for it.
type Backlog {
  // The ticks for one transfer of each dead or joining node's region.
  wards: Int = 0,

  // The ticks for the longest transfer of a live or joining node's region.
  longest: TransferTicks = 0,
  joiners: Int = 0,
  has_live_node: Bool = false,
}

fn Bounds.backlog(self, state_of: fn(Size) -> NodeState) -> Backlog {
  var backlog = Backlog {}
  for node, ticks in @transfers {
    invariant 0 <= backlog.wards <= (node - Int(backlog.has_live_node)) * max_transfer_ticks

    state = state_of(node)
    if state is :alive { backlog.has_live_node = true } else { backlog.wards += ticks }
    if state is :joining { backlog.joiners += 1 }
    if state is not :dead { backlog.longest = max(backlog.longest, ticks) }
  }

  backlog
}

// The most ticks until every node has the regions of those that were dead or joining.
fn Backlog.copying(self) -> Int {
  // One heir may have all the wards, and each frame may have to wait for one of the heir's own.
  by_heirs = 2 * @wards
  if @joiners <= 1 { return by_heirs }

  // One joining node may come alive before its heir has begun to copy its region for another. It
  // then supplies the region itself, and the two transfers that the heir no longer needs cover its
  // `delay`. But if that supply has no change in it, a correction can replace it up to a transfer
  // after it began, and the correction's `delay` only counts from then. Owners supply side by side,
  // so that wasted transfer is added just once.
  by_heirs + @longest
}

// The most ticks until the joining nodes have the live nodes' regions.
fn Backlog.supplying(self) -> Int {
  // An owner first sends the changes that were waiting at the latest death, and then its whole
  // region. With corrections, each of those may take its `delay`, which is two transfers.
  own_updates = 2 * (2 * @longest)

  // If it's an heir, the frames of its wards' regions come in between.
  own_updates + @wards
}
