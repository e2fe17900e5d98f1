// What travels on the ring, and the rule that takes it off again.

pub const word_size = 8

// These follow from the widths of a head's fields.
pub const max_nodes = 256
pub const max_frame_words = 256

pub type RingSize = Int where 1 <= it <= max_nodes

// A frame's size includes its head.
pub type FrameSize = Int where 2 <= it <= max_frame_words

// A link carries one word in each tick. A frame is a head and then its data, with no gaps.
//
// When a node dies, its bypass switch sends a purge, which goes around once and never waits in a
// buffer. So any frame that a death cuts short is followed by a purge, a gap or another head.
pub type Word = idle | head(Head) | data(u64) | purge(Route)

// A head fits in 64 bits, like any other word. A message takes one or more frames, and `serial`
// counts all the frames of a stream, so that a receiver can tell when it has missed one.
pub data Head {
  serial: u32,
  route: Route,
  data_words: u8,
  is_first: Bool,
  is_last: Bool,
  kind: Kind = :update,
}

// The kinds of message. An update is of its sender's own region, and a copy is of a dead or joining
// node's. A joining node sends a roll call and then a request, as rejoin.stet describes.
pub type Kind = update | region_copy | roll_call | request

// Each sender has two streams of frames, so that its own updates never wait for a copy to finish.
pub fn stream_of(sender: u8, kind: Kind) -> Size { 2 * Int(sender) + Int(kind is not :update) }

// Where something set out from, and how many links from there it was last passed on.
pub data Route { origin: u8, reached: u8 = 0 }

// Returns the route to pass on from `node`, or none if it has been all the way around. A sender
// removes its own frames by this rule. If the sender is dead, the next live node does.
pub fn Route.onward(self, node: u8, ring_size: RingSize) -> Route? {
  require @origin < ring_size, node < ring_size

  claim (result is none) == (links_between(@origin, node, ring_size) <= @reached)
  claim if node == @origin { result is none }
  claim if result is some(next) {
    next.origin == @origin and @reached < next.reached < ring_size
  }

  distance = links_between(@origin, node, ring_size)
  if distance > @reached { Route { origin: @origin, reached: distance } } else { none }
}

// How many links a word crosses to get from one node to another.
pub fn links_between(from: u8, to: u8, ring_size: RingSize) -> u8 {
  require from < ring_size, to < ring_size

  claim result < ring_size and (Int(from) + result) % ring_size == to

  if to >= from { to - from } else { u8(ring_size - from + to) }
}
