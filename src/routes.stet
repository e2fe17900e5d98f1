// Counts heads and purges by their routes, for the claims in node.stet about what a node passes on.
import ./wire { RingSize, Route, Word }

pub spec fn route_of(word: Word) -> Route? {
  match word {
    :head(head) => head.route
    :purge(route) => route
    :idle | :data(_) => none
  }
}

// How many of these words are heads or purges with this route.
pub spec fn count_on(words: [Word], route: Route) -> Int {
  words.count(word => route_of(word) == route)
}

// The route with which `node` may pass a word on, if it's a head or a purge.
pub spec fn onward_route(word: Word, node: u8, ring_size: RingSize) -> Route? {
  route = route_of(word) else return none
  if route.origin < ring_size and node < ring_size { route.onward(node, ring_size) } else { none }
}

// How many more words have this route once `node` has applied `Route.onward` to them all.
pub spec fn gain(words: [Word], route: Route, node: u8, ring_size: RingSize) -> Int {
  words.count(word => onward_route(word, node, ring_size) == route) - count_on(words, route)
}

pub proof fn gain_of_one(words: [Word], at: Int, node: u8, ring_size: RingSize) {
  require 0 <= at < words.size

  claim every route: Route {
    gain(words[..at + 1], route, node, ring_size)
      == gain(words[..at], route, node, ring_size)
        + Int(onward_route(words[at], node, ring_size) == route)
        - Int(route_of(words[at]) == route)
  }
}

pub proof fn gain_of_unrouted(words: [Word], from: Int, to: Int, node: u8, ring_size: RingSize) {
  require 0 <= from <= to <= words.size
  require every at in from..to { route_of(words[at]) is none }
  decreases to

  claim every route: Route {
    gain(words[..to], route, node, ring_size) == gain(words[..from], route, node, ring_size)
  }

  if from < to { gain_of_unrouted(words, from, to - 1, node, ring_size) }
}

pub proof fn same_routes(a: [Word], b: [Word]) {
  require a.size == b.size, every at in 0..a.size { route_of(a[at]) == route_of(b[at]) }

  claim every route: Route { count_on(a, route) == count_on(b, route) }
}
