// A law about several calls, which is only here for its proof.
import ./src/wire { RingSize, Route }

// Follows a frame or a purge that meets these nodes in turn, and counts those that pass it on. They
// can be any nodes in any order, so it doesn't matter which have died, or when.
pub fn times_passed_on(origin: u8, nodes: [u8], ring_size: RingSize) -> Int {
  require origin < ring_size, nodes.all(node => node < ring_size)

  // No frame circles forever.
  claim result < ring_size

  var route = Route { origin }, count = 0
  for node in nodes {
    // Each pass takes the frame at least one link farther from its origin, which can't go on.
    invariant route.origin == origin and count <= route.reached < ring_size

    route = route.onward(node, ring_size) else break
    count += 1
  }

  count
}
