// Laws about several calls, which are only here for their proofs.
import ./src/changes { Changes }
import ./src/mirror { Mirror, marks_differences }
import ./src/wire { RingSize, Route, links_between }

// Follows a frame or a purge that meets these nodes in turn, and counts those that pass it on. They
// can be any nodes in any order, so it doesn't matter which have died, or when. `Node.run` claims
// that a node passes on only what this same rule allows.
pub fn times_passed_on(origin: u8, nodes: [u8], ring_size: RingSize) -> Int {
  require origin < ring_size, nodes.all(node => node < ring_size)

  // No frame circles forever.
  claim result < ring_size

  // Nor is one removed early: each node that it meets on its first lap passes it on.
  spec is_first_lap = every at, node in nodes {
    links_between(origin, node, ring_size)
      > if at == 0 { 0 } else { links_between(origin, nodes[at - 1], ring_size) }
  }

  claim if is_first_lap { result == nodes.size }

  var route = Route { origin }, count = 0
  for at, node in nodes {
    // Each pass takes the frame at least one link farther from its origin, which can't go on.
    invariant route.origin == origin and count <= route.reached < ring_size
    invariant count == at
      and route.reached == if at == 0 { 0 } else { links_between(origin, nodes[at - 1], ring_size) }

    route = route.onward(node, ring_size) else break
    count += 1
  }

  count
}

// Sends the owner's changes to a reader that had the region as it was before them.
pub fn send_changes(sender: Mirror, owner: u8, edit unsent: Changes, edit reader: Mirror) {
  require owner < sender.regions.size, reader.regions == sender.regions
  require reader.versions[owner] < sender.versions[owner]
  proved require marks_differences(unsent, reader.region(owner), sender.region(owner))

  claim reader.region(owner) == sender.region(owner)
    and reader.versions[owner] == sender.versions[owner]

  var update = List<u8>()
  sender.encode_changes(owner, edit unsent, edit update)
  reader.apply(update)
}

// Sends a dead node's region to a reader that has any older version of it.
pub fn send_region(sender: Mirror, owner: u8, edit reader: Mirror) {
  require owner < sender.regions.size, reader.regions == sender.regions
  require reader.versions[owner] < sender.versions[owner]

  claim reader.region(owner) == sender.region(owner)
    and reader.versions[owner] == sender.versions[owner]

  var update = List<u8>()
  sender.encode_region(owner, edit update)
  reader.apply(update)
}
