// What the tests of a whole ring share. A node's draft is its region with its unpublished writes,
// so only the helpers that say so publish.
import mirrorring { Ring }

// Writes at the start of the node's region.
pub fn write_draft(edit ring: Ring, node: Int, bytes: [u8]) {
  ring.write(node, ring.region(node).start, bytes)
}

// Writes this byte all over the node's region.
pub fn fill_draft(edit ring: Ring, node: Int, byte: u8) {
  write_draft(edit ring, node, List.filled(ring.region(node).size(), byte))
}

// Fills the first `size` bytes of the node's region with a byte that it doesn't yet begin with.
pub fn change_draft(edit ring: Ring, node: Int, size: Int) {
  first = ring.memory(node)[ring.region(node).start]
  write_draft(edit ring, node, List.filled(size, first % 255 + 1))
}

pub fn write_and_publish(edit ring: Ring, node: Int, bytes: [u8]) -> ignorable Int {
  write_draft(edit ring, node, bytes)
  ring.publish(node)
}

pub fn fill_and_publish(edit ring: Ring, node: Int, byte: u8) {
  fill_draft(edit ring, node, byte)
  ring.publish(node)
}

pub fn kill_and_restart(edit ring: Ring, node: Int) {
  ring.kill(node)
  ring.restart(node)
}

// The reader's version of each region.
pub fn versions_at(ring: Ring, reader: Int) -> List<Int> {
  List.filled_by(ring.node_count(), owner => ring.version(reader, owner))
}
