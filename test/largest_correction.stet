// Replaces an update whose ranges reach the end of the largest region. Pages that nobody writes
// take no memory.
import mirrorring { Options, Ring }

const largest = 0xffff_ffff
const offsets = [0, 1 << 16, 1 << 24, (1 << 31) - 1, 1 << 31, largest - 1]

fn main() {
  var ring = Ring.new([100, largest], Options { frame_words: 2 })
  for offset in offsets { ring.write(1, 100 + offset, [1]) }
  ring.publish(1)
  ring.run(5)
  ring.write(1, 100, [2])
  ring.correct(1)
  while ring.version(0, 1) == 0 { ring.run(1) }
  if ring.version(0, 1) != 2 { panic("the update wasn't replaced") }
  for offset in offsets {
    expected = if offset == 0 { 2 } else { 1 }
    if ring.memory(0)[100 + offset] != expected { panic("the byte at offset {offset} is wrong") }
  }
}
