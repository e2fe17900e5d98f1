// Changes a few bytes of the largest region, which has another before it so that its addresses pass
// 2^32. Pages that nobody writes take no memory.
import mirrorring { Ring }

const largest = 0xffff_ffff
const offsets = [0, 1 << 16, 1 << 24, (1 << 31) - 1, 1 << 31, largest - 1]

fn main() {
  var ring = Ring.new([100, largest])
  for at, offset in offsets { ring.write(1, 100 + offset, [u8(at + 1)]) }
  ring.publish(1)
  ring.settle()
  for at, offset in offsets {
    if ring.memory(0)[100 + offset] != at + 1 { panic("the byte at offset {offset} didn't arrive") }
  }
}
