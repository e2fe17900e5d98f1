// Has an heir send all of the largest region, as one update. It needs 17 GiB of memory, so the gate
// doesn't run it: `stet build slow/whole_region.stet -o tmp/whole_region && tmp/whole_region`.
import mirrorring { Options, Ring }

const largest = 0xffff_ffff
const offsets = [0, 1 << 31, largest - 1]

fn main() {
  options = Options { link_delay: 64, frame_words: 256, buffer_words: 256 }
  var ring = Ring.new([largest, 0, 0, 0], options)
  for at, offset in offsets { ring.write(0, offset, [u8(at + 1)]) }
  ring.publish(0)
  while ring.version(1, 0) == 0 { ring.run(1) }

  // The frame's end is lost in node 2, so node 3 can only get the region from node 1.
  ring.run(options.link_delay - 1)
  ring.kill(2)
  ring.kill(0)
  ring.run(10_000)
  if ring.version(3, 0) != 0 { panic("the frame wasn't lost") }

  ring.run(ring.recovery_bound() - 10_000)
  if ring.memory(3) != ring.memory(1) { panic("the survivors disagree") }
  for at, offset in offsets {
    if ring.memory(3)[offset] != at + 1 { panic("the byte at offset {offset} didn't arrive") }
  }

  Console.print("{ring.traffic(1).words} words arrived")
}
