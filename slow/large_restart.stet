// Restarts a reader of the largest region, and then the owner of one that's half as large. It needs
// 18 GiB of memory, so the gate doesn't run it:
// `stet build slow/large_restart.stet -o tmp/large_restart && tmp/large_restart`.
import mirrorring { Options, Ring }

fn restart_with_region(size: Int, node: Int) {
  var ring = Ring.new([size, 0], Options { link_delay: 64, frame_words: 256, buffer_words: 256 })
  offsets = [0, size / 2, size - 1]
  for at, offset in offsets { ring.write(0, offset, [u8(at + 1)]) }
  ring.publish(0)
  ring.settle()
  ring.kill(node)
  ring.restart(node)
  ring.run(ring.recovery_bound())
  for at, offset in offsets {
    if ring.memory(node)[offset] != at + 1 { panic("the byte at offset {offset} didn't arrive") }
  }

  Console.print("node {node} came back, and {ring.traffic(1 - node).words} words were sent to it")
}

fn main() {
  restart_with_region(0xffff_ffff, 1)
  restart_with_region(1 << 31, 0)
}
