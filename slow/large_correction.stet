// Replaces an update that has all of the largest region, which a restarted reader asked for. It
// needs 21 GiB of memory, so the gate doesn't run it:
// `stet build slow/large_correction.stet -o tmp/large_correction && tmp/large_correction`.
import mirrorring { Options, Ring }

const largest = 0xffff_ffff

fn main() {
  var ring = Ring.new([largest, 0], Options { link_delay: 64, frame_words: 256, buffer_words: 256 })
  ring.write(0, largest - 1, [1])
  ring.publish(0)
  ring.settle()
  ring.kill(1)
  ring.restart(1)
  bound = ring.recovery_bound()
  ring.run(1_000_000)
  ring.write(0, 1 << 31, [2])
  ring.correct(0)
  ring.run(bound - 1_000_000)
  if ring.memory(1) != ring.memory(0) { panic("the reader's copy differs") }

  // An ordinary publish would have added only four words to one supply of the region.
  extra = ring.traffic(0).words - ((largest + 16).ceil_div(8) * 256).ceil_div(255)
  if not (990_000 < extra < 1_000_000) { panic("{extra} words went besides the region") }
  Console.print("the correction arrived, after {extra} words of the update that it replaced")
}
