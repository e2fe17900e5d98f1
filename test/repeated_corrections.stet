// Times many small corrections of a large update.
import mirrorring { Ring }

// Node 0 has published a 1 at every `stride`th address of its region.
fn sending_table(size: Int, stride: Int) -> Ring {
  var ring = Ring.new([size, 64, 0])
  ring.write(0, 0, List.filled_by(size, at => u8(Int(at % stride == 0))))
  ring.publish(0)
  ring
}

// Corrects a count at the start of the table, after every 60 ticks.
fn count_up(size: Int, stride: Int, last_count: u32, last_version: Int) {
  began = Clock.monotonic()
  var ring = sending_table(size, stride)
  expected = concat([last_count.le_bytes(), ring.memory(0)[4..]])
  for count in 1..=last_count {
    ring.run(60)
    ring.write(0, 0, u32(count).le_bytes())
    ring.correct(0)
  }

  ring.settle()
  for reader in 0..3 {
    if ring.memory(reader) != expected or ring.version(reader, 0) != last_version {
      panic("node {reader} doesn't have the last count")
    }
  }

  elapsed = Clock.monotonic() - began
  if elapsed >= 2s {
    panic("{last_count} corrections of {size} bytes took {elapsed}")
  }
}

fn main() {
  count_up(4 << 20, 1, 90_000, 90_001)
  count_up(1 << 20, 16, 20_000, 20_000)
}
