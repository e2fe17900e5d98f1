// Times many small corrections of a large update.
import mirrorring { Ring }
import random

// Node 0 has published a 1 at every `stride`th address of its region.
fn sending_table(size: Int, stride: Int) -> Ring {
  var ring = Ring.new([size, 64, 0])
  ring.write(0, 0, List.filled_by(size, at => u8(Int(at % stride == 0))))
  ring.publish(0)
  ring
}

// Corrects a count at the start of the table, after every 60 ticks.
fn count_up(size: Int, stride: Int, last_count: u32, last_version: Int) {
  began = Clock.monotonic()
  var ring = sending_table(size, stride)
  expected = concat([last_count.le_bytes(), ring.memory(0)[4..]])
  for count in 1..=last_count {
    ring.run(60)
    ring.write(0, 0, u32(count).le_bytes())
    ring.correct(0)
  }

  ring.settle()
  for reader in 0..3 {
    if ring.memory(reader) != expected or ring.version(reader, 0) != last_version {
      panic("node {reader} doesn't have the last count")
    }
  }

  elapsed = Clock.monotonic() - began
  if elapsed >= 2s {
    panic("{last_count} corrections of {size} bytes took {elapsed}")
  }
}

type Update = one_range | many_ranges | supply

// Where each change goes. The last two keep adding ranges to the update, and merging those it has.
type Place = at_start | next_to_last | anywhere

// Times calls that each change a byte. Each is a correction with this chance, or else a publish.
fn time_calls(update: Update, place: Place, correcting: F64) -> Duration {
  size = 4 << 20
  var ring = sending_table(size, if update is :one_range { 1 } else { 24 }), rng = random.new(1)
  if update is :supply {
    ring.settle()
    ring.kill(2)
    ring.restart(2)
    ring.run(100)
  }

  began = Clock.monotonic()
  for call in 0..30_000 {
    ring.run(20)
    address = match place {
      :at_start => 0
      :next_to_last => 8 * call
      :anywhere => rng.below(size)
    }

    ring.write(0, address, [ring.memory(0)[address] +% 1])
    if rng.chance(correcting) { ring.correct(0) } else { ring.publish(0) }
  }

  ring.settle()
  if ring.memory(2) != ring.memory(0) { panic("the reader's copy differs") }
  Clock.monotonic() - began
}

// Corrections change the same bytes as publishes, and here they move at most a few times the words.
fn compare_with_publishes(update: Update, place: Place) {
  publishing = time_calls(update, place, 0.0)
  for correcting in [0.5, 1.0] {
    elapsed = time_calls(update, place, correcting)
    if elapsed > publishing * 10 + 500ms {
      panic("{update}, {place}: corrections took {elapsed}, and publishes {publishing}")
    }
  }
}

fn main() {
  for update in Update.all {
    for place in Place.all { compare_with_publishes(update, place) }
  }

  count_up(4 << 20, 1, 90_000, 90_001)
  count_up(1 << 20, 16, 20_000, 20_000)
}
