// Corrections, which replace an update that's still going out.
import mirrorring { Options, Ring, Traffic }
import ./helpers { fill_and_publish, fill_draft, kill_and_restart }

// Node 0 filled its region with 1s this many ticks ago. That update takes 9 frames and 139 words.
fn sending_ones(ticks: Int) -> Ring {
  var ring = Ring.new([1024, 0, 0])
  fill_and_publish(edit ring, 0, 1)
  ring.run(ticks)
  ring
}

// Runs until the ring is quiet, and lists the versions of node 0's region that the reader gets.
fn Ring.watch(edit self, reader: Int) -> List<Int> {
  var versions: List<Int> = [@version(reader, 0)]
  while not @is_quiet {
    @run(1)
    versions.push_unique(@version(reader, 0))
  }

  versions
}

fn Ring.all_read(self, bytes: [u8], version: Int) -> Bool {
  [0, 1, 2].all(reader => @memory(reader) == bytes and @version(reader, 0) == version)
}

test "the right road doesn't wait for the wrong one, which no display shows" {
  var ring = Ring.new([1 << 20, 64, 0])
  fill_and_publish(edit ring, 0, 1)
  ring.run(1000)
  fill_draft(edit ring, 0, 2)
  expect ring.correct(0) == 2
  for _ in 0..140_000 {
    ring.run(1)
    expect ring.version(1, 0) != 1 and ring.version(2, 0) != 1
  }

  expect ring.all_read(List.filled(1 << 20, u8(2)) + List.filled(64, u8(0)), 2)
}

test "a correction finishes the frame that's going out, and sends no more of that update" {
  var corrected = sending_ones(40)
  fill_draft(edit corrected, 0, 2)
  var published = copy corrected
  expect corrected.correct(0) == 2 and published.publish(0) == 2
  corrected.settle()
  published.settle()
  expect corrected.all_read([2; 1024], 2)
  expect corrected.traffic(0) == Traffic { frames: 12, words: 187 }
  expect published.traffic(0) == Traffic { frames: 18, words: 278 }
}

test "a correction carries the replaced update's changes, and those published since" {
  var ring = sending_ones(40)
  ring.write(0, 1, [8])
  expect ring.publish(0) == 2
  ring.write(0, 0, [9])
  expect ring.correct(0) == 3
  expect ring.watch(each(1, 2)) == [0, 3]
  expect ring.all_read(concat([[9, 8], [1; 1022]]), 3)
  expect ring.traffic(0) == Traffic { frames: 12, words: 187 }
}

test "an update can be replaced until its last frame starts" {
  (ticks, frames, words) = each((128, 17, 267), (129, 18, 278))
  var ring = sending_ones(ticks)
  fill_draft(edit ring, 0, 2)
  ring.correct(0)
  expect ring.watch(each(1, 2)).has(1) == (ticks == 129) and ring.all_read([2; 1024], 2)
  expect ring.traffic(0) == Traffic { frames, words }
}

test "a correction that changes no byte lets the update carry on" {
  var ring = sending_ones(40)
  ring.write(0, 0, [1])
  expect ring.correct(0) == 1
  ring.run(146 - 40)
  expect ring.version(2, 0) == 0
  ring.run(1)
  expect ring.version(2, 0) == 1
  ring.settle()
  expect ring.traffic(0) == Traffic { frames: 9, words: 139 }
}

test "both updates are lost if their node dies, and a correction is refused as a publish is" {
  var ring = sending_ones(40)
  fill_draft(edit ring, 0, 2)
  ring.correct(0)
  ring.run(40)
  ring.kill(0)
  ring.settle()
  for reader in 1..3 {
    expect ring.memory(reader) == [0; 1024] and ring.version(reader, 0) == 0
  }

  expect ring.correct(0) fails :dead(0)
  expect ring.correct(3) fails :no_such_node(3)
  expect ring.correct(-1) fails :no_such_node(-1)

  ring.restart(0)
  expect ring.correct(0) fails :still_joining(0)
  ring.settle()
  expect ring.all_read([0; 1024], 0)
}

test "an heir's correction doesn't replace the dead node's region" {
  var ring = Ring.new([1024, 8, 0, 0])
  fill_and_publish(edit ring, 0, 7)
  ring.settle()
  ring.kill(0)
  ring.run(60)
  expect 0 < ring.traffic(1).frames < 9
  ring.write(1, 1024, [3])
  version = if each(true, false) { ring.correct(1) } else { ring.publish(1) }
  expect version == 1
  ring.settle()
  for reader in 1..4 {
    expect ring.memory(reader) == concat([[7; 1024], [3], [0; 7]])
  }

  expect ring.traffic(1) == Traffic { frames: 10, words: 143 }
}

test "with no update to replace, a correction is an ordinary publish" {
  // The last frame is going out, is on its way around, or has come back.
  var corrected = sending_ones(each(130, 139, 150, 1000))
  corrected.write(0, 5, [2])
  var published = copy corrected
  expect corrected.correct(0) == published.publish(0)
  while not published.is_quiet {
    corrected.run(1)
    published.run(1)
    expect corrected.memory(2) == published.memory(2)
  }

  expect corrected.is_quiet and corrected.traffic(0) == Traffic { frames: 10, words: 143 }
}

test "a correction that changes no byte doesn't turn an earlier publish into one" {
  var ring = sending_ones(40)
  fill_and_publish(edit ring, 0, 2)
  expect ring.correct(0) == 2 and ring.watch(2) == [0, 1, 2]
}

test "a correction can be corrected, but a publish waits for one that has started" {
  var ring = sending_ones(40)
  for byte in 2..=3 {
    fill_draft(edit ring, 0, u8(byte))
    ring.correct(0)
    ring.run(40)
  }

  ring.write(0, 0, [4])
  ring.publish(0)
  expect ring.watch(2) == [0, 3, 4] and ring.traffic(0).frames == 3 + 2 + 9 + 1
}

test "an update of one frame is replaced while it waits for a passing frame" {
  var ring = Ring.new([1024, 0, 1024])
  fill_and_publish(edit ring, 2, 5)
  ring.run(6)
  ring.write(0, 0, [1])
  ring.publish(0)
  ring.run(2)
  expect ring.traffic(0).frames == 0

  (size, frames) = each((1, 1), (1023, 9))
  ring.write(0, 1, List.filled(size, u8(2)))
  ring.correct(0)
  expect ring.watch(1) == [0, 2] and ring.traffic(0).frames == frames
  expect ring.memory(1)[..2] == [1, 2]
}

test "an update that's being sent again after a death is replaced, though a reader has it" {
  var ring = Ring.new([1024, 0, 0, 0])
  fill_and_publish(edit ring, 0, 1)
  while ring.version(1, 0) == 0 { ring.run(1) }
  ring.kill(2)
  ring.run(each(9, 40))
  ring.write(0, 0, [2])
  ring.correct(0)
  expect ring.watch(3) == [0, 2]
  for reader in [1, 3] { expect ring.memory(reader) == concat([[2], [1; 1023]]) }
}

test "an heir's correction replaces its own update, whichever kind of frame it's in" {
  var ring = Ring.new([1024, 1024, 0])
  fill_and_publish(edit ring, 0, 7)
  ring.settle()
  ring.kill(0)
  fill_and_publish(edit ring, 1, 1)
  ring.run(each(60..100))
  fill_draft(edit ring, 1, 2)
  ring.correct(1)
  while not ring.is_quiet {
    ring.run(1)
    expect ring.version(2, 1) != 1
  }

  expect ring.memory(2) == concat([[7; 1024], [2; 1024]]) and ring.traffic(1).frames < 9 + 9 + 5
}

test "a correction that replaces the region that a joining node asked for still brings it all" {
  var ring = sending_ones(1000)
  ring.kill(2)
  ring.restart(2)
  while ring.traffic(0).frames < 9 + 3 { ring.run(1) }
  ring.write(0, 0, [2])
  ring.correct(0)
  expect ring.watch(1) == [1, 2] and ring.all_read(concat([[2], [1; 1023]]), 2)
  expect ring.traffic(0).frames == 9 + 3 + 9
}

test "a node that never stops correcting still reaches its readers within its delay bound" {
  var ring = sending_ones(0)
  pace = each(1, 40, 128)
  bound = ring.delay_bound(0)

  // Version v is published at tick pace * (v - 1).
  while ring.now < 4 * bound {
    ring.run(1)
    expect ring.now < pace * ring.version(2, 0) + bound
    if ring.now % pace == 0 {
      ring.write(0, 0, u32(ring.now).le_bytes())
      ring.correct(0)
    }
  }
}

test "nor does it keep a restarted node from coming back" {
  var ring = sending_ones(0)
  ring.kill(2)
  ring.restart(2)
  deadline = ring.recovery_bound()
  while ring.is_joining(2) {
    expect ring.now < deadline
    ring.run(40)
    ring.write(0, 0, u32(ring.now).le_bytes())
    ring.correct(0)
  }
}

// Has node 0 change a byte and correct after every tick, up to this one.
fn Ring.correct_until(edit self, tick: Int) {
  while @now < tick {
    @run(1)
    @write(0, 0, [@memory(0)[0] +% 1])
    @correct(0)
  }
}

test "corrections replace for as long as a frame and then the whole region could be on time" {
  // The bound is 18 frames of 140 ticks, so that's until tick 1,120, when a frame begins.
  var ring = sending_ones(0)
  expect ring.delay_bound(0) == 18 * 140 and ring.correction_limit(0) == 1120
  (last, versions) = each((1120, 1), (1121, 2))
  ring.correct_until(last)
  expect ring.watch(2)[1..] == [1121, 1122][..versions]
}

test "the time for replacing begins again with a fresh update, and after a death" {
  var ring = sending_ones(0)
  ring.correct_until(1100)
  if each(true, false) {
    ring.kill(1)
  } else {
    ring.settle()
    fill_and_publish(edit ring, 0, 2)
  }

  before = ring.version(2, 0)
  ring.correct_until(ring.now + 1100)
  expect ring.watch(2) == [before, ring.version(0, 0)]
}

test "deaths that keep restarting the wait let corrections hold back every update" {
  var ring = Ring.new([1024, 0, 0])
  has_deaths = each(true, false)
  for step in 0..250 {
    if has_deaths and step > 0 and step % 25 == 0 { kill_and_restart(edit ring, 2) }
    fill_draft(edit ring, 0, u8(step + 1))
    ring.correct(0)
    ring.run(40)
    if ring.now >= 2520 { expect (ring.version(1, 0) == 0) == has_deaths }
  }

  ring.settle()
  expect ring.all_read([250; 1024], 250)
}

// Node 1 keeps these long links full, so node 0 gets one frame in each lap, as its bound supposes.
fn saturated_ring() -> Ring {
  var ring = Ring.new([8, 30_000, 0], Options { link_delay: 100, frame_words: 2, buffer_words: 2 })
  fill_and_publish(edit ring, 1, 1)
  ring.run(600)
  ring
}

test "on a saturated ring, no update is late for coming before or after a correction" {
  bound = saturated_ring().delay_bound(0)
  var slowest = 0
  for correct_at in 1..2000 by 37 {
    for (earlier, later) in [(0, 5), (5, 5), (0, 320)] {
      var ring = saturated_ring(), published_at = List<Int>(), tick = 0
      while tick <= correct_at + later or ring.version(2, 0) < published_at.size {
        if [0, earlier, correct_at, correct_at + later].has(tick) {
          fill_draft(edit ring, 0, u8(1 + published_at.size))
          if tick == correct_at { ring.correct(0) } else { ring.publish(0) }
          published_at.push(tick)
        }

        if published_at.get(ring.version(2, 0)) is some(since) {
          slowest = max(slowest, tick + 1 - since)
        }

        ring.run(1)
        tick += 1
      }
    }
  }

  // The bound is so nearly reached that one more lap would break it.
  expect bound - 300 < slowest <= bound
}

test "a correction's frames are full, however short the replaced update's next would have been" {
  // The first update has 16 words of data, and the second has 30.
  var ring = Ring.new([224, 0, 0])
  ring.write(0, 0, [1; 112])
  ring.publish(0)
  ring.run(5)
  fill_draft(edit ring, 0, 2)
  ring.correct(0)
  ring.settle()
  expect ring.all_read([2; 224], 2) and ring.traffic(0) == Traffic { frames: 3, words: 48 }
}

test "an update that hasn't started is replaced, even in a region with no time to start over" {
  var ring = Ring.new([8, 0, 1024])
  expect ring.correction_limit(0) == 0
  fill_and_publish(edit ring, 2, 5)
  ring.run(6)
  for byte in 1..=10 {
    fill_draft(edit ring, 0, u8(byte))
    ring.correct(0)
    ring.run(1)
  }

  expect ring.watch(1) == [0, 10]
}

test "what's published before a correction's first frame starts goes with it" {
  var ring = Ring.new([1024, 1024, 0])
  fill_and_publish(edit ring, 0, 7)
  ring.settle()
  ring.kill(0)
  ring.run(20)
  fill_and_publish(edit ring, 1, 1)

  // The heir corrects in a frame of its own, and publishes in the dead region's next.
  frames = ring.traffic(1).frames
  while ring.traffic(1).frames == frames { ring.run(1) }
  fill_draft(edit ring, 1, 2)
  ring.correct(1)
  ring.run(20)
  fill_and_publish(edit ring, 1, 3)
  ring.settle()
  expect ring.version(2, 1) == 3 and ring.traffic(1).frames == 9 + 1 + 9
}

test "on a small region and a busy ring, a correction replaces up to its limit" {
  var ring = Ring.new([128, 65_536, 65_536, 65_536])
  limit = ring.correction_limit(0)
  expect ring.delay_bound(0) == 704 and limit == 176
  expect ring.correction_limit(4) fails :no_such_node(4)
  expect ring.correction_limit(-1) fails :no_such_node(-1)
  for node in 1..4 { fill_and_publish(edit ring, node, 1) }

  for (ticks, byte) in [(100, 1), (1, 2)] {
    ring.run(ticks)
    fill_and_publish(edit ring, 0, u8(byte))
  }

  waited = each(176, 177)
  ring.run(waited)
  fill_draft(edit ring, 0, 3)
  expect ring.correct(0) == 3
  reader = each(1..4)
  expect ring.watch(reader).has(2) == (waited > limit)
  expect ring.memory(reader)[..128] == [3; 128] and ring.version(reader, 0) == 3
}

test "a node that has just joined along with another can replace its update" {
  size = each(1024, 65_536)
  var ring = Ring.new([1 << 20, size, 0])
  for node in 0..2 { fill_and_publish(edit ring, node, 1) }

  ring.settle()
  for node in 1..3 { ring.kill(node) }
  ring.settle()
  for node in 1..3 { ring.restart(node) }
  while not ring.is_alive(1) { ring.run(1) }
  fill_draft(edit ring, 1, 2)
  expect ring.correct(1) == 2
  ring.run(40)
  fill_draft(edit ring, 1, 3)
  expect ring.correct(1) == 3
  while not ring.is_quiet {
    expect [0, 2].all(reader => ring.is_joining(reader) or ring.version(reader, 1) != 2)
    ring.run(1)
  }

  for reader in 0..3 {
    expect ring.memory(reader)[1 << 20..] == List.filled(size, u8(3))
    expect ring.version(reader, 1) == 3
  }
}

test "a change that goes in a supply for a joining node has all of the limit, from its own publish" {
  var ring = sending_ones(1000)
  ring.kill(2)
  ring.restart(2)
  while ring.traffic(0).frames < 9 + 7 { ring.run(1) }
  ring.correct_until(ring.now + 1 + ring.correction_limit(0))
  expect ring.watch(1) == [1, ring.version(0, 0)]
}

test "a death leaves the changes that were in a supply to go by themselves, corrected or not" {
  var ring = Ring.new([65_536, 0, 0])
  ring.write(0, 0, [1; 2000])
  ring.publish(0)
  ring.kill(2)
  ring.restart(2)
  ring.run(100)

  // This waits for the first update, and then goes in the supply.
  ring.write(0, 3000, [2])
  version = ring.publish(0) + each(0, 1)
  ring.run(1000)
  if version == 3 {
    ring.write(0, 5000, [3])
    ring.correct(0)
    ring.run(100)
  }

  expected = copy ring.memory(0)
  fill_and_publish(edit ring, 0, 4)
  expect ring.version(1, 0) == 1
  ring.kill(2)
  ring.run(50)
  expect ring.version(1, 0) == version and ring.memory(1) == expected
}
