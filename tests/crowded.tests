// Holds updates, heirs and joining nodes to their bounds, on rings that are kept full.
import mirrorring { Options, Ring, is_copying, lap_of_links }
import random
import ./helpers { change_draft, fill_and_publish, write_and_publish }

test "the delay bound is within a few times of what a saturated ring takes" {
  var ring = Ring.new([1024; 8])
  for node in 0..8 {
    ring.write(node, node * 1024, [1; 1024])
    ring.publish(node)
  }

  // Each update has to wait for the one before it.
  ring.run(1)
  for node in 0..8 {
    ring.write(node, node * 1024, [2; 1024])
    ring.publish(node)
  }

  expect ring.delay_bound(0) == 5760
  ring.run(5760 / 3)
  expect ring.version(7, 0) == 1
  ring.run(5760 / 3)
  expect ring.is_quiet and ring.memory(7) == [2; 8192]
}

// Has each live node change its whole region, if it isn't still waiting to send its last change.
fn Ring.saturate(edit self) {
  for node in 0..@node_count() {
    if not @is_alive(node) { continue }
    version = @version(node, node)
    reader = (node + 1) % @node_count()
    if not @is_alive(reader) or @version(reader, node) >= version - 1 {
      fill_and_publish(edit self, node, u8(1 + version % 255))
    }
  }
}

// The nodes before `heir` die, and the rest saturate the ring. Returns the ticks from the deaths
// until the heir has had all the dead regions back.
fn Ring.ticks_to_recover(edit self, heir: Int) -> Int {
  for node in 0..heir { fill_and_publish(edit self, node, 1) }
  @settle()
  died_at = @now
  for node in 0..heir { @kill(node) }
  while @now < died_at + 2 * lap_of_links(self) or is_copying(self, heir) {
    if (@now - died_at) % 1000 < 2 { @saturate() }
    @run(1)
  }

  @now - died_at
}

test "the recovery bound covers sending a large dead region on a saturated ring" {
  var ring = Ring.new([65_536; 4])
  ticks = ring.ticks_to_recover(1)
  expect ticks <= ring.recovery_bound()

  // The ring really was saturated, and the bound is within a few times of what it took.
  expect ring.recovery_bound() < 4 * ticks
}

test "the recovery bound covers every dead region that one node has to send" {
  dead = each(1..=4)
  sizes = List.filled(dead, 2048) + List.filled(11, 32_768)
  var ring = Ring.new(sizes, Options { link_delay: 1, frame_words: 2, buffer_words: 2 })
  ticks = ring.ticks_to_recover(dead)
  expect ticks <= ring.recovery_bound()

  // Each region takes 258 frames, and the heir sent one of its own for each. The more nodes are
  // dead, the more of the ring it gets, and the looser the bound is.
  expect ring.traffic(dead).frames >= 2 * 258 * dead
  expect ring.recovery_bound() < [3, 5, 5, 7][dead - 1] * ticks
}

const speakers = 6

// Runs until this tick, while the first nodes take turns to correct in every frame. On long links,
// that leaves each other node about one frame in a lap.
fn Ring.crowd_until(edit self, tick: Int) {
  turn = @delay_bound(0) * 2 / 5
  while @now < tick {
    speaker = @now / turn % speakers
    change_draft(edit self, speaker, 1000)
    @correct(speaker)
    @run(min(80, tick - @now))
  }
}

test "however many nodes join a full ring together, each is alive in time" (seed: u32) {
  var rng = random.new(seed)
  (size, link_delay) = (2800, 150)
  heir = speakers + [2, 2, 3][rng.below(3)]
  sizes = List.filled(heir, size) + [size - rng.below(size / 10)]

  // A roll call fits in one frame, or the heir would inherit its share of the ring.
  frame_words = sizes.size + 1
  var ring = Ring.new(sizes, Options { link_delay, frame_words, buffer_words: frame_words })
  lap = link_delay * sizes.size
  for node in speakers..=heir {
    change_draft(edit ring, node, sizes[node])
    ring.publish(node)
  }

  // They restart as the heir is copying for their deaths. So one may overhear a copy that the next
  // misses, and be alive long before it.
  ring.settle()
  for node in speakers..heir { ring.kill(node) }
  ring.run(7 * lap / 4)
  for node in speakers..heir {
    ring.run(rng.below(lap / 2))
    ring.restart(node)
  }

  deadline = ring.now + ring.recovery_bound()
  ring.crowd_until(ring.now + 5 * lap / 4 + rng.below(lap / 2))
  change_draft(edit ring, heir, sizes[heir] - 1)
  ring.publish(heir)
  ring.crowd_until(deadline)
  for node in speakers..heir { expect ring.is_alive(node) }
}

test "a node joins a full ring in time, though its heir has changes waiting and corrects" (
  seed: u32,
) {
  var rng = random.new(seed)
  (joiner, heir, size) = (speakers, speakers + 1, 1500)
  sizes = List.filled(speakers, size) + [1 + rng.below(size), size]
  var ring = Ring.new(sizes, Options { link_delay: 150, frame_words: 9, buffer_words: 9 })
  change_draft(edit ring, joiner, sizes[joiner])
  ring.publish(joiner)
  for _ in 0..2 {
    ring.crowd_until(ring.now + 3000)
    change_draft(edit ring, heir, size - 1)
    ring.publish(heir)
  }

  ring.kill(joiner)
  ring.restart(joiner)
  deadline = ring.now + ring.recovery_bound()
  correcting = [0.02, 0.1, 1.0][rng.below(3)]
  while ring.is_joining(joiner) {
    expect ring.now < deadline
    change_draft(edit ring, heir, size - 1)
    if rng.chance(correcting) { ring.correct(heir) }
    ring.crowd_until(min(ring.now + 1000, deadline))
  }
}

test "two nodes that join together are alive in time, while the others keep the ring full" {
  var ring = Ring.new(List.filled(7, 4784) + [4600], Options { link_delay: 500 })
  for node in 5..8 {
    write_and_publish(edit ring, node, List.filled(ring.region(node).size(), u8(1)))
  }

  ring.settle()
  ring.kill(5)
  ring.kill(6)
  ring.run(8000)
  ring.restart(5)
  ring.run(1000)
  ring.restart(6)

  // They're held to the part of the recovery bound that this ring should need. That's three laps of
  // the links, three frames to ask, and the 40 frames of each of their regions, which take turns
  // with the heir's own. The rest is for corrections by the heir or the joining nodes, which make
  // none here.
  (lap, frame) = (8 * 500, 8 * (500 + 16 + 16) + 32)
  bound = 3 * lap + 3 * frame + 2 * (40 + 40) * frame
  expect bound == 710_944 and ring.recovery_bound() >= bound

  for tick in 0..bound by 100 {
    speaker = tick / 160_000 % 5
    ring.write(speaker, ring.region(speaker).start, [u8(1 + tick / 100 % 2); 4784])
    ring.correct(speaker)
    if tick == 7000 { write_and_publish(edit ring, 7, [2; 4599]) }
    ring.run(min(100, bound - tick))
  }

  expect ring.is_alive(5) and ring.is_alive(6)
}
