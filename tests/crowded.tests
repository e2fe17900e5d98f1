// Nodes that join a ring that's kept as full as the recovery bound supposes.
import mirrorring { Options, Ring }
import random
import ./helpers { change_draft }

const speakers = 6

// Runs until this tick, while the first nodes take turns to correct in every frame. On long links,
// that leaves each other node about one frame in a lap.
fn Ring.crowd_until(edit self, tick: Int) {
  turn = @delay_bound(0) * 2 / 5
  while @now < tick {
    speaker = @now / turn % speakers
    change_draft(edit self, speaker, 1000)
    @correct(speaker)
    @run(min(80, tick - @now))
  }
}

test "however many nodes join a full ring together, each is alive in time" (seed: u32) {
  var rng = random.new(seed)
  (size, link_delay) = (2800, 150)
  heir = speakers + [2, 2, 3][rng.below(3)]
  sizes = List.filled(heir, size) + [size - rng.below(size / 10)]

  // A roll call fits in one frame, or the heir would inherit its share of the ring.
  frame_words = sizes.size + 1
  var ring = Ring.new(sizes, Options { link_delay, frame_words, buffer_words: frame_words })
  lap = link_delay * sizes.size
  for node in speakers..=heir {
    change_draft(edit ring, node, sizes[node])
    ring.publish(node)
  }

  // They restart as the heir is copying for their deaths. So one may overhear a copy that the next
  // misses, and be alive long before it.
  ring.settle()
  for node in speakers..heir { ring.kill(node) }
  ring.run(7 * lap / 4)
  for node in speakers..heir {
    ring.run(rng.below(lap / 2))
    ring.restart(node)
  }

  deadline = ring.now + ring.recovery_bound()
  ring.crowd_until(ring.now + 5 * lap / 4 + rng.below(lap / 2))
  change_draft(edit ring, heir, sizes[heir] - 1)
  ring.publish(heir)
  ring.crowd_until(deadline)
  for node in speakers..heir { expect ring.is_alive(node) }
}

test "a node joins a full ring in time, though its heir has changes waiting and corrects" (
  seed: u32,
) {
  var rng = random.new(seed)
  (joiner, heir, size) = (speakers, speakers + 1, 1500)
  sizes = List.filled(speakers, size) + [1 + rng.below(size), size]
  var ring = Ring.new(sizes, Options { link_delay: 150, frame_words: 9, buffer_words: 9 })
  change_draft(edit ring, joiner, sizes[joiner])
  ring.publish(joiner)
  for _ in 0..2 {
    ring.crowd_until(ring.now + 3000)
    change_draft(edit ring, heir, size - 1)
    ring.publish(heir)
  }

  ring.kill(joiner)
  ring.restart(joiner)
  deadline = ring.now + ring.recovery_bound()
  correcting = [0.02, 0.1, 1.0][rng.below(3)]
  while ring.is_joining(joiner) {
    expect ring.now < deadline
    change_draft(edit ring, heir, size - 1)
    if rng.chance(correcting) { ring.correct(heir) }
    ring.crowd_until(min(ring.now + 1000, deadline))
  }
}
