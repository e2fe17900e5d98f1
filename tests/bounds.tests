// The values of the bounds. crowded.tests and model.tests hold the ring to them.
import mirrorring { Options, Ring }
import ./helpers { kill_and_restart }

test "the delay bound counts every frame of a whole region, and every buffer on the way" {
  options = Options { link_delay: 3, frame_words: 5, buffer_words: 11 }
  ring = Ring.new([0, 16, 17, 1 << 20], options)

  // A frame may take a lap of 4 * (3 + 11 + 5) ticks and 10 more, and there may be two updates.
  (owner, frames) = each((0, 1), (1, 1), (2, 2), (3, 32_769))
  expect ring.delay_bound(owner) == 2 * frames * 86
}

test "a node's delay bound and correction limit are the same while it's dead or joining" {
  var ring = Ring.new([1_048_576, 64, 0])
  expect ring.delay_bound(0) == 2_446_920 and ring.correction_limit(0) == 1_223_320
  ring.kill(0)
  expect ring.delay_bound(0) == 2_446_920 and ring.correction_limit(0) == 1_223_320
  ring.restart(0)
  expect ring.delay_bound(0) == 2_446_920 and ring.correction_limit(0) == 1_223_320
}

test "the recovery bound is two laps of the links, and twice each dead region" {
  var ring = Ring.new([1024, 0, 4096, 200], Options { link_delay: 10 })
  expect ring.recovery_bound() == 80

  // A frame may take a lap of 4 * (10 + 16 + 16) ticks and 32 more.
  // The regions take 9, 1, 35 and 2 frames.
  ring.kill(0)
  expect ring.recovery_bound() == 80 + 2 * 9 * 200
  ring.settle()
  ring.kill(2)
  expect ring.recovery_bound() == 80 + 2 * (9 + 35) * 200
}

test "an heir's own region doesn't count in the recovery bound" {
  var ring = Ring.new([0, 4096, 0, 1024], Options { link_delay: 10 })
  ring.kill(0)
  expect ring.recovery_bound() == 80 + 2 * 1 * 200
  ring.kill(3)
  expect ring.recovery_bound() == 80 + 2 * (1 + 9) * 200
}

test "with no node left to be an heir, the recovery bound counts each region once" {
  var ring = Ring.new([1024, 0, 4096, 200], Options { link_delay: 10 })
  for node in 0..4 { ring.kill(node) }
  expect ring.recovery_bound() == 80 + (9 + 1 + 35 + 2) * 200
}

test "while a node joins, the recovery bound covers its asking, and the heirs or the owners" {
  var ring = Ring.new([4096, 4096, 4096, 1024], Options { link_delay: 10 })

  // A lap of the links is 40 ticks, and a frame may take 200. The regions take 35 or 9 frames.
  asking = 3 * 40 + 3 * 200
  kill_and_restart(edit ring, 3)
  expect ring.recovery_bound() == asking + (4 * 35 + 9) * 200
  ring.kill(1)
  ring.kill(2)
  expect ring.recovery_bound() == asking + (4 * 35 + 35 + 35 + 9) * 200

  // With eight nodes, a lap is 80 ticks, and a frame may take 368.
  ring = Ring.new([4096; 8], Options { link_delay: 10 })
  for node in 2..8 { ring.kill(node) }
  ring.restart(2)
  expect ring.recovery_bound() == 3 * 80 + 3 * 368 + 2 * 6 * 35 * 368
  ring.restart(3)
  expect ring.recovery_bound() == 3 * 80 + 3 * 368 + (2 * 6 + 1) * 35 * 368
}
