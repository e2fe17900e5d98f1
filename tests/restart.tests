// Nodes that die and come back.
import mirrorring { Options, Ring, Traffic }
import random
import ./helpers { fill_and_publish, kill_and_restart, versions_at, write_and_publish }

test "a restarted node is joining until it has caught up with what it missed" {
  var ring = Ring.new([8, 4, 0])
  write_and_publish(edit ring, 0, [1, 2, 3, 4, 5, 6, 7, 8])
  write_and_publish(edit ring, 1, [9; 4])
  ring.settle()
  ring.kill(2)
  write_and_publish(edit ring, 0, [50])
  ring.settle()
  ring.restart(2)
  expect ring.is_joining(2) and not ring.is_alive(2) and not ring.is_quiet
  expect ring.memory(2) fails :still_joining(2)

  ring.settle()
  expect ring.is_alive(2) and not ring.is_joining(2)
  expect ring.memory(2) == [50, 2, 3, 4, 5, 6, 7, 8, 9, 9, 9, 9]
    and versions_at(ring, 2) == [2, 1, 0]
}

test "a joining node can't be used, but can be killed" {
  var ring = Ring.new([4, 4])
  kill_and_restart(edit ring, 1)
  ring.run(each(0, 20))
  expect ring.version(1, 0) fails :still_joining(1)
  expect ring.write(1, each(0, 4), [1]) fails :still_joining(1)
  expect ring.publish(1) fails :still_joining(1)
  expect ring.traffic(1) fails :still_joining(1)
  expect ring.version(0, 1) == 0 and not ring.is_joining(each(-1, 0, 2))

  ring.kill(1)
  ring.settle()
  expect not ring.is_joining(1)
  expect ring.memory(1) fails :dead(1)
}

test "a node's region continues from what the survivors received" {
  var ring = Ring.new([8, 4, 0])
  write_and_publish(edit ring, 1, [1; 4])
  ring.settle()
  write_and_publish(edit ring, 1, [2; 4])
  ring.write(1, 8, [3])
  kill_and_restart(edit ring, 1)
  ring.settle()
  for reader in 0..3 {
    expect ring.memory(reader)[8..] == [1; 4] and ring.version(reader, 1) == 1
  }

  expect ring.publish(1) == 1

  ring.write(1, 11, [7])
  expect ring.publish(1) == 2
  ring.settle()
  for reader in 0..3 { expect ring.memory(reader)[8..] == [1, 1, 1, 7] }
}

test "an update that one survivor has is kept, though its owner restarts as it dies" {
  var ring = Ring.new([8, 0, 0, 0])
  write_and_publish(edit ring, 0, [5; 8])
  ring.run(8)
  expect ring.version(1, 0) == 1 and ring.version(2, 0) == 0 and ring.version(3, 0) == 0
  kill_and_restart(edit ring, 0)
  ring.settle()
  for reader in 0..4 {
    expect ring.memory(reader) == [5; 8] and ring.version(reader, 0) == 1
  }
}

test "several nodes join together, and get a dead node's region too" {
  var ring = Ring.new([4; 4])
  for node in 0..4 { write_and_publish(edit ring, node, [u8(node + 1); 4]) }
  ring.settle()
  for node in 1..4 { ring.kill(node) }
  ring.restart(1)
  ring.restart(3)
  ring.run(5)
  kill_and_restart(edit ring, 3)
  ring.run(ring.recovery_bound())
  for reader in [0, 1, 3] {
    expect ring.memory(reader) == [1, 1, 1, 1, 2, 2, 2, 2, 3, 3, 3, 3, 4, 4, 4, 4]
    expect versions_at(ring, reader) == [1; 4]
  }

  expect ring.memory(2) fails :dead(2)
}

test "the vehicle and the platform stay on time while a large display dies and comes back" {
  (vehicle, display, platform) = (0, 1, 2)
  var ring = Ring.new([256, 1 << 20, 64, 0, 0]), rng = random.new(1)
  picture = rng.bytes(1 << 20)
  write_and_publish(edit ring, display, picture)
  ring.settle()
  expect ring.delay_bound(platform) == 424

  // Version v of each is published 100 * (v - 1) ticks after the death.
  ring.kill(display)
  var tick = 0, deadline = Int.max_value()
  while not ring.is_alive(display) {
    if tick == 50_000 {
      ring.restart(display)
      deadline = tick + ring.recovery_bound()
    }

    for (owner, size, limit) in [(vehicle, 256, 2584), (platform, 64, 888)] {
      if tick % 100 == 0 {
        write_and_publish(edit ring, owner, List.filled(size, u8(1 + tick / 100 % 255)))
      }

      for reader in [0, 2, 3, 4] { expect tick < 100 * ring.version(reader, owner) + limit }
    }

    expect tick < deadline
    ring.run(1)
    tick += 1
  }

  expect ring.memory(display)[256..256 + (1 << 20)] == picture
  expect ring.version(display, display) == 1
}

test "after a restart, a small update waits for its own node's region, and not for another's" {
  var ring = Ring.new([1 << 20, 256, 0, 0])
  write_and_publish(edit ring, 0, List.filled(1 << 20, u8(1)))
  write_and_publish(edit ring, 1, [1; 256])
  ring.settle()
  kill_and_restart(edit ring, 3)
  ring.run(1000)
  for owner in 0..2 { write_and_publish(edit ring, owner, [2; 256]) }
  ring.run(200)
  expect ring.version(2, 1) == 2
  ring.run(130_000)
  expect ring.version(2, 0) == 1
  ring.run(20_000)
  expect ring.version(2, 0) == 2
}

test "a restart is refused for the first reason that applies" {
  var ring = Ring.new([4, 4])
  expect ring.restart(2) fails :no_such_node(2)
  expect ring.restart(-1) fails :no_such_node(-1)
  expect ring.restart(0) fails :alive(0)
  kill_and_restart(edit ring, 1)
  expect ring.restart(1) fails :still_joining(1)

  // The joining node dies with the last live one.
  ring.kill(0)
  node = each(0, 1)
  expect not ring.is_alive(node) and not ring.is_joining(node) and ring.is_quiet
  expect ring.restart(node) fails :no_live_node
  expect ring.restart(2) fails :no_such_node(2)
}

test "a node can come back any number of times, and then no longer counts as dead" {
  var ring = Ring.new([8, 4, 0])
  bound = ring.recovery_bound()
  for _ in 0..300 {
    kill_and_restart(edit ring, 1)
    ring.settle()
    write_and_publish(edit ring, 1, (ring.memory(1).load_le32(8) + 1).le_bytes())
    ring.settle()
  }

  for reader in 0..3 {
    expect ring.memory(reader).load_le32(8) == 300 and ring.version(reader, 1) == 300
  }

  expect ring.recovery_bound() == bound
}

test "a node's traffic starts from zero, and what it learns counts in the senders'" {
  var ring = Ring.new([800, 800, 800])
  write_and_publish(edit ring, 0, [1; 800])
  write_and_publish(edit ring, 1, [2; 800])
  ring.settle()
  ring.kill(1)
  ring.settle()
  ring.restart(1)
  ring.settle()

  // A whole region takes 102 words and 7 heads. Node 2 sent node 1's at the death and at the
  // restart, and its own was never published.
  expect ring.traffic(0) == Traffic { frames: 14, words: 218 }
  expect ring.traffic(2) == Traffic { frames: 14, words: 218 }

  // Node 1 has sent a roll call of three words, a request and an update with no changes.
  expect ring.traffic(1) == Traffic { frames: 3, words: 8 }

  // From then on, only changes are sent.
  for node in 0..2 { write_and_publish(edit ring, node, [9]) }
  ring.settle()
  expect ring.traffic(0).words == 218 + 4 and ring.traffic(1).words == 8 + 4
}

test "two nodes that restart together cost an owner its whole region twice" {
  var ring = Ring.new([1024, 0, 0, 0])
  fill_and_publish(edit ring, 0, 1)
  ring.settle()
  (first_to_die, frames, words) = each((2, 27, 417), (3, 18, 278))
  for node in first_to_die..4 { ring.kill(node) }
  ring.settle()
  for node in first_to_die..4 { ring.restart(node) }
  ring.settle()
  for reader in 0..4 {
    expect ring.memory(reader) == [1; 1024] and ring.version(reader, 0) == 1
  }

  expect ring.traffic(0) == Traffic { frames, words }
}

test "an update that only a joining node received is lost, and its version is used again" {
  var ring = Ring.new([1, 0, 0, 0], Options { link_delay: 10 })
  kill_and_restart(edit ring, 1)
  ring.run(90)

  // Node 1 has just sent its roll call. It gets the frame, and node 2 dies as the head arrives.
  write_and_publish(edit ring, 0, [7])
  ring.run(20)
  ring.kill(2)
  kill_and_restart(edit ring, 0)
  ring.settle()
  for reader in [0, 1, 3] { expect ring.version(reader, 0) == 0 }
  expect write_and_publish(edit ring, 0, [8]) == 1
  ring.settle()
  for reader in [0, 1, 3] { expect ring.memory(reader)[0] == 8 }
}

test "a node catches up with one that comes back and publishes while it's joining" {
  (first, second) = each((0, 1), (1, 0))

  // A large live region keeps the first node joining for a while after it has its own.
  live_size = each(0, 3000)
  for pause in 0..400 by 2 {
    var ring = Ring.new([0, 1200, 0, live_size], Options { link_delay: 8 })
    write_and_publish(edit ring, 1, [1; 1200])
    write_and_publish(edit ring, 3, List.filled(live_size, u8(1)))
    ring.settle()
    ring.kill(second)
    kill_and_restart(edit ring, first)
    ring.run(pause)
    ring.restart(second)
    deadline = ring.now + ring.recovery_bound()
    while not ring.is_alive(1) and ring.now < deadline { ring.run(1) }
    write_and_publish(edit ring, 1, [2])
    ring.run(deadline - ring.now)
    expect ring.memory(0) == ring.memory(1)
  }
}

test "an heir doesn't finish a copy whose start a joining node has missed" {
  var ring = Ring.new([80_000, 0, 0])
  write_and_publish(edit ring, 0, [1; 80_000])
  ring.settle()
  ring.kill(0)
  ring.run(1000)
  ring.restart(0)
  ring.settle()
  expect 11_000 < ring.traffic(1).words < 12_000 and ring.memory(0) == [1; 80_000]
}

test "an heir stops sending the region of a node that has come back" {
  var ring = Ring.new([800, 0, 0])
  write_and_publish(edit ring, 0, [1; 800])
  ring.settle()
  ring.kill(2)
  kill_and_restart(edit ring, 0)
  ring.settle()
  before = ring.traffic(1)
  ring.restart(2)
  ring.settle()
  expect ring.traffic(1) == before and ring.memory(2) == [1; 800]
}

test "all but one node of the largest ring come back together, with any size of frame" {
  frame_words = each(2, 256)
  sizes = List.filled_by(256, node => if node % 85 == 0 { 20 } else { 0 })
  var ring = Ring.new(sizes, Options { link_delay: 1, frame_words, buffer_words: frame_words })
  for node in 0..256 by 85 { write_and_publish(edit ring, node, [u8(node / 85 + 1); 20]) }
  ring.settle()
  for node in 0..256 {
    if node != 100 { kill_and_restart(edit ring, node) }
  }

  ring.run(ring.recovery_bound())
  for node in 0..256 {
    expect ring.memory(node) == concat([[1; 20], [2; 20], [3; 20], [4; 20]])
  }
}

test "a display that keeps crashing doesn't freeze a healthy one" {
  var ring = Ring.new([1 << 20, 64, 0])
  for step in 0..2000 {
    if step > 0 and step % 100 == 0 { kill_and_restart(edit ring, 2) }
    write_and_publish(edit ring, 0, [u8(1 + step % 200); 256])
    ring.run(1000)

    // That version was published 101,000 ticks ago.
    expect ring.version(1, 0) >= step - 99
  }

  ring.settle()
  for reader in 0..3 {
    expect ring.memory(reader)[..256] == [200; 256] and ring.version(reader, 0) == 2000
  }
}

test "an update stops waiting for a supply when the joining node dies" {
  var ring = Ring.new([1 << 20, 64, 0])
  write_and_publish(edit ring, 0, List.filled(1 << 20, u8(1)))
  ring.settle()
  ring.kill(2)
  ring.settle()
  ring.restart(2)
  ring.run(1000)
  expect write_and_publish(edit ring, 0, [2; 256]) == 2
  ring.run(1000)
  ring.kill(2)
  ring.run(1000)
  expect ring.version(1, 0) == 2

  ring.restart(2)
  ring.settle()
  expected = List.filled(256, u8(2)) + List.filled((1 << 20) - 256, u8(1))
  for reader in 0..3 {
    expect ring.memory(reader)[..1 << 20] == expected and ring.version(reader, 0) == 2
  }
}
