// Nodes that die, and the heirs that copy their regions.
import mirrorring { Options, Ring, are_links_idle, is_copying }
import ./helpers { fill_and_publish }

// Four nodes with 40 bytes each, whose updates take three frames. Each has just filled its region
// with its own number plus 1.
fn busy_ring() -> Ring {
  var ring = Ring.new([40; 4], Options { link_delay: 2, frame_words: 4, buffer_words: 6 })
  for node in 0..4 {
    ring.write(node, node * 40, [u8(node + 1); 40])
    ring.publish(node)
  }

  ring
}

test "whenever a node dies, the others' updates arrive and its frames leave the ring" {
  victim = each(0..4)
  for death in 0..70 {
    var ring = busy_ring()
    ring.run(death)
    ring.kill(victim)
    ring.run(200)
    expect ring.is_quiet

    for reader in 0..4 {
      if reader == victim { continue }
      for owner in 0..4 {
        seen = ring.memory(reader)[owner * 40..(owner + 1) * 40]
        expect seen == [u8(owner + 1); 40] or (owner == victim and seen == [0; 40])
      }
    }
  }
}

test "an update that its sender's death cuts short is seen by nobody" {
  var ring = Ring.new([400, 0, 0])
  ring.write(0, 0, [1; 400])
  ring.publish(0)

  // It takes 52 words and 4 heads.
  ring.run(each(1, 16, 17, 55))
  ring.kill(0)
  ring.settle()
  expect ring.memory(1) == [0; 400] and ring.memory(2) == [0; 400]
}

test "a dead node can't be used, but its region can still be read" {
  var ring = busy_ring()
  ring.settle()
  ring.kill(1)
  expect not ring.is_alive(1) and ring.is_alive(0) and not ring.is_alive(4)
  expect ring.write(1, 40, [9]) fails :dead(1)
  expect ring.publish(1) fails :dead(1)
  expect ring.memory(1) fails :dead(1)
  expect ring.kill(1) fails :dead(1)
  expect ring.memory(0)[ring.region(1).start] == 2 and ring.version(0, 1) == 1
}

test "the ring goes quiet with one node left, and with none" {
  var ring = busy_ring()
  for node in 0..each(3, 4) {
    ring.run(3)
    ring.kill(node)
  }

  ring.run(200)
  expect ring.is_quiet and are_links_idle(ring)
}

test "the survivors agree on a dead node's region, whenever two nodes die" {
  first = each(0..4)
  second = (first + each(1..4)) % 4
  for death in 0..60 {
    for pause in [0, 1, 2, 5, 11, 30] {
      var ring = busy_ring()
      ring.run(death)
      ring.kill(first)
      ring.run(pause)
      ring.kill(second)
      ring.run(400)
      expect ring.is_quiet

      survivors = [0, 1, 2, 3].filter(node => ring.is_alive(node))
      expect ring.memory(survivors[0]) == ring.memory(survivors[1])
    }
  }
}

test "an update that one survivor has seen reaches the rest, though its sender is dead" {
  var ring = Ring.new([1, 0, 0, 0], Options { link_delay: 10 })
  ring.write(0, 0, [7])
  ring.publish(0)

  // The frame has passed node 1, and node 2 dies as its head arrives.
  ring.run(20)
  ring.kill(2)
  ring.kill(0)
  expect ring.memory(1) == [7] and ring.memory(3) == [0]
  ring.settle()
  expect ring.memory(3) == [7] and ring.version(3, 0) == 1
}

test "the largest ring works with the longest frames, and after its last and first nodes die" {
  var sizes = List.filled(256, 0)
  for node in [0, 1, 254, 255] { sizes[node] = 2100 }
  var ring = Ring.new(sizes, Options { link_delay: 1, frame_words: 256, buffer_words: 256 })
  for node in [0, 255] {
    ring.write(node, ring.region(node).start, [1; 2100])
    ring.publish(node)
  }

  ring.settle()
  for node in [1, 254] {
    ring.write(node, ring.region(node).start, [1; 2100])
    ring.publish(node)
  }

  ring.run(100)
  ring.kill(255)
  ring.kill(0)
  ring.run(ring.recovery_bound() + ring.delay_bound(1))
  expect ring.is_quiet
  for node in 1..255 { expect ring.memory(node) == [1; 8400] }
}

test "a dead node's large region is sent again in full" {
  var ring = Ring.new([70_000, 0, 0, 0], Options { link_delay: 10 })
  bytes = List.filled_by(70_000, at => u8(1 + at % 251))
  ring.write(0, 0, bytes)
  ring.publish(0)
  while ring.version(1, 0) == 0 { ring.run(1) }

  // A frame is cut short in node 2, so node 3 can only get the region from node 1.
  ring.kill(2)
  ring.kill(0)
  ring.run(100)
  expect ring.version(3, 0) == 0
  ring.settle()
  expect ring.memory(3) == bytes
}

test "a dead node's region doesn't wait for its heir's large update" {
  var ring = Ring.new([1, 65_536, 0, 0], Options { link_delay: 10 })
  fill_and_publish(edit ring, 0, 7)

  // The frame has passed node 1, and node 2 dies as its head arrives.
  ring.run(20)
  ring.kill(2)
  ring.kill(0)
  fill_and_publish(edit ring, 1, 1)
  ring.run(min(ring.recovery_bound(), 1000))
  expect ring.memory(1)[0] == 7 and ring.memory(3)[0] == 7
}

test "an heir's update doesn't wait for a large dead region" {
  var ring = Ring.new([65_536, 8, each(0, 65_536), 0])
  fill_and_publish(edit ring, 0, 1)
  ring.settle()
  ring.kill(0)
  fill_and_publish(edit ring, 2, 1)
  ring.run(50)
  fill_and_publish(edit ring, 1, 1)
  ring.run(2 * ring.delay_bound(1))
  expect ring.version(3, 1) == 1 and is_copying(ring, 1)
}

test "a dead region isn't sent again when another node dies" {
  var ring = Ring.new([800, 0, 0, 0])
  fill_and_publish(edit ring, 0, 1)
  ring.settle()
  ring.kill(0)
  ring.settle()
  before = ring.traffic(1)
  ring.kill(each(2, 3))
  ring.settle()
  expect before.words > 100 and ring.traffic(1) == before
}

test "a dead node's frame that comes around again doesn't make its heir begin again" {
  for pause in 0..40 {
    var ring = Ring.new([8000, 0, 0, 0], Options { link_delay: 10 })
    fill_and_publish(edit ring, 0, 1)
    ring.settle()
    fill_and_publish(edit ring, 0, 2)
    ring.run(100)

    // The first death's purge may tell the heir of node 0 while that node's frames are still going.
    ring.kill(2)
    ring.run(pause)
    ring.kill(0)
    ring.settle()
    expect ring.traffic(1).frames == 67
  }
}

test "one node sends the regions of all the dead before it, however many updates they've had" {
  dead = each(1, 7, 20)
  versions = each(1, 256)
  var ring = Ring.new(List.filled(dead, 2) + [0, 0, 0], Options { link_delay: 8 })
  for node in 0..dead {
    for version in 1..=versions {
      ring.write(node, node * 2, u16(version).le_bytes())
      ring.publish(node)
    }
  }

  // The node after the heir dies with node 0's frame partway through it, so the last node misses
  // it.
  while ring.version(dead, 0) == 0 { ring.run(1) }
  ring.run(6)
  for node in 0..dead { ring.kill(node) }
  ring.kill(dead + 1)
  ring.run(16)
  expect ring.version(dead + 2, 0) == 0
  ring.settle()
  expect ring.version(dead + 2, 0) == versions and ring.memory(dead + 2) == ring.memory(dead)
}
