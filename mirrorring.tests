import ./tests/helpers { fill_and_publish }

test "a published write reaches every node" {
  var ring = Ring.new([4, 0, 3])
  ring.write(2, 5, "hi")
  ring.write(0, 0, "abcd")
  expect ring.publish(2) == 1 and ring.publish(0) == 1
  ring.settle()
  expect ring.memory(each(0..3)) == concat(["abcd", [0], "hi"])
}

test "nobody sees a write before it's published" {
  var ring = Ring.new([2, 2])
  ring.write(0, 0, [1])
  ring.publish(0)
  ring.write(0, 0, [2, 2])
  ring.settle()
  expect ring.memory(each(0..2)) == [1, 0, 0, 0]
}

test "an update lands with its last word, one link later at each node" {
  var ring = Ring.new([8, 0, 0], Options { link_delay: 5 })
  ring.write(0, 0, "12345678")
  ring.publish(0)

  // The frame has a head, the update's header, the range's header and one word of bytes.
  reader = each(1, 2)
  ring.run(5 * reader + 3)
  expect ring.version(reader, 0) == 0 and ring.memory(reader) == [0; 8]
  ring.run(1)
  expect ring.version(reader, 0) == 1 and ring.memory(reader) == "12345678".bytes
}

test "passing traffic waits while a node speaks" {
  var ring = Ring.new([8, 80, 0], Options { link_delay: 1 })
  ring.write(0, 0, "12345678")
  ring.write(1, 8, [9; 80])
  ring.publish(0)
  ring.publish(1)

  // Node 1 speaks for 13 ticks. Node 0's four words follow, and have a link to cross.
  ring.run(13 + 4)
  expect ring.version(2, 1) == 1 and ring.version(2, 0) == 0
  ring.run(1)
  expect ring.version(2, 0) == 1
}

test "the sender removes its frame when it returns" {
  count = each(1..5)
  var ring = Ring.new(List.filled(count, 8), Options { link_delay: 3 })
  ring.write(0, 0, "12345678")
  ring.publish(0)
  ring.run(count * 3 + 3)
  expect not ring.is_quiet
  ring.run(1)
  expect ring.is_quiet
}

test "only the bytes that changed are sent" {
  var ring = Ring.new([4000, 0]), bytes = List.filled(4000, u8(0))
  ring.write(0, 0, bytes)
  expect ring.publish(0) == 0 and ring.is_quiet

  bytes[2000] = 1
  bytes[2007] = 1
  ring.write(0, 0, bytes)
  ring.publish(0)
  ring.settle()
  expect ring.traffic(0) == Traffic { frames: 1, words: 4 } and ring.memory(1) == bytes
}

test "updates that have to wait travel as one" {
  var ring = Ring.new([1, 0], Options { link_delay: 200 })
  for value in 1..=100 {
    ring.write(0, 0, [u8(value)])
    ring.publish(0)
    ring.run(1)
  }

  ring.settle()
  expect ring.traffic(0).frames == 2 and ring.version(1, 0) == 100 and ring.memory(1) == [100]
}

test "a write that isn't wholly in the node's region changes nothing" {
  var ring = Ring.new([4, 4, 4])
  expect ring.region(1) == Span { start: 4, end: 8 }
  address = each(Int.min_value(), -1, 0, 3, 7, 8, 12, Int.max_value())
  expect ring.write(1, address, [1, 1]) fails :outside_region(1)
  expect ring.publish(1) == 0
}

test "a node that doesn't exist is refused" {
  var ring = Ring.new([4, 4])
  node = each(-1, 2, 256)
  expect ring.write(node, 0, []) fails :no_such_node(_)
  expect ring.publish(node) fails :no_such_node(_)
  expect ring.memory(node) fails :no_such_node(_)
  expect ring.version(0, node) fails :no_such_node(_)
  expect ring.version(node, 0) fails :no_such_node(_)
  expect ring.traffic(node) fails :no_such_node(_)
  expect ring.delay_bound(node) fails :no_such_node(_)
  expect ring.correction_limit(node) fails :no_such_node(_)
}

test "a ring that couldn't work is refused" {
  expect Ring.new([]) fails :bad_node_count(0)
  expect Ring.new(List.filled(257, 1)) fails :bad_node_count(257)
  expect Ring.new([1, -1]) fails :bad_region_size(-1)
  expect Ring.new([1 << 32]) fails :bad_region_size(_)
  expect Ring.new([1], Options { link_delay: each(0, 1 << 32) }) fails :bad_link_delay(_)
  expect Ring.new([1], Options { frame_words: each(1, 257) }) fails :bad_frame_words(_)
  expect Ring.new([1], Options { buffer_words: each(15, 1 << 32) }) fails :bad_buffer_words(_)
}

test "a ring is refused if its bounds would be too long to count" {
  options = Options { link_delay: 1, frame_words: 2, buffer_words: 0xffff_ffff }
  expect Ring.new([0, 0xffff_ffff], options) fails :delay_too_long(1)

  // This region takes 2^22 frames, and each may take 2^32 ticks.
  longest = Options { ..options, buffer_words: (1 << 32) - 7 }
  expect transfer_bound((1 << 25) - 16, 1, longest) == 1 << 54
  expect Ring.new([(1 << 25) - 15], longest) fails :delay_too_long(0)
}

// Four nodes with 40 bytes each, whose updates take three frames. Each has just filled its region
// with its own number plus 1.
fn busy_ring() -> Ring {
  var ring = Ring.new([40; 4], Options { link_delay: 2, frame_words: 4, buffer_words: 6 })
  for node in 0..4 {
    ring.write(node, node * 40, [u8(node + 1); 40])
    ring.publish(node)
  }

  ring
}

test "whenever a node dies, the others' updates arrive and its frames leave the ring" {
  victim = each(0..4)
  for death in 0..70 {
    var ring = busy_ring()
    ring.run(death)
    ring.kill(victim)
    ring.run(200)
    expect ring.is_quiet

    for reader in 0..4 {
      if reader == victim { continue }
      for owner in 0..4 {
        seen = ring.memory(reader)[owner * 40..(owner + 1) * 40]
        expect seen == [u8(owner + 1); 40] or (owner == victim and seen == [0; 40])
      }
    }
  }
}

test "an update that its sender's death cuts short is seen by nobody" {
  var ring = Ring.new([400, 0, 0])
  ring.write(0, 0, [1; 400])
  ring.publish(0)

  // It takes 52 words and 4 heads.
  ring.run(each(1, 16, 17, 55))
  ring.kill(0)
  ring.settle()
  expect ring.memory(1) == [0; 400] and ring.memory(2) == [0; 400]
}

test "a dead node can't be used, but its region can still be read" {
  var ring = busy_ring()
  ring.settle()
  ring.kill(1)
  expect not ring.is_alive(1) and ring.is_alive(0) and not ring.is_alive(4)
  expect ring.write(1, 40, [9]) fails :dead(1)
  expect ring.publish(1) fails :dead(1)
  expect ring.memory(1) fails :dead(1)
  expect ring.kill(1) fails :dead(1)
  expect ring.memory(0)[ring.region(1).start] == 2 and ring.version(0, 1) == 1
}

test "the ring goes quiet with one node left, and with none" {
  var ring = busy_ring()
  for node in 0..each(3, 4) {
    ring.run(3)
    ring.kill(node)
  }

  ring.run(200)
  expect ring.is_quiet and ring.links.all(word => word is :idle)
}

test "the survivors agree on a dead node's region, whenever two nodes die" {
  first = each(0..4)
  second = (first + each(1..4)) % 4
  for death in 0..60 {
    for pause in [0, 1, 2, 5, 11, 30] {
      var ring = busy_ring()
      ring.run(death)
      ring.kill(first)
      ring.run(pause)
      ring.kill(second)
      ring.run(400)
      expect ring.is_quiet

      survivors = [0, 1, 2, 3].filter(node => ring.is_alive(node))
      expect ring.memory(survivors[0]) == ring.memory(survivors[1])
    }
  }
}

test "an update that one survivor has seen reaches the rest, though its sender is dead" {
  var ring = Ring.new([1, 0, 0, 0], Options { link_delay: 10 })
  ring.write(0, 0, [7])
  ring.publish(0)

  // The frame has passed node 1, and node 2 dies as its head arrives.
  ring.run(20)
  ring.kill(2)
  ring.kill(0)
  expect ring.memory(1) == [7] and ring.memory(3) == [0]
  ring.settle()
  expect ring.memory(3) == [7] and ring.version(3, 0) == 1
}

test "the largest ring works with the longest frames, and after its last and first nodes die" {
  var sizes = List.filled(256, 0)
  for node in [0, 1, 254, 255] { sizes[node] = 2100 }
  var ring = Ring.new(sizes, Options { link_delay: 1, frame_words: 256, buffer_words: 256 })
  for node in [0, 255] {
    ring.write(node, ring.region(node).start, [1; 2100])
    ring.publish(node)
  }

  ring.settle()
  for node in [1, 254] {
    ring.write(node, ring.region(node).start, [1; 2100])
    ring.publish(node)
  }

  ring.run(100)
  ring.kill(255)
  ring.kill(0)
  ring.run(ring.recovery_bound() + ring.delay_bound(1))
  expect ring.is_quiet
  for node in 1..255 { expect ring.memory(node) == [1; 8400] }
}

test "the delay bound is within a few times of what a saturated ring takes" {
  var ring = Ring.new([1024; 8])
  for node in 0..8 {
    ring.write(node, node * 1024, [1; 1024])
    ring.publish(node)
  }

  // Each update has to wait for the one before it.
  ring.run(1)
  for node in 0..8 {
    ring.write(node, node * 1024, [2; 1024])
    ring.publish(node)
  }

  expect ring.delay_bound(0) == 5760
  ring.run(5760 / 3)
  expect ring.version(7, 0) == 1
  ring.run(5760 / 3)
  expect ring.is_quiet and ring.memory(7) == [2; 8192]
}

test "a byte far into a region arrives at its own address" {
  var ring = Ring.new([70_000, 0, 70_000]), expected = List.filled(140_000, u8(0))
  address = each(255, 256, 65_535, 65_536, 66_000, 69_999, 70_000, 136_000, 139_999)
  owner = if address < 70_000 { 0 } else { 2 }
  ring.write(owner, address, [7])
  ring.publish(owner)
  ring.settle()
  expected[address] = 7
  for reader in 0..3 { expect ring.memory(reader) == expected }
}

test "an update of more than 65536 frames arrives whole" {
  size = 530_000
  var ring = Ring.new([3, size], Options { link_delay: 50, frame_words: 2 })
  bytes = List.filled_by(size, at => u8(1 + at % 251))
  ring.write(1, 3, bytes)
  ring.publish(1)
  ring.settle()
  expect ring.traffic(1).frames > 65_536 and ring.memory(0)[3..] == bytes
}

test "a dead node's large region is sent again in full" {
  var ring = Ring.new([70_000, 0, 0, 0], Options { link_delay: 10 })
  bytes = List.filled_by(70_000, at => u8(1 + at % 251))
  ring.write(0, 0, bytes)
  ring.publish(0)
  while ring.version(1, 0) == 0 { ring.run(1) }

  // A frame is cut short in node 2, so node 3 can only get the region from node 1.
  ring.kill(2)
  ring.kill(0)
  ring.run(100)
  expect ring.version(3, 0) == 0
  ring.settle()
  expect ring.memory(3) == bytes
}

test "each update of a long run reaches the reader" {
  var ring = Ring.new([4, 0], Options { link_delay: 1 })
  for step in 1..=66_000 {
    ring.write(0, 0, u32(step).le_bytes())
    expect ring.publish(0) == step
    ring.run(10)
    expect ring.is_quiet and ring.version(1, 0) == step and ring.memory(1).load_le32(0) == step
  }
}

// Has each live node change its whole region, if it isn't still waiting to send its last change.
fn Ring.saturate(edit self) {
  for node in 0..@node_count() {
    if not @is_alive(node) { continue }
    version = @version(node, node)
    reader = (node + 1) % @node_count()
    if not @is_alive(reader) or @version(reader, node) >= version - 1 {
      fill_and_publish(edit self, node, u8(1 + version % 255))
    }
  }
}

// The nodes before `heir` die, and the rest saturate the ring. Returns the ticks from the deaths
// until the heir has had all the dead regions back.
fn Ring.ticks_to_recover(edit self, heir: Int) -> Int {
  for node in 0..heir { fill_and_publish(edit self, node, 1) }
  @settle()
  died_at = @now
  for node in 0..heir { @kill(node) }
  while @now < died_at + 2 * @links.size or @is_copying(heir) {
    if (@now - died_at) % 1000 < 2 { @saturate() }
    @run(1)
  }

  @now - died_at
}

fn Ring.is_copying(self, heir: Int) -> Bool {
  node = @nodes[heir] else return false
  node.is_copying()
}

test "the recovery bound covers sending a large dead region on a saturated ring" {
  var ring = Ring.new([65_536; 4])
  ticks = ring.ticks_to_recover(1)
  expect ticks <= ring.recovery_bound()

  // The ring really was saturated, and the bound is within a few times of what it took.
  expect ring.recovery_bound() < 4 * ticks
}

test "the recovery bound covers every dead region that one node has to send" {
  dead = each(1..=4)
  sizes = List.filled(dead, 2048) + List.filled(11, 32_768)
  var ring = Ring.new(sizes, Options { link_delay: 1, frame_words: 2, buffer_words: 2 })
  ticks = ring.ticks_to_recover(dead)
  expect ticks <= ring.recovery_bound()

  // Each region takes 258 frames, and the heir sent one of its own for each. The more nodes are
  // dead, the more of the ring it gets, and the looser the bound is.
  expect ring.traffic(dead).frames >= 2 * 258 * dead
  expect ring.recovery_bound() < [3, 5, 5, 7][dead - 1] * ticks
}

test "a dead node's region doesn't wait for its heir's large update" {
  var ring = Ring.new([1, 65_536, 0, 0], Options { link_delay: 10 })
  fill_and_publish(edit ring, 0, 7)

  // The frame has passed node 1, and node 2 dies as its head arrives.
  ring.run(20)
  ring.kill(2)
  ring.kill(0)
  fill_and_publish(edit ring, 1, 1)
  ring.run(min(ring.recovery_bound(), 1000))
  expect ring.memory(1)[0] == 7 and ring.memory(3)[0] == 7
}

test "an heir's update doesn't wait for a large dead region" {
  var ring = Ring.new([65_536, 8, each(0, 65_536), 0])
  fill_and_publish(edit ring, 0, 1)
  ring.settle()
  ring.kill(0)
  fill_and_publish(edit ring, 2, 1)
  ring.run(50)
  fill_and_publish(edit ring, 1, 1)
  ring.run(2 * ring.delay_bound(1))
  expect ring.version(3, 1) == 1 and ring.is_copying(1)
}

test "a dead region isn't sent again when another node dies" {
  var ring = Ring.new([800, 0, 0, 0])
  fill_and_publish(edit ring, 0, 1)
  ring.settle()
  ring.kill(0)
  ring.settle()
  before = ring.traffic(1)
  ring.kill(each(2, 3))
  ring.settle()
  expect before.words > 100 and ring.traffic(1) == before
}

test "a dead node's frame that comes around again doesn't make its heir begin again" {
  for pause in 0..40 {
    var ring = Ring.new([8000, 0, 0, 0], Options { link_delay: 10 })
    fill_and_publish(edit ring, 0, 1)
    ring.settle()
    fill_and_publish(edit ring, 0, 2)
    ring.run(100)

    // The first death's purge may tell the heir of node 0 while that node's frames are still going.
    ring.kill(2)
    ring.run(pause)
    ring.kill(0)
    ring.settle()
    expect ring.traffic(1).frames == 67
  }
}

test "the recovery bound is two laps of the links, and twice each dead region" {
  var ring = Ring.new([1024, 0, 4096, 200], Options { link_delay: 10 })
  expect ring.recovery_bound() == 80

  // A frame may take a lap of 4 * (10 + 16 + 16) ticks and 32 more.
  // The regions take 9, 1, 35 and 2 frames.
  ring.kill(0)
  expect ring.recovery_bound() == 80 + 2 * 9 * 200
  ring.settle()
  ring.kill(2)
  expect ring.recovery_bound() == 80 + 2 * (9 + 35) * 200
}

test "an heir's own region doesn't count in the recovery bound" {
  var ring = Ring.new([0, 4096, 0, 1024], Options { link_delay: 10 })
  ring.kill(0)
  expect ring.recovery_bound() == 80 + 2 * 1 * 200
  ring.kill(3)
  expect ring.recovery_bound() == 80 + 2 * (1 + 9) * 200
}

test "the delay bound counts every frame of a whole region, and every buffer on the way" {
  options = Options { link_delay: 3, frame_words: 5, buffer_words: 11 }
  ring = Ring.new([0, 16, 17, 1 << 20], options)

  // A frame may take a lap of 4 * (3 + 11 + 5) ticks and 10 more, and there may be two updates.
  (owner, frames) = each((0, 1), (1, 1), (2, 2), (3, 32_769))
  expect ring.delay_bound(owner) == 2 * frames * 86
}

test "one node sends the regions of all the dead before it, however many updates they've had" {
  dead = each(1, 7, 20)
  versions = each(1, 256)
  var ring = Ring.new(List.filled(dead, 2) + [0, 0, 0], Options { link_delay: 8 })
  for node in 0..dead {
    for version in 1..=versions {
      ring.write(node, node * 2, u16(version).le_bytes())
      ring.publish(node)
    }
  }

  // The node after the heir dies with node 0's frame partway through it, so the last node misses
  // it.
  while ring.version(dead, 0) == 0 { ring.run(1) }
  ring.run(6)
  for node in 0..dead { ring.kill(node) }
  ring.kill(dead + 1)
  ring.run(16)
  expect ring.version(dead + 2, 0) == 0
  ring.settle()
  expect ring.version(dead + 2, 0) == versions and ring.memory(dead + 2) == ring.memory(dead)
}
