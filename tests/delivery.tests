// When updates arrive and what they cost, on a ring where nobody dies.
import mirrorring { Options, Ring, Traffic }
import ./helpers { write_and_publish, write_draft }

test "an update lands with its last word, one link later at each node" {
  var ring = Ring.new([8, 0, 0], Options { link_delay: 5 })
  ring.write(0, 0, "12345678")
  ring.publish(0)

  // The frame has a head, the update's header, the range's header and one word of bytes.
  reader = each(1, 2)
  ring.run(5 * reader + 3)
  expect ring.version(reader, 0) == 0 and ring.memory(reader) == [0; 8]
  ring.run(1)
  expect ring.version(reader, 0) == 1 and ring.memory(reader) == "12345678".bytes
}

test "passing traffic waits while a node speaks" {
  var ring = Ring.new([8, 80, 0], Options { link_delay: 1 })
  ring.write(0, 0, "12345678")
  ring.write(1, 8, [9; 80])
  ring.publish(0)
  ring.publish(1)

  // Node 1 speaks for 13 ticks. Node 0's four words follow, and have a link to cross.
  ring.run(13 + 4)
  expect ring.version(2, 1) == 1 and ring.version(2, 0) == 0
  ring.run(1)
  expect ring.version(2, 0) == 1
}

test "the sender removes its frame when it returns" {
  count = each(1..5)
  var ring = Ring.new(List.filled(count, 8), Options { link_delay: 3 })
  ring.write(0, 0, "12345678")
  ring.publish(0)
  ring.run(count * 3 + 3)
  expect not ring.is_quiet
  ring.run(1)
  expect ring.is_quiet
}

test "only the bytes that changed are sent" {
  var ring = Ring.new([4000, 0]), bytes = List.filled(4000, u8(0))
  ring.write(0, 0, bytes)
  expect ring.publish(0) == 0 and ring.is_quiet

  bytes[2000] = 1
  bytes[2007] = 1
  ring.write(0, 0, bytes)
  ring.publish(0)
  ring.settle()
  expect ring.traffic(0) == Traffic { frames: 1, words: 4 } and ring.memory(1) == bytes
}

test "updates that have to wait travel as one" {
  var ring = Ring.new([1, 0], Options { link_delay: 200 })
  for value in 1..=100 {
    ring.write(0, 0, [u8(value)])
    ring.publish(0)
    ring.run(1)
  }

  ring.settle()
  expect ring.traffic(0).frames == 2 and ring.version(1, 0) == 100 and ring.memory(1) == [100]
}

test "a write that's undone makes no version, but a publish that's undone is still sent" {
  var ring = Ring.new([8, 0, 0])
  write_draft(edit ring, 0, [5])
  expect write_and_publish(edit ring, 0, [0]) == 0 and ring.is_quiet

  expect write_and_publish(edit ring, 0, [5]) == 1
  expect write_and_publish(edit ring, 0, [0]) == 2
  while not ring.is_quiet {
    ring.run(1)
    expect ring.version(1, 0) != 1 and ring.version(2, 0) != 1
  }

  for reader in 0..3 {
    expect ring.memory(reader) == [0; 8] and ring.version(reader, 0) == 2
  }

  expect ring.traffic(0) == Traffic { frames: 1, words: 4 }
}

test "a byte far into a region arrives at its own address" {
  var ring = Ring.new([70_000, 0, 70_000]), expected = List.filled(140_000, u8(0))
  address = each(255, 256, 65_535, 65_536, 66_000, 69_999, 70_000, 136_000, 139_999)
  owner = if address < 70_000 { 0 } else { 2 }
  ring.write(owner, address, [7])
  ring.publish(owner)
  ring.settle()
  expected[address] = 7
  for reader in 0..3 { expect ring.memory(reader) == expected }
}

test "an update of more than 65536 frames arrives whole" {
  size = 530_000
  var ring = Ring.new([3, size], Options { link_delay: 50, frame_words: 2 })
  bytes = List.filled_by(size, at => u8(1 + at % 251))
  ring.write(1, 3, bytes)
  ring.publish(1)
  ring.settle()
  expect ring.traffic(1).frames > 65_536 and ring.memory(0)[3..] == bytes
}

test "each update of a long run reaches the reader" {
  var ring = Ring.new([4, 0], Options { link_delay: 1 })
  for step in 1..=66_000 {
    ring.write(0, 0, u32(step).le_bytes())
    expect ring.publish(0) == step
    ring.run(10)
    expect ring.is_quiet and ring.version(1, 0) == step and ring.memory(1).load_le32(0) == step
  }
}
