// The basic calls, and what they refuse. tests/ has a file for each other subject.

// These three let the files in tests/ see what a user can't.
pub fn lap_of_links(ring: Ring) -> Int { ring.links.size }

pub fn are_links_idle(ring: Ring) -> Bool { ring.links.all(word => word is :idle) }

pub fn is_copying(ring: Ring, heir: Int) -> Bool {
  node = ring.nodes[heir] else return false
  node.is_copying()
}

test "a published write reaches every node" {
  var ring = Ring.new([4, 0, 3])
  ring.write(2, 5, "hi")
  ring.write(0, 0, "abcd")
  expect ring.publish(2) == 1 and ring.publish(0) == 1
  ring.settle()
  expect ring.memory(each(0..3)) == concat(["abcd", [0], "hi"])
}

test "nobody sees a write before it's published" {
  var ring = Ring.new([2, 2])
  ring.write(0, 0, [1])
  ring.publish(0)
  ring.write(0, 0, [2, 2])
  ring.settle()
  expect ring.memory(each(0..2)) == [1, 0, 0, 0]
}

test "a write that isn't wholly in the node's region changes nothing" {
  var ring = Ring.new([4, 4, 4])
  expect ring.region(1) == Span { start: 4, end: 8 }
  address = each(Int.min_value(), -1, 0, 3, 7, 8, 12, Int.max_value())
  expect ring.write(1, address, [1, 1]) fails :outside_region(1)
  expect ring.publish(1) == 0
}

test "a node that doesn't exist is refused" {
  var ring = Ring.new([4, 4])
  node = each(-1, 2, 256)
  expect ring.write(node, 0, []) fails :no_such_node(_)
  expect ring.publish(node) fails :no_such_node(_)
  expect ring.memory(node) fails :no_such_node(_)
  expect ring.version(0, node) fails :no_such_node(_)
  expect ring.version(node, 0) fails :no_such_node(_)
  expect ring.traffic(node) fails :no_such_node(_)
  expect ring.delay_bound(node) fails :no_such_node(_)
  expect ring.correction_limit(node) fails :no_such_node(_)
}

fn refusal_text(call: fn() fails Refusal) -> Text {
  call() catch refusal { return "{refusal}" }
  "not refused"
}

test "each refusal says what's wrong" {
  var ring = Ring.new([1024, 8, 0])
  expect refusal_text(() => ring.kill(3)) == "the ring has no node 3"
  expect refusal_text(() => ring.kill(-1)) == "the ring has no node -1"
  expect refusal_text(() => ring.write(1, 0, [1])) == "node 1 can only write inside its own region"
  expect refusal_text(() => ring.restart(1)) == "node 1 is alive"
  ring.kill(1)
  expect refusal_text(() => ring.publish(1)) == "node 1 is dead"
  ring.restart(1)
  expect refusal_text(() => ring.publish(1)) == "node 1 is still joining"
  ring.kill(0)
  ring.kill(2)
  expect refusal_text(() => ring.restart(0)) == "no node is alive to learn from"
}

test "a ring that couldn't work is refused" {
  expect Ring.new([]) fails :bad_node_count(0)
  expect Ring.new(List.filled(257, 1)) fails :bad_node_count(257)
  expect Ring.new([1, -1]) fails :bad_region_size(-1)
  expect Ring.new([1 << 32]) fails :bad_region_size(_)
  expect Ring.new([1], Options { link_delay: each(0, 1 << 32) }) fails :bad_link_delay(_)
  expect Ring.new([1], Options { frame_words: each(1, 257) }) fails :bad_frame_words(_)
  expect Ring.new([1], Options { buffer_words: each(15, 1 << 32) }) fails :bad_buffer_words(_)
}

fn setup_error_text(region_sizes: [Int], options: Options) -> Text {
  _ = Ring.new(region_sizes, options) catch error { return "{error}" }
  "not refused"
}

test "a setup with several faults is refused for the first" {
  var options = Options { link_delay: 0, frame_words: 1, buffer_words: 0 }
  expect setup_error_text([], options) == "a ring has 1 to 256 nodes, not 0"
  expect setup_error_text([8, -1], options) == "a region has 0 to 4294967295 bytes, not -1"
  expect setup_error_text([8], options) == "link_delay has to be 1 to 4294967295, not 0"
  options.link_delay = 4
  expect setup_error_text([8], options) == "frame_words has to be 2 to 256, not 1"
  options.frame_words = 16
  expect setup_error_text([8], options) == "buffer_words has to be frame_words to 4294967295, not 0"
}

test "a ring is refused if its bounds would be too long to count" {
  options = Options { link_delay: 1, frame_words: 2, buffer_words: 0xffff_ffff }
  expect Ring.new([0, 0xffff_ffff], options) fails :delay_too_long(1)

  // This region takes one frame more than 2^22, and each may take 2^32 ticks.
  longest = Options { ..options, buffer_words: (1 << 32) - 7 }
  expect Ring.new([(1 << 25) - 15], longest) fails :delay_too_long(0)
}
