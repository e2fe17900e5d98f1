import sim
import tasks
import ./mirror { lay_out }

fn new_node(id: u8) -> Node { Node.new(id, lay_out([16, 0, 0]), 16, 16) }

// The frame with which node 0 publishes its whole region.
fn frame_of_node_0() -> List<Word> {
  var node = new_node(0), words = List.filled(5, Word.idle)
  node.write(0, [7; 16])
  node.publish()
  node.run(edit words)
  words
}

test "a frame that's cut short isn't completed by the data that comes next" {
  frame = frame_of_node_0()
  cut = each(1..5)
  interruption = each(Word.idle, :purge(Route { origin: 2 }))
  var reader = new_node(1), words = frame[..cut] + [interruption] + frame[cut..]
  reader.run(edit words)
  expect reader.mirror.versions[0] == 0 and reader.mirror.bytes == [0; 16]

  words = frame
  reader.run(edit words)
  expect reader.mirror.versions[0] == 1 and reader.mirror.bytes == [7; 16]
}

test "data that follows a purge has no head to remove it, and so isn't passed on" {
  frame = frame_of_node_0()
  var node = new_node(1), words = frame[..2] + [Word.purge(Route { origin: 2 })] + frame[2..]
  node.run(edit words)
  expect words[2] is :purge(_) and words[3..].all(word => word is :idle)
}

// Node 0 gets a frame that has its own region, as if `sender` had sent it. Returns its version.
fn receive_own_region(sender: u8) -> Int {
  var node = new_node(0), words = frame_of_node_0()
  if edit words[0] is :head(head) { head.route.origin = sender }
  node.run(edit words)
  node.mirror.versions[0]
}

test "a node panics rather than let another change its region" {
  sim.allow_panics(1)
  expect tasks.isolated(() => receive_own_region(2)) fails tasks.StopReport { reason: :panic, .. }
  expect receive_own_region(0) == 0
}

// Node 0 after a restart, on a ring whose lap is 12 ticks.
fn restarted_node() -> Node { Node.restarted(0, lay_out([16, 0, 0]), 16, 16, 12) }

// Returns what goes out while these words arrive.
fn Node.output(edit self, arriving: [Word]) -> List<Word> {
  var words = copy arriving
  @run_or_wait(edit words)
  words
}

test "a restarted node touches nothing until a whole lap has gone by without a purge" {
  var node = restarted_node()
  gaps = List.filled(each(0..12), Word.idle)
  purge = Word.purge(Route { origin: each(0, 2) })
  words = gaps + [purge] + frame_of_node_0() + [Word.idle; 7]
  expect node.output(words) == words
  expect node.output([Word.idle])[0] is :head(head) and head.kind is :roll_call
}

test "a roll call from before a death doesn't pass for the one after it" {
  var node = restarted_node()
  earlier = node.output([Word.idle; 16])[12..]
  _ = node.output([Word.purge(Route { origin: 2 })])
  later = node.output([Word.idle; 16])[12..]
  expect node.output(earlier).all(word => word is :idle)
  expect node.output(later).any(word => word is :head(head) and head.kind is :request)
}

// The two frames with which node 0, in a new life, fills its region with this byte.
fn two_frames(byte: u8) -> List<Word> {
  var node = Node.new(0, lay_out([16, 0, 0]), 4, 4)
  node.write(0, [byte; 16])
  node.publish()
  node.output([Word.idle; 6])
}

test "a restarted node's frame isn't joined on to one from its earlier life" {
  var reader = new_node(1), joiner = restarted_node()
  _ = reader.output(two_frames(1)[..4])
  _ = reader.output(joiner.output([Word.idle; 16]))
  _ = reader.output(two_frames(2)[4..])
  expect reader.mirror.bytes == [0; 16]
  _ = reader.output(two_frames(2))
  expect reader.mirror.bytes == [2; 16]
}

test "a request's wait counts only while the node is alive, and a death ends it" {
  var node = if each(false, true) { restarted_node() } else { new_node(0) }
  if not node.is_joining() {
    // With an update in the outbox, the whole region has to wait.
    node.write(0, [7])
    node.publish()
  }

  _ = node.output([Word.idle; 16])
  node.answer_request()
  _ = node.output([Word.idle; 30])
  expect node.publisher.request_age == if node.is_joining() { 0 } else { 30 }
  _ = node.output([Word.purge(Route { origin: 2 })])
  expect node.publisher.request_age is none
}
