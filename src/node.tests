import sim
import tasks
import ./mirror { lay_out }

fn new_node(id: u8) -> Node { Node.new(id, lay_out([16, 0, 0]), 16, 16) }

// The frame with which node 0 publishes its whole region.
fn frame_of_node_0() -> List<Word> {
  var node = new_node(0), words = List.filled(5, Word.idle)
  node.write(0, [7; 16])
  node.publish()
  node.run(edit words)
  words
}

test "a frame that's cut short isn't completed by the data that comes next" {
  frame = frame_of_node_0()
  cut = each(1..5)
  interruption = each(Word.idle, :purge(Route { origin: 2 }))
  var reader = new_node(1), words = frame[..cut] + [interruption] + frame[cut..]
  reader.run(edit words)
  expect reader.mirror.versions[0] == 0 and reader.mirror.bytes == [0; 16]

  words = frame
  reader.run(edit words)
  expect reader.mirror.versions[0] == 1 and reader.mirror.bytes == [7; 16]
}

test "data that follows a purge has no head to remove it, and so isn't passed on" {
  frame = frame_of_node_0()
  var node = new_node(1), words = frame[..2] + [Word.purge(Route { origin: 2 })] + frame[2..]
  node.run(edit words)
  expect words[2] is :purge(_) and words[3..].all(word => word is :idle)
}

// Node 0 gets a frame that has its own region, as if `sender` had sent it. Returns its version.
fn receive_own_region(sender: u8) -> Int {
  var node = new_node(0), words = frame_of_node_0()
  if edit words[0] is :head(head) { head.route.origin = sender }
  node.run(edit words)
  node.mirror.versions[0]
}

test "a node panics rather than let another change its region" {
  sim.allow_panics(1)
  expect tasks.isolated(() => receive_own_region(2)) fails tasks.StopReport { reason: :panic, .. }
  expect receive_own_region(0) == 0
}
