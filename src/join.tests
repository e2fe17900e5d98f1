import ./changes { Changes, Span }
import ./mirror { lay_out }

fn new_mirror() -> Mirror { Mirror.new(lay_out([0, 40])) }

// Node 1 publishes one byte. Returns the update that has just that byte.
fn Mirror.change(edit self, at: Size, value: u8) -> List<u8> {
  var draft = copy @bytes, written = Changes.new(40), changed = Changes.new(40), update = List<u8>()
  draft[at] = value
  written.mark(Span { start: at, end: at + 1 })
  @publish(1, draft, written, edit changed)
  @encode_changes(1, edit changed, edit update)
  update
}

fn Mirror.whole(self) -> List<u8> {
  var update = List<u8>()
  @encode_region(1, edit update)
  update
}

// Sends a roll call past nodes that have these versions.
fn Join.call_roll(edit self, nodes: [List<Int>]) {
  var message = List<u8>()
  write_roll_call(@newest.size, edit message)
  var words = List.filled_by(@newest.size, at => Word.data(message.load_le64(at * 8)))
  for versions in nodes { answer_roll_call(edit words, versions) }
  message.clear()
  for word in words {
    if word is :data(value) { message.put_le64(value) }
  }

  @hear_answers(message)
}

test "a roll call finds the newest version of each region, whoever has it" {
  var join = Join.new(4, 0)
  expect not join.is_caught_up([9; 4])
  join.call_roll([[1, 256, 0, 3], [2, 255, 0, 1 << 55], [0, 1, 0, 4]])
  expect join.newest == [2, 256, 0, 1 << 55]
  expect join.is_caught_up([2, 257, 0, 1 << 55]) and not join.is_caught_up([2, 255, 0, 1 << 55])
}

test "changes are only applied to a copy that has missed nothing" {
  var owner = new_mirror(), mirror = new_mirror(), join = Join.new(2, 0)
  _ = owner.change(0, 1)
  stale = owner.whole()

  // Before the answers, the node can't know that it missed the first change.
  join.receive(owner.change(10, 2), edit mirror)
  expect mirror == new_mirror()

  // An older whole copy can be kept, but the next change doesn't follow from it.
  join.call_roll([[0, 1]])
  join.receive(stale, edit mirror)
  join.receive(owner.change(20, 3), edit mirror)
  expect mirror.whole() == stale and not join.is_caught_up(mirror.versions)

  join.receive(owner.whole(), edit mirror)
  join.receive(owner.change(30, 4), edit mirror)
  expect mirror == owner and join.is_caught_up(mirror.versions)
}

test "a region that was never published needs no copy" {
  var owner = new_mirror(), mirror = new_mirror(), join = Join.new(2, 0)
  join.call_roll([owner.versions])
  expect join.is_caught_up(mirror.versions)
  join.receive(owner.change(each(0, 39), 1), edit mirror)
  expect mirror == owner
}
