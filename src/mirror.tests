// Node 1 writes single bytes in its region and publishes them. Returns the update that results.
fn Mirror.change(edit self, writes: [(u8, u8)]) -> List<u8> {
  region = @regions[1]
  var draft = copy @bytes[region.start..region.end]
  var written = Changes.new(draft.size), changed = Changes.new(draft.size)
  for (at, value) in writes {
    draft[at] = value
    written.mark(Span { start: at, end: Int(at) + 1 })
  }

  @publish(1, draft, written, edit changed)
  expect @bytes[region.start..region.end] == draft

  var update = List<u8>()
  @encode_changes(1, edit changed, edit update)
  update
}

test "changes 8 bytes apart share a header, and those 9 apart don't" {
  var mirror = Mirror.new(lay_out([3, 40]))
  expect mirror.change([(2, 0xaa), (11, 0xbb), (21, 0xcc)]) == concat([
    [1, 1, 0, 0, 0, 0, 0, 0],
    [2, 0, 0, 0, 10, 0, 0, 0],
    [0xaa, 0, 0, 0, 0, 0, 0, 0, 0, 0xbb],
    [21, 0, 0, 0, 1, 0, 0, 0],
    [0xcc],
    [0, 0, 0, 0, 0],
  ])
}

test "writing what's already there makes no new version" {
  var mirror = Mirror.new(lay_out([3, 40]))
  _ = mirror.change([(2, 7)])
  _ = mirror.change([(2, 7), (30, 0)])
  expect mirror.versions == [0, 1]
}

test "an update that comes again doesn't undo a later one" {
  var owner = Mirror.new(lay_out([3, 40])), reader = Mirror.new(lay_out([3, 40]))
  first = owner.change([(0, 1)])
  second = owner.change([(0, 2)])
  for update in [first, second, first] { reader.apply(update) }
  expect reader.bytes[3] == 2 and reader.versions == [0, 2]
}

test "updates keep a copy equal, and are no larger than the region" (rounds: List<List<(u8, u8)>>) {
  var owner = Mirror.new(lay_out([3, 259, 5])), reader = Mirror.new(lay_out([3, 259, 5]))
  for writes in rounds {
    update = owner.change(writes)
    expect update.size % 8 == 0 and update.size <= max_update_words(259) * 8
    reader.apply(update)
    expect reader == owner
  }
}

test "two updates' ranges make one that does for both, and is no shorter than either" (
  first_writes: List<(u8, u8)>,
  second_writes: List<(u8, u8)>,
) {
  var owner = Mirror.new(lay_out([3, 259, 5]))
  var missed_both = copy owner, had_first = copy owner
  first = owner.change(first_writes)
  second = owner.change(second_writes)
  had_first.apply(first)

  var changes = Changes.new(259), both = List<u8>()
  owner.mark_ranges(first, edit changes)
  owner.mark_ranges(second, edit changes)
  owner.encode_changes(1, edit changes, edit both)
  missed_both.apply(both)
  had_first.apply(both)
  expect missed_both == owner and had_first == owner
  expect both.size >= max(first.size, second.size)
}

test "an update's own ranges give the same update again" (writes: List<(u8, u8)>) {
  var owner = Mirror.new(lay_out([3, 259, 5])), changes = Changes.new(259), again = List<u8>()
  update = owner.change(writes)
  owner.mark_ranges(update, edit changes)
  owner.encode_changes(1, edit changes, edit again)
  expect again == update
}

test "no spacing of changes makes an update larger than the region" {
  stride = each(1..20)
  var mirror = Mirror.new(lay_out([0, 256]))
  var writes = List<(u8, u8)>()
  for at in 0..256 by stride { writes.push((u8(at), 1)) }
  expect mirror.change(writes).size <= max_update_words(256) * 8
}

test "a version can carry into any bit of its 7 bytes" {
  version = 1 << each(1..56)
  var owner = Mirror.new(lay_out([3, 40]))
  owner.versions[1] = version - 1
  var reader = copy owner
  reader.apply(owner.change([(0, 1)]))
  expect reader.versions == [0, version] and reader == owner
}
