import ./mirror { Mirror, lay_out }

type Step = Int where 1 <= it <= 40

test "however it's pieced together, it's the update that has all the same changes" (
  rounds: List<(List<(u8, u8)>, u8)>,
  step: Step,
) {
  var mirror = Mirror.new(lay_out([259])), draft = List.filled(259, u8(0))
  var replacement = Replacement.new(259), all = Changes.new(259), update = List<u8>()
  for (writes, size) in rounds + [([], 0)] {
    var written = Changes.new(259), changed = Changes.new(259)
    for (at, byte) in writes {
      draft[at] = byte
      written.mark(Span { start: at, end: Int(at) + 1 })
      all.mark(Span { start: at, end: Int(at) + 1 })
    }

    mirror.publish(0, draft, written, edit changed)
    replacement.start_over(draft, edit written)
    mirror.begin_update(0, edit update)
    replacement.encode_until(size, :changes, edit update)
  }

  for size in update.size..320 by step {
    replacement.encode_until(size, :changes, edit update)
    expect update.size < size + word_size
  }

  var expected = List<u8>()
  mirror.encode_changes(0, edit all, edit expected)
  expect update == expected
}
