fn Changes.drained(edit self, max_gap: Size) -> List<(Int, Int)> {
  @drain(max_gap).map(span => (span.start, span.end))
}

fn merged(marks: [(Size, Size)], max_gap: Size) -> List<(Int, Int)> {
  var changes = Changes.new(300)
  for (start, end) in marks { changes.mark(Span { start, end }) }
  changes.drained(max_gap)
}

test "changes share a span only if the gap is small enough" {
  expect merged([(0, 4), (12, 16)], 8) == [(0, 16)]
  expect merged([(0, 4), (13, 16)], 8) == [(0, 4), (13, 16)]
}

test "spans come out in order, across blocks and up to the last byte" {
  expect merged([(290, 300), (60, 200), (5, 5), (64, 128)], 0) == [(60, 200), (290, 300)]
}

// The plain version looks at one byte at a time.
fn plain_spans(is_marked: [Bool], max_gap: Size) -> List<(Int, Int)> {
  var spans = List<(Int, Int)>()
  for at in 0..is_marked.size {
    if not is_marked[at] { continue }
    if edit spans.last() is some(last) and at - last.1 <= max_gap {
      last.1 = at + 1
    } else {
      spans.push((at, at + 1))
    }
  }

  spans
}

type Gap = Int where 0 <= it <= 12
type Length = Int where 0 <= it <= 130

test "it agrees with the plain version, each time that it's drained" (
  rounds: List<List<(u8, Length)>>,
  max_gap: Gap,
) {
  var changes = Changes.new(385)
  for marks in rounds {
    var is_marked = List.filled(385, false)
    for (start, length) in marks {
      end = Int(start) + length
      changes.mark(Span { start, end })
      is_marked[Int(start)..end].fill(true)
    }

    expect changes.drained(max_gap) == plain_spans(is_marked, max_gap)
    expect changes.is_empty()
  }
}
