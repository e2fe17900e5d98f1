import ./changes { Changes }

fn SpanSet.list(self) -> List<Span> {
  var spans = List<Span>()
  while @first_after(spans.last()?.end else 0) is some(span) { spans.push(span) }
  spans
}

type Length = Int where 1 <= it <= 40

test "it has the spans that the same changes would be sent as" (marks: List<(u8, Length)>) {
  var set = SpanSet.new(), changes = Changes.new(300)
  for (start, length) in marks {
    span = Span { start, end: Int(start) + length }
    set.add(span)
    changes.mark(span)
  }

  expect set.list() == changes.drain(8) and set.is_empty() == marks.is_empty()
}

test "a span joins a neighbor on either side that's 8 bytes away, and not one that's 9" {
  (before, after) = (each(8, 9), each(8, 9))
  var set = SpanSet.new()
  for start in [19 - before, 21 + after, 20] { set.add(Span { start, end: start + 1 }) }
  expect set.list().size == 1 + Int(before == 9) + Int(after == 9)
}
