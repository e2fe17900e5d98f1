// A set of offsets, kept as spans that are merged as an update's ranges are. Unlike `Changes`, it
// can be read from its start at any time, without looking at the rest.
import sorted { SortedMap }
import ./changes { Span }
import ./ranges { range_header_size }

// Spans with at most this many bytes between them become one.
pub const max_gap = range_header_size

// It maps each span's end to its start.
pub type SpanSet { starts: SortedMap<Int, Int> }

pub fn SpanSet.new() -> SpanSet { SpanSet { starts: SortedMap.new() } }

pub fn SpanSet.is_empty(self) -> Bool { @starts.is_empty() }

// The first span that ends after this offset.
pub fn SpanSet.first_after(self, offset: Int) -> Span? {
  var later = @starts.iter().at_least(offset + 1)
  entry = try later.next()
  Span { start: entry.value, end: entry.key }
}

pub fn SpanSet.add(edit self, span: Span) {
  require span.start < span.end

  var merged = span
  while @first_after(span.start - max_gap - 1) is some(near) and near.start <= span.end + max_gap {
    _ = @starts.remove(near.end)
    merged = Span { start: min(merged.start, near.start), end: max(merged.end, near.end) }
  }

  _ = @starts.put(merged.end, merged.start)
}
