// A set of offsets, kept as spans that are merged as an update's ranges are. Unlike `Changes`, it
// can be read from its start at any time, without looking at the rest.
import sorted { SortedMap }
import ./changes { Span }
import ./ranges { max_gap }

// It maps each span's end to its start.
pub type SpanSet { starts: SortedMap<Int, Int> }
  claim @starts.is_valid()
  claim every span in @starts.entries() { 0 <= span.value < span.key }
  claim every first in @starts.entries() {
    every second in @starts.entries() {
      second.key <= first.key or first.key + max_gap < second.value
    }
  }

pub spec fn SpanSet.has(self, offset: Int) -> Bool {
  any span in @starts.entries() { span.value <= offset < span.key }
}

pub spec fn SpanSet.fits(self, size: Int) -> Bool {
  every span in @starts.entries() { span.key <= size }
}

pub fn SpanSet.new() -> SpanSet {
  claim every at: Size { not result.has(at) }

  SpanSet { starts: SortedMap.new() }
}

pub fn SpanSet.is_empty(self) -> Bool {
  claim if result {
    every at: Size { not @has(at) }
  }

  @starts.is_empty()
}

// The first span that ends after this offset.
pub fn SpanSet.first_after(self, offset: Int) -> Span? {
  claim if result is some(span) {
    offset < span.end
      and @starts.get(span.end) == span.start
      and every other in @starts.entries() { other.key <= offset or span.end <= other.key }
  } else {
    every other in @starts.entries() { other.key <= offset }
  }

  claim if result is some(span) {
    span.start < span.end and every at: Size {
      (if span.start <= at < span.end { @has(at) })
        and if offset <= at < span.start or span.end <= at <= span.end + max_gap { not @has(at) }
    }
  } else {
    every at: Size { at < offset or not @has(at) }
  }

  var later = @starts.iter().at_least(offset + 1)
  entry = try later.next()
  Span { start: entry.value, end: entry.key }
}

pub fn SpanSet.add(edit self, span: Span) {
  require span.start < span.end

  // Nothing is lost, and nothing is added but the span and the gaps beside it.
  claim every at: Size {
    if (old self).has(at) or span.start <= at < span.end { @has(at) }
  }

  claim every at: Size {
    if @has(at) {
      (old self).has(at) or span.start - max_gap <= at < span.end + max_gap
    }
  }

  claim every size: Size {
    if (old self).fits(size) and span.end <= size { @fits(size) }
  }

  var merged = span
  while @first_after(span.start - max_gap - 1) is some(near) and near.start <= span.end + max_gap {
    invariant merged.start <= span.start and span.end <= merged.end
    invariant every at: Size {
      if (old self).has(at) { @has(at) or merged.start <= at < merged.end }
    }

    invariant every at: Size {
      if @has(at) or merged.start <= at < merged.end {
        (old self).has(at) or span.start - max_gap <= at < span.end + max_gap
      }
    }

    invariant every size: Size {
      if (old self).fits(size) and span.end <= size { @fits(size) and merged.end <= size }
    }

    // Whatever is still to be merged is near the span itself.
    invariant every other in @starts.entries() {
      (other.key + max_gap < merged.start or span.start <= other.key + max_gap)
        and (merged.end + max_gap < other.value or other.value <= span.end + max_gap)
    }

    _ = @starts.remove(near.end)
    merged = Span { start: min(merged.start, near.start), end: max(merged.end, near.end) }
  }

  _ = @starts.put(merged.end, merged.start)
}
