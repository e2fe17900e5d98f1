// An update that goes in place of another. It may be replaced in its turn after any frame, so it's
// encoded only as far as it's sent, and the next correction just adds its own changes.
import ./changes { Changes, Span, covers }
import ./mirror { marks_differences, max_update_words, update_header_size }
import ./ranges {
  are_whole_ranges, byte_in_ranges, max_gap, range_header_size, ranges_fit, ranges_join,
}
import ./span_set { SpanSet }
import ./wire { word_size }

// How much of its region an update has. The whole region goes as one range.
pub type Extent = changes | whole_region

pub type Replacement {
  // Where the changes are. There, `bytes` is the region as it was at the latest `start_over`,
  // since the node may publish again before they're all encoded.
  spans: SpanSet,
  pub readonly bytes: List<u8>,

  // What's still to be encoded of the latest range, or none once the update is complete.
  rest: Span? = none,
}
  claim @spans.fits(@bytes.size)

// The update turns `before` into `after`, and would still do that with only its changes.
pub spec fn Replacement.turns_into(self, before: [u8], after: [u8], extent: Extent) -> Bool {
  before.size == after.size == @bytes.size
    and (if extent is :whole_region { after == @bytes })
    and every at, byte in after {
      byte == if @spans.has(at) { @bytes[at] } else { before[at] }
    }
}

pub spec fn Replacement.is_at_start(self) -> Bool { @rest == Span { start: 0, end: 0 } }

pub spec fn Replacement.is_complete(self) -> Bool { @rest is none }

// `update` is a header and all that has been encoded, and won't outgrow one of the whole region.
pub spec fn Replacement.has_encoded(self, update: [u8], extent: Extent) -> Bool {
  if update.size < update_header_size { return false }
  ranges = update[update_header_size..]
  rest = @rest
    else return @has_bytes_below(@bytes.size, ranges, extent)
      and update.size % word_size == 0
      and update.size / word_size <= max_update_words(@bytes.size)

  if rest.end == 0 { return rest.start == 0 and ranges.is_empty() }
  rest.start <= rest.end <= @bytes.size
    and are_whole_ranges(ranges + @bytes[rest.start..rest.end])
    and @has_bytes_below(rest.end, ranges + @bytes[rest.start..rest.end], extent)
    and ranges.size <= range_header_size + rest.start
    and every at in rest.end..=rest.end + max_gap { not @has(at, extent) }
}

// These ranges have just the update's bytes that come before `end`.
spec fn Replacement.has_bytes_below(self, end: Int, ranges: [u8], extent: Extent) -> Bool {
  ranges_fit(ranges, @bytes.size) and every at, byte in @bytes {
    byte_in_ranges(ranges, at) == if at < end and @has(at, extent) { some(byte) } else { none }
  }
}

pub spec fn Replacement.has(self, at: Int, extent: Extent) -> Bool {
  if extent is :whole_region { 0 <= at < @bytes.size } else { @spans.has(at) }
}

pub fn Replacement.new(region_size: Size) -> Replacement {
  Replacement { spans: SpanSet.new(), bytes: List.filled(region_size, u8(0)) }
}

pub fn Replacement.is_empty(self) -> Bool { @spans.is_empty() }

pub fn Replacement.clear(edit self) {
  @spans = SpanSet.new()
  @rest = none
}

// Takes in the region's changes, and goes back to the first range.
pub fn Replacement.start_over(edit self, region: [u8], edit changes: Changes) {
  require region.size == @bytes.size

  claim @is_at_start()

  // It will do for a copy that has had what this one had before, and for a copy that hasn't.
  claim every missed: List<u8>, got: List<u8>, extent: Extent {
    if (old self).turns_into(missed, got, extent) and marks_differences(old changes, got, region) {
      @turns_into(missed, region, extent) and @turns_into(got, region, extent)
    }
  }

  claim if (old self).is_empty() {
    every held: List<u8> {
      if marks_differences(old changes, held, region) { @turns_into(held, region, :changes) }
    }
  }

  spans = changes.drain(max_gap)
  for index, span in spans {
    invariant every at: Size {
      if (old @spans).has(at) or covers(spans[..index], at) { @spans.has(at) }
    }

    invariant every at, byte in @bytes {
      byte == region[at]
        or (byte == old @bytes[at]
          and @spans.has(at) == (old @spans).has(at)
          and not covers(spans[..index], at))
    }

    if span.end > region.size { panic("a change is outside its region") }
    @spans.add(span)

    // The gap on either side may now be part of a range.
    (from, to) = (max(span.start - max_gap, 0), min(span.end + max_gap, region.size))
    @bytes[from..to].copy_from(region[from..to])
  }

  @rewind()
}

// Takes in the rest of the region, as it was at the latest `start_over`, so that it can go whole.
// Each later `start_over` keeps all of it up to date.
pub fn Replacement.widen(edit self, region: [u8]) {
  require region.size == @bytes.size

  @bytes.copy_from(region)
}

// Goes back to the first range.
pub fn Replacement.rewind(edit self) { @rest = Span { start: 0, end: 0 } }

fn Replacement.range_after(self, offset: Size, extent: Extent) -> Span? {
  if extent is :changes { return @spans.first_after(offset) }
  if offset < @bytes.size { Span { start: 0, end: @bytes.size } } else { none }
}

// Goes on encoding until the update has this size or is complete. It starts as just its header.
pub fn Replacement.encode_until(edit self, size: Size, extent: Extent, edit update: List<u8>) {
  claim if (old self).has_encoded(old update, extent) { @has_encoded(update, extent) }
  claim update.starts_with(old update) and (update.size >= size or @is_complete())
  claim identical(self, Replacement { ..old self, rest: @rest })

  while @rest is not none and update.size < size {
    @encode_more(size - update.size, extent, edit update)
  }
}

// Adds a range's header, or up to `limit` of its bytes, or the padding that ends the update.
fn Replacement.encode_more(edit self, limit: Size, extent: Extent, edit update: List<u8>) {
  claim if (old self).has_encoded(old update, extent) { @has_encoded(update, extent) }
  claim update.starts_with(old update)

  rest = @rest else return
  spec is_sound = (old self).has_encoded(old update, extent)
  if rest.start < rest.end {
    end = min(rest.end, rest.start + limit)
    update.extend(@bytes[rest.start..end])
    @rest = Span { start: end, end: rest.end }
    prove if is_sound {
      update[update_header_size..] + @bytes[end..rest.end]
        == (old update)[update_header_size..] + @bytes[rest.start..rest.end]
    }
  } else if @range_after(rest.end, extent) is some(span) {
    update.put_le32(u32(span.start))
    update.put_le32(u32(span.size()))
    @rest = span
    prove if is_sound { @has_encoded(update, extent) } by {
      prove @has(span.end - 1, extent) and @has(span.start, extent)
      added = update[old update.size..] + @bytes[span.start..span.end]
      prove update[update_header_size..] + @bytes[span.start..span.end]
        == (old update)[update_header_size..] + added
      ranges_join((old update)[update_header_size..], added, @bytes.size)
    }
  } else {
    update.grow_to(update.size.round_up(word_size), 0)
    @rest = none
    prove if is_sound { @has_encoded(update, extent) } by {
      ranges_join((old update)[update_header_size..], update[old update.size..], @bytes.size)
    }
  }
}
