// An update that goes in place of another. It may be replaced in its turn after any frame, so it's
// encoded only as far as it's sent, and the next correction just adds its own changes.
import ./changes { Changes, Span }
import ./span_set { SpanSet, max_gap }
import ./wire { word_size }

pub type Replacement {
  // The update's ranges. In those, `bytes` is the region as it was at the latest `start_over`,
  // since the node may publish again before they're all encoded.
  spans: SpanSet,
  bytes: List<u8>,

  // Whether the whole region goes as one range, in place of `spans`.
  is_whole: Bool = false,

  // What's still to be encoded of the latest range, or none once the update is complete.
  rest: Span? = none,
}

pub fn Replacement.new(region_size: Size) -> Replacement {
  Replacement { spans: SpanSet.new(), bytes: List.filled(region_size, u8(0)) }
}

pub fn Replacement.is_empty(self) -> Bool { @spans.is_empty() }

pub fn Replacement.clear(edit self) {
  @spans = SpanSet.new()
  @is_whole = false
  @rest = none
}

// Takes in the region's changes, and goes back to the first range.
pub fn Replacement.start_over(edit self, region: [u8], edit changes: Changes) {
  for span in changes.drain(max_gap) {
    @spans.add(span)

    // The gap on either side may now be part of a range.
    (from, to) = (max(span.start - max_gap, 0), min(span.end + max_gap, region.size))
    @bytes[from..to].copy_from(region[from..to])
  }

  @rest = Span { start: 0, end: 0 }
}

// Has the whole region go, until `narrow`. The region is as it was at the latest `start_over`.
pub fn Replacement.widen(edit self, region: [u8]) {
  if not @is_whole { @bytes.copy_from(region) }
  @is_whole = true
}

// Goes back to the first range, and has only the changes go.
pub fn Replacement.narrow(edit self) {
  @is_whole = false
  @rest = Span { start: 0, end: 0 }
}

fn Replacement.range_after(self, offset: Size) -> Span? {
  if not @is_whole { return @spans.first_after(offset) }
  if offset < @bytes.size { Span { start: 0, end: @bytes.size } } else { none }
}

// Goes on encoding until the update has this size or is complete. It starts as just its header.
pub fn Replacement.encode_until(edit self, size: Size, edit update: List<u8>) {
  while @rest is some(rest) and update.size < size {
    if rest.start < rest.end {
      end = min(rest.end, rest.start + size - update.size)
      update.extend(@bytes[rest.start..end])
      @rest = Span { start: end, end: rest.end }
    } else if @range_after(rest.end) is some(span) {
      update.put_le32(u32(span.start))
      update.put_le32(u32(span.size()))
      @rest = span
    } else {
      update.grow_to(update.size.round_up(word_size), 0)
      @rest = none
    }
  }
}
