// Remembers which bytes of a region have changed, and lists them as ranges. The work depends on how
// much has changed, and not on the size of the region.

pub const block_size = 64

// The bytes from `start` up to but not including `end`.
pub data Span { start: Size, end: Size }

pub fn Span.size(self) -> Int { @end - @start }

// Each block has a mask with a bit for each of its bytes. `blocks` lists those whose mask isn't 0.
pub type Changes { masks: List<u64>, pub readonly blocks: List<Size> = [] }
  claim every block in @blocks { block < @masks.size }
  claim every block, mask in @masks { (mask != 0) == @blocks.has(block) }
  claim every j in 0..@blocks.size {
    every i in 0..j { @blocks[i] != @blocks[j] }
  }

pub spec fn Changes.is_marked(self, at: Int) -> Bool {
  0 <= at < @masks.size * block_size and has_bit(@masks[at / block_size], at % block_size)
}

pub fn Changes.new(region_size: Size) -> Changes {
  claim every at: Size { not result.is_marked(at) }

  Changes { masks: List.filled(region_size.ceil_div(block_size), u64(0)) }
}

pub fn Changes.is_empty(self) -> Bool {
  claim if result {
    every at: Size { not @is_marked(at) }
  }

  @blocks.is_empty()
}

// Marks the bytes of a block whose bits are set in `mask`.
pub fn Changes.mark_block(edit self, block: Size, mask: u64) {
  claim every at: Size {
    @is_marked(at) == ((old self).is_marked(at) or has_bit(mask, at - block * block_size))
  }

  if mask == 0 { return }
  if @masks[block] == 0 { @blocks.push(block) }
  @masks[block] |= mask
}

pub fn Changes.mark(edit self, span: Span) {
  claim every at: Size {
    @is_marked(at) == ((old self).is_marked(at) or span.start <= at < span.end)
  }

  var at = span.start
  while at < span.end {
    invariant span.start <= at and (at <= span.end or at == span.start)

    first = at % block_size
    count = min(span.end - at, block_size - first)
    @mark_block(at / block_size, (u64.max_value() >> (block_size - count)) << first)
    at += count
  }
}

pub fn Changes.clear(edit self) {
  claim every at: Size { not @is_marked(at) }

  for index, block in @blocks {
    invariant every other, mask in @masks {
      mask == 0 or (old @masks[other] != 0 and not @blocks[..index].has(other))
    }

    @masks[block] = 0
  }

  @blocks.clear()
}

// Lists spans that cover the marked bytes, in order, and then forgets them. Changes with at most
// `max_gap` unchanged bytes between them share a span.
pub fn Changes.drain(edit self, max_gap: Size) -> List<Span> {
  // No change is left out.
  claim every at: Size {
    if (old self).is_marked(at) { covers(result, at) }
  }

  // A span begins and ends with a change, and is too far from the next to be merged with it.
  claim every span in result {
    span.start < span.end
      and (old self).is_marked(span.start)
      and (old self).is_marked(span.end - 1)
  }

  claim every i in 1..result.size { result[i - 1].end + max_gap < result[i].start }

  // No more than `max_gap` unchanged bytes in a row are sent.
  claim every at: Size {
    if covers(result, at) { (old self).has_mark_within(at, max_gap) }
  }

  claim every at: Size { not @is_marked(at) }

  @blocks.sort()
  var spans = List<Span>()
  spans.reserve(@blocks.size)
  for index, block in @blocks {
    // The spans cover every change in the blocks that are done.
    invariant every at: Size {
      if @is_marked(at) and @blocks[..index].has(at / block_size) { covers(spans, at) }
    }

    invariant every span in spans {
      span.start < span.end and @is_marked(span.start) and @is_marked(span.end - 1)
    }

    invariant every at: Size {
      if covers(spans, at) { @has_mark_within(at, max_gap) }
    }

    // The spans stay too far apart to merge, and the last ends before the next block begins.
    invariant every i in 1..spans.size { spans[i - 1].end + max_gap < spans[i].start }
    invariant if spans.size > 0 {
      index > 0 and spans[spans.size - 1].end <= (@blocks[index - 1] + 1) * block_size
    }

    // The bits below `done` have been cleared from `mask`, and are covered by the spans.
    var mask = @masks[block]
    spec var done = 0
    while mask != 0 {
      invariant every bit in 0..64 {
        has_bit(mask, bit) == (bit >= done and has_bit(@masks[block], bit))
      }

      invariant every at: Size {
        if @is_marked(at)
            and (@blocks[..index].has(at / block_size)
              or block * block_size <= at < block * block_size + done) {
          covers(spans, at)
        }
      }

      (first, count) = take_lowest_run(edit mask)
      start = block * block_size + first
      prove every at in start - max_gap..start + count {
        @is_marked(max(at, start)) and @has_mark_within(at, max_gap)
      }

      add_span(edit spans, Span { start, end: start + count }, max_gap)
      spec done = first + count
    }
  }

  @clear()
  spans
}

// This byte is marked, or one of the next `distance` bytes is.
spec fn Changes.has_mark_within(self, at: Int, distance: Size) -> Bool {
  any marked in at..=at + distance { @is_marked(marked) }
}

pub spec fn covers(spans: [Span], at: Int) -> Bool {
  any span in spans { span.start <= at < span.end }
}

// Adds a span that comes after all the others, and merges it with the last if they're near enough.
inline fn add_span(edit spans: List<Span>, span: Span, max_gap: Size) {
  proved require span.start < span.end
  proved require if spans.last() is some(last) { last.start < last.end <= span.start }

  claim every at: Size {
    if covers(old spans, at) or span.start <= at < span.end { covers(spans, at) }
  }

  claim every at: Size {
    if covers(spans, at) {
      covers(old spans, at) or span.start - max_gap <= at < span.end
    }
  }

  if edit spans.last() is some(last) and span.start - last.end <= max_gap {
    last.end = span.end
  } else {
    spans.push(span)
  }
}

// Clears the lowest run of ones, and returns its first bit and its length.
inline fn take_lowest_run(edit mask: u64) -> (Int, Int) {
  proved require mask != 0

  claim 0 <= result.0 and 1 <= result.1 and result.0 + result.1 <= 64
  claim every bit in 0..64 {
    if bit < result.0 + result.1 {
      has_bit(old mask, bit) == (bit >= result.0) and not has_bit(mask, bit)
    } else {
      has_bit(mask, bit) == has_bit(old mask, bit)
    }
  } by bits

  first = mask.trailing_zeros()
  count = (~(mask >> first)).trailing_zeros()

  // Adding the lowest set bit carries through its run of ones, and so clears that run.
  mask &= mask +% (u64(1) << first)
  (first, count)
}
