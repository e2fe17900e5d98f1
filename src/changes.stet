// Remembers which bytes of a region have changed, and lists them as ranges. The work depends on how
// much has changed, and not on the size of the region.

pub const block_size = 64

// The bytes from `start` up to but not including `end`.
pub data Span { start: Size, end: Size }

pub fn Span.size(self) -> Int { @end - @start }

// Each block has a mask with a bit for each of its bytes. `blocks` lists those whose mask isn't 0.
pub type Changes { masks: List<u64>, pub readonly blocks: List<Size> = [] }
  claim every block in @blocks { block < @masks.size }
  claim every block, mask in @masks { mask == 0 or @blocks.has(block) }

pub spec fn Changes.is_marked(self, at: Int) -> Bool {
  0 <= at < @masks.size * block_size and has_bit(@masks[at / block_size], at % block_size)
}

pub fn Changes.new(region_size: Size) -> Changes {
  claim every at: Size { not result.is_marked(at) }

  Changes { masks: List.filled(region_size.ceil_div(block_size), u64(0)) }
}

pub fn Changes.is_empty(self) -> Bool {
  claim if result {
    every at: Size { not @is_marked(at) }
  }

  @blocks.is_empty()
}

// Marks the bytes of a block whose bits are set in `mask`.
pub fn Changes.mark_block(edit self, block: Size, mask: u64) {
  claim every at: Size {
    @is_marked(at) == ((old self).is_marked(at) or has_bit(mask, at - block * block_size))
  }

  if mask == 0 { return }
  if @masks[block] == 0 { @blocks.push(block) }
  @masks[block] |= mask
}

pub fn Changes.mark(edit self, span: Span) {
  claim every at: Size {
    @is_marked(at) == ((old self).is_marked(at) or span.start <= at < span.end)
  }

  var at = span.start
  while at < span.end {
    invariant span.start <= at and (at <= span.end or at == span.start)
    invariant every byte: Size {
      @is_marked(byte) == ((old self).is_marked(byte) or span.start <= byte < at)
    }

    first = at % block_size
    count = min(span.end - at, block_size - first)
    proof run_of_ones(first, count)
    @mark_block(at / block_size, (u64.max_value() >> (block_size - count)) << first)
    at += count
  }
}

pub fn Changes.clear(edit self) {
  claim every at: Size { not @is_marked(at) }

  for block in @blocks { @masks[block] = 0 }
  @blocks.clear()
}

// Visits spans that cover the marked bytes, in order, and then forgets them. Changes with at most
// `max_gap` unchanged bytes between them share a span.
pub fn Changes.drain(edit self, max_gap: Size, visit: fn(Span)) {
  @blocks.sort()
  var open: Span? = none
  for block in @blocks {
    var mask = @masks[block]
    while mask != 0 {
      first = mask.trailing_zeros()
      count = (~(mask >> first)).trailing_zeros()
      start = block * block_size + first

      // Adding the lowest set bit carries through its run of ones, and so clears that run.
      mask &= mask +% (u64(1) << first)

      if edit open is some(span) and start - span.end <= max_gap {
        span.end = start + count
      } else {
        if open is some(span) { visit(span) }
        open = Span { start, end: start + count }
      }
    }
  }

  if open is some(span) { visit(span) }
  @clear()
}

proof fn run_of_ones(first: Int, count: Int) {
  require 0 <= first, 1 <= count, first + count <= 64

  claim every bit in 0..64 {
    has_bit((u64.max_value() >> (64 - count)) <<% first, bit) == (first <= bit < first + count)
  } by bits
}
