// When changes share one of an update's ranges, and what those ranges mean in claims. mirror.stet
// has their format.

pub const range_header_size = 8

// Changes with at most this many bytes between them share a range, since sending the gap costs no
// more than another header would.
pub const max_gap = range_header_size

// The byte that an update's ranges have for an offset in its region, or none if they leave it out.
pub spec fn byte_in_ranges(ranges: [u8], offset: Int) -> u8? {
  decreases ranges.size

  if ranges.size < range_header_size { return none }
  start = Int(ranges.load_le32(0))
  size = Int(ranges.load_le32(4))
  if ranges.size < range_header_size + size { return none }
  if byte_in_ranges(ranges[range_header_size + size..], offset) is some(byte) { return byte }
  if start <= offset < start + size { ranges[range_header_size + offset - start] } else { none }
}

// Each range is complete, and inside a region of this size.
pub spec fn ranges_fit(ranges: [u8], region_size: Int) -> Bool {
  decreases ranges.size

  if ranges.size < range_header_size { return true }
  size = Int(ranges.load_le32(4))
  ranges.load_le32(0) + size <= region_size
    and range_header_size + size <= ranges.size
    and ranges_fit(ranges[range_header_size + size..], region_size)
}

// Nothing follows the last range.
pub spec fn are_whole_ranges(ranges: [u8]) -> Bool {
  decreases ranges.size

  if ranges.size < range_header_size { return ranges.size == 0 }
  end = range_header_size + ranges.load_le32(4)
  end <= ranges.size and are_whole_ranges(ranges[end..])
}

// Whole ranges mean the same whatever is put after them.
pub proof fn ranges_join(first: [u8], second: [u8], region_size: Int) {
  require are_whole_ranges(first)
  decreases first.size

  claim are_whole_ranges(first + second) == are_whole_ranges(second)
  claim ranges_fit(first + second, region_size)
    == (ranges_fit(first, region_size) and ranges_fit(second, region_size))
  claim every offset: Size {
    byte_in_ranges(first + second, offset)
      == (byte_in_ranges(second, offset) else byte_in_ranges(first, offset))
  }

  if first.size > 0 {
    end = range_header_size + first.load_le32(4)
    ranges_join(first[end..], second, region_size)
  }
}
