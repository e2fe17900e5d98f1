// One node's copy of the shared array, and the updates that carry a region from one copy to
// another.
//
// An update is a whole number of 8-byte words. Its numbers are little-endian.
//
//     owner: 1 byte, version: 7 bytes
//     for each range: offset in the region: 4 bytes, size: 4 bytes, and then its bytes
//     zeros, up to the end of a word
import ./changes { Changes, Span, covers }
import ./ranges {
  are_whole_ranges, byte_in_ranges, max_gap, range_header_size, ranges_fit, ranges_join,
}
import ./wire { word_size }

pub const update_header_size = 8

pub const max_region_size = 0xffff_ffff

// An update's first word, or any word of a roll call.
pub data Header { owner: u8, version: Int }

pub fn Header.pack(self) -> u64 { (u64(@version) << 8) | @owner }

pub fn Header.unpack(word: u64) -> Header {
  Header { owner: u8(word & 0xff), version: Int(word >> 8) }
}

pub type Mirror {
  // Node i owns regions[i], and this copy of it is as of that node's update number versions[i].
  pub readonly regions: List<Span>,
  pub readonly versions: List<Int>,
  pub readonly bytes: List<u8>,
}
  claim @versions.size == @regions.size
  claim are_laid_out(@regions, @bytes.size)

// The regions are in order inside an array of this size, and no two overlap.
pub spec fn are_laid_out(regions: [Span], size: Int) -> Bool {
  every node, region in regions {
    region.start <= region.end <= size
      and every earlier in 0..node { regions[earlier].end <= region.start }
  }
}

// This copy of a node's region.
pub spec fn Mirror.region(self, owner: Int) -> [u8] {
  require 0 <= owner < @regions.size

  @bytes[@regions[owner].start..@regions[owner].end]
}

// No region has gone back to an older version, or changed without getting a newer one.
pub spec fn Mirror.follows(self, earlier: Mirror) -> Bool {
  @regions == earlier.regions and every owner, version in earlier.versions {
    @versions[owner] >= version
      and (@versions[owner] > version or @region(owner) == earlier.region(owner))
  }
}

// Puts regions of these sizes end to end.
pub fn lay_out(region_sizes: [Int]) -> List<Span> {
  require region_sizes.all(size => size >= 0)

  claim result.size == region_sizes.size
  claim every node, size in region_sizes { result[node].end - result[node].start == size }
  claim are_laid_out(result, result.last()?.end else 0)

  var regions = List<Span>(), total = 0
  for size in region_sizes {
    regions.push(Span { start: total, end: total + size })
    total += size
  }

  regions
}

pub fn Mirror.new(regions: [Span]) -> Mirror {
  proved require are_laid_out(regions, regions.last()?.end else 0)

  bytes = List.filled(regions.last()?.end else 0, u8(0))
  Mirror { regions: copy regions, versions: List.filled(regions.size, 0), bytes }
}

// The most words that an update can take. Every gap that's left between two ranges is larger than
// the header that it costs, so no update is larger than one that has the whole region.
pub fn max_update_words(region_size: Size) -> Size {
  (update_header_size + range_header_size + region_size).ceil_div(word_size)
}

// Replaces `update` with one that has the region's changed ranges, and forgets those changes.
pub fn Mirror.encode_changes(self, owner: u8, edit changes: Changes, edit update: List<u8>) {
  claim @describes(update, owner)

  // It brings up to date any copy that differs only in those changes.
  claim every earlier: List<u8> {
    if marks_differences(old changes, earlier, @region(owner)) {
      turns_into(update, earlier, @region(owner))
    }
  }

  @begin_update(owner, edit update)
  spans = changes.drain(max_gap)
  for index, span in spans {
    invariant every offset: Size {
      if covers(spans[..index], offset) {
        byte_in_ranges(update[update_header_size..], offset) is not none
      }
    }

    // The gap before each span pays for its header.
    invariant update.size
      <= update_header_size + if index == 0 { 0 } else { range_header_size + spans[index - 1].end }

    @add_range(owner, span, edit update)
  }

  @end_update(owner, edit update)
}

// Replaces `update` with one that has the whole region, and so can follow any earlier version.
pub fn Mirror.encode_region(self, owner: u8, edit update: List<u8>) {
  claim @describes(update, owner) and @is_whole(update)
  claim every earlier: List<u8> {
    if earlier.size == @region(owner).size { turns_into(update, earlier, @region(owner)) }
  }

  @begin_update(owner, edit update)
  @add_range(owner, Span { start: 0, end: @regions[owner].size() }, edit update)
  @end_update(owner, edit update)
}

// The update is well formed, has this copy's version of the owner's region, and is no longer than
// the delay bound allows for.
pub spec fn Mirror.describes(self, update: [u8], owner: Int) -> Bool {
  @has_header(update, owner)
    and ranges_fit(update[update_header_size..], @region(owner).size)
    and update.size % word_size == 0
    and update.size / word_size <= max_update_words(@region(owner).size)
}

pub spec fn Mirror.has_header(self, update: [u8], owner: Int) -> Bool {
  0 <= owner < @regions.size
    and update.size >= update_header_size
    and update[0] == owner
    and version_of(update) == @versions[owner]
}

// The update so far is a header and whole ranges, whose bytes are those of this copy.
spec fn Mirror.has_begun(self, update: [u8], owner: Int) -> Bool {
  @has_header(update, owner)
    and are_whole_ranges(update[update_header_size..])
    and ranges_fit(update[update_header_size..], @region(owner).size)
    and every offset, byte in @region(owner) {
      (byte_in_ranges(update[update_header_size..], offset) else byte) == byte
    }
}

pub fn Mirror.begin_update(self, owner: u8, edit update: List<u8>) {
  claim @has_begun(update, owner) and update.size == update_header_size

  update.clear()
  update.put_le64(Header { owner, version: @versions[owner] }.pack())
}

fn Mirror.add_range(self, owner: u8, span: Span, edit update: List<u8>) {
  require span.end <= @regions[owner].size()
  proved require @has_begun(update, owner)

  claim @has_begun(update, owner)
    and update.size == old update.size + range_header_size + span.size()
  claim every offset: Size {
    if span.start <= offset < span.end
        or byte_in_ranges((old update)[update_header_size..], offset) is not none {
      byte_in_ranges(update[update_header_size..], offset) is not none
    }
  }

  base = @regions[owner].start
  update.put_le32(u32(span.start))
  update.put_le32(u32(span.size()))
  update.extend(@bytes[base + span.start..base + span.end])

  spec added = update[old update.size..]
  proof ranges_join((old update)[update_header_size..], added, @region(owner).size)
}

inline fn Mirror.end_update(self, owner: u8, edit update: List<u8>) {
  proved require @has_begun(update, owner)

  claim @has_header(update, owner) and ranges_fit(update[update_header_size..], @region(owner).size)
  claim update.size == (old update.size).ceil_div(word_size) * word_size
  claim every offset: Size {
    byte_in_ranges(update[update_header_size..], offset)
      == byte_in_ranges((old update)[update_header_size..], offset)
  }

  update.grow_to(update.size.round_up(word_size), 0)

  spec zeros = update[old update.size..]
  proof ranges_join((old update)[update_header_size..], zeros, @region(owner).size)
}

// Applies a complete update in one step, unless this copy already has it or a later one.
pub fn Mirror.apply(edit self, update: [u8]) {
  require @is_well_formed(update)

  spec named = update[0]
  spec is_newer = version_of(update) > old @versions[named]

  // All of a newer update is applied, and none of any other.
  claim if is_newer {
    @versions == (old @versions).with_item_at(named, version_of(update))
      and turns_into(update, (old self).region(named), @region(named))
  } else {
    identical(self, old self)
  }

  // An update never takes a region back to an older version, or touches another node's.
  claim every node, version in old @versions { @versions[node] >= version }
  claim @follows(old self)
  claim every address, byte in old @bytes {
    @regions[update[0]].start <= address < @regions[update[0]].end or @bytes[address] == byte
  }

  owner = update[0]
  version = read_version(update)
  if version <= @versions[owner] { return }

  Span { start, end } = @regions[owner]
  edit region = @bytes[start..end]
  var at = update_header_size
  while update.size - at >= range_header_size {
    invariant at <= update.size

    // Applying the ranges that are left would finish the whole update.
    invariant every offset, byte in (old self).region(owner) {
      (byte_in_ranges(update[at..], offset) else region[offset])
        == (byte_in_ranges(update[update_header_size..], offset) else byte)
    }

    offset = Int(update.load_le32(at))
    size = Int(update.load_le32(at + 4))
    at += range_header_size
    region[offset..offset + size].copy_from(update[at..at + size])
    at += size
  }

  @versions[owner] = version
}

// Marks every byte that an update has, so that another update can be sent in its place.
pub fn Mirror.mark_ranges(self, update: [u8], edit changes: Changes) {
  require @is_well_formed(update)

  claim every offset: Size {
    changes.is_marked(offset)
      == ((old changes).is_marked(offset)
        or byte_in_ranges(update[update_header_size..], offset) is not none)
  }

  var at = update_header_size
  while update.size - at >= range_header_size {
    invariant at <= update.size and ranges_fit(update[at..], @region(update[0]).size)

    // Marking the ranges that are left would finish the whole update.
    invariant every offset: Size {
      (changes.is_marked(offset) or byte_in_ranges(update[at..], offset) is not none)
        == ((old changes).is_marked(offset)
          or byte_in_ranges(update[update_header_size..], offset) is not none)
    }

    start = Int(update.load_le32(at))
    size = Int(update.load_le32(at + 4))
    changes.mark(Span { start, end: start + size })
    at += range_header_size + size
  }
}

pub fn read_version(update: [u8]) -> Int {
  require update.size >= update_header_size

  claim result == version_of(update)

  Header.unpack(update.load_le64(0)).version
}

// Whether an update's first range is all of its region.
pub fn Mirror.is_whole(self, update: [u8]) -> Bool {
  require @is_well_formed(update)

  // Nothing is left of the copy that it's applied to.
  claim if result {
    every offset in 0..@region(update[0]).size {
      byte_in_ranges(update[update_header_size..], offset) is not none
    }
  }

  update.size >= update_header_size + range_header_size
    and update.load_le32(update_header_size + 4) == @regions[update[0]].size()
}

pub spec fn version_of(update: [u8]) -> Int {
  require update.size >= update_header_size

  Int(update.load_le64(0)) / 256
}

// `after` is `before` with every one of the update's ranges written over it.
pub spec fn turns_into(update: [u8], before: [u8], after: [u8]) -> Bool {
  update.size >= update_header_size and before.size == after.size and every offset, byte in before {
    after[offset] == (byte_in_ranges(update[update_header_size..], offset) else byte)
  }
}

// Whether an update names a region, and each of its ranges is complete and inside that region.
pub fn Mirror.is_well_formed(self, update: [u8]) -> Bool {
  claim result
    == (update.size >= update_header_size
      and update[0] < @regions.size
      and ranges_fit(update[update_header_size..], @region(update[0]).size))

  if update.size < update_header_size { return false }
  region = @regions.get(update[0]) else return false
  var at = update_header_size
  while update.size - at >= range_header_size {
    invariant ranges_fit(update[update_header_size..], region.size())
      == (at <= update.size and ranges_fit(update[at..], region.size()))

    size = Int(update.load_le32(at + 4))
    if update.load_le32(at) + size > region.size() { return false }
    at += range_header_size + size
  }

  at <= update.size
}

// Makes the owner's copy of its region equal to `draft`, which differs from it only in the blocks
// that `written` lists, and marks the bytes that changed. If any did, that's a new version.
pub fn Mirror.publish(edit self, owner: u8, draft: [u8], written: Changes, edit changed: Changes) {
  require draft.size == @regions[owner].size()
  proved require marks_differences(written, @region(owner), draft)

  spec was = (old self).region(owner)

  // The owner sees all of its writes at once, and no other region changes.
  claim @region(owner) == draft
  claim every address, byte in old @bytes {
    @regions[owner].start <= address < @regions[owner].end or @bytes[address] == byte
  }

  claim @versions == (old @versions).with_item_at(owner, old @versions[owner] + Int(draft != was))

  // Just the bytes that changed are added to those that have to be sent.
  claim every at: Size {
    changed.is_marked(at)
      == ((old changed).is_marked(at) or (at < draft.size and draft[at] != was[at]))
  }

  Span { start, end } = @regions[owner]
  edit region = @bytes[start..end]
  var has_changed = false
  for index, block in written.blocks {
    spec done = written.blocks[..index]

    invariant every at, byte in region {
      byte == if done.has(at / changes.block_size) { draft[at] } else { was[at] }
    }

    invariant has_changed == (region != was)
    invariant every at: Size {
      changed.is_marked(at)
        == ((old changed).is_marked(at) or (at < draft.size and region[at] != was[at]))
    }

    from = block * changes.block_size
    to = min(from + changes.block_size, region.size)
    mask = differences(region[from..to], draft[from..to])
    region[from..to].copy_from(draft[from..to])
    changed.mark_block(block, mask)
    if mask != 0 { has_changed = true }
  }

  if has_changed { @versions[owner] += 1 }
}

// Every byte in which two copies of a region differ is marked.
pub spec fn marks_differences(marks: Changes, a: [u8], b: [u8]) -> Bool {
  a.size == b.size and every at in 0..a.size { a[at] == b[at] or marks.is_marked(at) }
}

// Bit i of the result is set if the two differ at byte i.
fn differences(a: [u8], b: [u8]) -> u64 {
  require a.size == b.size, a.size <= changes.block_size

  claim every at in 0..64 { has_bit(result, at) == (at < a.size and a[at] != b[at]) }
  claim (result == 0) == (a == b)

  var mask: u64 = 0
  for at in 0..a.size { mask |= u64(Int(a[at] != b[at])) << at }
  mask
}
