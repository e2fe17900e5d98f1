// A node's own updates, from their publish until they have been all the way around the ring.
//
// One update goes at a time, and what's published meanwhile waits to go as the next. Two things can
// change that. A joining node can ask to be supplied with the whole region, and a correction can
// replace the update that's going out.
import ./changes { Changes, Span }
import ./frames { Outbox }
import ./mirror {
  Mirror, marks_differences, read_version, turns_into, update_header_size, version_of,
}
import ./ranges { byte_in_ranges }
import ./replacement { Extent, Replacement }
import ./wire { FrameSize, Word, word_size }

// What a publisher's outbox holds.
type Contents =
  | nothing

  // An update that has just what changed.
  | changes

  // The whole region, for a joining node. The case holds the update that has just the changes,
  // which goes in its place after a death.
  | supply(List<u8>)

  // As much of a correction as has been encoded from `replacement`. It's a supply too if it has the
  // whole region.
  | correction(Extent)

fn Contents.extent(self) -> Extent {
  match self {
    :nothing | :changes => :changes
    :supply(_) => :whole_region
    :correction(extent) => extent
  }
}

pub type Publisher {
  // What has been published since the outbox was last loaded.
  unsent: Changes,

  // The update that's going out.
  pub readonly outbox: Outbox,
  contents: Contents = :nothing,

  // Whether `unsent` has a correction, which will take the place of the rest of that update.
  is_replaced: Bool = false,

  // This has room for the whole region, so it's kept from one correction to the next.
  replacement: Replacement,

  // The ticks that the oldest change in `unsent`, and the oldest in `outbox`, have waited. Like the
  // deadlines, they count from the publish, or from the latest death.
  unsent_age: Int = 0,
  outbox_age: Int = 0,

  // If a joining node has asked for the region since a supply last began, how many ticks ago. That
  // leaves out any in which this node was joining too.
  pub readonly request_age: Int? = none,

  // The version of the region that every live node has, and the one that had been published at the
  // latest death.
  delivered_version: Int = 0,
  version_at_death: Int = 0,
}
  claim (@contents is :nothing) == @outbox.is_empty()
  claim if @contents is :supply(changes) { not changes.is_empty() }
  claim @contents is :correction(_) or @replacement.is_empty()
  claim if @is_replaced { @contents is not :nothing and not @unsent.is_empty() }

// All that was published or asked for has been sent, and has come back.
pub spec fn Publisher.has_nothing_left(self) -> Bool {
  @outbox.message.is_empty()
    and @request_age is none
    and every at: Size { not @unsent.is_marked(at) }
}

// Sending the unsent changes would turn `held` into `region`.
pub spec fn Publisher.can_update(self, held: [u8], region: [u8]) -> Bool {
  marks_differences(@unsent, held, region)
}

// The outbox's update carries on as it would have.
pub spec fn Publisher.has_same_update(self, earlier: Publisher) -> Bool {
  identical(@outbox, earlier.outbox) and @is_replaced == earlier.is_replaced
}

// The outbox's update turns `before` into `after`, and so does what a death would leave of it.
spec fn Publisher.sends(self, before: [u8], after: [u8]) -> Bool {
  if @contents is :correction(extent) { return @replacement.turns_into(before, after, extent) }
  turns_into(@outbox.message, before, after)
    and if @contents is :supply(changes) { turns_into(changes, before, after) }
}

// This byte of the region is in the outbox's update, or among the unsent changes.
pub spec fn Publisher.owes(self, offset: Size) -> Bool {
  @unsent.is_marked(offset)
    or @replacement.has(offset, @contents.extent())
    or (@outbox.message.size >= word_size
      and byte_in_ranges(@outbox.message[word_size..], offset) is not none)
}

// A joining node has asked, and every live node has what was published before the latest death.
spec fn Publisher.is_supply_due(self) -> Bool {
  @request_age is not none and @delivered_version >= @version_at_death
}

pub fn Publisher.new(owner: u8, region_size: Size, frame_size: FrameSize) -> Publisher {
  Publisher {
    unsent: Changes.new(region_size),
    outbox: Outbox.new(owner, frame_size),
    replacement: Replacement.new(region_size),
  }
}

fn Publisher.owner(self) -> u8 { @outbox.sender }

pub fn Publisher.is_idle(self) -> Bool { @outbox.is_empty() and not @has_next_update() }

fn Publisher.has_next_update(self) -> Bool { @request_age is not none or not @unsent.is_empty() }

fn Publisher.is_supplying(self) -> Bool { @contents.extent() is :whole_region }

// Whether the outbox has an update with a change, and not just a supply or the news that the node
// is alive.
fn Publisher.is_sending_changes(self) -> Bool {
  not @outbox.is_empty() and read_version(@outbox.message) > @delivered_version
}

// Puts the draft in the owner's mirror, and keeps the bytes that changed for the next update.
pub fn Publisher.publish(edit self, draft: [u8], written: Changes, edit mirror: Mirror) {
  proved require @owner() < mirror.regions.size
  proved require marks_differences(written, mirror.region(@owner()), draft)

  mirror.publish(@owner(), draft, written, edit @unsent)
}

// Has the unsent changes go in place of the outbox's update, unless its last frame has started. Nor
// does the node start over once a change has waited for more than `correction_limit` ticks.
//
// The update stays in the outbox until the node starts its own next frame, which on a busy ring can
// be a lap away. If the correction were loaded any sooner, an update that's published meanwhile
// would wait for that lap as well as for all of the correction, which is more than `delay_bound`
// allows for. An update that hasn't started is replaced in the next tick.
pub fn Publisher.replace_update(edit self, correction_limit: Int) {
  require not @unsent.is_empty()

  if @outbox.bytes_begun >= @outbox.message.size { return }

  // If nothing has been sent, no time is lost.
  if @outbox.bytes_begun == 0 or @outbox_age <= correction_limit { @is_replaced = true }
}

// Says that a joining node needs the whole region.
pub fn Publisher.note_request(edit self) { @request_age = @request_age else 0 }

pub fn Publisher.forget_request(edit self) { @request_age = none }

// Goes on from the version that a restarted owner has caught up with. Even with no changes, its
// first update tells the heir that it no longer answers for this region.
pub fn Publisher.resume(edit self, mirror: Mirror) {
  @delivered_version = mirror.versions[@owner()]
  @load_update(mirror)
}

// Adds these ticks to the age of whatever is waiting.
pub fn Publisher.wait(edit self, ticks: Size) {
  if not @outbox.is_empty() { @outbox_age += ticks }
  if not @unsent.is_empty() { @unsent_age += ticks }
  if edit @request_age is some(age) { age += ticks }
}

// Loads the next update if the outbox is free, or a correction if what it replaces hasn't started.
pub fn Publisher.prepare_update(edit self, mirror: Mirror) {
  if @outbox.is_empty() and @has_next_update() { @load_update(mirror) }
  if @is_replaced and @outbox.bytes_begun == 0 { @load_correction(mirror) }
}

// Returns none if everything has been sent.
pub fn Publisher.next_frame_size(self) -> FrameSize? {
  size = try @outbox.next_frame_size()

  // A correction has all the bytes of an update of several frames, so its first frame is full.
  if @is_replaced { @outbox.max_frame_size } else { size }
}

// Begins a frame, which is the first of a correction if one is waiting. Readers need no telling,
// since the first frame of an update makes them drop an unfinished one.
pub fn Publisher.next_head(edit self, frame_size: FrameSize, mirror: Mirror) -> Word {
  if @is_replaced {
    @load_correction(mirror)
  } else if @contents is :correction(_) {
    @encode_ahead()
  }

  @outbox.next_head(frame_size)
}

pub fn Publisher.next_data(edit self) -> Word { @outbox.next_data() }

// Says that an update has come back whole, ending in the frame with this serial.
pub fn Publisher.confirm(edit self, serial: u32) {
  if @outbox.is_empty() or not @outbox.has_ended_in(serial) { return }
  @delivered_version = read_version(@outbox.message)
  @drop_update()
}

// Some of the update may have been lost, so it goes again from its start.
pub fn Publisher.learn_of_death(edit self, mirror: Mirror) {
  @version_at_death = mirror.versions[@owner()]
  @unsent_age = 0
  @outbox_age = 0
  @outbox.restart()
  @stop_supplying()
}

// Hands the waiting so far to the update of this version, which is about to be loaded. Returns true
// if that update takes over a request too, and so has to be a supply.
fn Publisher.hand_over(edit self, version: Int) -> Bool {
  // If it replaces any changes, those are its oldest.
  if not @is_sending_changes() { @outbox_age = @unsent_age }
  @unsent_age = 0

  if @delivered_version < @version_at_death { return false }
  request_age = @request_age.take() else return false

  // A supply that has no change waits from its request.
  if version <= @delivered_version { @outbox_age = request_age }
  true
}

fn Publisher.load_update(edit self, mirror: Mirror) {
  require @contents is :nothing

  // The update has all the unsent changes.
  claim mirror.describes(@outbox.message, @owner())
  claim every held: List<u8> {
    if (old self).can_update(held, mirror.region(@owner())) {
      @sends(held, mirror.region(@owner()))
    }
  }

  // A request is kept until it's answered by an update that will do whatever a reader holds.
  claim if (old self).is_supply_due() {
    region = mirror.region(@owner())
    every held: List<u8> {
      if held.size == region.size { turns_into(@outbox.message, held, region) }
    }
  } else {
    @request_age == old @request_age
  }

  owner = @owner()
  is_supply = @hand_over(mirror.versions[owner])
  @outbox.load((edit update) => mirror.encode_changes(owner, edit @unsent, edit update))
  @contents = :changes
  if is_supply {
    @contents = :supply(@outbox.message)
    @outbox.clear()
    @outbox.load((edit update) => mirror.encode_region(owner, edit update))
  }
}

// Loads one update that has both the outbox's changes and the unsent ones.
fn Publisher.load_correction(edit self, mirror: Mirror) {
  claim @contents is :correction(_) and mirror.has_header(@outbox.message, @owner())
  claim @replacement.has_encoded(@outbox.message, @contents.extent())

  // It will do for a reader that missed the replaced update, and for one that got an earlier try.
  claim every missed: List<u8>, got: List<u8> {
    region = mirror.region(@owner())
    if (old self).sends(missed, got) and (old self).can_update(got, region) {
      @sends(missed, region) and @sends(got, region)
    }
  }

  // It's a supply if it replaces one, or if one is due. A request is only forgotten for a supply.
  claim if (old self).is_supplying() or (old self).is_supply_due() { @is_supplying() }
  claim @is_supplying() or @request_age == old @request_age

  owner = @owner()
  is_supply = @hand_over(mirror.versions[owner]) or @is_supplying()

  // Only the first correction of an update goes through all of its ranges.
  match @contents {
    :changes => mirror.mark_ranges(@outbox.message, edit @unsent)
    :supply(changes) => mirror.mark_ranges(changes, edit @unsent)
    :nothing | :correction(_) => {}
  }

  Span { start, end } = mirror.regions[owner]
  @replacement.start_over(mirror.bytes[start..end], edit @unsent)
  if is_supply and @contents is not :correction(:whole_region) {
    @replacement.widen(mirror.bytes[start..end])
  }

  @outbox.clear()
  @outbox.load((edit update) => mirror.begin_update(owner, edit update))
  @contents = :correction(if is_supply { :whole_region } else { :changes })
  @is_replaced = false
  @encode_ahead()
}

fn Publisher.encode_ahead(edit self) {
  proved require @contents is :correction(_)

  claim if (old @replacement).has_encoded(old @outbox.message, @contents.extent()) {
    @replacement.has_encoded(@outbox.message, @contents.extent())
  }

  claim @outbox.message.starts_with(old @outbox.message)

  // The next frame is only the last if the update is complete.
  claim @replacement.is_complete()
    or @outbox.message.size - @outbox.bytes_sent > @outbox.max_frame_size * word_size

  extent = @contents.extent()
  @outbox.top_up((size, edit update) => @replacement.encode_until(size, extent, edit update))
}

// A death makes the joining nodes start again, so their requests are forgotten, and only the
// changes in a supply are kept. Those go before the next supply, or a node that kept crashing would
// keep them from every reader.
fn Publisher.stop_supplying(edit self) {
  // Only a supply is touched, and none of its changes is lost.
  claim if not (old self).is_supplying() { identical(@outbox, old @outbox) }
  claim if old @outbox.message.size >= word_size
      and version_of(old @outbox.message) > @delivered_version {
    every before: List<u8>, after: List<u8> {
      if (old self).sends(before, after) and before != after { @sends(before, after) }
    }
  }

  @forget_request()
  match @contents {
    :supply(changes) if @is_sending_changes() => {
      @outbox.clear()
      @outbox.load((edit update) => update.extend(changes))
      @contents = :changes
    }
    :supply(_) => @drop_update()
    :correction(:whole_region) => {
      // It keeps its header, since the node may have published a later version meanwhile.
      @outbox.cut_back(update_header_size)
      @replacement.rewind()
      @contents = :correction(:changes)
      @encode_ahead()
    }
    :nothing | :changes | :correction(:changes) => {}
  }
}

fn Publisher.drop_update(edit self) {
  @outbox.clear()
  @replacement.clear()
  @contents = :nothing
  @is_replaced = false
}
