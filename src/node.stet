// One computer and its ring adapter. It knows of the others only by the words that reach it.
part rejoin, replace, supply

import ./changes { Changes, Span }
import ./frames { Inbox, Outbox }
import ./heir { Heir }
import ./insertion { InsertionBuffer }
import ./join { Join, answer_roll_call, write_roll_call }
import ./mirror { Mirror, are_laid_out, marks_differences, read_version, turns_into, version_of }
import ./ranges { byte_in_ranges }
import ./replacement { Replacement }
import ./routes {
  count_on, gain, gain_of_one, gain_of_unrouted, onward_route, route_of, same_routes,
}
import ./wire { FrameSize, Head, RingSize, Route, Word, word_size }

// What a node has put on the ring itself. `words` includes the frames' heads.
pub data Traffic { frames: Int = 0, words: Int = 0 }

pub type Node {
  pub readonly id: u8,
  ring_size: RingSize,
  pub readonly mirror: Mirror,

  // The node's own region with its unpublished writes, and where those are.
  pub readonly draft: List<u8>,
  written: Changes,

  // What has been published since the outbox was last loaded.
  unsent: Changes,

  // This is none once the node is alive.
  pub readonly join: Join? = none,

  heir: Heir,
  inbox: Inbox,
  buffer: InsertionBuffer,

  // The first is for the node's own updates, and the second is for every other kind of message.
  // Their frames take turns.
  outbox: Outbox,
  recovery: Outbox,

  // Whether a correction will take the place of the rest of the update in `outbox`.
  is_replaced: Bool = false,

  // What the update in `outbox` is encoded from, if it has replaced another.
  replacement: Replacement,

  // If a joining node has asked for the region since a copy of it last began, how many ticks ago.
  // That leaves out any in which this node was joining too.
  request_age: Int? = none,

  // If `outbox` has such a copy, this is the update that it would have had otherwise.
  without_copy: List<u8>? = none,

  // The version of the region that every live node has, and the one that had been published at the
  // latest death.
  delivered_version: Int = 0,
  version_at_death: Int = 0,

  // The ticks that the oldest change in `outbox`, and the oldest in `unsent`, have waited. Like the
  // deadlines, they count from the publish, or from the latest death. A copy that has no change
  // takes the age of its request.
  outbox_age: Int = 0,
  unsent_age: Int = 0,

  // Whether the frame that the node started last is from `recovery`.
  is_recovery_frame: Bool = false,

  // Whether the frame that's arriving goes on to the next node.
  is_forwarding: Bool = false,
  pub readonly traffic: Traffic = Traffic {},
}
  claim @outbox.sender == @id and @recovery.sender == @id
  claim @ring_size == @mirror.regions.size and @id < @ring_size

  // No write is forgotten before it's published.
  claim marks_differences(@written, @mirror.region(@id), @draft)

pub fn Node.new(id: u8, regions: [Span], frame_size: FrameSize, buffer_size: Size) -> Node {
  proved require are_laid_out(regions, regions.last()?.end else 0)

  Node {
    id,
    ring_size: regions.size,
    mirror: Mirror.new(regions),
    draft: List.filled(regions[id].size(), u8(0)),
    written: Changes.new(regions[id].size()),
    unsent: Changes.new(regions[id].size()),
    heir: Heir.new(regions.size),
    inbox: Inbox.new(regions.size),
    buffer: InsertionBuffer.new(buffer_size),
    outbox: Outbox.new(id, frame_size),
    recovery: Outbox.new(id, frame_size),
    replacement: Replacement.new(regions[id].size()),
  }
}

// All that running may do to what a live node holds, which is to bring it newer versions of the
// others' regions. A joining node may get its own too, and its draft then keeps up with that.
pub spec fn Node.has_only_received(self, earlier: Node) -> Bool {
  @id == earlier.id
    and @mirror.regions == earlier.mirror.regions
    and if earlier.join is none {
      @join is none
        and @mirror.follows(earlier.mirror)
        and @mirror.versions[@id] == earlier.mirror.versions[@id]
        and @draft == earlier.draft
    } else if earlier.draft == earlier.mirror.region(@id) {
      @draft == @mirror.region(@id)
    }
}

// The node is alive, has sent all that it published and had it back, and holds nothing of
// another's.
pub spec fn Node.has_nothing_left(self) -> Bool {
  @join is none
    and @outbox.message.is_empty()
    and @request_age is none
    and @buffer.waiting().is_empty()
    and @recovery.message.is_empty()
    and @heir.has_copied_all(@mirror.versions)
    and every at: Size { not @unsent.is_marked(at) }
}

// Whether sending the unsent changes would bring this copy of the node's region up to date.
spec fn Node.can_update(self, held: [u8]) -> Bool {
  marks_differences(@unsent, held, @mirror.region(@id))
}

// How many heads and purges with this route are among `words` or in the buffer, not counting one
// for each frame that the node has ever started.
spec fn Node.carried(self, words: [Word], route: Route) -> Int {
  started = if route == (Route { origin: @id }) { @traffic.frames } else { 0 }
  count_on(words, route) + count_on(@buffer.waiting(), route) - started
}

// How many words other than gaps are among `words` or in the buffer, not counting one for each that
// the node has ever spoken.
spec fn Node.passing(self, words: [Word]) -> Int {
  words.count(word => word is not :idle) + @buffer.size - @traffic.words
}

// The heads and purges that the node has sent or still holds are those that it held earlier, those
// that it has started, and those arrivals that `Route.onward` allows. Only a purge can lose any.
spec fn Node.has_relayed(self, sent: [Word], earlier: Node, arrived: [Word]) -> Bool {
  every route: Route {
    allowed = earlier.carried([], route)
      + arrived.count(word => onward_route(word, @id, @ring_size) == route)
    @carried(sent, route) <= allowed
      and (@carried(sent, route) == allowed or any word in arrived { word is :purge(_) })
  }
}

// `offset` is from the start of the node's region.
pub fn Node.write(edit self, offset: Size, bytes: [u8]) {
  require offset + bytes.size <= @draft.size
  proved require offset + bytes.size <= @draft.size

  claim @draft == (old @draft)[..offset] + bytes + (old @draft)[offset + bytes.size..]

  @draft[offset..offset + bytes.size].copy_from(bytes)
  @written.mark(Span { start: offset, end: offset + bytes.size })
}

pub fn Node.publish(edit self) {
  // However many updates have to wait, none of their changes is forgotten.
  claim every held: List<u8> {
    if (old self).can_update(held) { @can_update(held) }
  }

  // The next publish only has to look at what's written after this one.
  claim @written.is_empty()

  @mirror.publish(@id, @draft, @written, edit @unsent)
  @written.clear()
}

// Whether the node would stay silent for as long as nothing reached it.
pub fn Node.is_idle(self) -> Bool {
  claim if result { @has_nothing_left() }

  not @is_joining()
    and @outbox.is_empty()
    and not @has_next_update()
    and @buffer.size == 0
    and not @is_copying()
}

fn Node.has_next_update(self) -> Bool { @request_age is not none or not @unsent.is_empty() }

// Whether the outbox's update has a change, and isn't just a copy or the news that the node is
// alive.
fn Node.is_sending_changes(self) -> Bool { read_version(@outbox.message) > @delivered_version }

// Whether a dead node's region is still to be sent, or still on its way around.
pub fn Node.is_copying(self) -> Bool {
  not @recovery.is_empty() or @heir.next_copy(@mirror.versions) is not none
}

// Runs for one tick for each word, and replaces the word that arrives with the one that goes out.
//
// It's faster to receive many words and then transmit in their place than to alternate. Few
// arrivals affect the transmitter, so it catches up before each: a purge, a ward's update, and the
// end of a message that `end_message` acts on.
pub fn Node.run(edit self, edit words: [Word]) {
  claim @has_only_received(old self)

  // It passes on only what `Route.onward` allows, and only once. Unless there's a purge, it loses
  // none of that.
  claim @has_relayed(words, old self, old words)

  var at = 0, transmitted = 0
  spec var has_purged = false
  while at < words.size {
    invariant @has_only_received(old self)
    invariant transmitted <= at <= words.size and words[at..] == (old words)[at..]
    invariant if has_purged {
      any word in old words { word is :purge(_) }
    }

    // The rule has been applied to the words before `at`, and transmitting only moves them.
    invariant every route: Route {
      allowed =
        (old self).carried(old words, route) + gain((old words)[..at], route, @id, @ring_size)
      @carried(words, route) <= allowed and (has_purged or @carried(words, route) == allowed)
    }

    spec from = at

    match words[at] {
      :idle => {
        @inbox.end_frame()
        at += 1
        while at < words.size and words[at] is :idle {
          invariant from < at <= words.size and every i in from..at { words[i] is :idle }

          at += 1
        }

        proof gain_of_unrouted(old words, from, at, @id, @ring_size)
      }
      :head(head) => {
        if @shows_ward_alive(head) {
          @transmit_between(edit words, transmitted, at)
          transmitted = at
          @heir.release(head.route.origin)
        }

        words[at] = @receive_head(head)
        proof gain_of_one(old words, at, @id, @ring_size)
        at += 1
      }
      :data(_) => {
        spec before = words
        (count, ended) = @receive_data(edit words[at..])
        at += count
        prove every i in 0..words.size { route_of(words[i]) == route_of(before[i]) }
        proof same_routes(words, before)
        proof gain_of_unrouted(old words, from, at, @id, @ring_size)
        if ended is some(head) {
          @transmit_between(edit words, transmitted, at - 1)
          transmitted = at - 1
          @end_message(head)
        }
      }
      :purge(route) => {
        @transmit_between(edit words, transmitted, at)
        spec has_purged = true
        words[at] = @receive_purge(route)
        proof gain_of_one(old words, at, @id, @ring_size)
        transmitted = if words[at] is :idle { at } else { at + 1 }
        at += 1
      }
    }
  }

  @transmit_between(edit words, transmitted, words.size)
}

// A live node removes its own frames, so one that comes by again was sent before its sender died.
fn Node.shows_ward_alive(self, head: Head) -> Bool {
  head.kind is :update
    and @heir.wards.has(head.route.origin)
    and head.route.onward(@id, @ring_size) is not none
}

// A frame that has been all the way around is replaced by a gap.
fn Node.receive_head(edit self, head: Head) -> Word {
  claim route_of(result) == onward_route(:head(head), @id, @ring_size)
  claim @is_forwarding == (result is :head(_))

  // A restarted node's serials begin again, so its frames mustn't be joined on to its earlier
  // life's.
  if head.kind is :roll_call { @inbox.forget_update(head.route.origin) }
  @inbox.begin_frame(head)
  onward = head.route.onward(@id, @ring_size)
  @is_forwarding = onward is not none
  if onward is some(route) { :head(Head { ..head, route }) } else { :idle }
}

// Takes the run of data that `words` begins with. Returns its length, and the head of its frame
// if it ends a message that `end_message` has to act on.
fn Node.receive_data(edit self, edit words: [Word]) -> (Size, Head?) {
  claim @has_only_received(old self)
  claim result.0 <= words.size and words[result.0..] == (old words)[result.0..]

  // The data goes on as it came, unless it's a roll call's.
  spec is_roll_call = old @inbox.head is some(head) and head.kind is :roll_call

  claim every at in 0..result.0 {
    (old words)[at] is :data(_)
      and if not @is_forwarding {
        words[at] is :idle
      } else if is_roll_call {
        words[at] is :data(_)
      } else {
        words[at] == (old words)[at]
      }
  }

  is_asked = @inbox.is_in_roll_call()
  (count, ended) = @inbox.receive_data(words)
  if not @is_forwarding {
    words[..count].fill(:idle)
  } else if is_asked {
    answer_roll_call(edit words[..count], @mirror.versions)
  }

  head = ended else return (count, none)
  is_own = head.route.origin == @id
  if not is_own and head.kind is :update | :region_copy { @receive_update(head) }
  (count, if is_own or head.kind is :request or @is_joining() { head } else { none })
}

// Takes another node's update or copy, whose last frame had this head.
fn Node.receive_update(edit self, head: Head) {
  claim @has_only_received(old self)

  update = @inbox.last_message(head)
  if edit @join is some(join) {
    // allow(slow-guard): It looks once at each range, as applying the update does.
    join.receive(update, edit @mirror)
    if update[0] == @id {
      @draft.copy_from(@mirror.bytes[@mirror.regions[@id].start..@mirror.regions[@id].end])
    }
  } else {
    // An heir may still be sending a version that this node has come back with.
    if update[0] == @id and read_version(update) > @mirror.versions[@id] {
      panic("another node changed the region of node {@id}, which is alive")
    }

    @mirror.apply(update)
  }
}

// Acts on a message that has arrived whole, and whose last frame had this head.
fn Node.end_message(edit self, head: Head) {
  claim @has_only_received(old self)

  if head.route.origin != @id {
    if head.kind is :request { @answer_request() }
  } else if head.kind is :update {
    @confirm_update(head.serial)
  } else {
    @recovery.confirm(head.serial)
  }

  @go_on_joining(head)
}

fn Node.confirm_update(edit self, serial: u32) {
  if @outbox.is_empty() { return }
  version = read_version(@outbox.message)
  @outbox.confirm(serial)
  if @outbox.is_empty() {
    @delivered_version = version
    @without_copy = none
    @replacement.clear()
  }
}

// Returns the purge to send on at once, or a gap if it has been all the way around.
fn Node.receive_purge(edit self, route: Route) -> Word {
  claim route_of(result) == onward_route(:purge(route), @id, @ring_size)
  claim @buffer.size == 0 or identical(@buffer, old @buffer)

  @inbox.end_frame()
  @is_forwarding = false
  @heir.learn_wards(route, @id, @ring_size)
  onward = route.onward(@id, @ring_size) else return :idle

  // The buffer is emptied too. It drains into the gaps that the node's own frames leave when they
  // return, and those frames may now be lost, so on a busy ring it might never drain.
  @buffer.purge()
  @outbox.restart()
  @stop_supplying()
  @outbox_age = 0
  @unsent_age = 0
  if @recovery.message.first() is some(owner) { @heir.forget_copy(owner) }
  @recovery.clear()
  :purge(onward)
}

// This only keeps the counting for a part of `words` out of the proof of `run`.
inline fn Node.transmit_between(edit self, edit words: [Word], from: Size, to: Size) {
  claim every route: Route {
    @carried(words, route) == (old self).carried(old words, route)
  }

  claim words[to..] == (old words)[to..]

  @transmit(edit words[from..to])
}

// Replaces each word that's to be passed on with the word that goes out in its tick.
fn Node.transmit(edit self, edit words: [Word]) {
  claim every route: Route {
    @carried(words, route) == (old self).carried(old words, route)
  }

  // No passing word is dropped, whatever the node has to say.
  claim @passing(words) == (old self).passing(old words)

  if words.is_empty() { return }
  if @outbox.is_empty() and @has_next_update() and not @is_joining() { @load_update() }
  if @is_replaced and @bytes_begun() == 0 { @load_correction() }
  if not (@recovery.is_empty() and @heir.wards.is_empty()) { @prepare_copy() }
  if not @outbox.is_empty() { @outbox_age += words.size }
  if not @unsent.is_empty() { @unsent_age += words.size }
  if not @is_joining() and edit @request_age is some(age) { age += words.size }

  var at = 0
  while at < words.size {
    invariant @passing(words) == (old self).passing(old words)
    invariant every route: Route {
      @carried(words, route) == (old self).carried(old words, route)
    }

    if @buffer.is_speaking() {
      count = min(@buffer.words_to_speak, words.size - at)
      edit source = if @is_recovery_frame { @recovery } else { @outbox }
      for done, edit word in words[at..at + count] {
        invariant @passing(words) == (old self).passing(old words) + done
        invariant every route: Route {
          @carried(words, route) == (old self).carried(old words, route)
        }

        @buffer.hold(word)
        word = source.next_data()
      }

      if @is_recovery_frame { @prepare_copy() }
      @traffic.words += count
      at += count
    } else if @next_frame() is some((is_recovery, size)) {
      while at < words.size and not @buffer.try_start(size, words[at]) {
        invariant @passing(words) == (old self).passing(old words)
        invariant every route: Route {
          @carried(words, route) == (old self).carried(old words, route)
        }

        pass_word(edit @buffer, edit words, at)
        at += 1
      }

      if at == words.size { return }
      if not is_recovery { @prepare_own_frame() }
      @buffer.hold(words[at])
      words[at] = if is_recovery { @recovery.next_head(size) } else { @outbox.next_head(size) }
      @is_recovery_frame = is_recovery
      @traffic.frames += 1
      @traffic.words += 1
      at += 1
    } else {
      while at < words.size and @buffer.size > 0 {
        invariant @passing(words) == (old self).passing(old words)
        invariant every route: Route {
          @carried(words, route) == (old self).carried(old words, route)
        }

        pass_word(edit @buffer, edit words, at)
        at += 1
      }

      return  // With nothing to say and nothing waiting, the rest go straight through.
    }
  }
}

// Whether the next frame is from `recovery`, and its size.
fn Node.next_frame(self) -> (Bool, FrameSize)? {
  // Neither outbox waits for more than one frame of the other's.
  spec has_update = @outbox.next_frame_size() is not none
  spec has_recovery = @recovery.next_frame_size() is not none

  claim (result is none) == not (has_update or has_recovery)
  claim if result is some((is_recovery, _)) {
    is_recovery == if has_update and has_recovery { not @is_recovery_frame } else { has_recovery }
  }

  own = @outbox.next_frame_size()
  if @recovery.next_frame_size() is some(size) and (own is none or not @is_recovery_frame) {
    return (true, size)
  }

  // A correction has all the bytes of an update of several frames, so its first frame is full.
  size = try own
  (false, if @is_replaced { @outbox.max_frame_size } else { size })
}

// Runs the buffer for a tick in which the node doesn't speak.
inline fn pass_word(edit buffer: InsertionBuffer, edit words: [Word], at: Size) {
  proved require not buffer.is_speaking()

  claim not buffer.is_speaking()
  claim words.count(word => word is not :idle) + buffer.size
    == (old words).count(word => word is not :idle) + old buffer.size
  claim every route: Route {
    count_on(words, route) + count_on(buffer.waiting(), route)
      == count_on(old words, route) + count_on((old buffer).waiting(), route)
  }

  words[at] = buffer.pass(words[at])
  prove every route: Route {
    count_on([words[at]] + buffer.waiting(), route)
      == count_on((old buffer).waiting() + [(old words)[at]], route)
  }
}

fn Node.load_update(edit self) {
  require @outbox.is_empty(), @without_copy is none, @replacement.is_empty()

  // The update has all the unsent changes.
  claim @mirror.describes(@outbox.message, @id)
  claim every held: List<u8> {
    if (old self).can_update(held) { @sends(held, @mirror.region(@id)) }
  }

  // A request is kept until it's answered by an update that will do for any copy of the region.
  claim if (old self).is_copy_due() {
    every held: List<u8> {
      if held.size == @draft.size { turns_into(@outbox.message, held, @mirror.region(@id)) }
    }
  } else {
    @request_age == old @request_age
  }

  @outbox.load((edit update) => @mirror.encode_changes(@id, edit @unsent, edit update))
  @outbox_age = replace(edit @unsent_age, 0)
  if @take_request() is some(age) {
    if not @is_sending_changes() { @outbox_age = age }
    @without_copy = @outbox.message
    @outbox.clear()
    @outbox.load((edit update) => @mirror.encode_region(@id, edit update))
  }
}

// Drops a copy whose start a joining node has missed, as soon as its frame is over, and loads the
// next. A copy goes on if its owner comes alive, since another joining node may be waiting for it.
fn Node.prepare_copy(edit self) {
  if not @recovery.is_empty() {
    is_missed = @recovery.kind is :region_copy and @heir.is_copy_missed
    if not is_missed or (@is_recovery_frame and @buffer.is_speaking()) { return }
    @recovery.clear()
  }

  @load_copy()
}

fn Node.load_copy(edit self) {
  require @recovery.is_empty()

  // The node's own changes are still to be sent.
  claim identical(@unsent, old @unsent) and identical(@outbox, old @outbox)

  // No dead region is skipped unless it was never published, or has been sent already.
  claim @recovery.message.is_empty() == (old @heir).has_copied_all(@mirror.versions)
  claim @heir.wards == old @heir.wards and every owner, version in old @heir.copied {
    @heir.copied[owner] == version or @recovery.message.first() == u8(owner)
  }

  // A dead node's region goes whole, since the survivors may have any versions of it.
  claim if @recovery.message.first() is some(owner) {
    @heir.wards.has(owner)
      and @mirror.describes(@recovery.message, owner)
      and every held: List<u8> {
        if held.size == @mirror.region(owner).size {
          turns_into(@recovery.message, held, @mirror.region(owner))
        }
      }
  }

  owner = @heir.next_copy(@mirror.versions) else return
  @heir.begin_copy(owner, @mirror.versions[owner])
  @recovery.load((edit update) => @mirror.encode_region(owner, edit update), :region_copy)
}
