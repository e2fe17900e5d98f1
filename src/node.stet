// One computer and its ring adapter. It knows of the others only by the words that reach it.
import ./changes { Changes, Span }
import ./frames { Inbox, Outbox }
import ./insertion { InsertionBuffer }
import ./mirror { Mirror, are_laid_out, marks_differences, turns_into }
import ./routes {
  count_on, gain, gain_of_one, gain_of_unrouted, onward_route, route_of, same_routes,
}
import ./wire { FrameSize, Head, RingSize, Route, Word, links_between }

// What a node has put on the ring itself. `words` includes the frames' heads.
pub data Traffic { frames: Int = 0, words: Int = 0 }

pub type Node {
  pub readonly id: u8,
  ring_size: RingSize,
  pub readonly mirror: Mirror,

  // The node's own region with its unpublished writes, and where those are.
  pub readonly draft: List<u8>,
  written: Changes,

  // What has been published since the outbox was last loaded.
  unsent: Changes,

  // How many nodes in a row are known to be dead just before this one, and how many of their
  // regions it has dealt with.
  dead_before: Size = 0,
  regions_inherited: Size = 0,

  inbox: Inbox,
  outbox: Outbox,
  buffer: InsertionBuffer,

  // Whether the frame that's arriving goes on to the next node.
  is_forwarding: Bool = false,
  pub readonly traffic: Traffic = Traffic {},
}
  claim @outbox.sender == @id
  claim @ring_size == @mirror.regions.size and @id < @ring_size and @dead_before < @ring_size

  // No write is forgotten before it's published.
  claim marks_differences(@written, @mirror.region(@id), @draft)

pub fn Node.new(id: u8, regions: [Span], frame_size: FrameSize, buffer_size: Size) -> Node {
  proved require are_laid_out(regions, regions.last()?.end else 0)

  Node {
    id,
    ring_size: regions.size,
    mirror: Mirror.new(regions),
    draft: List.filled(regions[id].size(), u8(0)),
    written: Changes.new(regions[id].size()),
    unsent: Changes.new(regions[id].size()),
    inbox: Inbox.new(regions.size),
    outbox: Outbox.new(id, frame_size),
    buffer: InsertionBuffer.new(buffer_size),
  }
}

// All that running may do to what a node holds, which is to bring it newer versions of the others'
// regions.
pub spec fn Node.has_only_received(self, earlier: Node) -> Bool {
  @id == earlier.id
    and @mirror.follows(earlier.mirror)
    and @mirror.versions[@id] == earlier.mirror.versions[@id]
    and @draft == earlier.draft
}

// The node has sent all that it published and had it back, and holds nothing of another's.
pub spec fn Node.has_nothing_left(self) -> Bool {
  @outbox.update.is_empty()
    and @buffer.waiting().is_empty()
    and @regions_inherited >= @dead_before
    and every at: Size { not @unsent.is_marked(at) }
}

// Whether sending the unsent changes would bring this copy of the node's region up to date.
spec fn Node.can_update(self, held: [u8]) -> Bool {
  marks_differences(@unsent, held, @mirror.region(@id))
}

// How many heads and purges with this route are among `words` or in the buffer, not counting one
// for each frame that the node has ever started.
spec fn Node.carried(self, words: [Word], route: Route) -> Int {
  started = if route == (Route { origin: @id }) { @traffic.frames } else { 0 }
  count_on(words, route) + count_on(@buffer.waiting(), route) - started
}

// How many words other than gaps are among `words` or in the buffer, not counting one for each that
// the node has ever spoken.
spec fn Node.passing(self, words: [Word]) -> Int {
  words.count(word => word is not :idle) + @buffer.size - @traffic.words
}

// The heads and purges that the node has sent or still holds are those that it held earlier, those
// that it has started, and those arrivals that `Route.onward` allows. Only a purge can lose any.
spec fn Node.has_relayed(self, sent: [Word], earlier: Node, arrived: [Word]) -> Bool {
  every route: Route {
    allowed = earlier.carried([], route)
      + arrived.count(word => onward_route(word, @id, @ring_size) == route)
    @carried(sent, route) <= allowed
      and (@carried(sent, route) == allowed or any word in arrived { word is :purge(_) })
  }
}

// `offset` is from the start of the node's region.
pub fn Node.write(edit self, offset: Size, bytes: [u8]) {
  require offset + bytes.size <= @draft.size
  proved require offset + bytes.size <= @draft.size

  claim @draft == (old @draft)[..offset] + bytes + (old @draft)[offset + bytes.size..]

  @draft[offset..offset + bytes.size].copy_from(bytes)
  @written.mark(Span { start: offset, end: offset + bytes.size })
}

pub fn Node.publish(edit self) {
  // However many updates have to wait, none of their changes is forgotten.
  claim every held: List<u8> {
    if (old self).can_update(held) { @can_update(held) }
  }

  // The next publish only has to look at what's written after this one.
  claim @written.is_empty()

  @mirror.publish(@id, @draft, @written, edit @unsent)
  @written.clear()
}

// Whether the node would stay silent for as long as nothing reached it.
pub fn Node.is_idle(self) -> Bool {
  claim if result { @has_nothing_left() }

  @outbox.is_empty()
    and @unsent.is_empty()
    and @buffer.size == 0
    and @regions_inherited == @dead_before
}

// Runs for one tick for each word, and replaces the word that arrives with the one that goes out.
//
// It's faster to receive many words and then transmit in their place than to alternate. Only two
// arrivals affect the transmitter, so it catches up before each: a purge, and the end of an update
// of its own.
pub fn Node.run(edit self, edit words: [Word]) {
  claim @has_only_received(old self)

  // It passes on only what `Route.onward` allows, and only once. Unless there's a purge, it loses
  // none of that.
  claim @has_relayed(words, old self, old words)

  var at = 0, transmitted = 0
  spec var has_purged = false
  while at < words.size {
    invariant @has_only_received(old self)
    invariant transmitted <= at <= words.size and words[at..] == (old words)[at..]
    invariant if has_purged {
      any word in old words { word is :purge(_) }
    }

    // The rule has been applied to the words before `at`, and transmitting only moves them.
    invariant every route: Route {
      allowed =
        (old self).carried(old words, route) + gain((old words)[..at], route, @id, @ring_size)
      @carried(words, route) <= allowed and (has_purged or @carried(words, route) == allowed)
    }

    spec from = at

    match words[at] {
      :idle => {
        @inbox.end_frame()
        at += 1
        while at < words.size and words[at] is :idle {
          invariant from < at <= words.size and every i in from..at { words[i] is :idle }

          at += 1
        }

        proof gain_of_unrouted(old words, from, at, @id, @ring_size)
      }
      :head(head) => {
        words[at] = @receive_head(head)
        proof gain_of_one(old words, at, @id, @ring_size)
        at += 1
      }
      :data(_) => {
        spec before = words
        (count, returned) = @receive_data(edit words[at..])
        at += count
        prove every i in 0..words.size { route_of(words[i]) == route_of(before[i]) }
        proof same_routes(words, before)
        proof gain_of_unrouted(old words, from, at, @id, @ring_size)
        if returned is some(serial) {
          @transmit_between(edit words, transmitted, at - 1)
          transmitted = at - 1
          @outbox.confirm(serial)
        }
      }
      :purge(route) => {
        @transmit_between(edit words, transmitted, at)
        spec has_purged = true
        words[at] = @receive_purge(route)
        proof gain_of_one(old words, at, @id, @ring_size)
        transmitted = if words[at] is :idle { at } else { at + 1 }
        at += 1
      }
    }
  }

  @transmit_between(edit words, transmitted, words.size)
}

// A frame that has been all the way around is replaced by a gap.
fn Node.receive_head(edit self, head: Head) -> Word {
  claim route_of(result) == onward_route(:head(head), @id, @ring_size)
  claim @is_forwarding == (result is :head(_))

  @inbox.begin_frame(head)
  onward = head.route.onward(@id, @ring_size)
  @is_forwarding = onward is not none
  if onward is some(route) { :head(Head { ..head, route }) } else { :idle }
}

// Takes the run of data that `words` begins with. Returns its length, and the serial of its frame
// if it ends an update that this node sent.
fn Node.receive_data(edit self, edit words: [Word]) -> (Size, u32?) {
  claim @has_only_received(old self)
  claim result.0 <= words.size and words[result.0..] == (old words)[result.0..]
  claim every at in 0..result.0 {
    (old words)[at] is :data(_)
      and words[at] == if @is_forwarding { (old words)[at] } else { :idle }
  }

  var returned: u32? = none
  count = @inbox.receive_data(words, (update, head) => {
    if head.route.origin == @id {
      returned = head.serial
    } else {
      if update[0] == @id {
        panic("another node sent the region of node {@id}, which is alive")
      }

      @mirror.apply(update)
    }
  })

  if not @is_forwarding { words[..count].fill(:idle) }
  (count, returned)
}

// Returns the purge to send on at once, or a gap if it has been all the way around.
fn Node.receive_purge(edit self, route: Route) -> Word {
  claim route_of(result) == onward_route(:purge(route), @id, @ring_size)
  claim @buffer.size == 0 or identical(@buffer, old @buffer)

  @inbox.end_frame()
  @is_forwarding = false
  @count_dead_before(route)
  onward = route.onward(@id, @ring_size) else return :idle

  // The buffer is emptied too. It drains into the gaps that the node's own frames leave when they
  // return, and those frames may now be lost, so on a busy ring it might never drain.
  @buffer.purge()
  @outbox.restart()
  :purge(onward)
}

// This only keeps the counting for a part of `words` out of the proof of `run`.
inline fn Node.transmit_between(edit self, edit words: [Word], from: Size, to: Size) {
  claim every route: Route {
    @carried(words, route) == (old self).carried(old words, route)
  }

  claim words[to..] == (old words)[to..]

  @transmit(edit words[from..to])
}

// Replaces each word that's to be passed on with the word that goes out in its tick.
fn Node.transmit(edit self, edit words: [Word]) {
  claim every route: Route {
    @carried(words, route) == (old self).carried(old words, route)
  }

  // No passing word is dropped, whatever the node has to say.
  claim @passing(words) == (old self).passing(old words)

  if words.is_empty() { return }
  if @outbox.is_empty() { @load_outbox() }

  var at = 0
  while at < words.size {
    invariant @passing(words) == (old self).passing(old words)
    invariant every route: Route {
      @carried(words, route) == (old self).carried(old words, route)
    }

    if @buffer.is_speaking() {
      count = min(@buffer.words_to_speak, words.size - at)
      for done, edit word in words[at..at + count] {
        invariant @passing(words) == (old self).passing(old words) + done
        invariant every route: Route {
          @carried(words, route) == (old self).carried(old words, route)
        }

        @buffer.hold(word)
        word = @outbox.next_data()
      }

      @traffic.words += count
      at += count
    } else if @outbox.next_frame_size() is some(size) {
      while at < words.size and not @buffer.try_start(size, words[at]) {
        invariant @passing(words) == (old self).passing(old words)
        invariant every route: Route {
          @carried(words, route) == (old self).carried(old words, route)
        }

        pass_word(edit @buffer, edit words, at)
        at += 1
      }

      if at == words.size { return }
      @buffer.hold(words[at])
      words[at] = @outbox.next_head(size)
      @traffic.frames += 1
      @traffic.words += 1
      at += 1
    } else if @buffer.size > 0 {
      pass_word(edit @buffer, edit words, at)
      at += 1
    } else {
      return  // With nothing to say and nothing waiting, the rest go straight through.
    }
  }
}

// Runs the buffer for a tick in which the node doesn't speak.
inline fn pass_word(edit buffer: InsertionBuffer, edit words: [Word], at: Size) {
  proved require not buffer.is_speaking()

  claim not buffer.is_speaking()
  claim words.count(word => word is not :idle) + buffer.size
    == (old words).count(word => word is not :idle) + old buffer.size
  claim every route: Route {
    count_on(words, route) + count_on(buffer.waiting(), route)
      == count_on(old words, route) + count_on((old buffer).waiting(), route)
  }

  words[at] = buffer.pass(words[at])
  prove every route: Route {
    count_on([words[at]] + buffer.waiting(), route)
      == count_on((old buffer).waiting() + [(old words)[at]], route)
  }
}

// A purge shows which live node last passed it on, and the nodes since that one are dead. If none
// has yet, this node will find out when the purge comes back to it.
fn Node.count_dead_before(edit self, purge: Route) {
  if purge.reached == 0 { return }
  neighbor = u8((Int(purge.origin) + purge.reached) % @ring_size)
  @dead_before = (Int(links_between(neighbor, @id, @ring_size)) - 1).floor_mod(@ring_size)
}

// A dead node's last update may have reached only some of the others. The first live node after it
// got everything that any of them did, so that one sends its copy of the region around.
fn Node.load_outbox(edit self) {
  require @outbox.is_empty()

  claim if @outbox.update.first() is some(owner) { @mirror.describes(@outbox.update, owner) }

  // An update of its own has all the unsent changes. Otherwise they're still to be sent.
  claim every held: List<u8> {
    if (old self).can_update(held) {
      if @outbox.update.first() == @id {
        turns_into(@outbox.update, held, @mirror.region(@id))
      } else {
        @can_update(held)
      }
    }
  }

  // No dead region is skipped unless it was never published, and they all go before its own update.
  claim old @regions_inherited <= @regions_inherited
  claim every back in old @regions_inherited + 1..=@regions_inherited {
    owner = (@id - back).floor_mod(@ring_size)
    @mirror.versions[owner] <= 0 or @outbox.update.first() == u8(owner)
  }

  claim if @regions_inherited < @dead_before {
    @outbox.update.first() is some(owner) and owner != @id
  }

  // A dead node's region goes whole, since the survivors may have any versions of it.
  claim if @outbox.update.first() is some(owner) and owner != @id {
    every held: List<u8> {
      if held.size == @mirror.region(owner).size {
        turns_into(@outbox.update, held, @mirror.region(owner))
      }
    }
  }

  while @regions_inherited < @dead_before {
    @regions_inherited += 1
    owner = u8((@id - @regions_inherited).floor_mod(@ring_size))
    if @mirror.versions[owner] > 0 {
      @outbox.load((edit update) => @mirror.encode_region(owner, edit update))
      return
    }
  }

  if @unsent.is_empty() { return }
  @outbox.load((edit update) => @mirror.encode_changes(@id, edit @unsent, edit update))
}
