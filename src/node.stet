// One computer and its ring adapter. It knows of the others only by the words that reach it.
//
// This file has the node's state and what the ring calls. receive.stet and transmit.stet handle its
// words, copying.stet has its work as an heir, and rejoin.stet has its return after a restart.
part copying, receive, rejoin, transmit

import ./changes { Changes, Span }
import ./frames { Inbox, Outbox }
import ./heir { Heir }
import ./insertion { InsertionBuffer }
import ./join { Join, answer_roll_call, write_roll_call }
import ./mirror { Mirror, are_laid_out, marks_differences, read_version, turns_into }
import ./publisher { Publisher }
import ./routes {
  count_on, gain, gain_of_one, gain_of_unrouted, onward_route, route_of, same_routes,
}
import ./wire { FrameSize, Head, RingSize, Route, Word }

// What a node has put on the ring itself. `words` includes the frames' heads.
pub data Traffic { frames: Int = 0, words: Int = 0 }

pub type Node {
  pub readonly id: u8,
  ring_size: RingSize,
  pub readonly mirror: Mirror,

  // The node's own region with its unpublished writes, and where those are.
  pub readonly draft: List<u8>,
  written: Changes,

  // This is none once the node is alive.
  pub readonly join: Join? = none,

  heir: Heir,
  inbox: Inbox,
  buffer: InsertionBuffer,

  // The first sends the node's own updates. The second sends an heir's copies, and a joining node's
  // roll call and request. Their frames take turns.
  pub readonly publisher: Publisher,
  recovery: Outbox,

  // Whether the frame that the node started last is from `recovery`.
  is_recovery_frame: Bool = false,

  // Whether the frame that's arriving goes on to the next node.
  is_forwarding: Bool = false,
  pub readonly traffic: Traffic = Traffic {},
}
  claim @publisher.outbox.sender == @id and @recovery.sender == @id
  claim @ring_size == @mirror.regions.size and @id < @ring_size

  // No write is forgotten before it's published.
  claim marks_differences(@written, @mirror.region(@id), @draft)

pub fn Node.new(id: u8, regions: [Span], frame_size: FrameSize, buffer_size: Size) -> Node {
  proved require are_laid_out(regions, regions.last()?.end else 0)

  Node {
    id,
    ring_size: regions.size,
    mirror: Mirror.new(regions),
    draft: List.filled(regions[id].size(), u8(0)),
    written: Changes.new(regions[id].size()),
    heir: Heir.new(regions.size),
    inbox: Inbox.new(regions.size),
    buffer: InsertionBuffer.new(buffer_size),
    publisher: Publisher.new(id, regions[id].size(), frame_size),
    recovery: Outbox.new(id, frame_size),
  }
}

// All that running may do to what a live node holds, which is to bring it newer versions of the
// others' regions. A joining node may get its own too, and its draft then keeps up with that.
pub spec fn Node.has_only_received(self, earlier: Node) -> Bool {
  @id == earlier.id
    and @mirror.regions == earlier.mirror.regions
    and if earlier.join is none {
      @join is none
        and @mirror.follows(earlier.mirror)
        and @mirror.versions[@id] == earlier.mirror.versions[@id]
        and @draft == earlier.draft
    } else if earlier.draft == earlier.mirror.region(@id) {
      @draft == @mirror.region(@id)
    }
}

// The node is alive, has sent all that it published and had it back, and holds nothing of
// another's.
pub spec fn Node.has_nothing_left(self) -> Bool {
  @join is none
    and @publisher.has_nothing_left()
    and @buffer.waiting().is_empty()
    and @recovery.message.is_empty()
    and @heir.has_copied_all(@mirror.versions)
}

// Whether sending the unsent changes would bring this copy of the node's region up to date.
spec fn Node.can_update(self, held: [u8]) -> Bool {
  @publisher.can_update(held, @mirror.region(@id))
}

// The frame that's going out, the passing traffic and the dead nodes' regions are as they were.
pub spec fn Node.has_same_frames(self, earlier: Node) -> Bool {
  identical(@buffer, earlier.buffer)
    and identical(@recovery, earlier.recovery)
    and identical(@heir, earlier.heir)
    and @is_recovery_frame == earlier.is_recovery_frame
    and @traffic == earlier.traffic
    and if @buffer.is_speaking() and not @is_recovery_frame {
      identical(@publisher.outbox, earlier.publisher.outbox)
    }
}

// How many heads and purges with this route are among `words` or in the buffer, not counting one
// for each frame that the node has ever started.
spec fn Node.carried(self, words: [Word], route: Route) -> Int {
  started = if route == (Route { origin: @id }) { @traffic.frames } else { 0 }
  count_on(words, route) + count_on(@buffer.waiting(), route) - started
}

// How many words other than gaps are among `words` or in the buffer, not counting one for each that
// the node has ever spoken.
spec fn Node.passing(self, words: [Word]) -> Int {
  words.count(word => word is not :idle) + @buffer.size - @traffic.words
}

// The heads and purges that the node has sent or still holds are those that it held earlier, those
// that it has started, and those arrivals that `Route.onward` allows. Only a purge can lose any.
spec fn Node.has_relayed(self, sent: [Word], earlier: Node, arrived: [Word]) -> Bool {
  every route: Route {
    allowed = earlier.carried([], route)
      + arrived.count(word => onward_route(word, @id, @ring_size) == route)
    @carried(sent, route) <= allowed
      and (@carried(sent, route) == allowed or any word in arrived { word is :purge(_) })
  }
}

// `offset` is from the start of the node's region.
pub fn Node.write(edit self, offset: Size, bytes: [u8]) {
  require offset + bytes.size <= @draft.size
  proved require offset + bytes.size <= @draft.size

  claim @draft == (old @draft)[..offset] + bytes + (old @draft)[offset + bytes.size..]

  @draft[offset..offset + bytes.size].copy_from(bytes)
  @written.mark(Span { start: offset, end: offset + bytes.size })
}

pub fn Node.publish(edit self) {
  // However many updates have to wait, none of their changes is forgotten.
  claim every held: List<u8> {
    if (old self).can_update(held) { @can_update(held) }
  }

  // The next publish only has to look at what's written after this one.
  claim @written.is_empty()

  @publisher.publish(@draft, @written, edit @mirror)
  @written.clear()
}

// Makes a correction of what was just published.
pub fn Node.replace_update(edit self, correction_limit: Int) {
  claim @has_same_frames(old self)

  // No change is forgotten, and none is added.
  claim every offset: Size { @publisher.owes(offset) == (old @publisher).owes(offset) }

  @publisher.replace_update(correction_limit)
}

// Whether the node would stay silent for as long as nothing reached it.
pub fn Node.is_idle(self) -> Bool {
  claim if result { @has_nothing_left() }

  not @is_joining() and @publisher.is_idle() and @buffer.size == 0 and not @is_copying()
}

// Runs for one tick for each word, and replaces the word that arrives with the one that goes out.
//
// It's faster to receive many words and then transmit in their place than to alternate. Few
// arrivals affect the transmitter, so it catches up before each: a purge, a ward's update, and the
// end of a message that `end_message` acts on.
pub fn Node.run(edit self, edit words: [Word]) {
  claim @has_only_received(old self)

  // It passes on only what `Route.onward` allows, and only once. Unless there's a purge, it loses
  // none of that.
  claim @has_relayed(words, old self, old words)

  var at = 0, transmitted = 0
  spec var has_purged = false
  while at < words.size {
    invariant @has_only_received(old self)
    invariant transmitted <= at <= words.size and words[at..] == (old words)[at..]
    invariant if has_purged {
      any word in old words { word is :purge(_) }
    }

    // The rule has been applied to the words before `at`, and transmitting only moves them.
    invariant every route: Route {
      allowed =
        (old self).carried(old words, route) + gain((old words)[..at], route, @id, @ring_size)
      @carried(words, route) <= allowed and (has_purged or @carried(words, route) == allowed)
    }

    spec from = at

    match words[at] {
      :idle => {
        @inbox.end_frame()
        at += 1
        while at < words.size and words[at] is :idle {
          invariant from < at <= words.size and every i in from..at { words[i] is :idle }

          at += 1
        }

        proof gain_of_unrouted(old words, from, at, @id, @ring_size)
      }
      :head(head) => {
        if @shows_ward_alive(head) {
          @transmit_between(edit words, transmitted, at)
          transmitted = at
          @heir.release(head.route.origin)
        }

        words[at] = @receive_head(head)
        proof gain_of_one(old words, at, @id, @ring_size)
        at += 1
      }
      :data(_) => {
        spec before = words
        (count, ended) = @receive_data(edit words[at..])
        at += count
        prove every i in 0..words.size { route_of(words[i]) == route_of(before[i]) }
        proof same_routes(words, before)
        proof gain_of_unrouted(old words, from, at, @id, @ring_size)
        if ended is some(head) {
          @transmit_between(edit words, transmitted, at - 1)
          transmitted = at - 1
          @end_message(head)
        }
      }
      :purge(route) => {
        @transmit_between(edit words, transmitted, at)
        spec has_purged = true
        words[at] = @receive_purge(route)
        proof gain_of_one(old words, at, @id, @ring_size)
        transmitted = if words[at] is :idle { at } else { at + 1 }
        at += 1
      }
    }
  }

  @transmit_between(edit words, transmitted, words.size)
}
