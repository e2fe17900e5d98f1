// What a node does with each word that reaches it.
part of node

// A live node removes its own frames, so one that comes by again was sent before its sender died.
fn Node.shows_ward_alive(self, head: Head) -> Bool {
  head.kind is :update
    and @heir.wards.has(head.route.origin)
    and head.route.onward(@id, @ring_size) is not none
}

// A frame that has been all the way around is replaced by a gap.
fn Node.receive_head(edit self, head: Head) -> Word {
  claim route_of(result) == onward_route(:head(head), @id, @ring_size)
  claim @is_forwarding == (result is :head(_))

  // A restarted node's serials begin again, so its frames mustn't be joined on to its earlier
  // life's.
  if head.kind is :roll_call { @inbox.forget_update(head.route.origin) }
  @inbox.begin_frame(head)
  onward = head.route.onward(@id, @ring_size)
  @is_forwarding = onward is not none
  if onward is some(route) { :head(Head { ..head, route }) } else { :idle }
}

// Takes the run of data that `words` begins with. Returns its length, and the head of its frame
// if it ends a message that `end_message` has to act on.
fn Node.receive_data(edit self, edit words: [Word]) -> (Size, Head?) {
  claim @has_only_received(old self)
  claim result.0 <= words.size and words[result.0..] == (old words)[result.0..]

  // The data goes on as it came, unless it's a roll call's.
  spec is_roll_call = old @inbox.head is some(head) and head.kind is :roll_call

  claim every at in 0..result.0 {
    (old words)[at] is :data(_)
      and if not @is_forwarding {
        words[at] is :idle
      } else if is_roll_call {
        words[at] is :data(_)
      } else {
        words[at] == (old words)[at]
      }
  }

  arriving = @inbox.head
  (count, is_complete) = @inbox.receive_data(words)
  if not @is_forwarding {
    words[..count].fill(:idle)
  } else if arriving is some(frame) and frame.kind is :roll_call {
    answer_roll_call(edit words[..count], @mirror.versions)
  }

  head = arriving else return (count, none)
  if not is_complete { return (count, none) }
  is_own = head.route.origin == @id
  if not is_own and head.kind is :update | :region_copy { @receive_update(head) }
  (count, if is_own or head.kind is :request or @is_joining() { head } else { none })
}

// Takes another node's update or copy, whose last frame had this head.
fn Node.receive_update(edit self, head: Head) {
  claim @has_only_received(old self)

  update = @inbox.last_message(head)
  if edit @join is some(join) {
    // allow(slow-guard): It looks once at each range, as applying the update does.
    join.receive(update, edit @mirror)
    if update[0] == @id {
      @draft.copy_from(@mirror.bytes[@mirror.regions[@id].start..@mirror.regions[@id].end])
    }
  } else {
    // An heir may still be sending a version that this node has come back with.
    if update[0] == @id and read_version(update) > @mirror.versions[@id] {
      panic("another node changed the region of node {@id}, which is alive")
    }

    @mirror.apply(update)
  }
}

// Acts on a message that has arrived whole, and whose last frame had this head.
fn Node.end_message(edit self, head: Head) {
  claim @has_only_received(old self)

  if head.route.origin != @id {
    if head.kind is :request { @answer_request() }
  } else if head.kind is :update {
    @publisher.confirm(head.serial)
  } else {
    @recovery.confirm(head.serial)
  }

  @go_on_joining(head)
}

// A joining node needs whole regions, and has missed the start of any that's being sent.
fn Node.answer_request(edit self) {
  claim every held: List<u8> {
    if (old self).can_update(held) { @can_update(held) }
  }

  claim if @mirror.versions[@id] > 0 and @draft.size > 0 { @publisher.request_age is not none }

  @heir.forget_copies()

  // If this node is joining too, it may be alive and publishing before the other has its region.
  if @draft.size > 0 and (@mirror.versions[@id] > 0 or @is_joining()) { @publisher.note_request() }
}

// Returns the purge to send on at once, or a gap if it has been all the way around.
fn Node.receive_purge(edit self, route: Route) -> Word {
  claim route_of(result) == onward_route(:purge(route), @id, @ring_size)
  claim @buffer.size == 0 or identical(@buffer, old @buffer)

  @inbox.end_frame()
  @is_forwarding = false
  @heir.learn_wards(route, @id, @ring_size)
  onward = route.onward(@id, @ring_size) else return :idle

  // The buffer is emptied too. It drains into the gaps that the node's own frames leave when they
  // return, and those frames may now be lost, so on a busy ring it might never drain.
  @buffer.purge()
  @publisher.learn_of_death(@mirror)
  if @recovery.message.first() is some(owner) { @heir.forget_copy(owner) }
  @recovery.clear()
  :purge(onward)
}
