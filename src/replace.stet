// How a correction takes the place of the update that a node is sending.
//
// The update stays in the outbox until the tick in which the node starts its own next frame. Its
// bytes then join the unsent changes, and they all go as one. Readers need no telling, since the
// first frame of an update makes them drop an unfinished one.
//
// On a busy ring that tick can be a lap away. If the correction were loaded any sooner, an update
// that's published meanwhile would wait for that lap as well as for all of the correction, which is
// more than `delay_bound` allows for. An update that hasn't started is replaced in the next tick.
part of node

// Whether this byte of the node's region is in the outbox's update, or among the unsent changes.
spec fn Node.owes(self, offset: Size) -> Bool {
  @unsent.is_marked(offset)
    or @replacement.has(offset)
    or (@outbox.message.size >= word_size
      and byte_in_ranges(@outbox.message[word_size..], offset) is not none)
}

// The outbox's update turns `before` into `after`, and so does what a death would leave of it.
spec fn Node.sends(self, before: [u8], after: [u8]) -> Bool {
  if not @replacement.is_empty() { return @replacement.turns_into(before, after) }
  turns_into(@outbox.message, before, after)
    and if @without_copy is some(changes) { turns_into(changes, before, after) }
}

// The frame that's going out, the passing traffic and the dead nodes' regions are as they were.
pub spec fn Node.has_same_frames(self, earlier: Node) -> Bool {
  identical(@buffer, earlier.buffer)
    and identical(@recovery, earlier.recovery)
    and identical(@heir, earlier.heir)
    and @is_recovery_frame == earlier.is_recovery_frame
    and @traffic == earlier.traffic
    and if @buffer.is_speaking() and not @is_recovery_frame { identical(@outbox, earlier.outbox) }
}

// The node's own update carries on as it would have.
pub spec fn Node.has_same_update(self, earlier: Node) -> Bool {
  identical(@outbox, earlier.outbox) and @is_replaced == earlier.is_replaced
}

// Has the unsent changes go in place of the update in the outbox, unless its last frame has
// started. Nor does the node start over once a change has waited for more than `max_age` ticks.
pub fn Node.replace_update(edit self, max_age: Int) {
  require not @unsent.is_empty()

  claim @has_same_frames(old self)

  // No change is forgotten, and none is added.
  claim every offset: Size { @owes(offset) == (old self).owes(offset) }

  begun = @bytes_begun()
  if begun == @outbox.message.size { return }

  // If nothing has been sent, no time is lost.
  if begun == 0 or @outbox_age <= max_age { @is_replaced = true }
}

// How much of the outbox's update is in frames that have started.
fn Node.bytes_begun(self) -> Int {
  @outbox.bytes_sent + if @is_recovery_frame { 0 } else { @buffer.words_to_speak * word_size }
}

fn Node.prepare_own_frame(edit self) {
  if @is_replaced { @load_correction() } else if not @replacement.is_empty() { @encode_ahead() }
}

fn Node.encode_ahead(edit self) {
  claim if (old @replacement).has_encoded(old @outbox.message) {
    @replacement.has_encoded(@outbox.message)
  }

  claim @outbox.message.starts_with(old @outbox.message)

  // The next frame is only the last if the update is complete.
  claim @replacement.is_complete()
    or @outbox.message.size - @outbox.bytes_sent > @outbox.max_frame_size * word_size

  @outbox.top_up((size, edit update) => @replacement.encode_until(size, edit update))
}

fn Node.load_correction(edit self) {
  claim @mirror.has_header(@outbox.message, @id) and @replacement.has_encoded(@outbox.message)

  // It will do for a reader that missed the replaced update, and for one that got an earlier try.
  claim every missed: List<u8>, got: List<u8> {
    if (old self).sends(missed, got) and (old self).can_update(got) {
      @replacement.turns_into(missed, @mirror.region(@id))
        and @replacement.turns_into(got, @mirror.region(@id))
    }
  }

  // It's a copy if it replaces one, or if one is due. A request is only forgotten for a copy.
  claim if old @without_copy is not none or (old self).is_copy_due() { @replacement.is_whole }
  claim @replacement.is_whole or @request_age == old @request_age

  // Only the first correction of an update goes through all of its ranges.
  if @replacement.is_empty() {
    @mirror.mark_ranges(@without_copy else @outbox.message, edit @unsent)
  }

  age = replace(edit @unsent_age, 0)
  if not @is_sending_changes() { @outbox_age = age }

  Span { start, end } = @mirror.regions[@id]
  @replacement.start_over(@mirror.bytes[start..end], edit @unsent)
  @outbox.clear()
  @outbox.load((edit update) => @mirror.begin_update(@id, edit update))
  if @take_request() is not none or @without_copy is not none {
    @without_copy = @outbox.message
    @replacement.widen(@mirror.bytes[start..end])
  }

  @encode_ahead()
  @is_replaced = false
}
