// How a correction takes the place of the update that a node is sending.
//
// The update stays in the outbox until the tick in which the node starts its own next frame. Its
// bytes then join the unsent changes, and they all go as one. Readers need no telling, since the
// first frame of an update makes them drop an unfinished one.
//
// On a busy ring that tick can be a lap away. If the correction were loaded any sooner, an update
// that's published meanwhile would wait for that lap as well as for all of the correction, which is
// more than `delay_bound` allows for.
part of node

// Has the unsent changes go in place of the update in the outbox, unless its last frame has
// started. Nor does the node start over once a change has waited for more than `max_age` ticks.
pub fn Node.replace_update(edit self, max_age: Int) {
  require not @unsent.is_empty()

  begun = @bytes_begun()
  if begun == @outbox.update.size { return }
  if begun == 0 {
    @take_back_update()  // Nothing has been sent, so no time is lost.
  } else if @outbox_age <= max_age {
    @is_replaced = true
  }
}

// How much of the outbox's update is in frames that have started.
fn Node.bytes_begun(self) -> Int {
  @outbox.bytes_sent + if @is_recovery_frame { 0 } else { @buffer.words_to_speak * word_size }
}

// Empties the outbox, and counts its update's bytes among the unsent changes again.
fn Node.take_back_update(edit self) {
  @mirror.mark_ranges(@outbox.update, edit @unsent)
  @unsent_age = @outbox_age
  @outbox.clear()
  @is_replaced = false
}

fn Node.load_correction(edit self) {
  @take_back_update()
  @load_update()
}
