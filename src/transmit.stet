// How a node fits its own frames in among the words that it passes on.
part of node

// No passing word has been dropped, whatever the node had to say, and every head and purge still
// has its route.
spec fn Node.has_kept_traffic(self, sent: [Word], earlier: Node, arrived: [Word]) -> Bool {
  @passing(sent) == earlier.passing(arrived)
    and every route: Route { @carried(sent, route) == earlier.carried(arrived, route) }
}

// This only keeps the counting for a part of `words` out of the proof of `run`.
inline fn Node.transmit_between(edit self, edit words: [Word], from: Size, to: Size) {
  claim every route: Route {
    @carried(words, route) == (old self).carried(old words, route)
  }

  claim words[to..] == (old words)[to..]

  @transmit(edit words[from..to])
}

// Replaces each word that's to be passed on with the word that goes out in its tick. This and
// `prepare_messages` are inline because many calls find nothing to do.
inline fn Node.transmit(edit self, edit words: [Word]) {
  claim @has_kept_traffic(words, old self, old words)

  if words.is_empty() { return }
  @prepare_messages(words.size)
  if @buffer.size == 0 and not @has_frame_to_send() { return }
  var at = @send_frames(edit words)

  // Once nothing is waiting in the buffer, the rest go straight through.
  while at < words.size and @buffer.size > 0 {
    pass_word(edit @buffer, edit words, at)
    at += 1
  }
}

// Loads whatever is due to go out in the next ticks. A joining node has no updates of its own, and
// its time doesn't count as waiting.
inline fn Node.prepare_messages(edit self, ticks: Size) {
  if not @is_joining() {
    @publisher.prepare_update(@mirror)
    @publisher.wait(ticks)
  }

  if not (@recovery.is_empty() and @heir.wards.is_empty()) { @prepare_copy() }
}

fn Node.has_frame_to_send(self) -> Bool {
  @buffer.is_speaking() or @publisher.outbox.has_more_to_send() or @recovery.has_more_to_send()
}

// Transmits until the node has no more frames to send, and returns how many of the ticks that took.
fn Node.send_frames(edit self, edit words: [Word]) -> Size {
  claim @has_kept_traffic(words, old self, old words)
  claim result >= words.size or not @buffer.is_speaking()

  var at = 0
  while at < words.size {
    invariant @has_kept_traffic(words, old self, old words)

    if @buffer.is_speaking() {
      count = min(@buffer.words_to_speak, words.size - at)
      for done, edit word in words[at..at + count] {
        invariant @passing(words) == (old self).passing(old words) + done
        invariant every route: Route {
          @carried(words, route) == (old self).carried(old words, route)
        }

        @buffer.hold(word)
        word = if @is_recovery_frame { @recovery.next_data() } else { @publisher.next_data() }
      }

      if @is_recovery_frame { @prepare_copy() }
      @traffic.words += count
      at += count
    } else {
      (is_recovery, size) = @next_frame() else break
      while at < words.size and not @buffer.try_start(size, words[at]) {
        invariant @has_kept_traffic(words, old self, old words)

        pass_word(edit @buffer, edit words, at)
        at += 1
      }

      if at == words.size { break }
      @buffer.hold(words[at])
      words[at] = @begin_frame(is_recovery, size)
      at += 1
    }
  }

  at
}

// Returns the frame's head.
fn Node.begin_frame(edit self, is_recovery: Bool, size: FrameSize) -> Word {
  @is_recovery_frame = is_recovery
  @traffic.frames += 1
  @traffic.words += 1
  if is_recovery { @recovery.next_head(size) } else { @publisher.next_head(size, @mirror) }
}

// Whether the next frame is from `recovery`, and its size.
fn Node.next_frame(self) -> (Bool, FrameSize)? {
  // Neither outbox waits for more than one frame of the other's.
  spec has_update = @publisher.outbox.next_frame_size() is not none
  spec has_recovery = @recovery.next_frame_size() is not none

  claim (result is none) == not (has_update or has_recovery)
  claim if result is some((is_recovery, _)) {
    is_recovery == if has_update and has_recovery { not @is_recovery_frame } else { has_recovery }
  }

  own = @publisher.next_frame_size()
  if @recovery.next_frame_size() is some(size) and (own is none or not @is_recovery_frame) {
    return (true, size)
  }

  (false, try own)
}

// Runs the buffer for a tick in which the node doesn't speak.
inline fn pass_word(edit buffer: InsertionBuffer, edit words: [Word], at: Size) {
  proved require not buffer.is_speaking()

  claim not buffer.is_speaking()
  claim words.count(word => word is not :idle) + buffer.size
    == (old words).count(word => word is not :idle) + old buffer.size
  claim every route: Route {
    count_on(words, route) + count_on(buffer.waiting(), route)
      == count_on(old words, route) + count_on((old buffer).waiting(), route)
  }

  words[at] = buffer.pass(words[at])
  prove every route: Route {
    count_on([words[at]] + buffer.waiting(), route)
      == count_on((old buffer).waiting() + [(old words)[at]], route)
  }
}
