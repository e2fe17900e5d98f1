// A node's insertion buffer, where passing traffic waits while the node speaks, and the rule for
// when it may speak. Each tick is one call of `hold` if it's speaking, or of `pass` if it isn't.
import ./wire { FrameSize, Word }

pub type InsertionBuffer {
  slots: List<Word>,
  front: Size = 0,
  pub readonly size: Size = 0,

  // How much of the node's own frame is still to be sent.
  pub readonly words_to_speak: Size = 0,

  // How many of the waiting words have already waited for one of the node's frames.
  overtaken: Size = 0,
}
  claim @front < @slots.size and @overtaken <= @size

  // A word may arrive in every tick that the node has yet to speak for, and there's room for them.
  claim @size + @words_to_speak <= @slots.size

  // A gap takes no room.
  claim every word in @waiting() { word is not :idle }

pub fn InsertionBuffer.new(capacity: Size) -> InsertionBuffer {
  require capacity > 0

  InsertionBuffer { slots: List.filled(capacity, Word.idle) }
}

pub fn InsertionBuffer.is_speaking(self) -> Bool { @words_to_speak > 0 }

// Begins a frame of the node's own in this tick, if the rules allow it. `passing` is the word that
// has just arrived to be passed on.
pub fn InsertionBuffer.try_start(edit self, frame_size: FrameSize, passing: Word) -> Bool {
  claim if result {
    old @size + frame_size <= @slots.size and @words_to_speak == frame_size
  }

  claim if not result { identical(self, old self) }
  claim @waiting() == (old self).waiting()

  // A node with an empty buffer is only kept waiting by a frame that's on its way through.
  claim if old @size == 0 and old @words_to_speak == 0 and frame_size <= @slots.size {
    result == (passing is not :data(_))
  }

  has_room = @size + frame_size <= @slots.size
  is_between_frames = (if @size > 0 { @slots[@front] } else { passing }) is not :data(_)

  // Without this, a node with a lot to say could keep a short frame waiting for all of it.
  has_had_turn = @overtaken > 0

  if @is_speaking() or not has_room or not is_between_frames or has_had_turn { return false }
  @words_to_speak = frame_size
  true
}

// Keeps the passing word for later, since one of the node's own is going out.
pub fn InsertionBuffer.hold(edit self, passing: Word) {
  require @is_speaking()
  proved require @is_speaking()

  claim @waiting() == (old self).waiting() + unless_idle(passing)
  claim @words_to_speak == old @words_to_speak - 1

  @words_to_speak -= 1
  @push(passing)
  @overtaken = @size
}

// Returns the word that goes out, which is the one that has waited longest. The buffer only gets
// shorter when there's a gap in the passing traffic, such as the node's own frame leaves.
pub fn InsertionBuffer.pass(edit self, passing: Word) -> Word {
  require not @is_speaking()
  proved require not @is_speaking()

  spec queue = (old self).waiting() + unless_idle(passing)

  claim if queue.size == 0 {
    result is :idle and @size == 0
  } else {
    [result] + @waiting() == queue
  }

  if @size == 0 { return passing }
  oldest = @slots[@front]
  @front = @slot_at(1)
  @size -= 1
  if @overtaken > 0 { @overtaken -= 1 }
  @push(passing)
  oldest
}

// Drops the waiting traffic, and breaks off the node's own frame.
pub fn InsertionBuffer.purge(edit self) {
  @size = 0
  @words_to_speak = 0
  @overtaken = 0
}

fn InsertionBuffer.push(edit self, word: Word) {
  proved require @size + @words_to_speak < @slots.size

  if word is :idle { return }
  @slots[@slot_at(@size)] = word
  @size += 1
}

// The slot of the word that's `position` places from the front.
fn InsertionBuffer.slot_at(self, position: Size) -> Size {
  slot = @front + position
  if slot < @slots.size { slot } else { slot - @slots.size }
}

// The words in the buffer, oldest first.
pub spec fn InsertionBuffer.waiting(self) -> [Word] {
  (@slots[@front..] + @slots[..@front])[..@size]
}

spec fn unless_idle(word: Word) -> [Word] {
  if word is :idle { [] } else { [word] }
}
