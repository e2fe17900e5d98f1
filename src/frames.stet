// Cuts a message into frames at the sender, and puts it together again at each receiver. A message
// is an update, an heir's copy of a region, a roll call or a request.
import ./wire { FrameSize, Head, Kind, RingSize, Route, Word, stream_of, word_size }

// Holds one message, from when it's loaded until all of it has come back around the ring.
pub type Outbox {
  pub readonly sender: u8,
  pub readonly max_frame_size: FrameSize,
  pub readonly kind: Kind = :update,
  pub readonly message: List<u8> = [],
  pub readonly last_serial: u32 = 0,

  // How much of the message has gone out, and how much is in frames that have started.
  pub readonly bytes_sent: Size = 0,
  pub readonly bytes_begun: Size = 0,
}

pub fn Outbox.new(sender: u8, max_frame_size: FrameSize) -> Outbox {
  Outbox { sender, max_frame_size }
}

pub fn Outbox.is_empty(self) -> Bool { @message.is_empty() }

pub fn Outbox.has_more_to_send(self) -> Bool { @bytes_sent < @message.size }

// Has `encode` write the next message, in whole words.
pub fn Outbox.load(edit self, encode: fn(edit List<u8>), kind: Kind = :update) {
  require @is_empty()

  encode(edit @message)
  @kind = kind
  @restart()
}

// For a message that's encoded as it goes, call this before each frame. `encode_until` has to bring
// the message to the given size or else complete it, so that neither this frame nor the next is
// taken for the last.
pub fn Outbox.top_up(edit self, encode_until: fn(Size, edit List<u8>)) {
  encode_until(@bytes_sent + 2 * @max_frame_size * word_size, edit @message)
}

// Keeps only this many bytes of such a message, so that it can go again with the rest encoded anew.
pub fn Outbox.cut_back(edit self, size: Size) {
  @message.truncate(size)
  @restart()
}

// Returns none if everything has been sent.
pub fn Outbox.next_frame_size(self) -> FrameSize? {
  if @has_more_to_send() { min(1 + @words_unsent(), @max_frame_size) } else { none }
}

fn Outbox.words_unsent(self) -> Int { (@message.size - @bytes_sent) / word_size }

// Begins a frame. The rest of its words come from `next_data`.
pub fn Outbox.next_head(edit self, frame_size: FrameSize) -> Word {
  @last_serial +%= 1
  @bytes_begun = @bytes_sent + (frame_size - 1) * word_size
  :head(Head {
    serial: @last_serial,
    route: Route { origin: @sender },
    kind: @kind,
    data_words: u8(frame_size - 1),
    is_first: @bytes_sent == 0,
    is_last: frame_size - 1 == @words_unsent(),
  })
}

pub fn Outbox.next_data(edit self) -> Word {
  value = @message.load_le64(@bytes_sent)
  @bytes_sent += word_size
  :data(value)
}

// Sends the message again from its start.
pub fn Outbox.restart(edit self) {
  @bytes_sent = 0
  @bytes_begun = 0
}

// Says that a message of this sender's has come back whole, ending in the frame with this serial.
// If that's the one that was sent last, every live node has it.
pub fn Outbox.confirm(edit self, serial: u32) {
  if @has_ended_in(serial) { @clear() }
}

// Whether all of the message has been sent, and its last frame had this serial.
pub fn Outbox.has_ended_in(self, serial: u32) -> Bool {
  @words_unsent() == 0 and serial == @last_serial
}

// Drops the message, however much of it has been sent.
pub fn Outbox.clear(edit self) {
  @message.clear()
  @restart()
}

// Collects each stream's frames out of the readers' sight. A message with any word missing is never
// handed over.
pub type Inbox {
  pub readonly assemblies: List<Assembly>,

  // The frame that's arriving, if it's being kept, and how many of its words are still to come.
  pub readonly head: Head? = none,
  pub readonly words_to_come: Size = 0,
}

// `next_serial` is the frame that would continue `bytes`, or none if they can't be continued.
pub data Assembly { bytes: List<u8> = [], next_serial: u32? = none }

pub fn Inbox.new(ring_size: RingSize) -> Inbox {
  Inbox { assemblies: List.filled(2 * ring_size, Assembly {}) }
}

pub fn Inbox.begin_frame(edit self, head: Head) {
  edit assembly = @assemblies[stream_of(head.route.origin, head.kind)]
  if head.is_first { assembly.bytes.clear() }
  @head = if head.is_first or assembly.next_serial == head.serial { head } else { none }
  @words_to_come = head.data_words

  // If this frame is cut short, what follows it mustn't be joined on.
  assembly.next_serial = none
}

// Gives up on the sender's unfinished update.
pub fn Inbox.forget_update(edit self, sender: u8) {
  @assemblies[stream_of(sender, :update)].next_serial = none
}

// The message that ended with this head's frame, if no other frame of its stream has begun since.
pub fn Inbox.last_message(self, head: Head) -> [u8] {
  @assemblies[stream_of(head.route.origin, head.kind)].bytes
}

// Says that something other than data has arrived, so any frame that was arriving is cut short.
pub fn Inbox.end_frame(edit self) { @head = none }

// Takes the run of data that `words` begins with, and returns its length and whether it completes a
// message. If it does, `last_message` hands that over, given what `head` was before the call.
pub fn Inbox.receive_data(edit self, words: [Word]) -> (Size, Bool) {
  head = @head else return (words.find_where(word => word is not :data(_)) else words.size, false)
  edit assembly = @assemblies[stream_of(head.route.origin, head.kind)]
  var count = 0
  for word in words.first_items(@words_to_come) {
    :data(value) = word else break
    assembly.bytes.extend(value.le_bytes())
    count += 1
  }

  @words_to_come -= count
  if @words_to_come == 0 {
    @head = none
    if head.is_last { return (count, true) }
    assembly.next_serial = head.serial +% 1
  }

  (count, false)
}
