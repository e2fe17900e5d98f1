// Laws about several calls, which are only here for their proofs.
import ./src/changes { Changes }
import ./src/frames { Inbox, Outbox }
import ./src/join { Join }
import ./src/mirror { Mirror, marks_differences }
import ./src/replacement { Extent, Replacement }
import ./src/wire { RingSize, Route, Word, links_between, stream_of, word_size }

// Follows a frame or a purge that meets these nodes in turn, and counts those that pass it on. They
// can be any nodes in any order, so it doesn't matter which have died, or when. `Node.run` claims
// that a node passes on only what this same rule allows.
pub fn times_passed_on(origin: u8, nodes: [u8], ring_size: RingSize) -> Int {
  require origin < ring_size, nodes.all(node => node < ring_size)

  // No frame circles forever.
  claim result < ring_size

  // Nor is one removed early: each node that it meets on its first lap passes it on.
  spec is_first_lap = every at, node in nodes {
    links_between(origin, node, ring_size)
      > if at == 0 { 0 } else { links_between(origin, nodes[at - 1], ring_size) }
  }

  claim if is_first_lap { result == nodes.size }

  var route = Route { origin }, count = 0
  for node in nodes {
    // Each pass takes the frame at least one link farther from its origin, which can't go on.
    invariant route.origin == origin and count <= route.reached < ring_size

    route = route.onward(node, ring_size) else break
    count += 1
  }

  count
}

// Sends the owner's changes to a reader that had the region as it was before them.
pub fn send_changes(sender: Mirror, owner: u8, edit unsent: Changes, edit reader: Mirror) {
  require owner < sender.regions.size, reader.regions == sender.regions
  require reader.versions[owner] < sender.versions[owner]
  proved require marks_differences(unsent, reader.region(owner), sender.region(owner))

  claim reader.region(owner) == sender.region(owner)
    and reader.versions[owner] == sender.versions[owner]

  var update = List<u8>()
  sender.encode_changes(owner, edit unsent, edit update)
  reader.apply(update)
}

// Sends a replacement that's encoded `step` bytes at a time, to a reader that it will do for.
pub fn send_replacement(
  sender: Mirror,
  owner: u8,
  edit replacement: Replacement,
  extent: Extent,
  step: Size,
  edit reader: Mirror,
) -> List<u8> {
  require owner < sender.regions.size, reader.regions == sender.regions
  require reader.versions[owner] < sender.versions[owner], step > 0
  proved require replacement.is_at_start()
  proved require replacement.turns_into(reader.region(owner), sender.region(owner), extent)
    or (extent is :whole_region and replacement.bytes == sender.region(owner))

  claim sender.describes(result, owner)
  claim reader.region(owner) == sender.region(owner)
    and reader.versions[owner] == sender.versions[owner]

  var update = List<u8>(), size = 0
  sender.begin_update(owner, edit update)
  spec header = update
  while update.size >= size {
    invariant replacement.has_encoded(update, extent) and update.starts_with(header)
    invariant update.size >= size or replacement.is_complete()

    size = update.size + step
    replacement.encode_until(size, extent, edit update)
  }

  reader.apply(update)
  update
}

// Sends a dead node's region to a reader that has any older version of it.
pub fn send_region(sender: Mirror, owner: u8, edit reader: Mirror) {
  require owner < sender.regions.size, reader.regions == sender.regions
  require reader.versions[owner] < sender.versions[owner]

  claim reader.region(owner) == sender.region(owner)
    and reader.versions[owner] == sender.versions[owner]

  var update = List<u8>()
  sender.encode_region(owner, edit update)
  reader.apply(update)
}

// Sends a whole region to a joining node, which may have missed anything.
pub fn send_region_to_joiner(sender: Mirror, owner: u8, edit join: Join, edit reader: Mirror) {
  require owner < sender.regions.size, reader.regions == sender.regions
  require reader.versions[owner] < sender.versions[owner]

  claim reader.region(owner) == sender.region(owner)
    and reader.versions[owner] == sender.versions[owner]

  var update = List<u8>()
  sender.encode_region(owner, edit update)

  // allow(slow-guard): It looks once at each range, as applying the update does.
  join.receive(update, edit reader)
}

pub data Arrival { messages: List<List<u8>>, has_gaps: Bool }

// Sends an outbox's message from its start, with a gap in place of the words at the positions in
// `lost`. The inbox may hold anything from earlier frames, such as a try that was cut short.
pub fn send_in_frames(edit outbox: Outbox, edit inbox: Inbox, lost: [Int]) -> Arrival {
  require outbox.bytes_sent == 0, stream_of(outbox.sender, outbox.kind) < inbox.assemblies.size
  require 0 < outbox.message.size <= 1 << 33, outbox.message.size % word_size == 0

  // Serials wrap around, so the inbox mustn't have missed billions of frames.
  proved require (frames_missed(outbox, inbox) else 0) < 1 << 31

  // The message is handed over exactly as it was sent if all of it arrives, and otherwise not at
  // all.
  claim if result.has_gaps {
    result.messages.is_empty()
  } else {
    result.messages == [old outbox.message]
  }

  claim if lost.is_empty() { not result.has_gaps }

  var messages = List<List<u8>>(), has_gaps = false, position = 0, left_in_frame = 0
  while outbox.next_frame_size() is some(size) {
    invariant outbox.bytes_sent % word_size == 0
      and 0 <= left_in_frame
      and outbox.bytes_sent + left_in_frame * word_size <= outbox.message.size
    invariant if outbox.bytes_sent == outbox.message.size and not has_gaps {
      messages == [outbox.message]
    } else {
      messages.is_empty()
    }

    invariant if has_gaps {
      has_given_up(outbox, inbox, left_in_frame)
    } else {
      is_in_step(outbox, inbox, left_in_frame)
    }

    var word = Word.idle
    if left_in_frame == 0 {
      word = outbox.next_head(size)
      left_in_frame = size - 1
    } else {
      word = outbox.next_data()
      left_in_frame -= 1
    }

    if lost.has(position) {
      word = :idle
      has_gaps = true
    }

    match word {
      :head(head) => inbox.begin_frame(head)
      :data(_) => {
        arriving = inbox.head
        (_, is_complete) = inbox.receive_data([word])
        if is_complete and arriving is some(head) { messages.push(copy inbox.last_message(head)) }
      }
      :idle | :purge(_) => inbox.end_frame()
    }

    position += 1
  }

  Arrival { messages, has_gaps }
}

// How many frames have been started since the one that the inbox could join on, if there is one.
spec fn frames_missed(outbox: Outbox, inbox: Inbox) -> Int? {
  assembly = inbox.assemblies.get(stream_of(outbox.sender, outbox.kind)) else return none
  wanted = assembly.next_serial else return none
  some(Int(outbox.last_serial +% 1 -% wanted))
}

// The inbox has all that has been sent, and is ready for the next word.
spec fn is_in_step(outbox: Outbox, inbox: Inbox, left_in_frame: Int) -> Bool {
  sent = outbox.bytes_sent
  assembly = inbox.assemblies.get(stream_of(outbox.sender, outbox.kind)) else return false
  if sent == 0 and left_in_frame == 0 { return (frames_missed(outbox, inbox) else 0) < 1 << 31 }
  if sent > outbox.message.size or assembly.bytes != outbox.message[..sent] { return false }
  if left_in_frame == 0 {
    return sent == outbox.message.size or frames_missed(outbox, inbox) == 0
  }

  inbox.head is some(head)
    and head.route.origin == outbox.sender
    and head.kind == outbox.kind
    and head.serial == outbox.last_serial
    and head.is_last == (sent + left_in_frame * word_size == outbox.message.size)
    and inbox.words_to_come == left_in_frame
    and assembly.next_serial is none
}

// The inbox isn't keeping this frame, and won't join on any of the rest.
spec fn has_given_up(outbox: Outbox, inbox: Inbox, left_in_frame: Int) -> Bool {
  words_begun = outbox.bytes_sent / word_size + left_in_frame
  inbox.head is none
    and words_begun > 0
    and if frames_missed(outbox, inbox) is some(count) { 0 < count < (1 << 31) + words_begun }
}
