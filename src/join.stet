// What a restarted node knows until it's alive, and the rule for which updates it can use.
//
// It sends a roll call, which has a word for each region in the form of an update's header. Every
// node raises those words to its own versions as they pass. So they come back as the newest
// versions that anyone has, which are the ones that the node has to reach.
import ./mirror { Header, Mirror, read_version, turns_into, version_of }
import ./wire { RingSize, Word, word_size }

pub type Join {
  // The ticks in a lap of the links, and how many more the node stays bypassed for.
  pub readonly lap: Size,
  pub readonly ticks_to_wait: Size,

  // The newest version of each region that the node has heard of.
  pub readonly newest: List<Int>,

  // Whether its roll call has come back. Until then, it can't tell what it has missed.
  pub readonly has_answers: Bool = false,
}

pub fn Join.new(ring_size: RingSize, lap: Size) -> Join {
  Join { lap, ticks_to_wait: lap, newest: List.filled(ring_size, 0) }
}

// Returns how many of the next ticks the node spends bypassed.
pub fn Join.wait(edit self, ticks: Size) -> Size {
  waited = min(ticks, @ticks_to_wait)
  @ticks_to_wait -= waited
  waited
}

pub fn write_roll_call(ring_size: RingSize, edit message: List<u8>) {
  for owner in 0..ring_size {
    message.put_le64(Header { owner: u8(owner), version: 0 }.pack())
  }
}

// Raises each of a passing roll call's words to this node's version of its region.
pub fn answer_roll_call(edit words: [Word], versions: [Int]) {
  claim every at, word in old words {
    if word is :data(asked) {
      words[at] is :data(answer)
        and answer % 256 == asked % 256
        and answer / 256 == max(Int(asked / 256), versions.get(Int(asked % 256)) else 0)
    } else {
      words[at] == word
    }
  }

  for edit word in words {
    if word is :data(asked) {
      Header { owner, version } = Header.unpack(asked)
      word = :data(Header { owner, version: max(version, versions[owner]) }.pack())
    }
  }
}

// Takes the node's own roll call, which has been all the way around.
pub fn Join.hear_answers(edit self, roll_call: [u8]) {
  require roll_call.size == @newest.size * word_size

  claim @has_answers and @newest.size == old @newest.size
  claim every owner, version in old @newest {
    @newest[owner] == max(version, version_of(roll_call[owner * word_size..]))
  }

  for owner, edit version in @newest {
    version = max(version, read_version(roll_call[owner * word_size..]))
  }

  @has_answers = true
}

// Applies an update if it's safe to. One that has only some bytes would tear a copy that has missed
// the update before it.
pub fn Join.receive(edit self, update: [u8], edit mirror: Mirror) {
  require mirror.is_well_formed(update), @newest.size == mirror.versions.size

  spec named = update[0]
  spec is_in_step = old @has_answers and old mirror.versions[named] >= old @newest[named]

  claim mirror.follows(old mirror) and @has_answers == old @has_answers
  claim @newest == (old @newest).with_item_at(named, max(old @newest[named], version_of(update)))
  claim if version_of(update) > old mirror.versions[named]
      and (is_in_step or (old mirror).is_whole(update)) {
    mirror.versions == (old mirror.versions).with_item_at(named, version_of(update))
      and turns_into(update, (old mirror).region(named), mirror.region(named))
  } else {
    identical(mirror, old mirror)
  }

  owner = update[0]
  if mirror.is_whole(update) or (@has_answers and mirror.versions[owner] >= @newest[owner]) {
    mirror.apply(update)
  }

  @newest[owner] = max(@newest[owner], read_version(update))
}

// Whether these versions are all as new as any that another node has been heard to have.
pub fn Join.is_caught_up(self, versions: [Int]) -> Bool {
  require versions.size == @newest.size

  claim result == (@has_answers and every owner, newest in @newest { versions[owner] >= newest })

  for owner, newest in @newest {
    if versions[owner] < newest { return false }
  }

  @has_answers
}
