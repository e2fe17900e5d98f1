// How a node supplies a joining one with its region.
//
// Its next update is a copy of the whole region, and its later changes wait for that. A death ends
// the copy, as the joining nodes then start again. The changes that are waiting at a death all go
// before the next copy, or a node that kept crashing would keep them from every reader.
part of node

// A joining node has asked, and every live node has what was published before the latest death.
spec fn Node.is_copy_due(self) -> Bool {
  @request_age is not none and @delivered_version >= @version_at_death
}

// A joining node needs whole regions, and has missed the start of any that's being sent.
fn Node.answer_request(edit self) {
  claim every held: List<u8> {
    if (old self).can_update(held) { @can_update(held) }
  }

  claim if @mirror.versions[@id] > 0 and @draft.size > 0 { @request_age is not none }

  @heir.forget_copies()

  // If this node is joining too, it may be alive and publishing before the other has its region.
  if @draft.size > 0 and (@mirror.versions[@id] > 0 or @is_joining()) {
    @request_age = @request_age else 0
  }
}

// If the update that's being loaded has to be a copy, returns the age of the request that it
// answers.
fn Node.take_request(edit self) -> Int? {
  if @delivered_version >= @version_at_death { @request_age.take() } else { none }
}

// Forgets the requests after a death, and leaves only the changes of a copy in the outbox.
fn Node.stop_supplying(edit self) {
  // Only a copy is touched, and none of its changes is lost.
  claim if old @without_copy is none { identical(@outbox, old @outbox) }
  claim if old @outbox.message.size >= word_size
      and version_of(old @outbox.message) > @delivered_version {
    every before: List<u8>, after: List<u8> {
      if (old self).sends(before, after) and before != after { @sends(before, after) }
    }
  }

  @request_age = none
  @version_at_death = @mirror.versions[@id]
  changes = @without_copy.take() else return
  has_changes = @is_sending_changes()
  @outbox.clear()
  if not has_changes {
    @is_replaced = false
    return
  }

  @outbox.load((edit update) => update.extend(changes))
  if not @replacement.is_empty() {
    @replacement.narrow()
    @encode_ahead()
  }
}
