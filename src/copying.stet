// How an heir copies its wards' regions to the other nodes. heir.stet says which are due.
part of node

// Whether a dead node's region is still to be sent, or still on its way around.
pub fn Node.is_copying(self) -> Bool {
  not @recovery.is_empty() or @heir.next_copy(@mirror.versions) is not none
}

// Drops a copy whose start a joining node has missed, as soon as its frame is over, and loads the
// next. A copy goes on if its owner comes alive, since another joining node may be waiting for it.
fn Node.prepare_copy(edit self) {
  if not @recovery.is_empty() {
    is_missed = @recovery.kind is :region_copy and @heir.is_copy_missed
    if not is_missed or (@is_recovery_frame and @buffer.is_speaking()) { return }
    @recovery.clear()
  }

  @load_copy()
}

fn Node.load_copy(edit self) {
  require @recovery.is_empty()

  // The node's own changes are still to be sent.
  claim identical(@publisher, old @publisher)

  // No dead region is skipped unless it was never published, or has been sent already.
  claim @recovery.message.is_empty() == (old @heir).has_copied_all(@mirror.versions)
  claim @heir.wards == old @heir.wards and every owner, version in old @heir.copied {
    @heir.copied[owner] == version or @recovery.message.first() == u8(owner)
  }

  // A dead node's region goes whole, since the survivors may have any versions of it.
  claim if @recovery.message.first() is some(owner) {
    @heir.wards.has(owner)
      and @mirror.describes(@recovery.message, owner)
      and every held: List<u8> {
        if held.size == @mirror.region(owner).size {
          turns_into(@recovery.message, held, @mirror.region(owner))
        }
      }
  }

  owner = @heir.next_copy(@mirror.versions) else return
  @heir.begin_copy(owner, @mirror.versions[owner])
  @recovery.load((edit update) => @mirror.encode_region(owner, edit update), :region_copy)
}
