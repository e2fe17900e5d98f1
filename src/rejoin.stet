// How a restarted node joins the ring. publisher.stet and copying.stet have how the others help it.
//
// 1. It stays bypassed until a whole lap has gone by without a purge. By then the frames of its
//    earlier life have gone, and its heir knows of it.
// 2. It sends a roll call, to learn which versions it needs.
// 3. It sends a request. Each owner then supplies its region, and each heir copies its wards'.
// 4. Once it has caught up, it's alive, and says so with an update.
//
// No word is dropped to make way for it, so nobody else has to send anything again.
part of node

// `lap` is the ticks that a word takes to cross all the links.
pub fn Node.restarted(
  id: u8,
  regions: [Span],
  frame_size: FrameSize,
  buffer_size: Size,
  lap: Size,
) -> Node {
  proved require are_laid_out(regions, regions.last()?.end else 0)

  claim result.id == id and result.mirror.regions == regions and result.is_joining()

  // It remembers nothing.
  claim result.traffic == (Traffic {})
    and result.mirror.versions.all(version => version == 0)
    and result.mirror.bytes.all(byte => byte == 0)
    and result.draft.all(byte => byte == 0)

  var node = Node.new(id, regions, frame_size, buffer_size)
  node.begin_joining(lap)
  node
}

pub fn Node.is_joining(self) -> Bool { @join is not none }

// Like `run`, except that a joining node lets words go by untouched while it's bypassed. That
// includes every purge, so the live nodes count it among the dead.
pub fn Node.run_or_wait(edit self, edit words: [Word]) {
  claim @has_only_received(old self)
  claim if not (old self).is_joining() { @has_relayed(words, old self, old words) }

  if @is_joining() { @run_joining(edit words) } else { @run(edit words) }
}

fn Node.run_joining(edit self, edit words: [Word]) {
  claim @has_only_received(old self)

  var at = 0
  while at < words.size and edit @join is some(join) {
    purge_at = at + (words[at..].find_where(word => word is :purge(_)) else words.size - at)
    at += join.wait(purge_at - at)
    @run(edit words[at..purge_at])
    at = purge_at
    if at < words.size and @is_joining() {
      @join_again()
      at += 1
    }
  }

  @run(edit words[at..])
}

fn Node.begin_joining(edit self, lap: Size) {
  @join = Join.new(@ring_size, lap)
  @recovery.clear()
  @recovery.load((edit message) => write_roll_call(@ring_size, edit message), :roll_call)

  // The switch may open in the middle of a frame.
  @is_forwarding = true
}

// After a death, the node may be waiting for a version that's lost. Or it may hold one that no live
// node has, whose number the owner would use again. So it forgets all that it has learned. The
// outbox keeps its serial, so that an earlier roll call can't pass for the next.
fn Node.join_again(edit self) {
  join = @join else return
  if join.ticks_to_wait == 0 {
    @draft = List.filled(@draft.size, u8(0))
    @mirror = Mirror.new(@mirror.regions)
    @publisher.forget_request()
    @inbox = Inbox.new(@ring_size)
    @buffer.purge()
  }

  @begin_joining(join.lap)
}

// Takes the next step, if the message that ended with this head allows it.
fn Node.go_on_joining(edit self, head: Head) {
  claim @has_only_received(old self)

  // A node only becomes alive with every version that it has heard of, and that changes no region.
  claim identical(@mirror, old @mirror) and @draft == old @draft
  claim if old @join is some(join) and not @is_joining() { join.is_caught_up(@mirror.versions) }

  edit join = @join else return
  if not @recovery.is_empty() { return }
  if not join.has_answers {
    join.hear_answers(@inbox.last_message(head))
    @recovery.load((edit message) => message.put_le64(0), :request)
  } else if join.is_caught_up(@mirror.versions) {
    @join = none
    @publisher.resume(@mirror)
  }
}
