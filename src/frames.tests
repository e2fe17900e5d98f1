// Sends a message of `words` words, in which every byte is `fill`.
fn Outbox.send(edit self, words: Size, fill: u8, kind: Kind = :update) -> List<Word> {
  @load((edit message) => message.grow_by(words * 8, fill), kind)
  var sent = List<Word>()
  while @next_frame_size() is some(size) {
    sent.push(@next_head(size))
    for _ in 1..size { sent.push(@next_data()) }
  }

  sent
}

fn delivered(words: [Word]) -> List<List<u8>> {
  var inbox = Inbox.new(2), messages = List<List<u8>>()
  for word in words {
    match word {
      :head(head) => inbox.begin_frame(head)
      :data(_) => {
        arriving = inbox.head
        (_, is_complete) = inbox.receive_data([word])
        if is_complete and arriving is some(head) { messages.push(copy inbox.last_message(head)) }
      }
      :idle | :purge(_) => inbox.end_frame()
    }
  }

  messages
}

test "a message is cut into full frames, and handed over with its last word" {
  words = each(1, 2, 3, 254, 255, 256, 600)
  frame_size = each(2, 4, 256)
  var outbox = Outbox.new(1, frame_size)
  sent = outbox.send(words, 7)
  expect sent.size == words + words.ceil_div(frame_size - 1)
  expect delivered(sent[..sent.size - 1]).is_empty()
  expect delivered(sent) == [List.filled(words * 8, u8(7))]
}

test "two senders' frames can alternate" {
  var first = Outbox.new(0, 3), second = Outbox.new(1, 3)
  a = first.send(4, 1)
  b = second.send(4, 2)
  expect delivered(a[..3] + b[..3] + a[3..] + b[3..])
    == [List.filled(32, u8(1)), List.filled(32, u8(2))]
}

test "a sender's own update and its copy of another's region can alternate" {
  var own = Outbox.new(0, 3), recovery = Outbox.new(0, 3)
  a = own.send(4, 1)
  b = recovery.send(4, 2, :region_copy)
  expect delivered(a[..3] + b[..3] + a[3..] + b[3..])
    == [List.filled(32, u8(1)), List.filled(32, u8(2))]
}

test "whatever stretch of words is lost, only the untouched messages are handed over" {
  var outbox = Outbox.new(0, 3)
  var sent = outbox.send(6, 1)
  outbox.confirm(3)
  sent.append(outbox.send(6, 2))

  from = each(0..18)
  for to in from + 1..=18 {
    var expected = List<List<u8>>()
    if from >= 9 { expected.push(List.filled(48, u8(1))) }
    if to <= 9 { expected.push(List.filled(48, u8(2))) }
    expect delivered(sent[..from] + [Word.idle] + sent[to..]) == expected
  }
}

test "the serial can wrap around in the middle of a message" {
  var outbox = Outbox { sender: 0, max_frame_size: 2, last_serial: 0xffff_fffe }
  expect delivered(outbox.send(3, 5)).size == 1
  outbox.confirm(0)
  expect not outbox.is_empty()
  outbox.confirm(1)
  expect outbox.is_empty()
}
