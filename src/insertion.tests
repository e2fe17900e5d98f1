import ./wire { Head, Route }

fn head(serial: Int) -> Word {
  route = Route { origin: 0 }
  :head(Head { serial: u32(serial), route, data_words: 1, is_first: true, is_last: true })
}

test "a node waits until there's room for all that might arrive" {
  var buffer = InsertionBuffer.new(4)
  expect not buffer.try_start(5, :idle)
  expect buffer.try_start(2, head(0))
  buffer.hold(head(0))
  buffer.hold(:data(0))
  expect buffer.pass(head(1)) == head(0) and buffer.pass(:data(1)) == :data(0)

  expect not buffer.try_start(3, :idle)
  expect buffer.try_start(2, :idle)
}

test "a node doesn't speak in the middle of a passing frame" {
  var buffer = InsertionBuffer.new(8)
  expect buffer.pass(head(0)) == head(0)
  expect not buffer.try_start(2, :data(0))
}

test "traffic that has waited for one frame doesn't wait for another" {
  var buffer = InsertionBuffer.new(8)
  expect buffer.try_start(2, head(0))
  buffer.hold(head(0))
  buffer.hold(:data(0))
  expect not buffer.try_start(2, :idle)
}

type Words = Int where 2 <= it <= 6
type Arrival = gap | frame(Words)
type Capacity = Int where 6 <= it <= 14

test "passing frames leave whole, in order and soon, however the node speaks" (
  arrivals: List<Arrival>,
  own_sizes: List<Words>,
  capacity: Capacity,
) {
  var input = List<Word>()
  for arrival in arrivals {
    match arrival {
      :gap => input.push(:idle)
      :frame(size) => {
        input.push(head(input.size))
        for _ in 1..size { input.push(:data(u64(input.size))) }
      }
    }
  }

  input.grow_by(capacity + 6 + own_sizes.sum(), :idle)

  // The plain version is a queue of words, each with the tick that it arrived in.
  var buffer = InsertionBuffer.new(capacity), waiting = Deque<(Int, Word)>()
  var spoken = 0, last_passed_at = -1
  for tick, word in input {
    if word is not :idle { waiting.push_back((tick, word)) }
    if own_sizes.get(spoken) is some(size) and buffer.try_start(size, word) { spoken += 1 }

    if buffer.is_speaking() {
      buffer.hold(word)
    } else {
      (arrived_at, expected) = waiting.pop_front() else (tick, Word.idle)
      expect buffer.pass(word) == expected
      expect tick - arrived_at <= capacity + 6
      if expected is :data(_) { expect last_passed_at == tick - 1 }
      last_passed_at = tick
    }

    expect buffer.size == waiting.size and waiting.size <= capacity
  }

  expect waiting.is_empty() and spoken == own_sizes.size
}
