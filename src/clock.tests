import random
import sim
import tasks
import /tests/helpers { fill_and_publish }

test "a quiet ring skips any amount of time, and then still works" {
  var ring = Ring.new([1, 1, 1])
  ring.run(1 << 62)
  ring.write(1, 1, [5])
  ring.publish(1)
  ring.run(100)
  expect ring.now == (1 << 62) + 100 and ring.is_quiet and ring.memory(0) == [0, 5, 0]
}

test "traffic takes the same time whatever the clock reads" {
  var early = Ring.new([40; 3]), late = Ring.new([40; 3])
  late.run((1 << each(6..=62)) - 10)
  for node in 0..3 {
    fill_and_publish(edit early, node, 1)
    fill_and_publish(edit late, node, 1)
  }

  while not early.is_quiet {
    early.run(1)
    late.run(1)
    expect late.nodes == early.nodes and late.is_quiet == early.is_quiet
  }
}

// Runs a new ring for each of these times in turn, and reads its clock.
fn time_after(runs: [Int]) -> Int {
  var ring = Ring.new([8])
  for ticks in runs { ring.run(ticks) }
  ring.now
}

test "running backwards or past the largest Int panics" {
  sim.allow_panics(1)
  (first, second) = each((0, -1), (1, Int.max_value()))
  expect tasks.isolated(() => time_after([first, second])) fails tasks.StopReport {
    reason: :panic,
    ..,
  }

  expect time_after([0, Int.max_value()]) == Int.max_value()
}

// Publishes a byte when the clock has this many ticks left, and then settles.
fn settle_with_ticks_left(ticks: Int) -> Ring {
  var ring = Ring.new([1, 0])
  ring.run(Int.max_value() - ticks)
  fill_and_publish(edit ring, 0, 5)
  ring.settle()
  ring
}

test "settling panics if the clock runs out first, and doesn't pass for a delivery" {
  sim.allow_panics(1)

  // The frame's four words take 12 ticks to go around.
  ticks = each(0, 1, 11)
  expect tasks.isolated(() => settle_with_ticks_left(ticks).is_quiet) fails tasks.StopReport {
    reason: :panic,
    ..,
  }

  expect settle_with_ticks_left(12).memory(1) == [5]
}

// The plain version of the ring. Each link is a queue, and in each tick each node moves one word.
// `links[i]` leads to node i.
type PlainRing { nodes: List<Node?>, links: List<List<Word>> }

fn PlainRing.tick(edit self) {
  for id in 0..@nodes.size {
    var words = [@links[id].remove(0)]
    if edit @nodes[id] is some(node) { node.run_or_wait(edit words) }
    @links[(id + 1) % @links.size].push(words[0])
  }
}

test "running a lap at a time is the same as moving one word at a time" (seed: u32) {
  var rng = random.new(seed)
  has_corrections = each(false, true)
  count = 1 + rng.below(5)
  link_delay = 1 + rng.below(12)
  frame_words = 2 + rng.below(8)
  options = Options { link_delay, frame_words, buffer_words: frame_words + rng.below(10) }
  var ring = Ring.new(List.filled(count, 100), options)
  var plain = PlainRing {
    nodes: ring.nodes,
    links: List.filled(count, List.filled(link_delay, Word.idle)),
  }

  for _ in 0..30 {
    id = rng.below(count)
    if id > 0 and plain.nodes[id] is not none and rng.chance(0.1) {
      ring.kill(id)
      plain.nodes[id] = none
      plain.links[id][0] = :purge(Route { origin: u8(id) })
    } else if ring.is_alive(id) and edit plain.nodes[id] is some(node) {
      offset = rng.below(100)
      bytes = rng.bytes(rng.below(101 - offset))
      ring.write(id, id * 100 + offset, bytes)
      node.write(offset, bytes)
      version = node.mirror.versions[id]
      node.publish()
      if not has_corrections or rng.chance(0.3) {
        ring.publish(id)
      } else if ring.correct(id) > version {
        node.replace_update(ring.correction_limit(id))
      }
    }

    if plain.nodes[id] is none and rng.chance(0.5) {
      ring.restart(id)
      plain.nodes[id] = ring.nodes[id]
    }

    before = ring.now
    if rng.chance(0.1) {
      ring.settle()
    } else {
      ring.run(rng.below(if rng.chance(0.5) { 4 } else { 90 }))
    }

    for _ in before..ring.now { plain.tick() }
    expect ring.nodes == plain.nodes
    for node, link in plain.links {
      for ahead, word in link { expect ring.links[ring.slot(node, ring.now + ahead)] == word }
    }
  }
}

// This would pass the test's time limit if each tick looked along the links.
test "single ticks stay cheap while a purge crosses long links" {
  var ring = Ring.new([8, 0, 0], Options { link_delay: 100_000 })
  ring.kill(2)
  while not ring.is_quiet { ring.run(1) }
  expect ring.now == 400_001
}

test "a tick's work doesn't grow with the links, buffers or regions, whoever sends or dies" {
  options = Options { link_delay: 100_000, buffer_words: 100_000 }
  var ring = Ring.new([1_000_000, 0, 0], options)
  if each(false, true) { fill_and_publish(edit ring, 0, 1) }
  for _ in 0..150_000 { ring.run(1) }
  for victim in each(List<Int>(), [0], [2], [2, 0], [0, 2]) { ring.kill(victim) }
  while not ring.is_quiet { ring.run(1) }
  expect ring.version(1, 0) == Int(ring.memory(1)[0])
}

test "nor does a tick's work grow with them while a node joins" {
  var ring = Ring.new([1_000_000, 0, 0], Options { link_delay: 30_000, buffer_words: 100_000 })
  fill_and_publish(edit ring, 0, 1)
  ring.settle()
  node = each(0, 2)
  ring.kill(node)
  ring.restart(node)
  while not ring.is_quiet { ring.run(1) }
  expect ring.memory(node) == ring.memory(1)
}
