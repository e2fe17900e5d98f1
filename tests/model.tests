// Holds the ring, after every tick, to a plain record of what was published and when. A correction
// has the same version and deadlines as a publish, and also keeps earlier versions from readers.
import mirrorring { Options, Ring }
import random
import ./helpers { versions_at }

data Update { bytes: List<u8>, published_at: Int }

// A correction that came within the limit. A last frame that had already started has reached the
// next node by `in_force_at`, and after that the next node gets no earlier version.
data Correction { version: Int, in_force_at: Int }

// `updates[v]` is version v of the region.
data Region {
  start: Int,
  draft: List<u8>,
  updates: List<Update>,
  corrections: List<Correction> = [],
  corrected_at: Int = 0,
}

// `readable[node]` has the versions that a node could read at the restart, if it has stayed alive.
data Joiner { node: Int, readable: Map<Int, List<Int>> }

type Trial {
  ring: Ring,
  options: Options,
  lap_of_links: Int,
  regions: List<Region>,
  live: List<Int>,
  joining: List<Joiner> = [],

  // When each node last became alive.
  alive_since: List<Int>,

  // The last version that each reader was seen to have of each region.
  seen: List<List<Int>>,

  // When the live nodes' deadlines count from, and when the survivors have to agree on the dead.
  recovered_at: Int = 0,
  agreed_at: Int = 0,

  // The latest death, and when the deadlines that hold even during a recovery count from.
  died_at: Int = 0,
  purged_at: Int = 0,

  // The chance that a publish is made as a correction, and what decides each.
  correcting: F64,
  coin: random.Rng,
}

// Each test runs with no corrections, with some, and with nothing else.
fn Trial.new(sizes: [Int], options: Options) -> Trial {
  regions = List.filled_by(sizes.size, node => {
    zeros = List.filled(sizes[node], u8(0))
    Region {
      start: sizes[..node].sum(),
      draft: zeros,
      updates: [Update { bytes: zeros, published_at: 0 }],
    }
  })

  Trial {
    ring: Ring.new(sizes, options),
    options,
    lap_of_links: sizes.size * options.link_delay,
    regions,
    live: List.filled_by(sizes.size, node => node),
    alive_since: List.filled(sizes.size, 0),
    seen: List.filled(sizes.size, List.filled(sizes.size, 0)),
    correcting: each(0.0, 0.2, 1.0),
    coin: random.new(u32(sizes.sum())),
  }
}

fn Trial.write(edit self, node: Int, offset: Int, bytes: [u8]) {
  edit region = @regions[node]
  region.draft[offset..offset + bytes.size].copy_from(bytes)
  @ring.write(node, region.start + offset, bytes)
}

fn Trial.publish(edit self, node: Int) {
  edit region = @regions[node]
  has_changed = region.draft != region.updates[region.updates.size - 1].bytes
  if has_changed {
    region.updates.push(Update { bytes: region.draft, published_at: @ring.now })
  }

  is_correction = @coin.chance(@correcting)
  version = if is_correction { @ring.correct(node) } else { @ring.publish(node) }
  expect version == region.updates.size - 1
  if is_correction { region.corrected_at = @ring.now }
  if is_correction and has_changed and @is_within_limit(node) {
    in_force_at = @ring.now + @options.frame_words + @options.link_delay
    @regions[node].corrections.push(Correction { version, in_force_at })
  }
}

fn Trial.next_node(self, node: Int) -> Int { (node + 1) % @regions.size }

// Whether the oldest change that the next node lacks has waited no longer than the owner's limit.
fn Trial.is_within_limit(self, owner: Int) -> Bool {
  reader = @next_node(owner)
  if not @live.has(reader) or @ring.now < @purged_at { return false }
  published_at = @regions[owner].updates[@seen[reader][owner] + 1].published_at

  // The change may have joined an update that the reader has, but that's going again since a death.
  may_be_resending =
    @alive_since[owner] < @purged_at and published_at < @purged_at + @ring.delay_bound(owner)
  since = if may_be_resending { @died_at } else { published_at }
  @ring.now - since <= @ring.correction_limit(owner)
}

fn Trial.kill(edit self, node: Int) {
  @ring.kill(node)
  @live.retain(other => other != node)
  @joining.retain(joiner => joiner.node != node and not @live.is_empty())
  for edit joiner in @joining { _ = joiner.readable.swap_remove(node) }
  @agreed_at = @ring.now + @ring.recovery_bound()
  @died_at = @ring.now
  @purged_at = @ring.now + 2 * @lap_of_links

  // An update whose last frame had started may now be sent again.
  for edit region in @regions { region.corrections.clear() }

  // Live nodes are held to an earlier start than the ring promises, since the time that it allows
  // for an heir's own frames would hide a starved node.
  @recovered_at = @ring.now + 2 * @lap_of_links
  for owner in 0..@regions.size {
    if not @live.has(owner) { @recovered_at += @ring.delay_bound(owner) / 2 }
  }

  expect @recovered_at <= @agreed_at
  if not @joining.is_empty() { @recovered_at = @agreed_at }
}

fn Trial.restart(edit self, node: Int) {
  @ring.restart(node)
  @joining.push(Joiner {
    node,
    readable: Map.of(@live, other => (other, versions_at(@ring, other))),
  })

  @agreed_at = @ring.now + @ring.recovery_bound()
  @recovered_at = @agreed_at
}

fn Trial.is_joining(self, node: Int) -> Bool { @joining.any(joiner => joiner.node == node) }

fn Trial.is_dead(self, node: Int) -> Bool { not @live.has(node) and not @is_joining(node) }

// Checks and records a node that has just become alive.
fn Trial.welcome(edit self, joiner: Joiner) {
  node = joiner.node
  versions = versions_at(@ring, node)
  for _, readable in joiner.readable {
    for owner, version in readable { expect versions[owner] >= version }
  }

  // Its region goes on from the version that the survivors have, and the later ones are lost.
  for other in @live { expect @ring.version(other, node) == versions[node] }
  edit region = @regions[node]
  region.updates.truncate(versions[node] + 1)
  region.draft = region.updates[versions[node]].bytes

  @seen[node] = versions
  @alive_since[node] = @ring.now
  @live.push(node)
  @joining.retain(other => other.node != node)
}

fn Trial.tick(edit self) {
  @ring.run(1)
  for joiner in copy @joining {
    if @ring.is_alive(joiner.node) { @welcome(joiner) }
  }

  if not @joining.is_empty() { expect @ring.now < @agreed_at and not @ring.is_quiet }
  for node in 0..@regions.size {
    expect @ring.is_alive(node) == @live.has(node) and @ring.is_joining(node) == @is_joining(node)
  }

  for reader in @live {
    memory = @ring.memory(reader)
    for owner, region in @regions {
      version = @ring.version(reader, owner)
      expect memory[region.start..region.start + region.draft.size] == region.updates[version].bytes
      expect version >= @seen[reader][owner]
      if version > @seen[reader][owner] and reader == @next_node(owner) {
        expect region.corrections.all(
          made => version >= made.version or @ring.now <= made.in_force_at
        )
      }

      @seen[reader][owner] = version

      if @live.has(owner) and region.updates.get(version + 1) is some(missing) {
        since = max(missing.published_at, @alive_since[reader])
        expect @ring.now < max(since, @recovered_at) + @ring.delay_bound(owner)
        expect @ring.now < max(since, @purged_at) + 2 * @ring.delay_bound(owner)
      }

      if not @live.has(owner) and @ring.now >= @agreed_at {
        expect version == @ring.version(@live[0], owner)
      }
    }
  }
}

// With nothing more published, the ring has to go quiet in time, and with every copy the same.
fn Trial.finish(edit self) {
  slowest = List.filled_by(@regions.size, node => @ring.delay_bound(node)).max() else 0
  deadline = max(@ring.now, @recovered_at) + slowest
  @tick()
  while not @ring.is_quiet {
    expect @ring.now < deadline
    @tick()
  }

  for reader in @live {
    expect @ring.memory(reader) == @ring.memory(@live[0])
    for owner in @live {
      expect @seen[reader][owner] == @regions[owner].updates.size - 1
    }
  }
}

fn Trial.write_at_random(edit self, node: Int, edit rng: random.Rng) {
  size = @regions[node].draft.size
  offset = rng.below(size + 1)
  longest = if rng.chance(0.5) { size - offset } else { min(size - offset, 3) }
  @write(node, offset, rng.bytes(rng.below(longest + 1)))
}

fn random_trial(edit rng: random.Rng) -> Trial {
  sizes = List.filled_by(1 + rng.below(6), _ => if rng.chance(0.2) { 0 } else { rng.below(140) })
  frame_words = 2 + rng.below(8)
  buffer_words = frame_words + if rng.chance(0.5) { 0 } else { rng.below(20) }
  link_delay = 1 + rng.below(if rng.chance(0.7) { 3 } else { 25 })
  Trial.new(sizes, Options { link_delay, frame_words, buffer_words })
}

test "readers see whole updates, in order and in time, as nodes write and die" (seed: u32) {
  var rng = random.new(seed)
  var trial = random_trial(edit rng)
  load = [0.01, 0.1, 0.9][rng.below(3)]

  // Deaths come close together, so that they interrupt each other's recovery.
  deaths_begin = rng.below(300)
  deaths_end = deaths_begin + rng.below(60)
  for tick in 0..deaths_end + rng.below(200) {
    for node in copy trial.live {
      if rng.chance(load) { trial.write_at_random(node, edit rng) }
      if rng.chance(load) { trial.publish(node) }
      if deaths_begin <= tick < deaths_end and rng.chance(0.02) { trial.kill(node) }
    }

    trial.tick()
  }

  trial.finish()
}

test "nodes that never stop sending can't starve another, even after a death" (seed: u32) {
  var rng = random.new(seed)
  options = Options { link_delay: 1, frame_words: 4, buffer_words: 4 + rng.below(5) }
  var trial = Trial.new([400, 8, 8, 400], options)
  death = rng.below(100)
  for tick in 0..800 {
    if tick == death { trial.kill(2) }
    for node in copy trial.live {
      trial.write(node, 0, List.filled(trial.regions[node].draft.size, u8(tick % 251)))
      trial.publish(node)
    }

    trial.tick()
  }

  // The run has to be long enough for a starved node to miss its deadline.
  expect trial.recovered_at + trial.ring.delay_bound(1) < 800
  trial.finish()
}

test "a small region is on time after large ones die, on a ring that stays saturated" (seed: u32) {
  var rng = random.new(seed)
  dead = 1 + rng.below(2)
  sizes = List.filled_by(dead, _ => 200 + rng.below(400)) + [8, 300, 300]
  frame_words = 2 + rng.below(4)
  var trial = Trial.new(sizes, Options { link_delay: 1, frame_words, buffer_words: frame_words })
  for node in 0..dead {
    trial.write(node, 0, List.filled(sizes[node], u8(1)))
    trial.publish(node)
  }

  trial.finish()

  // The first death is at once, and a second one interrupts the recovery from it.
  var victims = List.filled_by(dead, node => node)
  rng.shuffle(edit victims)
  while not victims.is_empty()
      or trial.ring.now < trial.recovered_at + trial.ring.delay_bound(dead) {
    if victims.pop() is some(node) { trial.kill(node) }
    for node in dead..sizes.size {
      trial.write(node, 0, rng.bytes(sizes[node]))
      trial.publish(node)
    }

    for _ in 0..1 + rng.below(40) { trial.tick() }
  }

  trial.finish()
}

test "the survivors agree in time on an update that only some got, whatever the sizes" (seed: u32) {
  var rng = random.new(seed)
  count = 4 + rng.below(4)
  sizes = List.filled_by(count, _ => 1 + rng.below(if rng.chance(0.4) { 1500 } else { 8 }))
  frame_words = 2 + rng.below(8)
  options = Options { link_delay: 1 + rng.below(6), frame_words, buffer_words: frame_words }
  var trial = Trial.new(sizes, options)
  for node in 0..count {
    trial.write(node, 0, List.filled(sizes[node], u8(1)))
    trial.publish(node)
  }

  // The owner dies just as the next node gets its update, and the node after that dies with it.
  owner = rng.below(count)
  while trial.ring.version((owner + 1) % count, owner) == 0 { trial.tick() }
  for _ in 1..options.link_delay { trial.tick() }
  trial.kill(owner)
  trial.kill((owner + 2) % count)
  for node in copy trial.live {
    trial.write(node, 0, rng.bytes(sizes[node]))
    trial.publish(node)
  }

  trial.finish()
}

// Has each live node write and publish, with this chance of each.
fn Trial.work_at_random(edit self, load: F64, edit rng: random.Rng) {
  for node in copy @live {
    if rng.chance(load) { @write_at_random(node, edit rng) }
    if rng.chance(load) { @publish(node) }
  }
}

// Kills or restarts a node, or does both. The last live node is usually spared.
fn Trial.disturb(edit self, edit rng: random.Rng) {
  node = rng.below(@regions.size)
  if not @is_dead(node) {
    if @live == [node] and rng.chance(0.98) { return }
    @kill(node)
    if rng.chance(0.5) { return }
  }

  if not @live.is_empty() { @restart(node) }
}

test "readers see whole updates, in order and in time, as nodes die and come back" (seed: u32) {
  var rng = random.new(seed)
  var trial = random_trial(edit rng)
  load = [0.01, 0.1, 0.9][rng.below(3)]

  // The pauses range from none to enough for a node to come back, so that every stage of joining
  // gets interrupted.
  for _ in 0..1 + rng.below(12) {
    for _ in 0..rng.below([2, 10, 60, 300][rng.below(4)]) {
      trial.work_at_random(load, edit rng)
      trial.tick()
    }

    trial.disturb(edit rng)
  }

  while not trial.joining.is_empty() {
    trial.work_at_random(load, edit rng)
    trial.tick()
  }

  trial.finish()
}

test "nodes that come back one after another all catch up, whatever the sizes" (seed: u32) {
  var rng = random.new(seed)
  count = 3 + rng.below(4)
  sizes = List.filled_by(count, _ => rng.below(if rng.chance(0.3) { 600 } else { 9 }))
  frame_words = 2 + rng.below(4)
  options = Options { link_delay: 1 + rng.below(2), frame_words, buffer_words: frame_words }
  var trial = Trial.new(sizes, options)
  for node in 0..count {
    if rng.chance(0.8) { trial.write(node, 0, List.filled(sizes[node], u8(1))) }
    trial.publish(node)
  }

  trial.finish()
  var victims = List.filled_by(count, node => node)
  rng.shuffle(edit victims)
  victims.truncate(1 + rng.below(count - 1))
  for node in victims { trial.kill(node) }

  // No death comes between the restarts, so nothing makes a joining node start again.
  pace = [0.3, 0.03, 0.005][rng.below(3)]
  while not victims.is_empty() or not trial.joining.is_empty() {
    if rng.chance(pace) and victims.pop() is some(node) { trial.restart(node) }
    trial.work_at_random(0.9, edit rng)
    trial.tick()
  }

  trial.finish()
}

// What was published before the latest death has to arrive within these ticks, not counting the
// time that its owner chose to spend on corrections.
fn Trial.expect_backlog_within(self, ticks: Int) {
  for owner in @live {
    region = @regions[owner]
    if @ring.now < max(@purged_at, region.corrected_at) + ticks { continue }
    for reader in @live {
      missing = region.updates.get(@seen[reader][owner] + 1) else continue
      expect missing.published_at >= @died_at
    }
  }
}

test "changes that wait at a death take no longer than if their regions were small" (seed: u32) {
  var rng = random.new(seed)
  (count, changed) = (3 + rng.below(2), 1 + rng.below(40))
  frame_words = 3 + rng.below(3)
  options = Options { link_delay: 1 + rng.below(3), frame_words, buffer_words: frame_words }
  var trial = Trial.new(List.filled_by(count, _ => [changed, 4000][rng.below(2)]), options)
  bound = 2 * Ring.new(List.filled(count, changed), options).delay_bound(0)
  for _ in 0..8 {
    load = [0.0, 0.02, 0.5][rng.below(3)]
    busy_ticks = rng.below(200)
    for tick in 0..rng.below([40, 200, 2 * bound][rng.below(3)]) {
      for node in copy trial.live {
        if tick < busy_ticks and rng.chance(load) {
          trial.write(node, 0, rng.bytes(1 + rng.below(changed)))
          trial.publish(node)
        }
      }

      trial.tick()
      trial.expect_backlog_within(bound)
    }

    trial.disturb(edit rng)
  }

  trial.finish()
}
