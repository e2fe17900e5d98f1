# mirrorring
A byte array that's mirrored on several computers by a simulated register-insertion ring. Each node
owns a region. It writes there and publishes, and within a known delay every other node sees the
whole update at once, even if nodes die along the way.

Add the package with `stet add DIR sim/mirrorring`, where DIR is this folder.

```stet
import sim/mirrorring { Ring }

fn main() {
  // Node 0 owns addresses 0 to 7, node 1 owns 8 to 11, and node 2 only reads.
  var ring = Ring.new([8, 4, 0])
  ring.write(0, 0, u32(1500).le_bytes())
  ring.write(0, 4, u32(27).le_bytes())
  ring.publish(0)

  ring.run(5)
  ring.kill(1)  // The update is partway through this node.
  ring.run(ring.recovery_bound() + ring.delay_bound(0))

  memory = ring.memory(2)
  Console.print("position {memory.load_le32(0)}, speed {memory.load_le32(4)}")  // 1500 and 27
}
```

demo/main.stet is a small driving simulator: `stet build demo/main.stet -o tmp/demo && tmp/demo`.

| Call | What it does |
|-|-|
| `Ring.new(region_sizes, options)` | Makes a node for each size. The regions lie end to end, and start as zeros. |
| `write(node, address, bytes)` | Writes in the node's own region. Nobody sees it yet, not even that node. |
| `publish(node)` | Makes the node's writes one update, and returns the region's version. |
| `memory(node)` | The whole array, as that node sees it. |
| `version(reader, owner)` | Which version of the owner's region the reader has. |
| `run(ticks)`, `settle()` | Lets time pass, for so many ticks or until the ring is quiet. |
| `kill(node)` | Stops a node for good, and bypasses it. |
| `delay_bound(owner)` | The most ticks from a `publish` until every live node has it, under any load. |
| `recovery_bound()` | The most ticks from the latest death until the survivors agree on the dead nodes' regions. Until then, an update's delay is counted from the end of that time. |
| `now`, `is_quiet`, `node_count()`, `region(node)`, `is_alive(node)`, `traffic(node)` | Describe the ring. |

A call fails with a `Refusal`, and changes nothing, if its node is dead or doesn't exist, or if it
writes outside the node's region. A ring has up to 256 nodes, and a region is under 4 GiB.

A link carries one word of 8 bytes in each tick. `Options` sets the rest:

| Option | Default | Meaning |
|-|-|-|
| `link_delay` | 4 | The ticks from one node to the next |
| `frame_words` | 16 | The longest frame, including its one-word head, from 2 to 256 |
| `buffer_words` | 16 | Each insertion buffer's size, which is at least `frame_words` |

## How it works
- **Updates.** Only bytes that changed are sent. Changes up to 8 bytes apart are merged, as that's the
  size of a range's header. An update is cut into frames, and a reader applies it with its last word.
  A node has one update on the ring at a time, and what it publishes meanwhile goes as the next one.
- **Sending.** A node starts a frame between passing frames, if its buffer has room for a word in
  each tick of that frame, and the traffic that waited for its last frame has gone. It removes its
  frames when they return, and the gaps that they leave drain its buffer.
- **Deaths.** A dead node's bypass switch sends a purge once around the ring. Each node empties its
  buffer and sends its unfinished update again. The next live node, the heir, removes the dead one's
  frames, and sends its own copy of the dead one's region, so that the survivors agree on it.

## What's proved
The proofs are about calls that return. None says that an update arrives, or when.

**Only an owner changes its region.** These hold for the ring's own calls.
- Regions have the sizes that were asked for, and don't overlap. With the default options, every
  ring within the limits on nodes and regions is accepted.
- A write is accepted exactly when its node is alive and it's inside that node's region. It goes to
  that node's draft, and changes nothing that any node can read.
- A publish puts the whole draft in the node's own copy of its own region, and changes nothing else
  that any node can read. The version goes up by one exactly when a byte changed.
- Killing a node changes no other node.
- As the ring runs, no version goes down, and no copy of a region changes without its version going
  up. A node's own region doesn't change at all, though that rests on a check at run time.

**Readers see all of an update or none of it.** Each stage is proved by itself.
- Every byte that a publish changes is marked to be sent, and later publishes keep those marks.
- The update that a node loads has every marked byte. Applied to an older copy that differs only in
  those bytes, it gives exactly the owner's region and version. An update of a dead node's region
  does that for any older copy. Neither is longer than an update of the whole region.
- If gaps replace any of an update's words, an inbox hands over nothing, and otherwise it hands over
  exactly what was sent. That's for one sender's words, taken one at a time, and an inbox that hasn't
  already missed 2^31 of its frames.
- A mirror applies all of an update that's newer than what it has, and none of any other.

**Passing traffic has room.**
- An insertion buffer lets a frame start only if there's room for all that might arrive meanwhile.
  It never overflows, and words leave it in order, with none lost except to a purge.
- As a node transmits, as many passing words go out or wait in its buffer as came in or were waiting.

**No frame circles forever.**
- A node passes on only the heads and purges that the removal rule allows, each at most once. It
  loses none of those unless a purge arrives.
- By that rule, a sender never passes on its own frame, and any frame is passed on fewer times than
  there are nodes, whichever of them die. No other node removes it on its first lap.
- When `is_quiet` is true, no word is on a link or in a buffer, and no live node has a published
  change to send or an update in its outbox.

**Asking for a bound never panics,** on any ring that was accepted.

## What's only tested
- **That the stages of an update fit together.** That covers a node's use of its inbox and outbox,
  frames of several senders that alternate, purges and sending again. Above all, it isn't proved that
  every reader has one update before its owner loads the next.
- **That the ring moves,** so that each word reaches each live node in turn, a frame's data stays with
  its head, and the ring goes quiet.
- **That both bounds are long enough,** and that the survivors agree.
- **That the gap across which changes are merged is 8 bytes.** For a given gap, it's proved that
  changes are merged exactly when they're that near.

tests/model.tests checks every reader after every tick against a plain record of what was published,
on random rings with random deaths. The merging, the buffer and the clock are each compared with a
plain version too. The bounds are held to saturated rings, with large heirs and several dead regions.
Other tests cover 66,000 updates in a row, versions up to 2^55, an update of over 65,536 frames, and a
few bytes at offsets up to the end of the largest region. slow/whole_region.stet sends all of that
region, and is run by hand.

## What's checked at run time
A node panics if another sends it an update of its own region, or if an update is malformed. No ring
has been seen to do either, and the updates that a node loads are proved to be well formed. Each call
of `settle` checks that the ring has gone quiet, and panics if the clock ran out first. The indexes
and sums that aren't proved safe are checked too.

## Speed
bench/main.stet times the simulation. Moving a word past a node takes roughly 10 ns, so a step in
which 8 nodes each change 384 bytes takes about 40 µs. Time in which the ring is quiet costs nothing.
Every node holds the whole array, a draft of its own region, and room for the largest update that it
has sent, and that it has had from each sender, itself included. While it encodes an update, it also
holds 16 bytes for each range.
