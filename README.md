# mirrorring
A byte array that's mirrored on several computers by a simulated register-insertion ring. Each node
owns a region. It writes there and publishes, and within a known delay every other node sees the
whole update at once, even if nodes die along the way.

Add the package with `stet add DIR sim/mirrorring`, where DIR is this folder.

```stet
import sim/mirrorring { Ring }

fn main() {
  // Node 0 owns addresses 0 to 7, node 1 owns 8 to 11, and node 2 only reads.
  var ring = Ring.new([8, 4, 0])
  ring.write(0, 0, u32(1500).le_bytes())
  ring.write(0, 4, u32(27).le_bytes())
  ring.publish(0)

  ring.run(5)
  ring.kill(1)  // The update is partway through this node.
  ring.run(ring.recovery_bound() + ring.delay_bound(0))

  memory = ring.memory(2)
  Console.print("position {memory.load_le32(0)}, speed {memory.load_le32(4)}")  // 1500 and 27
}
```

demo/main.stet is a small driving simulator: `stet build demo/main.stet -o tmp/demo && tmp/demo`.

| Call | What it does |
|-|-|
| `Ring.new(region_sizes, options)` | Makes a node for each size. The regions lie end to end, and start as zeros. |
| `write(node, address, bytes)` | Writes in the node's own region. Nobody sees it yet, not even that node. |
| `publish(node)` | Makes the node's writes one update, and returns the region's version. |
| `memory(node)` | The whole array, as that node sees it. |
| `version(reader, owner)` | Which version of the owner's region the reader has. |
| `run(ticks)`, `settle()` | Lets time pass, for so many ticks or until the ring is quiet. |
| `kill(node)` | Stops a node for good, and bypasses it. |
| `delay_bound(owner)` | The most ticks from a `publish` until every live node has it, under any load. |
| `recovery_bound()` | For this long after a death, an update's delay is counted from the end of that time. |
| `now`, `is_quiet`, `node_count()`, `region(node)`, `is_alive(node)`, `traffic(node)` | Describe the ring. |

A call fails with a `Refusal`, and changes nothing, if its node is dead or doesn't exist, or if it
writes outside the node's region. A ring has up to 256 nodes, and a region is under 4 GiB.

A link carries one word of 8 bytes in each tick. `Options` sets the rest:

| Option | Default | Meaning |
|-|-|-|
| `link_delay` | 4 | The ticks from one node to the next |
| `frame_words` | 16 | The longest frame, including its one-word head, from 2 to 256 |
| `buffer_words` | 16 | Each insertion buffer's size, which is at least `frame_words` |

## How it works
- **Updates.** Only bytes that changed are sent. Changes up to 8 bytes apart are merged, as that's the
  size of a range's header. An update is cut into frames, and a reader applies it with its last word.
  A node has one update on the ring at a time, and what it publishes meanwhile goes as the next one.
- **Sending.** A node starts a frame between passing frames, if its buffer has room for a word in
  each tick of that frame, and the traffic that waited for its last frame has gone. It removes its
  frames when they return, and the gaps that they leave drain its buffer.
- **Deaths.** A dead node's bypass switch sends a purge once around the ring. Each node empties its
  buffer and sends its unfinished update again. The next live node removes the dead one's frames, and
  sends its own copy of the dead one's region, so that the survivors agree on it.

## What's proved
- An insertion buffer lets a frame start only if there's room for all that might arrive meanwhile.
  It never overflows, and words leave it in order, with none lost except to a purge.
- By the rule for removing frames, a sender never passes on its own, and any frame is passed on fewer
  times than there are nodes, whichever of them die.
- A write is accepted exactly when its node is alive and it's inside that node's region. It changes
  nothing that any node can read.
- Applying an update never lowers a version, or changes a region other than the one that it names.

## What's only tested
That nodes use their buffers and the removal rule correctly is only tested. So is the rest: that
readers see whole updates in order, that both bounds hold, that the survivors agree, and that changes
are found and merged. tests/model.tests checks every reader after every tick against a plain record of
what was published, on random rings with random deaths. The merging, the buffer and the clock are
each compared with a plain version too.

Most indexes and sums are checked at run time, as is each update's form before it's applied.

## Speed
bench/main.stet times the simulation. Moving a word past a node takes roughly 10 ns, so a step in
which 8 nodes each change 384 bytes takes about 40 µs. Time in which the ring is quiet costs nothing.
Every node holds the whole array, a draft of its own region, and room for the largest update that it
has had from each sender.
