# mirrorring
This package is for programs that model several computers which need the same variables, such as a
driving simulator whose vehicle model, motion platform and displays each run on their own. It gives
each computer a mirror of one byte array, and tells you the longest that a change can take to reach
them all, even if some of them die and come back.

Each computer is a *node*, and owns one *region* of the array. It writes there, and then publishes
its writes as one *update*, which every other node sees all at once. Each update that changes a
region gives it a new *version*.

Updates travel around a ring, in which a *link* joins each node to the next. They're cut into short
*frames*, and passing frames wait in a node's small *insertion buffer* while it sends its own. The
ring is simulated inside your program, and uses no real network. Its time is counted in *ticks*, and
only passes when you call `run` or `settle`.

## Getting started
In your own project, run `stet add DIR sim/mirrorring`, where DIR is this folder. Then put this in
src/main.stet, and run it with `stet run src/main.stet`.

```stet
import sim/mirrorring { Ring }

fn main() {
  // Node 0 owns addresses 0 to 7, node 1 owns 8 to 11, and node 2 only reads.
  var ring = Ring.new([8, 4, 0])
  ring.write(0, 0, u32(1500).le_bytes())
  ring.write(0, 4, u32(27).le_bytes())
  ring.publish(0)

  ring.run(5)
  ring.kill(1)  // The update is partway through this node.
  ring.run(ring.recovery_bound() + ring.delay_bound(0))

  memory = ring.memory(2)
  Console.print("position {memory.load_le32(0)}, speed {memory.load_le32(4)}")  // 1500 and 27

  ring.restart(1)  // It's joining, and can't be used until it has caught up.
  ring.run(ring.recovery_bound())
  Console.print("position {ring.memory(1).load_le32(0)}")  // 1500
}
```

It prints these lines:

```
position 1500, speed 27
position 1500
```

demo/main.stet is a small driving simulator, which `stet run demo/main.stet` runs from this folder.
To check the package, run `stet prove --thorough` and then `stet test --thorough --scripts`. Single
calls and steps are [proved](#whats-proved), but that updates arrive whole and on time is
[only tested](#whats-only-tested).

## Deaths and restarts
A node is alive, dead or joining. When you kill one, the ring bypasses it. The next live node becomes
its *heir*, and sends the others a copy of its region, so that they agree on it. When you restart a
node, it remembers nothing, and is *joining* until it has every region again. Each live node
*supplies* it with the whole of its own region. All of this work after a death or a restart is a
*recovery*.

Some times are counted in *laps of the links*. A lap is the time to go around the ring without
waiting at any node, which is the number of nodes times the option `link_delay`.

## The calls
| Call | What it does |
|-|-|
| `Ring.new(region_sizes, options)` | Makes a node for each size. The regions lie end to end, and start as zeros. |
| `write(node, address, bytes)` | Writes in the node's own region. Nobody sees it yet, not even that node. |
| `publish(node)` | Makes the node's writes one update, which it sees at once, and returns the region's version. |
| `correct(node)` | Works like `publish`, but replaces the update that the node is still sending. |
| `memory(node)` | Returns the whole array, as that node sees it. |
| `version(reader, owner)` | Says which version of the owner's region the reader has. |
| `run(ticks)`, `settle()` | Lets time pass, for so many ticks or until the ring is quiet, with nothing left to send. |
| `kill(node)` | Stops a live or joining node, and bypasses it. Joining nodes die with the last live one. |
| `restart(node)` | Starts a dead node, which remembers nothing. It's joining until it has every region, and then it's alive. Its own region continues from the latest version that a survivor received. |
| `delay_bound(owner)` | Returns the most ticks from a `publish` or a `correct` until every live node has it, under any load. |
| `correction_limit(owner)` | Returns the most ticks that an update's oldest change can have waited, if `correct` is to be sure of replacing it. |
| `recovery_bound()` | Returns the most ticks from the latest death or restart until the live nodes agree on the dead nodes' regions, and every joining node is alive. Ask just after that event. |
| `now`, `is_quiet`, `node_count()`, `region(node)`, `is_alive(node)`, `is_joining(node)`, `traffic(node)` | Describe the ring. |

A call that's refused fails with a `Refusal`, and changes nothing.
- `write`, `publish`, `correct`, `memory` and `traffic` are refused unless their node is alive. So is
  `version`, unless its reader is. `write` is also refused if a byte is outside the node's region.
- `kill` is refused if its node is dead.
- `restart` is refused unless its node is dead, and some node is alive to learn from.
- `region`, `delay_bound` and `correction_limit` answer for a dead or joining node too, and so does
  `version` for such an owner.
- All of those are refused for a node that doesn't exist. `is_alive` and `is_joining` return false
  for one.

`Ring.new` fails with a `SetupError` if a size or an option is outside its limits.
A ring has up to 256 nodes, and a region is under 4 GiB.

A link carries one word of 8 bytes in each tick. `Options` sets the rest:

| Option | Default | Meaning |
|-|-|-|
| `link_delay` | 4 | The ticks from one node to the next |
| `frame_words` | 16 | The longest frame, including its one-word head, from 2 to 256 |
| `buffer_words` | 16 | Each insertion buffer's size, which is at least `frame_words` |

## Delays, and what to watch for
Outside a recovery, an update reaches every live node within its `delay_bound`, however much the
others send.

During a recovery, an update takes at most twice its `delay_bound`, however large the regions being
copied. Count that from the publish, or from two laps of the links after the latest death if that's
later. It also arrives within one `delay_bound` of the end of `recovery_bound`. For a reader that has
come back, count both from no earlier than when it became alive.

**Keep fast-changing state in a small region.** When any node restarts, each live node supplies it with
the whole of its own region, and that node's updates wait meanwhile. They stay within the bounds
above, but those grow with the region. With a region of 1 MiB, one display's restart has held
updates of 256 bytes for about 157,000 ticks instead of 60. A node has just one region, so give
large tables to a different node. Nodes that restart together may make an owner supply its region
twice, or supply one that it never published.

**A node that keeps crashing can't freeze the others' readers, with two exceptions.** Any death ends
a supply, and the changes that were waiting go out before another begins. But readers can still be
kept waiting in these cases:
- An update that's itself too large to cross between two deaths starts again at each one, and its
  node's later updates wait behind it.
- Each death restarts the wait that `correction_limit` limits. So if one node always corrects before
  its update's last frame starts, and another dies more often than that limit, the first one's readers
  get nothing until either stops.

**A version's number doesn't prove that an update arrived.** If a node dies before any survivor has
its update, that update is lost, and the node uses the number again when it comes back. A reader
that has that version may then have different bytes from the lost update's.

**Use `correct` when readers shouldn't see the update before it.** If the node hasn't started the last
frame of the update that it's sending, it finishes the frame that it's in and sends the correction
next, with that update's changes and any published since. Readers skip straight to its version. Even
a small correction sends all of those changes from their start. One that changes no byte does nothing.

A correction replaces an update whose last frame hasn't started whenever that update's oldest change
has waited no longer than `correction_limit(node)`. A change waits from the `publish` or `correct`
that made it, even while it's behind an earlier update, and being replaced doesn't reset that. After
a death, it waits from when its node learns of the death, which is within a lap of the links. Time
that the node spent joining never counts. A supply that has no change in it waits from when the
joining node asked for it.

Past the limit, starting over could make that change late, so only an update that hasn't started at
all is replaced. Otherwise the correction is an ordinary publish, and readers do see the earlier
update. So a node that keeps correcting can't freeze its readers, unless deaths keep restarting the
wait. On three nodes with the default options, the limit is 0 for a region that fits in one frame,
1,120 ticks for 1 KiB, and 1,223,320 for 1 MiB.

## How it works
- **Updates.** Only bytes that changed are sent. Changes up to 8 bytes apart are merged, as that's the
  size of a range's header. An update is cut into frames, and a reader applies it with its last word.
  A node has one update on the ring at a time, and what it publishes meanwhile goes as the next one.
- **Corrections.** As the node starts its next frame, the replaced update's bytes are counted as
  changed again, and a new update begins. Its first frame makes readers drop the unfinished one.
- **Sending.** A node starts a frame between passing frames, if its buffer has room for a word in
  each tick of that frame, and the traffic that waited for its last frame has gone. It removes its
  frames when they return, and the gaps that they leave drain its buffer.
- **Deaths.** A dead node's bypass switch sends a purge once around the ring. Each node empties its
  buffer and sends its unfinished update again. The next live node, the heir, removes the dead one's
  frames, and sends its own copy of the dead one's region, so that the survivors agree on it. Those
  frames take turns with the heir's own.
- **Restarts.** A restarted node stays bypassed until a lap goes by without a purge. It then sends a
  roll call, which comes back with the newest version that anyone has of each region, and a request.
  Each live node answers by making its next update its whole region, and each heir by copying the
  regions of those that aren't alive. A region that was never published isn't needed. Once the node
  has caught up, it's alive. A death makes it start again.

## What's proved
Each rule below is about one call or one step, and only if it returns. It's only tested that the steps
fit together, so no proof says that an update reaches a reader, that it's whole when it does, or when.

**Only an owner changes its region.** It's proved that no other node can change the owner's own copy.
That the other copies hold only what the owner published is tested.
- Regions have the sizes that were asked for, and don't overlap. With the default options, every
  ring within the limits on nodes and regions is accepted.
- A write is accepted exactly when its node is alive and it's inside that node's region. It changes
  nothing that any node can read.
- A publish puts all of the node's writes in its own copy of its region, and changes nothing else
  that any node can read. The version goes up by one exactly when a byte changed.
- Killing a node changes no other node, unless it was the last live one. Then all are dead.
- As the ring runs, a live node stays alive, none of its versions goes down, and no region that it
  reads changes without its version going up. Its own region doesn't change at all, though that rests
  on a check at run time.

**Readers see all of an update or none of it.** Four steps are proved.
- Every byte that a publish changes is noted as unsent, and later publishes don't forget it.
- An update has all the unsent bytes. It turns an older copy that differs only in those bytes into
  exactly the owner's region and version. An update of a dead node's region does that for any older
  copy. Neither is longer than an update of the whole region.
- An update is put together from its frames exactly as it was sent, or not at all if any word is
  lost. That's for one sender's words, taken one at a time, an update that's fully encoded before it
  starts, and a reader that hasn't already missed 2^31 of its frames.
- A reader applies all of an update that's newer than its copy, and none of any other.

**A correction loses nothing.** The call is proved, and so is the step that replaces an update.
- A correction is accepted exactly when its node is alive, and changes what can be read and the
  version just as a publish does. It changes no other node, and no word on a link.
- It leaves alone the frame that's going out, the passing traffic and any dead node's region that's
  being sent. If it changes no byte, it leaves the node's own update alone too.
- An update that replaces another gives exactly the owner's region, whether or not the reader got
  the replaced one. It's encoded as it's sent, and that holds whatever the size of the pieces. Nor
  is it longer than an update of the whole region.

**A restarted node starts from nothing.**
- A restart is refused, and changes nothing, if the node doesn't exist, is alive or is joining, or if
  no node is alive. Otherwise the node is joining, and holds only zeros. No other node and no word on
  a link changes.
- A node that isn't alive can't be read, written or published from, and the ring isn't quiet while
  one is joining.
- A node comes back with no unpublished writes.

**A joining node catches up before it's alive.** Four steps are proved.
- A node that answers a roll call raises each version in it to its own, and never lowers one.
- A joining node that gets a newer whole region then has exactly the sender's copy. It applies a part
  of a region only if its roll call is back, and its copy is the newest that it has heard of.
- The step that makes it alive waits for the roll call, and for the newest version that it has heard
  of for every region.
- A node that has ever published notes a joining node's request. Once its changes from before the
  latest death have arrived, the next update that it loads will bring any copy of its region up to
  date, and until then loading an update keeps the request.

**A death loses none of the changes in a supply.** The step that ends a supply leaves an update with
all of its changes, unless the node has already had that version back. It leaves any other update
alone.

**Passing traffic has room.**
- An insertion buffer lets a frame start only if there's room for all that might arrive meanwhile.
  It never overflows, and words leave it in order. Only the purge after a death loses any.
- While a node sends, as many passing words go out or wait in its buffer as came in or were waiting.

**No frame circles forever.** This is proved of frames' heads, and of purges.
- The rule for removing them never lets a sender pass on its own. It lets each be passed on fewer
  times than there are nodes, whichever of them die. No other node removes one on its first lap.
- A live node follows that rule. It passes on what the rule allows just once, and loses none of it
  unless a purge arrives. That a joining node does the same is only tested.

**A quiet ring has nothing left to send.** When `is_quiet` is true, no word is on a link or in a
buffer, and no live node has a published change that's unsent or still on its way.

**Asking for a bound or a correction limit never panics,** on any ring that was accepted.

## What's only tested
- **That the steps of an update fit together.** That covers how a node calls them, frames of several
  senders that alternate, purges and sending again. Above all, it isn't proved that every reader has
  one update before its owner sends the next.
- **When a correction replaces an update,** that readers then skip that version, that corrections
  never make an update late, and that the ring ends up as if they had been publishes. That includes
  cutting a correction into frames as it's encoded, and the time that corrections take.
- **That the changes that wait at a death go before any supply,** in a time that depends on their size.
- **That the ring moves,** so that each word reaches each live node in turn, a frame's data stays with
  its head, and the ring goes quiet.
- **That the steps of joining fit together:** that the roll call finds what the survivors have, that
  the node gets it all and becomes alive, and that no version ever stands for two sets of bytes.
- **That both bounds are long enough,** that an update takes at most twice its bound during a
  recovery, and that the survivors agree.
- **That the gap across which changes are merged is 8 bytes.** For a given gap, it's proved that
  changes are merged exactly when they're that near.

tests/model.tests checks every reader after every tick against a plain record of what was published,
on random rings with random corrections, deaths and restarts. The merging, the buffer and the clock
are each compared with a plain version too. The bounds are held to saturated rings, with large
heirs, several dead regions and several joining nodes. Other tests cover 66,000 updates in a row,
versions up to 2^55, an update of over 65,536 frames, and a few bytes at offsets up to the end of
the largest region. The programs in slow/ send all of that region after a death, a restart and a
correction, and are run by hand.

## What's checked at run time
A live node panics if another sends it a newer version of its own region, or if an update is
malformed or has a change outside its region. No ring has been seen to do any of those, and the
updates that a node loads are proved to be well formed. Each call of `settle` checks that the ring
has gone quiet, and panics if the clock ran out first. The indexes and sums that aren't proved safe
are checked too.

## Speed
bench/main.stet times the simulation. Moving a word past a node takes roughly 10 ns, so a step in
which 8 nodes each change 384 bytes takes about 40 µs. Time in which the ring is quiet costs nothing.
Every node holds the whole array, a draft of its own region, and room for the largest update that it
has sent, and that it has had from each sender, itself included. The same goes for copies of dead
regions. While it encodes an update, it also holds 16 bytes for each range.

A correction's time follows the bytes that it changes and the words that the ring moves. Only the
first correction of an update goes through all of that update. So 90,000 corrections of 4 bytes,
with 4 MiB going out, take about 0.1 s. A node that corrects holds one more copy of the bytes that
it has sent in corrections, and about 32 bytes for each range until the update arrives.
