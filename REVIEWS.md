# Reviews
The bugs in both reviews have since been fixed, and the owner has settled their questions. README.md
and NOTES.md have the answers.

## 2027-01-07, of commit 2df4c2d
Two bugs, both in `correct`. I saw no torn update, lost byte, broken bound or panic.

### Bugs
**1. Repeated corrections take minutes, where the same publishes take under a second.**
- Input: `Ring.new([size, 64, 0])`. Node 0 fills its region with 1s and publishes. Then, until node 2
  has a version above 0, it does `run(60)`, writes a 4-byte counter at address 0, and corrects.
- Right answer: about the time that the same calls take with `publish`. Each changes at most 4 bytes,
  and the ring moves at most 60 words between them. README.md's Speed section prices a run by the
  words that are moved, and names no other cost.
- Seen: the time grows at least as the square of the region's size. These are from `stet build`,
  on a machine that had other work.

  | Region | Calls | With `correct` | With `publish` |
  |-|-|-|-|
  | 1 MiB | 22,719 | 2.3 s | 0.02 s |
  | 4 MiB | 90,875 | 51 s | 0.07 s |
  | 8 MiB | 181,753 | 262 s | 0.24 s |
  | 4 MiB, first writing only every 16th byte | 86,798 | 373 s | 0.08 s |

**2. On a small region, a correction stops replacing at a quarter of `delay_bound`, not about half.**
- Input: `Ring.new([128, 65536, 65536, 65536])`. Nodes 1 to 3 fill their regions with 1s and publish.
  At tick 100, node 0 fills its region with 1s and publishes. At tick 101 it publishes 2s, which are
  wrong. At tick 278 it corrects them to 3s. That's the only correction.
- Right answer: no reader has version 2. Node 0 has started only the first of that update's two
  frames, and its changes have waited 177 ticks of a `delay_bound` of 704. The ticket replaces such
  an update. README.md, NOTES.md and the comment on `correct` only except one that has waited "about
  half" of the bound.
- Seen: `correct` returns 3 as usual, and nodes 1 to 3 each read the 2s for 116 ticks, from ticks 288,
  300 and 316. A correction at tick 277 does replace them.

### For the owner to decide
README.md or NOTES.md allows each of these, but they could hurt.
- **Should `correct` say whether it replaced anything?** The limit that NOTES.md asks about also stops
  a node's first correction, if the ring is busy. Take bug 2's steps with regions of 1,024, 65,536 and
  65,536 bytes and a `link_delay` of 50. A correction 2,225 ticks after the wrong publish, with 6 of
  its 9 frames still to start, lets readers see it. The caller can't tell.
- **May a display that keeps crashing freeze the healthy ones?** The bounds count from the latest
  death. With regions of 1 MiB, 64 and 0 bytes, node 0 published 256 bytes every 1,000 ticks, and
  node 2 was killed and restarted every 100,000. Node 1 never died, but got the first of 20,000
  updates and no other in 20 million ticks, which is eight times `delay_bound`. README.md's warning
  tells only of one delay of 157,000 ticks.
- **May a version's number be used twice?** A node publishes version 1, dies at once, comes back and
  publishes other bytes as version 1. A caller that waits for `version(reader, owner)` to reach what
  `publish` returned would take the lost update for delivered.

### What I tried
- About 316,000 random rings, against a model of my own that checks versions, bytes and deadlines as
  the ring runs. They had up to 36 nodes, frames of 2 to 256 words, buffers of up to 855 and links of
  up to 74 ticks. Deaths were aimed just after deliveries and joins. Each ring had a twin that ran in
  long strides, and the two always agreed. Updates took up to 96% of their bounds. Joining took at
  most 45% of `recovery_bound`, even with several joiners on a busy ring, so that bound wasn't pressed.
- One correction at every tick of an update, on 1,500 idle rings. It replaced the update exactly when
  the last frame hadn't started. The same on busy rings found bug 2.
- 256 nodes that all correct, and then all but one die and come back, with frames of 2, 16 and 256.
- The largest region, by test/largest_region.stet and slow/large_correction.stet.
- README.md's example, from another project that added the package.

## 2027-01-07, second review, of commit 5cbc805
Two more bugs, both when two nodes join at once. The two above are still open, as the code hasn't
changed. I saw no torn update, lost byte or panic.

### Bugs
**1. A restarted node can still be joining when `recovery_bound` has passed.** I built this input to
press the bound. It needs long links, a full ring and close timing, and no random ring came upon it.
- Input: seven regions of 4,784 bytes and then one of 4,600, with a `link_delay` of 500. Nodes 5, 6 and
  7 fill their regions with 1s and publish. Settle, and kill 5 and then 6. Count ticks from there,
  with `run(100)` between the steps.
  - At 8,000, restart node 5. At 9,000, restart node 6, and `recovery_bound()` is 710,944.
  - From 9,000, nodes 0 to 4 take turns of 160,000 ticks. Every 100 ticks, the one whose turn it is
    fills its region and corrects, with 1s and 2s alternately.
  - At 16,000, node 7 writes 2s to all but the last byte of its region, and publishes.
- Right answer: node 6 is alive within 710,944 ticks of its restart, as no death or restart follows.
  That's rule 8 in NOTES.md, and README.md's line on `recovery_bound`.
- Seen: node 5 is alive after 631,000 ticks, but node 6 only after 788,800, which is 11% late. So a
  caller that runs for the bound and then reads, as README.md's example does, finds it still joining.
  With `publish` in place of `correct`, it's alive after 16,400.

**2. A node that has just joined along with another can't replace its update, however new that is.**
- Input: `Ring.new([1048576, 1024, 0])`. Nodes 0 and 1 fill their regions with 1s and publish. Settle,
  kill nodes 1 and 2, settle, and restart both. Call `run(1)` until node 1 is alive. It then fills its
  region with 2s, which are wrong, and corrects, which returns 2. After 40 ticks it fills it with 3s
  and corrects, which returns 3.
- Right answer: no reader has version 2. Only two of that update's nine frames have started, and its
  changes have waited 40 ticks. README.md gives 1,120 as the limit for this very region.
- Seen: node 0 reads the 2s for 293 ticks, or for 17,503 if node 1's region is 64 KiB. It never does if
  node 2 stays alive throughout. If the 2s come a tick later, or by `publish`, they aren't shown, but
  the update that's going out still isn't replaced. With 64 KiB, the 3s then take about 34,950 ticks,
  against about 8,750 when node 1 joins alone.

### For the owner to decide
- **Should displays that restart together share one copy of a region?** With regions of 1 MiB, 0, 0 and
  0 bytes, a 256-byte update that was published 1,000 ticks after one display's restart took 138,929
  ticks. When two restarted in the same tick, it took 278,705. That's within the bounds, but it's
  nearly twice the figure in README.md's warning.
- **Should a region that was never published be sent at all?** README.md says that it isn't needed. With
  regions of 8 bytes, 1 MiB and 0, and nothing published, nodes 1 and 2 restarted together. A 1-byte
  update that node 1 published 1,000 ticks after it was alive took 138,837 ticks. If node 1 restarts
  alone, it takes 12.

### What I tried
- Rings built by hand to starve a joining node and its heir, since the first review's random ones never
  took over 45% of `recovery_bound`. A node that keeps correcting can keep a long ring full.
- Every history of three calls (kill, restart, both at once, publish or correct, by any node) on rings
  of 3 and 4 nodes, with every pause of under 30 and 18 ticks before each. The same with four calls on
  3 nodes and pauses of under 6. All 98 million passed the checks of tests/model.tests, at every tick.
  Four searches with longer pauses were too large, and I stopped them.
- About 36,000 random rings with links of 30 to 199 ticks, on which nodes published or corrected in
  every frame for laps on end, among deaths and restarts. They passed the same checks.
- The time of the calls that the first review didn't report on, with regions of 1 and 16 MiB: a million
  reads, a region written backwards a byte at a time, a million scattered publishes during a large
  update, joining a tick at a time, and 200 crashes in a row. Each took under half a second.
  Restarting each of 256 nodes in turn took 15 s, which fits the words that are moved.
