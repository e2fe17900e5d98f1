# Reviews

## 2027-01-07, of commit 2df4c2d
Two bugs, both in `correct`. I saw no torn update, lost byte, broken bound or panic.

### Bugs
**1. Repeated corrections take minutes, where the same publishes take under a second.**
- Input: `Ring.new([size, 64, 0])`. Node 0 fills its region with 1s and publishes. Then, until node 2
  has a version above 0, it does `run(60)`, writes a 4-byte counter at address 0, and corrects.
- Right answer: about the time that the same calls take with `publish`. Each changes at most 4 bytes,
  and the ring moves at most 60 words between them. README.md's Speed section prices a run by the
  words that are moved, and names no other cost.
- Seen: the time grows at least as the square of the region's size. These are from `stet build`,
  on a machine that had other work.

  | Region | Calls | With `correct` | With `publish` |
  |-|-|-|-|
  | 1 MiB | 22,719 | 2.3 s | 0.02 s |
  | 4 MiB | 90,875 | 51 s | 0.07 s |
  | 8 MiB | 181,753 | 262 s | 0.24 s |
  | 4 MiB, first writing only every 16th byte | 86,798 | 373 s | 0.08 s |

**2. On a small region, a correction stops replacing at a quarter of `delay_bound`, not about half.**
- Input: `Ring.new([128, 65536, 65536, 65536])`. Nodes 1 to 3 fill their regions with 1s and publish.
  At tick 100, node 0 fills its region with 1s and publishes. At tick 101 it publishes 2s, which are
  wrong. At tick 278 it corrects them to 3s. That's the only correction.
- Right answer: no reader has version 2. Node 0 has started only the first of that update's two
  frames, and its changes have waited 177 ticks of a `delay_bound` of 704. The ticket replaces such
  an update. README.md, NOTES.md and the comment on `correct` only except one that has waited "about
  half" of the bound.
- Seen: `correct` returns 3 as usual, and nodes 1 to 3 each read the 2s for 116 ticks, from ticks 288,
  300 and 316. A correction at tick 277 does replace them.

### For the owner to decide
README.md or NOTES.md allows each of these, but they could hurt.
- **Should `correct` say whether it replaced anything?** The limit that NOTES.md asks about also stops
  a node's first correction, if the ring is busy. Take bug 2's steps with regions of 1,024, 65,536 and
  65,536 bytes and a `link_delay` of 50. A correction 2,225 ticks after the wrong publish, with 6 of
  its 9 frames still to start, lets readers see it. The caller can't tell.
- **May a display that keeps crashing freeze the healthy ones?** The bounds count from the latest
  death. With regions of 1 MiB, 64 and 0 bytes, node 0 published 256 bytes every 1,000 ticks, and
  node 2 was killed and restarted every 100,000. Node 1 never died, but got the first of 20,000
  updates and no other in 20 million ticks, which is eight times `delay_bound`. README.md's warning
  tells only of one delay of 157,000 ticks.
- **May a version's number be used twice?** A node publishes version 1, dies at once, comes back and
  publishes other bytes as version 1. A caller that waits for `version(reader, owner)` to reach what
  `publish` returned would take the lost update for delivered.

### What I tried
- About 316,000 random rings, against a model of my own that checks versions, bytes and deadlines as
  the ring runs. They had up to 36 nodes, frames of 2 to 256 words, buffers of up to 855 and links of
  up to 74 ticks. Deaths were aimed just after deliveries and joins. Each ring had a twin that ran in
  long strides, and the two always agreed. Updates took up to 96% of their bounds. Joining took at
  most 45% of `recovery_bound`, even with several joiners on a busy ring, so that bound wasn't pressed.
- One correction at every tick of an update, on 1,500 idle rings. It replaced the update exactly when
  the last frame hadn't started. The same on busy rings found bug 2.
- 256 nodes that all correct, and then all but one die and come back, with frames of 2, 16 and 256.
- The largest region, by test/largest_region.stet and slow/large_correction.stet.
- README.md's example, from another project that added the package.
