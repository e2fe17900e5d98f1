# Notes

## Rules that must always hold
1. A reader sees all of a published update or none of it, never an unpublished write, and never an
   older update after a newer one, for as long as it stays alive. Across any deaths and restarts, two
   live nodes with the same version of a region hold the same bytes of it.
2. Only a region's owner can change it.
3. A node starts sending only when its insertion buffer can hold whatever might arrive meanwhile, so
   passing traffic is never dropped for lack of room.
4. No frame circles forever, even after its sender dies.
5. A live node's update reaches every live node by both of these deadlines, however much the others
   send. Neither counts from before the publish, or from before the reader became alive. An update that
   a correction replaces keeps its deadlines, and arrives as part of the correction.
   - One `delay_bound`, from the end of `recovery_bound` after the latest death or restart.
   - Twice `delay_bound`, from two laps of the links after the latest death. A restart doesn't put this
     off, so an update never waits for another node's region to be copied.
6. Once the ring is quiet, all live nodes hold the same bytes, whoever died or came back and whenever.
   They agree on the dead nodes' regions within `recovery_bound` of the latest death or restart.
7. A restarted node is alive within `recovery_bound`, unless it's killed or no live node is left. It
   then has no region older than what any node that has stayed alive could read at the restart, and
   its own continues from the latest version that any survivor received. That holds however many
   nodes join together, and whatever the others publish or correct.
8. After any death, the changes that were waiting go out before their owner begins again to supply its
   whole region to a joining node. An update that's itself too large to cross between two deaths may
   still wait.
9. A correction that changes a byte replaces its node's own update, and never an heir's copy of a dead
   region, when both of these hold. Any other correction is an ordinary publish.
   - The last frame of the update's latest try hasn't started. A death begins a new try, so some
     readers may already have the replaced version.
   - No frame of that try has started, or the update's oldest change has waited no longer than
     `correction_limit`. A death restarts that wait, and time spent joining doesn't count.
10. Where nobody dies, once the ring is quiet, every node holds the same bytes and versions as if each
    correction had been an ordinary publish.
11. The time that repeated corrections take follows the bytes that they change and the words that the
    ring moves, and not the size of the update that they replace.

## Other rules
- Links don't corrupt data, so frames have no checksum. A reader may skip versions, and different
  owners' updates aren't ordered.
- A publish that changes no byte sends nothing and keeps the version, so a heartbeat needs a counter.
- What's published before a correction's first frame starts goes with it. But if no frame of the
  replaced try had started, it's replaced in the next tick, and what's published after that waits.
- The frames of a replaced update count in its node's traffic.
- A correction returns only the version, and not whether it replaced anything.
- A correction carries the whole region if a joining node is due to be supplied with it, or if the
  update that it replaces was supplying one.
- A dead node's region stays readable, at the latest version that any survivor received.
- A joining node isn't a survivor. If only joining nodes have an update when they learn of a death,
  the update is lost. Killing a joining node is a death like any other.
- A dead node's heir knows that it's the heir within two laps of the links after the latest death. It
  finishes a copy that it has begun, even if that region's owner comes alive meanwhile.
- A restarted node's traffic counts from zero, and includes what it sent to join.
- A bypassed node's links keep their delay. When the last live node dies, the links are emptied.
- `settle` may move the clock past the moment that the ring went quiet, by less than two laps of the
  links. `run` is exact.
- Running for a negative number of ticks, or running or settling past the largest Int, is the
  caller's bug and panics.
- `link_delay` and `buffer_words` are each under 2^32. A ring is also refused if one region could take
  over 2^54 ticks to send, as its bounds might not fit in an Int. One that's within these limits but
  too large for the machine's memory ends the program.
