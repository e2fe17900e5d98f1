# Notes

## Open questions about the spec
- **Should a death restart the wait that `correction_limit` limits?** It does, as the deadlines count
  from the latest death too. So if one node corrects before the last frame of every try, and another
  dies more often than that limit, the first one's readers get nothing until either stops.

## Rules that must always hold
1. A reader sees all of a published update or none of it, never an unpublished write, and never an
   older update after a newer one, for as long as it stays alive.
2. Only a region's owner can change it.
3. A node starts sending only when its insertion buffer can hold whatever might arrive meanwhile, so
   passing traffic is never dropped for lack of room.
4. No frame circles forever, even after its sender dies.
5. A live node's update reaches every live node within `delay_bound`, however much the others send.
   That's counted from the publish, or from the end of `recovery_bound` if that's later.
6. Once the ring is quiet, all live nodes hold the same bytes, whoever died or came back and whenever.
   They agree on the dead nodes' regions within `recovery_bound` of the latest death or restart.
7. Across any deaths and restarts, two live nodes with the same version of a region hold the same
   bytes of it, and those are a whole update that its owner published.
8. A restarted node is alive within `recovery_bound`, unless it's killed or no live node is left. It
   then has no region older than what any node that has stayed alive could read at the restart, and
   its own continues from the latest version that any survivor received. That holds however many
   nodes join together, and whatever the others publish or correct.
9. Another node's death or return never makes an update wait for that node's region to be copied. The
   update arrives within twice its `delay_bound`, counted from the publish, or from two laps of the
   links after the latest death if that's later.
10. Where nobody dies, once the ring is quiet, every node holds the same bytes and versions as if each
    correction had been an ordinary publish.
11. Corrections have no effect on the timing, traffic or bounds of a program that makes none.
12. After any death, the changes that were waiting go out before a copy of their region begins again.
    An update that's itself too large to cross between two deaths may still wait.
13. A correction replaces an update whose last frame hasn't started whenever that update's oldest
    change has waited no longer than `correction_limit`. Time spent joining doesn't count.
14. The time that repeated corrections take follows the bytes that they change and the words that the
    ring moves, and not the size of the update that they replace.

For a reader that has come back, 5 and 9 count from no earlier than when it became alive. A restart
puts off 5, through `recovery_bound`, and never 9. An update that a correction replaces keeps its
deadlines, and arrives as part of the correction.

## Other rules
- Links don't corrupt data, so frames have no checksum. A reader may skip versions, and different
  owners' updates aren't ordered.
- A publish that changes no byte sends nothing and keeps the version, so a heartbeat needs a counter.
- A node sees its own update as soon as it publishes it.
- A correction is a publish that also replaces the node's own update, if that update's last frame
  hasn't started. The node finishes the frame it's in, which counts in its traffic, and then sends the
  correction with all of that update's changes. What's published before the correction's first frame
  starts goes with it too. But if no frame of the update's latest try has started, it's replaced in the
  next tick, and what's published after that waits.
- Corrections never keep replacing an update past its `delay_bound`: `correction_limit` leaves time to
  start over under the heaviest load.
- A correction can replace an update that's being sent again after a death, until the last frame of
  the new try starts. Some readers may already have the replaced version.
- A correction returns only the version, and not whether it replaced anything.
- A correction that changes no byte replaces nothing, and none replaces an heir's copy of a dead region.
- A live node gives a joining one its region by sending all of it as its next update, once rule 12
  allows, and its later updates wait for that. A correction counts as a next update, and one that
  replaces a copy carries the whole region too.
- A dead node's region stays readable, at the latest version that any survivor received. Its later
  updates and its unpublished writes are lost, even if it comes back. So the number of a lost version
  is used again.
- A joining node isn't a survivor. If only joining nodes have an update when they learn of a death,
  the update is lost.
- A dead node's heir, the next live node, knows that it's the heir within two laps of the links after
  the latest death. The dead region's frames and the heir's own then take turns. An heir finishes a
  copy that it has begun, even if that region's owner comes alive meanwhile.
- A restarted node remembers nothing. Its traffic counts from zero, and includes what it sent to join.
- Killing a joining node is a death like any other, and any death makes the joining nodes start again.
  If the last live node dies, they die with it.
- A bypassed node's links keep their delay. When the last live node dies, the links are emptied.
- `settle` may move the clock past the moment that the ring went quiet, by less than two laps of the
  links. `run` is exact.
- Running for a negative number of ticks, or running or settling past the largest Int, is the
  caller's bug and panics.
- `link_delay` and `buffer_words` are each under 2^32. A ring is also refused if one region could take
  over 2^54 ticks to send, as its bounds might not fit in an Int. One that's within these limits but
  too large for the machine's memory ends the program.
