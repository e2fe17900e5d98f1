# Notes

## Open questions about the spec
- **May a live node's update wait for its own region to be copied?** Here it may. A live node gives a
  joining one its region by sending all of it as its next update, which `delay_bound` allows for. So
  a small change to a large region is slower than usual, once for each restart.
- **Is a joining node a survivor?** Here it isn't. If only joining nodes have an update when they
  learn of a death, the update is lost.
- **Does a restart put off the first promise about delay?** Here it does, since that promise counts
  from the end of `recovery_bound`, which runs from the latest restart too. It never puts off the
  second one.

## Rules that must always hold
1. A reader sees all of a published update or none of it, never an unpublished write, and never an
   older update after a newer one, for as long as it stays alive.
2. Only a region's owner can change it.
3. A node starts sending only when its insertion buffer can hold whatever might arrive meanwhile, so
   passing traffic is never dropped for lack of room.
4. No frame circles forever, even after its sender dies.
5. A live node's update reaches every live node within `delay_bound`, however much the others send.
   That's counted from the publish, or from the end of `recovery_bound` if that's later.
6. Once the ring is quiet, all live nodes hold the same bytes, whoever died or came back and whenever.
   They agree on the dead nodes' regions within `recovery_bound` of the latest death or restart.
7. Across any deaths and restarts, two live nodes with the same version of a region hold the same
   bytes of it, and those are a whole update that its owner published.
8. A restarted node is alive within `recovery_bound`, unless it's killed or no live node is left. It
   then has no region older than what any node that has stayed alive could read at the restart, and
   its own continues from the latest version that any survivor received.
9. Another node's death or return never makes an update wait for that node's region to be copied. The
   update arrives within twice its `delay_bound`, counted from the publish, or from two laps of the
   links after the latest death if that's later.

For a reader that has come back, 5 and 9 count from no earlier than when it became alive.

## Other rules
- Links don't corrupt data, so frames have no checksum. A reader may skip versions, and different
  owners' updates aren't ordered.
- A publish that changes no byte sends nothing and keeps the version, so a heartbeat needs a counter.
- A node sees its own update as soon as it publishes it.
- A dead node's region stays readable, at the latest version that any survivor received. Its later
  updates and its unpublished writes are lost, even if it comes back. So the number of a lost version
  is used again.
- A dead node's heir, the next live node, knows that it's the heir within two laps of the links after
  the latest death. The dead region's frames and the heir's own then take turns.
- A restarted node remembers nothing. Its traffic counts from zero, and includes what it sent to join.
- Killing a joining node is a death like any other, and any death makes the joining nodes start again.
  If the last live node dies, they die with it.
- A bypassed node's links keep their delay. When the last live node dies, the links are emptied.
- `settle` may move the clock past the moment that the ring went quiet, by less than two laps of the
  links. `run` is exact.
- Running for a negative number of ticks, or running or settling past the largest Int, is the
  caller's bug and panics.
- `link_delay` and `buffer_words` are each under 2^32. A ring is also refused if one region could take
  over 2^54 ticks to send, as its bounds might not fit in an Int. One that's within these limits but
  too large for the machine's memory ends the program.
