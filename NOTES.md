# Notes

## Open questions about the spec
- **Can a dead node come back?** The spec only says that it's bypassed, so here it stays dead. A
  restart would need a rule for what its region then holds.
- **Can a link corrupt data?** The spec names no such fault, so frames have no checksum. Data is lost
  only when a node dies.
- **Must a reader see every update?** Here it needn't. Updates that are published while an earlier
  one is on the ring travel together as one, because no delay could be bounded if they queued up.
- **Does "consistent" order the updates of different owners?** Here it doesn't. Each region is always
  in a state that its owner published, but two readers may see two owners' updates in either order.
- **Should a dead node's region go ahead of an update that its heir has begun?** Here it waits, so the
  survivors may disagree on a small region for as long as the heir's large one takes to send, and
  `recovery_bound` includes that time. Setting the heir's update aside would shorten both.

## Rules that must always hold
1. A reader sees all of a published update or none of it, never an unpublished write, and never an
   older update after a newer one.
2. Only a region's owner can change it.
3. A node starts sending only when its insertion buffer can hold whatever might arrive meanwhile, so
   passing traffic is never dropped for lack of room.
4. No frame circles forever, even after its sender dies.
5. A live node's update reaches every live node within a delay that's known in advance, however much
   the others send.
6. Once the ring is quiet, all live nodes hold the same bytes, whoever died and whenever. They agree
   on the dead nodes' regions within `recovery_bound` of the latest death.

## Other rules
- A publish that changes no byte sends nothing and keeps the version, so a heartbeat needs a counter.
- A node sees its own update as soon as it publishes it.
- A dead node's region stays readable, at the latest version that any survivor received. Its later
  updates and its unpublished writes are lost.
- A dead node's heir, the next live node, knows that it's the heir within two laps of the links after
  the latest death. It finishes any update that it has begun by then, and sends the dead region before
  its own next one.
- A bypassed node's links keep their delay. When the last node dies, the links are emptied.
- `settle` may move the clock past the moment that the ring went quiet, by less than two laps of the
  links. `run` is exact.
- Running for a negative number of ticks, or running or settling past the largest Int, is the
  caller's bug and panics.
- `link_delay` and `buffer_words` are each under 2^32. A ring is also refused if one region could take
  over 2^54 ticks to send, as its bounds might not fit in an Int. One that's within these limits but
  too large for the machine's memory ends the program.
