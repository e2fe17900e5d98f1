// Which regions a node has to send around for the dead or joining nodes just before it.
//
// A dead node's last update may have reached only some of the others. The first live node after it
// got everything that any of them did, so that one sends its copy of the region.
import ./wire { RingSize, Route, links_between }

pub type Heir {
  // The nodes that this one answers for, nearest first.
  pub readonly wards: List<u8> = [],

  // The version of each region that this node has sent around, or is sending.
  pub readonly copied: List<Int>,

  // Whether a joining node has asked since the latest copy began, and so may have missed its start.
  pub readonly is_copy_missed: Bool = false,
}

pub fn Heir.new(ring_size: RingSize) -> Heir { Heir { copied: List.filled(ring_size, 0) } }

// A purge shows which live node last passed it on, and the nodes since that one aren't alive. If
// none has yet, this node will find out when the purge comes back to it.
pub fn Heir.learn_wards(edit self, purge: Route, id: u8, ring_size: RingSize) {
  @wards.clear()
  if purge.reached == 0 { return }
  neighbor = u8((Int(purge.origin) + purge.reached) % ring_size)
  count = (Int(links_between(neighbor, id, ring_size)) - 1).floor_mod(ring_size)
  for back in 1..=count { @wards.push(u8((id - back).floor_mod(ring_size))) }
}

// The next region to send, given the node's versions. One that was never published is left out.
pub fn Heir.next_copy(self, versions: [Int]) -> u8? {
  claim (result is none) == @has_copied_all(versions)
  claim if result is some(owner) { @wards.has(owner) and versions[owner] > @copied[owner] }

  for ward in @wards {
    if versions[ward] > @copied[ward] { return ward }
  }

  none
}

pub spec fn Heir.has_copied_all(self, versions: [Int]) -> Bool {
  every ward in @wards { (versions.get(ward) else 0) <= (@copied.get(ward) else 0) }
}

pub fn Heir.begin_copy(edit self, owner: u8, version: Int) {
  @copied[owner] = version
  @is_copy_missed = false
}

pub fn Heir.forget_copy(edit self, owner: u8) { @copied[owner] = 0 }

pub fn Heir.forget_copies(edit self) {
  @copied.fill(0)
  @is_copy_missed = true
}

// Says that a ward is alive again. This node goes on answering for the others, even those before
// that one, until the next purge shows each node who its wards are.
pub fn Heir.release(edit self, ward: u8) {
  @wards.retain(other => other != ward)
  @forget_copy(ward)
}
