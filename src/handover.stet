// What a revision takes over from the plans that it descends from.
import ./ids { LockId, PatternId }
import ./proposal { Handout, Proposal }
import ./survey { Survey }

// `locks` and `made` have all those plans' locks and new patterns. `handouts` are those that the
// latest of them left untaken. A plan that isn't a revision has an empty handover.
pub data Handover {
  locks: Set<LockId> = Set(),
  made: Set<PatternId> = Set(),
  handouts: List<Handout> = [],
}

pub fn Handover.add_ancestor(edit self, proposal: Proposal) {
  @locks.extend(proposal.lock_changes().map(change => change.lock))
  @made.extend(proposal.new_patterns.map(made => made.id))
}

// Returns the locks that need no change. Private ones come first, since their keys open the others.
pub fn Handover.settled_locks(self, today: Survey) -> List<LockId> {
  settled = @locks.difference(Set.of(today.compromised_locks()))
  settled.keys().sorted_by(lock => (today.doors[lock].lock.kind is :shared, lock))
}
