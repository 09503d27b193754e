// What a revision takes over from the plans that it descends from.
import ./ids { CylinderId, LockId, PatternId }
import ./proposal { Handout, LockChange, Proposal }
import ./register { Cylinder, Register }
import ./sharing { Sharing }
import ./survey { Survey }

// `locks` and `made` have all those plans' locks and new patterns. `handouts` and `changes` are
// the latest one's untaken steps, and `changed` has its locks that aren't as it found them. A plan
// that isn't a revision has an empty handover.
pub data Handover {
  locks: Set<LockId> = Set(),
  made: Set<PatternId> = Set(),
  handouts: List<Handout> = [],
  changes: Map<LockId, LockChange> = Map(),
  changed: Set<LockId> = Set(),
  sharing: Sharing = Sharing {},
}

pub fn Handover.add_ancestor(edit self, proposal: Proposal) {
  @locks.extend(proposal.lock_changes().map(change => change.lock))
  @made.extend(proposal.new_patterns.map(made => made.id))
}

// Returns the locks that need no change. Private ones come first, since their keys open the others.
pub fn Handover.settled_locks(self, today: Survey) -> List<LockId> {
  settled = @locks.difference(Set.of(today.compromised_locks()))
  settled.keys().sorted_by(lock => (today.doors[lock].lock.kind is :shared, lock))
}

// Returns the unspoiled patterns that the lock's untaken order adds, if it has one.
pub fn Handover.unspoiled(self, today: Survey, lock: LockId) -> Set<PatternId> {
  order = @changes.get(lock)?.order else return Set()
  order.patterns.difference(today.doors[lock].cylinder.patterns)
    .filter(pattern => { @made.has(pattern) and not @is_spoiled(today, pattern, lock) })
}

fn Handover.is_spoiled(self, today: Survey, pattern: PatternId, lock: LockId) -> Bool {
  used = today.patterns[pattern]
  used.is_lost
    or used.carriers.any(holder => not today.people[holder].entitled.has(lock))
    or used.opens.any(other => not @sharing.is_planned(pattern, lock, other))
}

// Returns the lock's untaken order if it still serves, provided that everyone can get a key to it.
pub fn Handover.sound_order(self, register: Register, today: Survey, lock: LockId) -> Cylinder? {
  change = try @changes.get(lock)
  order = try change.order
  if @changed.has(lock) or register.is_compromised(order) { return none }
  if register.lock_with(change.installs) is not none { return none }
  if register.cylinders.get(change.installs) is some(recorded) and recorded != order { return none }
  added = order.patterns.difference(today.doors[lock].cylinder.patterns)
  if added == @unspoiled(today, lock) { order } else { none }
}

pub fn Handover.dropped_orders(
  self,
  register: Register,
  kept: Set<CylinderId>,
) -> List<CylinderId> {
  ordered = @changes.filter_map((_, change) => change.order.map(_ => copy change.installs))
  ordered.filter(id => not kept.has(id) and register.lock_with(id) is none).sorted()
}
