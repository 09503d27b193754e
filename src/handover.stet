// What a revision takes over from the plans that it descends from.
import ./draft { Choice, Origin }
import ./history { EarlierPlan, History }
import ./ids { CylinderId, LockId, PatternId }
import ./proposal { Handout, LockChange, is_as_found }
import ./register { Cylinder, Register }
import ./sharing { Sharing }
import ./spares { suits }
import ./survey { Survey }

// A plan that isn't a revision has an empty handover.
pub data Handover {
  // All those plans' locks and new patterns, and the successors that they gave each lost pattern.
  locks: Set<LockId> = Set(),
  made: Set<PatternId> = Set(),
  successors: Map<PatternId, Set<PatternId>> = Map(),
  // The latest one's untaken steps, and which of their locks have been changed by hand.
  handouts: List<Handout> = [],
  changes: Map<LockId, LockChange> = Map(),
  changed: Set<LockId> = Set(),
  sharing: Sharing = Sharing {},
}

pub fn Handover.new(register: Register, history: History) -> Handover {
  revised = history.ancestors().last() else return Handover {}
  var handover = Handover { sharing: Sharing(history) }
  for ancestor in history.ancestors() { handover.add_ancestor(ancestor) }

  for index in revised.untaken {
    match revised.steps[index] {
      :hand_out(handout) => handover.handouts.push(handout)
      :change_lock(change) => {
        handover.changes[change.lock] = change
        if not is_as_found(register, change, revised.lost) { handover.changed.add(change.lock) }
      }
    }
  }

  handover
}

fn Handover.add_ancestor(edit self, plan: EarlierPlan) {
  @locks.extend(plan.lock_changes().map(change => change.lock))
  @made.extend(plan.new_patterns.map(made => made.id))
  for lost, next in plan.successors { @successors.get_or_insert(lost, Set()).extend(next) }
}

// Returns the locks that need no change. Private ones come first, since their keys open the others.
pub fn Handover.settled_locks(self, today: Survey) -> List<LockId> {
  settled = @locks.difference(Set.of(today.compromised_locks()))
  settled.keys().sorted_by(lock => (today.doors[lock].lock.kind is :shared, lock))
}

// Returns the unspoiled new patterns that the lock's untaken order adds, if it has one.
pub fn Handover.unspoiled(self, today: Survey, lock: LockId) -> Set<PatternId> {
  order = @changes.get(lock)?.as_order() else return Set()
  order.added()
    .difference(today.doors[lock].cylinder.patterns)
    .filter(pattern => not @is_spoiled(today, pattern, lock))
}

fn Handover.is_spoiled(self, today: Survey, pattern: PatternId, lock: LockId) -> Bool {
  used = today.patterns[pattern]
  used.is_lost
    or used.carriers.any(holder => not today.people[holder].entitled.has(lock))
    or used.opens.any(other => not @sharing.is_planned(pattern, lock, other))
}

// Whether the lock's untaken order has a successor to the pattern, which `cylinder` takes too. One
// that has been repinned out doesn't count.
pub fn Handover.carries_successor(self, lost: PatternId, lock: LockId, cylinder: Cylinder) -> Bool {
  order = @changes.get(lock)?.as_order() else return false
  successors = @successors.get(lost) else return false
  ordered = successors.filter(next => {
    order.cylinder.patterns.has(next)
      and (cylinder.patterns.has(next) or not order.inherited_patterns().has(next))
  })

  not ordered.is_empty() and cylinder.patterns.has_all(ordered)
}

// Returns the lock's untaken order if it still serves, provided that everyone can get a key to it.
pub fn Handover.sound_order(self, register: Register, today: Survey, lock: LockId) -> Choice? {
  change = try @changes.get(lock)
  order = try change.as_order()
  if @changed.has(lock) or register.is_compromised(order.cylinder) { return none }
  if register.lock_with(change.installs) is not none { return none }
  if register.cylinders.get(change.installs) is some(recorded) and recorded != order.cylinder {
    return none
  }

  present = today.doors[lock].cylinder
  if not order.repinned_out(present).is_empty() { return none }
  added = order.cylinder.patterns.difference(present.patterns)
  if added.any(pattern => @is_spoiled(today, pattern, lock)) { return none }
  origin = Origin.kept_order(order.inherited_patterns())
  Choice { id: change.installs, cylinder: order.cylinder, origin }
}

// The same for a spare. `survey` also has the locks that patterns are planned to open.
pub fn Handover.sound_spare(self, register: Register, survey: Survey, lock: LockId) -> Choice? {
  change = try @changes.get(lock)
  :spare(pinned) = change.source() else return none
  if @changed.has(lock) { return none }
  spare = try register.cylinders.get(change.installs)
  if register.lock_with(change.installs) is not none or register.is_compromised(spare) {
    return none
  }

  is_repinned = pinned is some(chosen) and chosen != spare
  serves = suits(survey, lock, spare, (pattern, other) => {
    not is_repinned and @sharing.is_planned(pattern, lock, other)
  })

  if serves {
    Choice { id: change.installs, cylinder: spare, origin: :spare }
  } else {
    none
  }
}

pub fn Handover.dropped_orders(
  self,
  register: Register,
  kept: Set<CylinderId>,
) -> List<CylinderId> {
  ordered = @changes.filter_map((_, change) => change.as_order().map(_ => copy change.installs))
  ordered.filter(id => not kept.has(id) and register.lock_with(id) is none).sorted()
}
