// A proposal while it's being worked out. Each of the planner's stages adds to it.
import ./ids { CylinderId, HolderId, LockId, PatternId }
import ./proposal { Handout, LockChange, NewPattern, Order, Source, Step, changes }
import ./register { Cylinder }
import ./survey { Survey }

// An order's `inherited` is as in `Order`. A kept one was placed by an earlier plan.
pub type Origin =
  | spare
  | new_order(inherited: Set<PatternId>)
  | kept_order(inherited: Set<PatternId>)

// The cylinder that a lock is to get.
pub data Choice { id: CylinderId, cylinder: Cylinder, origin: Origin }

fn Choice.source(self) -> Source {
  match @origin {
    :spare => :spare(@cylinder)
    :new_order(inherited) | :kept_order(inherited) =>
      :order(Order { cylinder: @cylinder, inherited })
  }
}

// A spare that has an order's id is `barred_from` that order's lock, if it would undo a repinning.
pub data Spare { cylinder: Cylinder, barred_from: LockId? }

pub data Draft {
  // Here people also have the keys that are planned for them, and patterns also open the locks
  // whose spares or earlier orders they fit.
  survey: Survey,
  // How many cylinders take each pattern today, whether they're in locks or are spares.
  cylinder_counts: Map<PatternId, Int>,
  // The spares that are left to choose from.
  unused: Map<CylinderId, Spare> = Map(),
  // The patterns that each lock's earlier order passes on to a new one.
  carried: Map<LockId, Set<PatternId>> = Map(),
  choices: Map<LockId, Choice> = Map(),
  new_patterns: List<NewPattern> = [],
  successors: Map<PatternId, PatternId> = Map(),
}

pub fn Draft.undecided(self, locks: [LockId]) -> List<LockId> {
  locks.filter(lock => not @choices.has(lock))
}

pub fn Draft.has_spare(self, lock: LockId) -> Bool { @choices.get(lock)?.origin == :spare }

pub fn Draft.kept_orders(self) -> List<CylinderId> {
  kept = @choices.filter_map((_, choice) => {
    if choice.origin is :kept_order(_) { some(copy choice.id) } else { none }
  })

  kept.sorted()
}

pub fn Draft.give(edit self, holder: HolderId, pattern: PatternId) {
  @survey.give(holder, pattern)
  edit used = @survey.patterns[pattern]
  if used.in_stock > 0 { used.in_stock -= 1 }
}

pub fn Draft.choose(edit self, lock: LockId, take choice: Choice) {
  @unused.swap_remove(choice.id)
  @choices[lock] = choice
}

// Each of `locks` is changed as soon as everyone who's entitled to it has been handed a key.
// `so_far` starts with the keys that people have today.
pub fn Draft.steps(
  self,
  take so_far: Survey,
  settled_locks: [LockId],
  locks: [LockId],
) -> List<Step> {
  claim every lock: LockId { changes(result, lock) == locks.has(lock) }

  var steps = List<Step>()
  for lock in settled_locks {
    @add_handouts(edit steps, edit so_far, lock, @survey.doors[lock].cylinder)
  }

  for at, lock in locks {
    invariant every other: LockId { changes(steps, other) == locks[..at].has(other) }

    choice = @choices[lock]
    @add_handouts(edit steps, edit so_far, lock, choice.cylinder)
    removes = @survey.doors[lock].lock.cylinder
    steps.push(:change_lock(LockChange(lock, removes, choice.id, choice.source())))
  }

  steps
}

// At a lock that needs no change, someone who isn't allowed any of its keys gets no step.
fn Draft.add_handouts(
  self,
  edit steps: List<Step>,
  edit so_far: Survey,
  lock: LockId,
  cylinder: Cylinder,
) {
  claim every other: LockId { changes(steps, other) == changes(old steps, other) }

  for holder in @survey.doors[lock].entitled {
    if so_far.can_open(holder, cylinder) { continue }
    if @planned_key(holder, cylinder) is some(pattern) {
      so_far.people[holder].keys.add(pattern)
      steps.push(:hand_out(Handout { holder, pattern }))
    } else if @choices.has(lock) {
      panic("a cylinder is only chosen along with a key for everyone who's entitled")
    }
  }
}

fn Draft.planned_key(self, holder: HolderId, cylinder: Cylinder) -> PatternId? {
  @survey.people[holder].keys.keys().first_where(key => cylinder.patterns.has(key))
}
