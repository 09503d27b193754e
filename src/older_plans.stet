// Works out what earlier versions didn't save about a plan, so that the rest of the program can
// treat their plans like today's. Nothing here is saved, and README.md says what can't be worked
// out.
import ./history { EarlierPlan, History }
import ./ids { LockId, PatternId }
import ./proposal { LockChange, Step }
import ./register { Register }

// `lineage` returns the plans that the steps' own descends from, oldest first, and then that plan.
pub fn repair_steps(edit steps: List<Step>, lineage: fn() -> List<EarlierPlan>) {
  if not lacks_inherited(steps) { return }
  var plans = lineage()
  infer_inherited(edit plans)
  repaired = plans.pop() else panic("a plan is in its own lineage")
  steps = repaired.steps
}

// This also makes two guesses from today's register. They're only good enough to plan with, so no
// reply shows them.
pub fn repair_history(edit history: History, register: Register) {
  infer_inherited(edit history.unfinished)
  if history.ancestor_count == 0 { return }  // Only a revision uses the guesses.

  for edit plan in history.unfinished { guess_spares(edit plan, register) }

  guess_successors(
    edit history.unfinished[history.unfinished.size - history.ancestor_count],
    register,
  )
}

fn lacks_inherited(steps: [Step]) -> Bool {
  steps.any(step => {
    step is :change_lock(change) and change.source() is :order(order) and order.inherited is none
  })
}

// An order's patterns came from its lock, unless they're new, or the previous plan's untaken order
// added them. The lock may have been repinned to take one of those too, but nothing records that.
// In `plans`, a revision has to come right after the plan that it revises.
fn infer_inherited(edit plans: List<EarlierPlan>) {
  for at in 0..plans.size {
    if not lacks_inherited(plans[at].steps) { continue }
    carried: Map<LockId, Set<PatternId>> = if plans[at].is_revision {
      added_by_untaken_orders(plans[at - 1])
    } else {
      Map()
    }

    made = Set.of(plans[at].new_patterns.map(pattern => pattern.id))
    for edit step in plans[at].steps {
      if edit step is :change_lock(change) and change.source() is :order(order) {
        older = order.cylinder.patterns.difference(made)
        change.set_inherited(older.difference(carried.get(change.lock) else Set()))
      }
    }
  }
}

fn added_by_untaken_orders(plan: EarlierPlan) -> Map<LockId, Set<PatternId>> {
  var added = Map<LockId, Set<PatternId>>()
  for index in plan.untaken {
    if plan.steps[index] is :change_lock(change) and change.source() is :order(order) {
      added[change.lock] = order.added()
    }
  }

  added
}

// The first version didn't save how a spare was pinned, so it's taken to be unchanged.
fn guess_spares(edit plan: EarlierPlan, register: Register) {
  for edit step in plan.steps {
    if edit step is :change_lock(change) and change.source() is :spare(none) {
      pinned = register.cylinders.get(change.installs)
      change = LockChange(change.lock, change.removes, change.installs, :spare(pinned))
    }
  }
}

// A plan that isn't a revision only makes patterns along with a successor, so if it names none, it
// was saved before there were revisions. A successor was made for just the ordered locks whose old
// cylinders took the lost pattern. Some of those may have been scrapped or repinned, and then
// several patterns may answer to that.
fn guess_successors(edit plan: EarlierPlan, register: Register) {
  if plan.new_patterns.is_empty() or not plan.successors.is_empty() { return }
  var locks: Map<PatternId, List<LockId>> = Map.of(plan.lost.keys(), pattern => (pattern, []))
  for made in plan.new_patterns { locks[made.id] = [] }

  for change in plan.lock_changes() {
    order = change.as_order() else continue
    removed = register.cylinders.get(change.removes) else continue
    dropped = removed.patterns.intersection(plan.lost)
    if dropped.is_empty() { continue }
    for pattern in dropped.union(order.cylinder.patterns) {
      if edit locks.get(pattern) is some(found) { found.push(change.lock) }
    }
  }

  made_for = plan.new_patterns.map(made => made.id).group_by(id => copy locks[id])
  for pattern in plan.lost {
    plan.successors[pattern] = made_for.get(locks[pattern]) else []
  }
}
