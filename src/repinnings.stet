// What has been repinned out of locks since the unfinished plans placed their orders.
import ./history { History }
import ./ids { CylinderId, LockId, PatternId }
import ./register { Cylinder, Register }
import ./survey { Survey }

// `taken_out` has the patterns that each lock took when an order was placed, and no longer takes.
// `barred` has cylinders that have an order's id and take such a pattern, each with its lock.
pub type Repinnings {
  taken_out: Map<LockId, Set<PatternId>> = Map(),
  barred: Map<CylinderId, LockId> = Map(),
}

pub fn Repinnings.new(register: Register, today: Survey, history: History) -> Repinnings {
  var found = Repinnings {}
  for plan in history.unfinished {
    for change in plan.lock_changes() {
      order = change.as_order() else continue
      patterns = order.repinned_out(today.doors[change.lock].cylinder)
      if patterns.is_empty() { continue }
      found.taken_out.get_or_insert(change.lock, Set()).add_all(patterns)
      if register.takes_any(change.installs, patterns) {
        found.barred[change.installs] = change.lock
      }
    }
  }

  found
}

pub fn Repinnings.would_be_undone(self, lock: LockId, cylinder: Cylinder) -> Bool {
  @taken_out.get(lock) is some(patterns) and cylinder.patterns.has_any(patterns)
}

// If the spare has an order's id and would undo a repinning of that order's lock, returns the lock.
// A revision would otherwise drop such an order, and then fit it there all the same.
pub fn Repinnings.barred_lock(self, spare: CylinderId) -> LockId? { @barred.get(spare) }
