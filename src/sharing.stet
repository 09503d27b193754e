// Which locks earlier plans meant to share a pattern. Once a plan has changed one of those locks,
// the pattern mustn't look like another door's when the rest are judged.
import ./history { History }
import ./ids { LockId, PatternId }

// A pattern has a group of locks for each plan that used it.
pub data Sharing { groups: Map<PatternId, List<Set<LockId>>> = Map() }

pub fn Sharing.new(history: History) -> Sharing {
  var sharing = Sharing {}
  for plan in history.unfinished {
    var opens = Map<PatternId, Set<LockId>>()
    for change in plan.lock_changes() {
      cylinder = change.expected() else continue
      for pattern in cylinder.patterns { opens.get_or_insert(pattern, Set()).add(change.lock) }
    }

    for pattern, locks in opens { sharing.groups.get_or_insert(pattern, []).push(locks) }
  }

  sharing
}

pub fn Sharing.is_planned(self, pattern: PatternId, lock: LockId, other: LockId) -> Bool {
  @groups.get(pattern) is some(groups) and groups.any(locks => locks.has(lock) and locks.has(other))
}
