// Which locks earlier plans meant to share a pattern. Once a plan has changed one of those locks,
// the pattern mustn't look like another door's when the rest are judged.
import ./ids { LockId, PatternId }
import ./proposal { Unfinished }
import ./register { Register }

// A pattern has a group of locks for each plan that used it.
pub data Sharing { groups: Map<PatternId, List<Set<LockId>>> = Map() }

pub fn Sharing.new(register: Register, plans: [Unfinished]) -> Sharing {
  var sharing = Sharing {}
  for plan in plans {
    var opens = Map<PatternId, Set<LockId>>()
    for change in plan.proposal.lock_changes() {
      cylinder = (change.expected() else register.cylinders.get(change.installs)) else continue
      for pattern in cylinder.patterns { opens.get_or_insert(pattern, Set()).add(change.lock) }
    }

    for pattern, locks in opens { sharing.groups.get_or_insert(pattern, []).push(locks) }
  }

  sharing
}

pub fn Sharing.is_planned(self, pattern: PatternId, lock: LockId, other: LockId) -> Bool {
  @groups.get(pattern) is some(groups) and groups.any(locks => locks.has(lock) and locks.has(other))
}
