// Which locks a pattern opens, and which a lost key does.
part of register

pub spec fn Register.lock_takes(self, id: LockId, pattern: PatternId) -> Bool {
  @locks.row(id) is some(lock)
    and @cylinders.row(lock.cylinder) is some(cylinder)
    and cylinder.patterns.has(pattern)
}

// Whether the copy is lost, and opens the lock.
pub spec fn Register.exposes(self, key: CopyId, lock: LockId) -> Bool {
  @status_of(key) is some(:lost(_)) and @lock_takes(lock, key.pattern)
}

// Whether any lost copy opens the lock.
pub spec fn Register.is_exposed(self, lock: LockId) -> Bool {
  any key: (PatternId, Int) {
    @copies.row(key) is some(:lost(_)) and @lock_takes(lock, key.0)
  }
}

fn Register.opens(self, pattern: PatternId, id: LockId) -> Bool {
  @locks.get(id) is some(lock)
    and @cylinders.read(lock.cylinder, cylinder => cylinder.patterns.has(pattern)) == true
}

pub fn Register.takes_any(self, id: CylinderId, patterns: Set<PatternId>) -> Bool {
  @cylinders.read(id, cylinder => cylinder.patterns.any(pattern => patterns.has(pattern))) == true
}

// Returns whether a lost key opens the cylinder.
pub fn Register.is_compromised(self, cylinder: Cylinder) -> Bool {
  claim result == any key: (PatternId, Int) {
    @copies.row(key) is some(:lost(_)) and cylinder.patterns.has(key.0)
  }

  cylinder.patterns.any(pattern => @has_lost_copy(pattern))
}

// This reads every lock, so to ask about many patterns, use `openings`.
pub fn Register.locks_opened_by(self, pattern: PatternId) -> List<LockId> {
  claim every id: LockId { result.has(id) == @lock_takes(id, pattern) }

  @locks.all().keys().filter(id => @opens(pattern, id))
}

pub fn Register.has_lock_for_any(self, patterns: Set<PatternId>) -> Bool {
  claim result == any id: LockId {
    any pattern in patterns { @lock_takes(id, pattern) }
  }

  @locks.all().values().any(lock => @takes_any(lock.cylinder, patterns))
}

// The locks that each pattern opens, in the order of their ids.
pub type Openings { locks: Map<PatternId, List<LockId>> = Map() }

pub fn Openings.of(self, pattern: PatternId) -> [LockId] { @locks.get(pattern) else return [] }

pub fn Register.openings(self) -> Openings {
  claim every pattern: PatternId {
    every id: LockId { result.of(pattern).has(id) == @lock_takes(id, pattern) }
  }

  var openings = Openings {}
  locks = @locks.all().to_list()
  for at, (id, lock) in locks {
    invariant every pattern: PatternId {
      every other: LockId {
        openings.of(pattern).has(other)
          == (@lock_takes(other, pattern) and any i in 0..at { locks[i].0 == other })
      }
    }

    cylinder = @cylinder_in(lock)
    spec before = openings
    for pattern in cylinder.patterns {
      invariant every each: PatternId {
        every other: LockId {
          openings.of(each).has(other)
            == (before.of(each).has(other)
              or (other == id and cylinder.patterns.has(each) and not _rest.has(each)))
        }
      }

      openings.locks.get_or_insert(pattern, []).push(id)
    }
  }

  openings
}
