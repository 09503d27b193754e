// Who can get through which door today, and who can't.
part of register

// Whether the holder has a key that opens the lock.
pub spec fn Register.lets_in(self, holder: HolderId, lock: LockId) -> Bool {
  any key: (PatternId, Int) {
    @copies.row(key) == :issued(holder) and @lock_takes(lock, key.0)
  }
}

// Whether the holder is entitled to the lock, or can open it anyway.
pub spec fn Register.may_enter(self, holder: HolderId, lock: LockId) -> Bool {
  (@holders.row(holder) is some(row) and row.locks.has(lock)) or @lets_in(holder, lock)
}

// Whether nobody has gained a door that they aren't entitled to, and nor has any lost key.
pub spec fn Register.lets_no_stranger_in(self, earlier: Register) -> Bool {
  every lock: LockId {
    (every holder: HolderId {
      if @lets_in(holder, lock) { earlier.may_enter(holder, lock) }
    })
      and every key: CopyId {
        if @exposes(key, lock) { earlier.exposes(key, lock) }
      }
  }
}

fn Register.can_open(self, holder: HolderId, lock: LockId) -> Bool {
  claim result == @lets_in(holder, lock)

  @copies.all_with_key(it => it.issued_to, holder).keys().any(key => @opens(key.0, lock))
}

pub fn Register.has_key_for(self, holder: HolderId, cylinder: Cylinder) -> Bool {
  claim result == any key: (PatternId, Int) {
    @copies.row(key) is some(:issued(to)) and to == holder and cylinder.patterns.has(key.0)
  }

  @copies.all_with_key(it => it.issued_to, holder).keys().any(key => cylinder.patterns.has(key.0))
}

// Returns those who hold a key that opens the cylinder.
fn Register.carriers_for(self, cylinder: Cylinder) -> Set<HolderId> {
  claim every holder: HolderId {
    result.has(holder) == any key: (PatternId, Int) {
      @copies.row(key) == :issued(holder) and cylinder.patterns.has(key.0)
    }
  }

  var found = Set<HolderId>()
  for pattern in cylinder.patterns {
    invariant every holder: HolderId {
      found.has(holder) == any key: (PatternId, Int) {
        @copies.row(key) == :issued(holder)
          and cylinder.patterns.has(key.0)
          and not _rest.has(key.0)
      }
    }

    found.extend(@carriers_of(pattern))
  }

  found
}

// Returns those who hold a key that opens the lock but aren't entitled to it, in the order of ids.
pub fn Register.outsiders(self, id: LockId) -> List<HolderId> {
  claim every holder: HolderId {
    result.has(holder)
      == (@lets_in(holder, id) and not (@holders.row(holder) is some(row) and row.locks.has(id)))
  }

  lock = @locks.get(id) else return []
  @carriers_for(@cylinder_in(lock))
    .keys()
    .filter(holder => @holders.read(holder, row => row.locks.has(id)) != true)
    .sorted()
}

// Whether the holder is a resident who's entitled to the lock, and has no key that opens it.
pub spec fn Register.locks_out(self, holder: HolderId, lock: LockId) -> Bool {
  @holders.row(holder) is some(row)
    and row.role is :resident
    and row.locks.has(lock)
    and not @lets_in(holder, lock)
}

pub data Lockout is Json { holder: HolderId, locks: List<LockId> }

pub spec fn has_lockout(lockouts: [Lockout], holder: HolderId, lock: LockId) -> Bool {
  any lockout in lockouts { lockout.holder == holder and lockout.locks.has(lock) }
}

// Returns the residents who are locked out of any of these locks today, all in the order of ids.
pub fn Register.lockouts(self, among: Set<LockId>) -> List<Lockout> {
  claim every holder: HolderId {
    every lock: LockId {
      has_lockout(result, holder, lock) == (among.has(lock) and @locks_out(holder, lock))
    }
  }

  claim every lockout in result {
    not lockout.locks.is_empty() and has_lockout(result, lockout.holder, lockout.locks[0])
  }

  @holders.all()
    .keys()
    .map(holder => Lockout { holder, locks: @closed_to(holder, among) })
    .filter(lockout => not lockout.locks.is_empty())
}

fn Register.closed_to(self, id: HolderId, among: Set<LockId>) -> List<LockId> {
  claim every lock: LockId {
    result.has(lock) == (among.has(lock) and @locks_out(id, lock))
  }

  holder = @holders.get(id) else return []
  if holder.role is not :resident { return [] }
  holder.locks.keys().filter(lock => among.has(lock) and not @can_open(id, lock)).sorted()
}
