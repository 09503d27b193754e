// What would stand in the way of giving a lock another cylinder, or of repinning its own.
part of register

// Returns the entitled residents who would be locked out if the lock had this cylinder.
pub fn Register.would_lock_out(self, lock: LockId, cylinder: Cylinder) -> List<HolderId> {
  claim result.is_empty() == every id: HolderId {
    if @holders.row(id) is some(holder) and holder.role is :resident and holder.locks.has(lock) {
      @has_key_for(id, cylinder)
    }
  }

  @holders.all().keys().filter(id => {
    @holders.read(id, holder => holder.role is :resident and holder.locks.has(lock)) == true
      and not @has_key_for(id, cylinder)
  })
}

// Whether the cylinder fits the lock, keeps every lost key out, and if the lock is shared, lets
// every entitled resident in.
spec fn Register.may_install(self, id: LockId, lock: Lock, cylinder: Cylinder) -> Bool {
  @cylinders.row(lock.cylinder)?.profile == cylinder.profile
    and (every key: (PatternId, Int) {
      if @copies.row(key) is some(:lost(_)) { not cylinder.patterns.has(key.0) }
    })
    and every who: HolderId {
      if lock.kind is :shared
          and @holders.row(who) is some(holder)
          and holder.role is :resident
          and holder.locks.has(id) {
        any key: (PatternId, Int) {
          @copies.row(key) == :issued(who) and cylinder.patterns.has(key.0)
        }
      }
    }
}

// Returns why a lock can't be given this cylinder yet, or none if it can.
pub fn Register.obstacle(self, id: LockId, lock: Lock, cylinder: Cylinder) -> Obstacle? {
  claim (result is none) == @may_install(id, lock, cylinder)

  if cylinder.profile != @cylinder_in(lock).profile { return Obstacle { reason: :wrong_profile } }
  if @is_compromised(cylinder) { return Obstacle { reason: :lost_key_opens_it } }
  if lock.kind is :private { return none }
  holders = @would_lock_out(id, cylinder)
  if holders.is_empty() {
    none
  } else {
    Obstacle { reason: :residents_lack_keys, about: :holders(holders) }
  }
}

// Whether each resident who's entitled to a shared lock that has cylinder `id` holds one of these
// patterns.
spec fn Register.has_keys_for_repinning(self, id: CylinderId, patterns: Set<PatternId>) -> Bool {
  every lock: LockId {
    every who: HolderId {
      if @locks.row(lock) is some(row)
          and row.kind is :shared
          and row.cylinder == id
          and @holders.row(who) is some(holder)
          and holder.role is :resident
          and holder.locks.has(lock) {
        any key: (PatternId, Int) { @copies.row(key) == :issued(who) and patterns.has(key.0) }
      }
    }
  }
}

// If cylinder `id` is in a shared lock, returns that lock's residents who can't open `repinned`.
pub fn Register.awaited_by_repinning(self, id: CylinderId, repinned: Cylinder) -> List<HolderId> {
  claim result.is_empty() == @has_keys_for_repinning(id, repinned.patterns)

  lock = @lock_with(id) else return []
  if @locks.get(lock)?.kind == :shared { @would_lock_out(lock, repinned) } else { [] }
}
