// Every method that changes the register.
part of register

pub fn Register.add_pattern(edit self, id: PatternId, description: Description) {
  if @patterns.has(id) { fail Refusal.id_taken }
  @patterns.insert(id, Pattern { description })
}

// Whether the copies numbered `from..to` are new and in stock, and the others are as they were.
spec fn Register.has_new_stock(
  self,
  earlier: Register,
  pattern: PatternId,
  from: Int,
  to: Int,
) -> Bool {
  every key: (PatternId, Int) {
    if key.0 == pattern and from <= key.1 < to {
      earlier.copies.row(key) is none and @copies.row(key) is some(:in_stock)
    } else {
      @copies.row(key) == earlier.copies.row(key)
    }
  }
}

// Adds copies to the stock, and returns the number of the first.
pub fn Register.cut(edit self, pattern: PatternId, count: Size) -> ignorable Int {
  claim succeeds == @patterns.has(pattern)
  claim if succeeds { @has_new_stock(old self, pattern, result, result + count) }

  if not @patterns.has(pattern) { fail Refusal.unknown_pattern }
  first = @copies.count_under(pattern) + 1
  for number in first..first + count { @copies.insert((pattern, number), :in_stock) }

  first
}

// Records what has happened to a copy, and returns its new status.
pub fn Register.record(edit self, id: CopyId, event: Event) -> ignorable Status {
  spec next = (old self).status_of(id)?.after(event)
  claim succeeds == (next is not none and if event is :issue(holder) { @holders.has(holder) })
  claim if succeeds { result == next and @status_of(id) == next }
  claim @copies.differs_only_at(old @copies, (id.pattern, id.number))

  was = @copies.get((id.pattern, id.number)) else fail Refusal.unknown_copy
  if event is :issue(holder) and not @holders.has(holder) { fail Refusal.unknown_holder }
  status = was.after(event) else fail Refusal.wrong_status
  @copies.put((id.pattern, id.number), status)
  status
}

// Issues the first copy that's in stock, or else a new one.
pub fn Register.hand_out(edit self, holder: HolderId, pattern: PatternId) -> CopyId {
  claim if succeeds {
    result.pattern == pattern and @status_of(result) == :issued(holder)
  }

  claim if succeeds { (old self).status_of(result) is none | some(:in_stock) }
  claim if succeeds {
    @copies.differs_only_at(old @copies, (pattern, result.number))
  }

  stocked = @copies.all().under(pattern).keys().first_where(key => @copies.get(key) == :in_stock)
  id = CopyId { pattern, number: stocked?.1 else @cut(pattern, 1) }
  @record(id, :issue(holder))
  id
}

pub fn Register.add_holder(edit self, id: HolderId, holder: Holder) {
  if @holders.has(id) { fail Refusal.id_taken }
  @put_holder(id, holder)
}

pub fn Register.update_holder(edit self, id: HolderId, holder: Holder) {
  if not @holders.has(id) { fail Refusal.unknown_holder }
  @put_holder(id, holder)
}

fn Register.put_holder(edit self, id: HolderId, holder: Holder) {
  if not holder.locks.all(lock => @locks.has(lock)) { fail Refusal.unknown_lock }
  @holders.put(id, holder)
}

spec fn after_move_out(key: (PatternId, Int), holder: HolderId, returned: Set<CopyId>) -> Status {
  if returned.has(CopyId { pattern: key.0, number: key.1 }) { :in_stock } else { :lost(holder) }
}

// Ends a holder's entitlements. Any key that they don't return is lost, and those are the result.
pub fn Register.move_out(edit self, id: HolderId, returned: Set<CopyId>) -> ignorable List<CopyId> {
  claim succeeds
    == ((old @holders).has(id)
      and every key in returned { (old self).status_of(key) == :issued(id) })
  claim if succeeds { @holders.row(id) is some(holder) and holder.locks.is_empty() }
  claim if succeeds {
    every key: (PatternId, Int) {
      was = (old @copies).row(key)
      @copies.row(key)
        == if was == :issued(id) { some(after_move_out(key, id, returned)) } else { was }
    }
  }

  if not @holders.update(id, holder => holder.locks.clear()) { fail Refusal.unknown_holder }
  held = @keys_of(id)
  if not Set.of(held).has_all(returned) { fail Refusal.not_their_key }
  for at, key in held {
    invariant every other: (PatternId, Int) {
      is_done = held[..at].has(CopyId { pattern: other.0, number: other.1 })
      @copies.row(other)
        == if is_done {
          some(after_move_out(other, id, returned))
        } else {
          (old @copies).row(other)
        }
    }

    @record(key, if returned.has(key) { :take_back } else { :lose })
  }

  held.filter(key => not returned.has(key))
}

pub fn Register.add_spare(edit self, id: CylinderId, cylinder: Cylinder) {
  if @cylinders.has(id) { fail Refusal.id_taken }
  if not cylinder.patterns.all(pattern => @patterns.has(pattern)) { fail Refusal.unknown_pattern }
  @cylinders.insert(id, cylinder)
}

pub fn Register.scrap_spare(edit self, id: CylinderId) {
  claim succeeds == (old self).is_spare(id)
  claim if succeeds { @cylinders.row(id) is none }

  if not @cylinders.has(id) { fail Refusal.unknown_cylinder }
  if @lock_with(id) is not none { fail Refusal.not_a_spare }
  @cylinders.remove(id)
}

// Records a lock along with the cylinder that's already in it. That can't be one of the spares.
pub fn Register.add_lock(
  edit self,
  id: LockId,
  kind: LockKind,
  cylinder_id: CylinderId,
  cylinder: Cylinder,
) {
  if @locks.has(id) { fail Refusal.id_taken }
  @add_spare(cylinder_id, cylinder)
  @locks.insert(id, Lock { kind, cylinder: cylinder_id })
}

// Moves a spare into a lock. The cylinder that comes out becomes a spare.
pub fn Register.install(edit self, id: LockId, spare: CylinderId) {
  claim succeeds
    == ((old self).is_spare(spare)
      and (old @locks).row(id) is some(lock)
      and @cylinders.row(spare) is some(cylinder)
      and (old self).may_install(id, lock, cylinder))
  claim if succeeds { @locks.row(id)?.cylinder == spare }

  // Whoever has a lost key can't get through the door afterward.
  claim if succeeds {
    every key: (PatternId, Int) {
      if @copies.row(key) is some(:lost(_)) {
        @cylinders.row(spare) is some(fitted) and not fitted.patterns.has(key.0)
      }
    }
  }

  lock = @locks.get(id) else fail Refusal.unknown_lock
  cylinder = @cylinders.get(spare) else fail Refusal.unknown_cylinder
  if @lock_with(spare) is not none { fail Refusal.not_a_spare }
  if @obstacle(id, lock, cylinder) is some(obstacle) { fail obstacle }
  @locks.put(id, Lock { ..lock, cylinder: spare })
}

// Gives a cylinder other patterns, wherever it is. A lost one isn't refused, since no spare is
// being installed, and the register has to show what that key opens.
pub fn Register.repin(edit self, id: CylinderId, patterns: Set<PatternId>) {
  spec found = (old @cylinders).row(id)
  claim succeeds
    == (found is some(cylinder)
      and (patterns == cylinder.patterns
        or ((every pattern in patterns { @patterns.has(pattern) })
          and @has_keys_for_repinning(id, patterns))))
  claim if succeeds {
    @cylinders.row(id) is some(now) and now.patterns == patterns and found?.profile == now.profile
  }

  // Nothing else changes, and nothing at all if it's refused or has those patterns already.
  claim identical(@copies, old @copies) and identical(@holders, old @holders)
  claim identical(@locks, old @locks) and @cylinders.differs_only_at(old @cylinders, id)
  claim if fails or found?.patterns == patterns { identical(@cylinders, old @cylinders) }

  // Its lock takes just the new patterns, and every other lock takes what it did.
  claim if succeeds {
    every lock: LockId {
      every pattern: PatternId {
        @lock_takes(lock, pattern)
          == if @locks.row(lock)?.cylinder == id {
            patterns.has(pattern)
          } else {
            (old self).lock_takes(lock, pattern)
          }
      }
    }
  }

  // No resident finds that a shared door of theirs has stopped opening.
  claim every lock: LockId {
    every who: HolderId {
      if @locks.row(lock)?.kind == :shared and @locks_out(who, lock) {
        (old self).locks_out(who, lock)
      }
    }
  }

  was = @cylinders.get(id) else fail Refusal.unknown_cylinder
  if patterns == was.patterns { return }
  if not patterns.all(pattern => @patterns.has(pattern)) { fail Refusal.unknown_pattern }
  repinned = Cylinder { profile: was.profile, patterns }
  holders = @awaited_by_repinning(id, repinned)
  if not holders.is_empty() {
    fail Obstacle { reason: :residents_lack_keys, about: :holders(holders) }
  }

  @cylinders.put(id, repinned)
}
