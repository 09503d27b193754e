// Where each copy and each cylinder is.
part of register

pub spec fn Register.status_of(self, id: CopyId) -> Status? { @copies.row((id.pattern, id.number)) }

spec fn Register.statuses_of(self, pattern: PatternId) -> [Status] {
  @copies.entries().filter(((key, _)) => key.0 == pattern).map(((_, status)) => status)
}

pub fn Register.counts(self, pattern: PatternId) -> Counts {
  claim result.cut == @copies.count_under(pattern)
  claim result.cut == result.in_stock + result.issued + result.lost + result.destroyed
  claim result.in_stock == @statuses_of(pattern).count_of(:in_stock)
  claim result.issued == @statuses_of(pattern).count(status => status is :issued(_))
  claim result.lost == @statuses_of(pattern).count(status => status is :lost(_))
  claim result.destroyed == @statuses_of(pattern).count_of(:destroyed)

  found = @copies.all().under(pattern).to_list()

  // Both lists are in the order of their keys, so it's enough that they have the same rows.
  spec rows = @copies.entries().filter(((key, _)) => key.0 == pattern)
  prove rows.strictly_sorted((a, b) => a.0 < b.0)
  prove every row in found { @copies.entries().has(row) and row.0.0 == pattern }
  prove every row in rows { found.map(each => each.0).has(row.0) }
  proof same_members_sorted(found, rows, (a, b) => a.0 < b.0)
  Counts.of(found.map(((_, status)) => status))
}

pub fn Register.keys_of(self, holder: HolderId) -> List<CopyId> {
  claim every id: CopyId { result.has(id) == (@status_of(id) == :issued(holder)) }

  held = @copies.all_with_key(it => it.issued_to, holder).keys()
  held.map(((pattern, number)) => CopyId { pattern, number })
}

fn Register.carriers_of(self, pattern: PatternId) -> List<HolderId> {
  claim every holder: HolderId {
    result.has(holder) == any number: Int { @copies.row((pattern, number)) == :issued(holder) }
  }

  @copies.all_with_key(it => it.issued, pattern).values().map(status => {
    :issued(holder) = status else panic("only issued copies are in this index")
    holder
  })
}

pub fn Register.lost_keys(self) -> List<CopyId> {
  claim every id: CopyId { result.has(id) == (@status_of(id) is some(:lost(_))) }

  @copies.all_by(it => it.lost).keys().map(((pattern, number)) => CopyId { pattern, number })
}

pub fn Register.has_lost_copy(self, pattern: PatternId) -> Bool {
  claim result == any number: Int { @copies.row((pattern, number)) is some(:lost(_)) }

  @copies.count_by(it => it.lost, pattern) > 0
}

// Returns the patterns of those of the keys that are lost today.
pub fn Register.still_lost(self, keys: [CopyId]) -> Set<PatternId> {
  claim every pattern: PatternId {
    result.has(pattern)
      == any key in keys { key.pattern == pattern and @status_of(key) is some(:lost(_)) }
  }

  patterns_of(keys.filter(key => @copies.get((key.pattern, key.number)) is some(:lost(_))))
}

pub fn Register.cylinder_in(self, lock: Lock) -> Cylinder {
  @cylinders.get(lock.cylinder) else panic("a cylinder that's in a lock is never scrapped")
}

// Returns the lock that a cylinder is in, or none for a spare.
pub fn Register.lock_with(self, cylinder: CylinderId) -> LockId? {
  claim if result is some(id) { @locks.row(id)?.cylinder == cylinder }
  claim every id: LockId {
    if @locks.row(id)?.cylinder == cylinder { result == id }
  }

  (id, _) = try @locks.find(it => it.cylinder, cylinder)
  id
}

spec fn Register.is_spare(self, id: CylinderId) -> Bool {
  @cylinders.row(id) is not none and every lock: LockId { @locks.row(lock)?.cylinder != id }
}
