// Who can open what, read out of the register once so that a whole plan can be worked out quickly.
import ./ids { HolderId, LockId, PatternId }
import ./register { Cylinder, Lock, Register }

pub data Door { lock: Lock, cylinder: Cylinder, entitled: List<HolderId> = [] }
pub data Person { entitled: Set<LockId>, keys: Set<PatternId> = Set() }

pub data PatternUse {
  opens: Set<LockId> = Set(),
  carriers: Set<HolderId> = Set(),
  in_stock: Size = 0,
  is_lost: Bool = false,
}

// Each map has every id of its kind that's in the register.
pub data Survey {
  doors: Map<LockId, Door> = Map(),
  people: Map<HolderId, Person> = Map(),
  patterns: Map<PatternId, PatternUse> = Map(),
}

pub fn Survey.new(register: Register) -> Survey {
  var survey = Survey {}
  for id in register.patterns.all().keys() { survey.patterns[id] = PatternUse {} }

  for (id, lock) in register.locks.all().to_list() {
    cylinder = register.cylinder_in(lock)
    for pattern in cylinder.patterns { survey.patterns[pattern].opens.add(id) }

    survey.doors[id] = Door { lock, cylinder }
  }

  for (id, holder) in register.holders.all().to_list() {
    for lock in holder.locks { survey.doors[lock].entitled.push(id) }

    survey.people[id] = Person { entitled: holder.locks }
  }

  for row in register.copies.all() {
    (pattern, _) = row.key()
    match row.value() {
      :in_stock => survey.patterns[pattern].in_stock += 1
      :issued(holder) => survey.give(holder, pattern)
      :lost(_) => survey.patterns[pattern].is_lost = true
      :destroyed => {}
    }
  }

  survey
}

pub fn Survey.give(edit self, holder: HolderId, pattern: PatternId) {
  @people[holder].keys.add(pattern)
  @patterns[pattern].carriers.add(holder)
}

pub fn Survey.can_open(self, holder: HolderId, cylinder: Cylinder) -> Bool {
  @people[holder].keys.any(pattern => cylinder.patterns.has(pattern))
}

// Returns whether it would be new, and wrong, for the holder to get through this door.
pub fn Survey.must_keep_out(self, holder: HolderId, lock: LockId) -> Bool {
  not @people[holder].entitled.has(lock) and not @can_open(holder, @doors[lock].cylinder)
}

// Returns those who would wrongly be let in if the lock had this cylinder.
pub fn Survey.intruders(self, lock: LockId, cylinder: Cylinder) -> List<HolderId> {
  var found = Set<HolderId>()
  for pattern in cylinder.patterns {
    found.add_all(@patterns[pattern].carriers.filter(holder => @must_keep_out(holder, lock)))
  }

  found.into_list()
}

// Private locks come first, since a home is most at risk, and takes the fewest keys to secure.
pub fn Survey.compromised_locks(self) -> List<LockId> {
  @doors.keys()
    .filter(id => @doors[id].cylinder.patterns.any(pattern => @patterns[pattern].is_lost))
    .sorted_by(id => @doors[id].lock.kind is :shared)
}
