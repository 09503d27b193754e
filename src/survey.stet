// Who can open what, read out of the register once so that a whole plan can be worked out quickly.
import ./copies { Status }
import ./ids { HolderId, LockId, PatternId }
import ./register { Cylinder, Lock, Register, Role }

pub data Door { lock: Lock, cylinder: Cylinder, entitled: List<HolderId> = [] }

// `promised` has the patterns of their untaken handouts, while a plan is being revised.
pub data Person {
  role: Role,
  entitled: Set<LockId>,
  keys: Set<PatternId> = Set(),
  promised: List<PatternId> = [],
}

pub data PatternUse {
  opens: Set<LockId> = Set(),
  carriers: Set<HolderId> = Set(),
  in_stock: Size = 0,
  is_lost: Bool = false,
}

// Each map has every id of its kind that's in the register.
pub data Survey {
  doors: Map<LockId, Door> = Map(),
  people: Map<HolderId, Person> = Map(),
  patterns: Map<PatternId, PatternUse> = Map(),
}

pub fn Survey.new(register: Register) -> Survey {
  claim result.matches(register)

  var survey = Survey {}
  for id in register.patterns.all().keys() {
    invariant survey.has_no_copies()
    invariant every _, used in survey.patterns { used.opens.is_empty() }

    survey.patterns[id] = PatternUse {}
  }

  locks = register.locks.all().to_list()
  for at, (id, lock) in locks {
    invariant survey.has_no_copies()
    invariant every other, _ in survey.doors { survey.has_door_of(register, other) }
    invariant every i in 0..at { survey.doors.has(locks[i].0) }
    invariant every pattern: PatternId {
      every other: LockId {
        survey.opens(pattern, other)
          == (survey.doors.has(other) and register.lock_takes(other, pattern))
      }
    }

    cylinder = register.cylinder_in(lock)
    spec before = survey
    for pattern in cylinder.patterns {
      invariant every p: PatternId {
        every other: LockId {
          survey.opens(p, other)
            == (before.opens(p, other)
              or (other == id and cylinder.patterns.has(p) and not _rest.has(p)))
        }
      }

      survey.patterns[pattern].opens.add(id)
    }

    survey.doors[id] = Door { lock, cylinder }
  }

  prove survey.has_doors_of(register)
  holders = register.holders.all().to_list()
  for at, (id, holder) in holders {
    invariant survey.has_no_copies()
    invariant every other, person in survey.people {
      identical(some(person.entitled), register.holders.row(other)?.locks)
    }

    invariant every i in 0..at { survey.people.has(holders[i].0) }

    for lock in holder.locks {
      invariant survey.has_doors_of(register)

      survey.doors[lock].entitled.push(id)
    }

    survey.people[id] = Person { role: holder.role, entitled: holder.locks }
  }

  prove survey.has_people_of(register)
  for row in register.copies.all() {
    invariant survey.has_openings_of(register)
    invariant survey.has_people_of(register)
    invariant survey.has_losses_of(register, _rest.rows_left())
    invariant survey.has_keys_of(register, _rest.rows_left())

    (pattern, _) = row.key()
    match row.value() {
      :in_stock => survey.patterns[pattern].in_stock += 1
      :issued(holder) => survey.give(holder, pattern)
      :lost(_) => survey.patterns[pattern].is_lost = true
      :destroyed => {}
    }
  }

  survey
}

pub fn Survey.give(edit self, holder: HolderId, pattern: PatternId) {
  @people[holder].keys.add(pattern)
  @patterns[pattern].carriers.add(holder)
}

pub fn Survey.can_open(self, holder: HolderId, cylinder: Cylinder) -> Bool {
  @people[holder].keys.any(pattern => cylinder.patterns.has(pattern))
}

pub fn Survey.may_have(self, holder: HolderId, pattern: PatternId) -> Bool {
  @people[holder].entitled.has_all(@patterns[pattern].opens)
}

// Whether everyone who's entitled to the lock has a key to the cylinder, or may be handed one.
pub fn Survey.has_keys_for_all(self, lock: LockId, cylinder: Cylinder) -> Bool {
  @doors[lock].entitled.all(holder => {
    @can_open(holder, cylinder)
      or @promised_key(holder, cylinder) is not none  // This is only quicker than the search below.
      or cylinder.patterns.any(pattern => @may_have(holder, pattern))
  })
}

pub fn Survey.plan_opening(edit self, lock: LockId, patterns: Set<PatternId>) {
  for pattern in patterns { @patterns[pattern].opens.add(lock) }
}

// Returns the pattern of their first untaken handout that still serves for this cylinder.
pub fn Survey.promised_key(self, holder: HolderId, cylinder: Cylinder) -> PatternId? {
  @people[holder].promised.first_where(key => cylinder.patterns.has(key) and @may_have(holder, key))
}

// Returns whether it would be new, and wrong, for the holder to get through this door.
fn Survey.must_keep_out(self, holder: HolderId, lock: LockId) -> Bool {
  claim result == @keeps_out(holder, lock)

  not @people[holder].entitled.has(lock) and not @can_open(holder, @doors[lock].cylinder)
}

// Returns those who would wrongly be let in if the lock had this cylinder.
pub fn Survey.intruders(self, lock: LockId, cylinder: Cylinder) -> List<HolderId> {
  claim every holder: HolderId {
    result.has(holder)
      == (@keeps_out(holder, lock)
        and any pattern in cylinder.patterns { @is_carried_by(pattern, holder) })
  }

  var found = Set<HolderId>()
  for pattern in cylinder.patterns {
    invariant every holder: HolderId {
      found.has(holder)
        == (@keeps_out(holder, lock) and any done in cylinder.patterns {
          not _rest.has(done) and @is_carried_by(done, holder)
        })
    }

    spec before = found
    carriers = @patterns[pattern].carriers
    for holder in carriers {
      invariant every other: HolderId {
        found.has(other)
          == (before.has(other)
            or (@keeps_out(other, lock)
              and @is_carried_by(pattern, other)
              and not _rest.has(other)))
      }

      if @must_keep_out(holder, lock) { found.add(holder) }
    }
  }

  found.into_list()
}

// Private locks come first, since a home is most at risk, and takes the fewest keys to secure.
pub fn Survey.compromised_locks(self) -> List<LockId> {
  claim every id: LockId {
    result.has(id)
      == (@doors.get(id) is some(door)
        and any pattern in door.cylinder.patterns { @patterns.get(pattern)?.is_lost == true })
  }

  @doors.keys()
    .filter(id => @doors[id].cylinder.patterns.any(pattern => @patterns[pattern].is_lost))
    .sorted_by(id => @doors[id].lock.kind is :shared)
}

// Whether the survey says the same as the register about who can open what, and what's lost.
pub spec fn Survey.matches(self, register: Register) -> Bool {
  @has_doors_of(register)
    and @has_openings_of(register)
    and @has_people_of(register)
    and @has_losses_of(register, SpecMap())
    and @has_keys_of(register, SpecMap())
}

pub spec fn Survey.is_carried_by(self, pattern: PatternId, holder: HolderId) -> Bool {
  @patterns.get(pattern) is some(used) and used.carriers.has(holder)
}

pub spec fn Survey.keeps_out(self, holder: HolderId, lock: LockId) -> Bool {
  person = @people.get(holder) else return true
  not person.entitled.has(lock) and every pattern in person.keys {
    not (@doors.get(lock) is some(door) and door.cylinder.patterns.has(pattern))
  }
}

pub proof fn keeps_out_as_the_register_does(survey: Survey, register: Register) {
  require survey.matches(register)
  claim every holder: HolderId {
    every lock: LockId {
      survey.keeps_out(holder, lock) or register.may_enter(holder, lock)
    }
  }
}

spec fn Survey.has_doors_of(self, register: Register) -> Bool {
  every id: LockId { @has_door_of(register, id) }
}

spec fn Survey.has_door_of(self, register: Register, id: LockId) -> Bool {
  door = @doors.get(id) else return register.locks.row(id) is none
  register.locks.row(id) == door.lock
    and identical(register.cylinders.row(door.lock.cylinder), some(door.cylinder))
}

spec fn Survey.opens(self, pattern: PatternId, lock: LockId) -> Bool {
  @patterns.get(pattern) is some(used) and used.opens.has(lock)
}

spec fn Survey.has_openings_of(self, register: Register) -> Bool {
  every pattern: PatternId {
    every lock: LockId { @opens(pattern, lock) == register.lock_takes(lock, pattern) }
  }
}

spec fn Survey.has_people_of(self, register: Register) -> Bool {
  every id: HolderId {
    identical(@people.get(id)?.entitled, register.holders.row(id)?.locks)
  }
}

// The copies that `Survey.new` hasn't come to yet.
type Unread = SpecMap<(PatternId, Int), Status>

spec fn Survey.has_losses_of(self, register: Register, unread: Unread) -> Bool {
  every pattern: PatternId {
    (@patterns.get(pattern)?.is_lost == true) == any number: Int {
      register.copies.row((pattern, number)) is some(:lost(_)) and not unread.has((pattern, number))
    }
  }
}

spec fn Survey.has_keys_of(self, register: Register, unread: Unread) -> Bool {
  every pattern: PatternId {
    every holder: HolderId {
      carries = any number: Int {
        register.copies.row((pattern, number)) == :issued(holder)
          and not unread.has((pattern, number))
      }

      @is_carried_by(pattern, holder) == carries
        and (@people.get(holder) is some(person) and person.keys.has(pattern)) == carries
    }
  }
}

spec fn Survey.has_no_copies(self) -> Bool {
  (every _, used in @patterns { not used.is_lost and used.carriers.is_empty() })
    and every _, person in @people { person.keys.is_empty() }
}
