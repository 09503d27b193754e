// Decides which spares suit a lock, and which of those is best.
import ./draft { Draft, Spare }
import ./ids { CylinderId, LockId, PatternId }
import ./key_choice { Fit, breadth, fit_with_keys }
import ./register { Cylinder, Register }
import ./repinnings { Repinnings }
import ./survey { Survey }

// Returns the spares that no lost key opens.
pub fn safe_spares(register: Register, repinnings: Repinnings) -> Map<CylinderId, Spare> {
  var safe = Map<CylinderId, Spare>()
  for (id, cylinder) in register.cylinders.all().to_list() {
    if register.lock_with(id) is none and not register.is_compromised(cylinder) {
      safe[id] = Spare { cylinder, barred_from: repinnings.barred_lock(id) }
    }
  }

  safe
}

// Returns the spare that takes the fewest new keys, and then the fewest handouts. One round of keys
// covers a whole set of spares that are keyed alike, so such a set is kept for the shared locks, of
// which `shared_left` still need a cylinder.
pub fn best_fit(draft: Draft, lock: LockId, shared_left: Int) -> Fit? {
  spares = draft.unused
  var set_sizes = Map<List<PatternId>, Int>()
  for _, spare in spares { set_sizes.increment(keying(spare.cylinder)) }

  fits = spares.filter_map((id, spare) => try_fit(draft, lock, id, spare))
  fits.min_by(fit => {
    reach = max(1, min(set_sizes[keying(spares[fit.spare].cylinder)], shared_left))
    match draft.survey.doors[lock].lock.kind {
      :private => (reach, fit.keys_to_cut, fit.handouts.size, fit.spare)
      :shared =>
        (fit.keys_to_cut.ceil_div(reach), fit.handouts.size.ceil_div(reach), -reach, fit.spare)
    }
  })
}

pub fn keying(spare: Cylinder) -> List<PatternId> { spare.patterns.keys().sorted() }

fn try_fit(draft: Draft, lock: LockId, id: CylinderId, spare: Spare) -> Fit? {
  Spare { cylinder, barred_from } = spare
  if barred_from == lock or not suits(draft.survey, lock, cylinder, (_, _) => false) { return none }
  fit_with_keys(draft.survey, lock, id, cylinder, (holder, key) => breadth(draft, holder, key))
}

// Whether a plan may use the spare in this lock, provided that everyone can get a key to it. It
// isn't held against the spare that a pattern opens another lock, if that `is_planned`.
pub fn suits(
  survey: Survey,
  lock: LockId,
  spare: Cylinder,
  is_planned: fn(PatternId, LockId) -> Bool,
) -> Bool {
  door = survey.doors[lock]
  spare.profile == door.cylinder.profile
    and (door.lock.kind is :shared or stays_private(survey, door.cylinder, spare, is_planned))
    and only_adds_entitled(survey, lock, spare)
    and has_successors(survey, door.cylinder, spare, is_planned)
}

// A pattern that's new to the lock may only be carried by people who are entitled to it. That they
// could open the old cylinder isn't enough, since the key may be one that this plan hands them.
pub fn only_adds_entitled(survey: Survey, lock: LockId, spare: Cylinder) -> Bool {
  spare.patterns.all(pattern => {
    survey.doors[lock].cylinder.patterns.has(pattern)
      or survey.patterns[pattern].carriers.all(holder => survey.people[holder].entitled.has(lock))
  })
}

// A private lock mustn't start to take a pattern that belongs to another door, even if nobody
// carries that one today, as with an empty flat's. Doors that have the same keys may go on sharing.
fn stays_private(
  survey: Survey,
  present: Cylinder,
  spare: Cylinder,
  is_planned: fn(PatternId, LockId) -> Bool,
) -> Bool {
  spare.patterns.all(pattern => {
    present.patterns.has(pattern) or survey.patterns[pattern].opens.all(other => {
      present.patterns.has_all(survey.doors[other].cylinder.patterns) or is_planned(pattern, other)
    })
  })
}

// Each pattern that the lock stops taking needs one in its place that opens no further private
// lock. Or an empty flat's next tenant could only be let in with the master key, or with a
// neighbour's.
fn has_successors(
  survey: Survey,
  present: Cylinder,
  spare: Cylinder,
  is_planned: fn(PatternId, LockId) -> Bool,
) -> Bool {
  // A master comes last, since it takes a walk of every flat to judge one.
  candidates = spare.patterns.keys().sorted_by(pattern => survey.patterns[pattern].opens.size)
  present.patterns.all(dropped => {
    opened = survey.patterns[dropped].opens
    spare.patterns.has(dropped) or candidates.any(pattern => {
      survey.patterns[pattern].opens.all(other => {
        opened.has(other) or survey.doors[other].lock.kind is :shared or is_planned(pattern, other)
      })
    })
  })
}
