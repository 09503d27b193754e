// Decides whether a spare suits a lock, and which keys would have to be handed out for it.
import ./draft { Draft }
import ./history { EarlierPlan }
import ./ids { CylinderId, HolderId, LockId, PatternId }
import ./proposal { Handout, is_as_found }
import ./register { Cylinder, Register }
import ./survey { Survey }

pub fn safe_spares(register: Register) -> Map<CylinderId, Cylinder> {
  Map.of_pairs(register.cylinders.all().to_list()).filter((id, cylinder) => {
    register.lock_with(id) is none and not register.is_compromised(cylinder)
  })
}

pub data Fit { spare: CylinderId, handouts: List<Handout> = [], keys_to_cut: Int = 0 }

// Returns the spare that takes the fewest new keys, and then the fewest handouts. One round of keys
// covers a whole set of spares that are keyed alike, so such a set is kept for the shared locks, of
// which `shared_left` still need a cylinder.
pub fn best_fit(
  draft: Draft,
  lock: LockId,
  overtaken: Map<CylinderId, LockId>,
  shared_left: Int,
) -> Fit? {
  spares = draft.unused
  var set_sizes = Map<List<PatternId>, Int>()
  for _, spare in spares { set_sizes.increment(keying(spare)) }

  var fits = spares.filter_map((id, spare) => try_fit(draft, lock, id, spare))
  fits.retain(fit => overtaken.get(fit.spare) != lock)
  fits.min_by(fit => {
    reach = max(1, min(set_sizes[keying(spares[fit.spare])], shared_left))
    match draft.survey.doors[lock].lock.kind {
      :private => (reach, fit.keys_to_cut, fit.handouts.size, fit.spare)
      :shared =>
        (fit.keys_to_cut.ceil_div(reach), fit.handouts.size.ceil_div(reach), -reach, fit.spare)
    }
  })
}

fn keying(spare: Cylinder) -> List<PatternId> { spare.patterns.keys().sorted() }

// Returns the spares that are just what an unfinished plan ordered for one of `locks`, by lock.
// The order's new patterns mustn't have been put in other locks since, and nor may any that it
// carried over from an earlier plan. Nor may it put back one that a repinning has taken out.
pub fn delivered_spares(
  register: Register,
  survey: Survey,
  locks: Set<LockId>,
  spares: Map<CylinderId, Cylinder>,
  unfinished: [EarlierPlan],
) -> Map<LockId, CylinderId> {
  var alike = Map<(Text, List<PatternId>), List<CylinderId>>(), found = Map<LockId, CylinderId>()
  for id, spare in spares {
    alike.get_or_insert((spare.profile, keying(spare)), []).push(id)
  }

  var in_place = Set<PatternId>()
  for plan in unfinished {
    for made in plan.new_patterns {
      if Set.of(made.opens).has_all(survey.patterns[made.id].opens) { in_place.add(made.id) }
    }
  }

  taken_out = repinned_out(survey, unfinished)
  for plan in reverse unfinished {
    strayed = Set.of(plan.new_patterns.map(made => made.id)).difference(in_place)
    for change in plan.lock_changes() {
      order = change.as_order()?.cylinder else continue
      if not locks.has(change.lock) or found.has(change.lock) { continue }
      if not is_as_found(register, change, plan.lost) { continue }
      if order.patterns.has_any(strayed) { continue }
      if order.patterns.has_any(taken_out[change.lock]) { continue }
      added = order.patterns.difference(survey.doors[change.lock].cylinder.patterns)
      if not in_place.has_all(added) { continue }
      edit ids = alike.get((order.profile, keying(order))) else continue
      if ids.pop() is some(id) { found[change.lock] = id }
    }
  }

  found
}

// Returns the patterns that each of the plans' locks took when an order was placed, and no longer
// takes.
fn repinned_out(survey: Survey, plans: [EarlierPlan]) -> Map<LockId, Set<PatternId>> {
  var found = Map<LockId, Set<PatternId>>()
  for plan in plans {
    for change in plan.lock_changes() {
      order = change.as_order() else continue
      present = survey.doors[change.lock].cylinder
      found.get_or_insert(change.lock, Set()).add_all(order.repinned_out(present))
    }
  }

  found
}

// Returns the spares that have an order's id and would undo a repinning of its lock, each with that
// lock. A revision would otherwise drop such an order, and then fit it there all the same.
pub fn overtaken_orders(
  survey: Survey,
  spares: Map<CylinderId, Cylinder>,
  plans: [EarlierPlan],
) -> Map<CylinderId, LockId> {
  var found = Map<CylinderId, LockId>()
  for plan in plans {
    for change in plan.lock_changes() {
      order = change.as_order() else continue
      spare = spares.get(change.installs) else continue
      if spare.patterns.has_any(order.repinned_out(survey.doors[change.lock].cylinder)) {
        found[change.installs] = change.lock
      }
    }
  }

  found
}

// A cylinder that was made for the lock may share its new patterns with other private locks, as
// with a new master key. Those are also the keys to hand out for it.
pub fn delivered_fit(survey: Survey, lock: LockId, id: CylinderId, spare: Cylinder) -> Fit? {
  present = survey.doors[lock].cylinder
  if spare.profile != present.profile or not only_adds_entitled(survey, lock, spare) { return none }
  with_keys(survey, lock, id, spare, (_, pattern) => Int(present.patterns.has(pattern)))
}

// Whether a plan may use the spare in this lock, provided that everyone can get a key to it. It
// isn't held against the spare that a pattern opens another lock, if that `is_planned`.
pub fn suits(
  survey: Survey,
  lock: LockId,
  spare: Cylinder,
  is_planned: fn(PatternId, LockId) -> Bool,
) -> Bool {
  door = survey.doors[lock]
  spare.profile == door.cylinder.profile
    and (door.lock.kind is :shared or stays_private(survey, door.cylinder, spare, is_planned))
    and only_adds_entitled(survey, lock, spare)
    and has_successors(survey, door.cylinder, spare, is_planned)
}

fn try_fit(draft: Draft, lock: LockId, id: CylinderId, spare: Cylinder) -> Fit? {
  if not suits(draft.survey, lock, spare, (_, _) => false) { return none }
  with_keys(draft.survey, lock, id, spare, (holder, pattern) => { breadth(draft, holder, pattern) })
}

// A master that's only in spares opens no lock yet, but more cylinders take it than a flat's key.
fn breadth(draft: Draft, holder: HolderId, pattern: PatternId) -> Int {
  if draft.survey.people[holder].role is :resident { draft.cylinder_counts[pattern] } else { 0 }
}

// Chooses a key to a cylinder that a revision keeps or finds fitted. Those in `made` come first.
pub fn key_to_kept(
  draft: Draft,
  holder: HolderId,
  cylinder: Cylinder,
  made: Set<PatternId>,
) -> PatternId? {
  (_, chosen) = try key_for(draft.survey, holder, cylinder, Map(), pattern => {
    (not made.has(pattern), breadth(draft, holder, pattern))
  })

  chosen
}

// Returns none if someone who's entitled to the lock can't be given any of the spare's keys.
fn with_keys(
  survey: Survey,
  lock: LockId,
  id: CylinderId,
  spare: Cylinder,
  rank: fn(HolderId, PatternId) -> Int,
) -> Fit? {
  var fit = Fit { spare: id }, handed_out = Map<PatternId, Int>()
  for holder in survey.doors[lock].entitled {
    if survey.can_open(holder, spare) { continue }
    (must_cut, pattern) = try key_for(survey, holder, spare, handed_out, key => rank(holder, key))
    if must_cut { fit.keys_to_cut += 1 }
    handed_out.increment(pattern)
    fit.handouts.push(Handout { holder, pattern })
  }

  fit
}

// A pattern that's new to the lock may only be carried by people who are entitled to it. That they
// could open the old cylinder isn't enough, since the key may be one that this plan hands them.
fn only_adds_entitled(survey: Survey, lock: LockId, spare: Cylinder) -> Bool {
  spare.patterns.all(pattern => {
    survey.doors[lock].cylinder.patterns.has(pattern)
      or survey.patterns[pattern].carriers.all(holder => survey.people[holder].entitled.has(lock))
  })
}

// A private lock mustn't start to take a pattern that belongs to another door, even if nobody
// carries that one today, as with an empty flat's. Doors that have the same keys may go on sharing.
fn stays_private(
  survey: Survey,
  present: Cylinder,
  spare: Cylinder,
  is_planned: fn(PatternId, LockId) -> Bool,
) -> Bool {
  spare.patterns.all(pattern => {
    present.patterns.has(pattern) or survey.patterns[pattern].opens.all(other => {
      present.patterns.has_all(survey.doors[other].cylinder.patterns) or is_planned(pattern, other)
    })
  })
}

// Each pattern that the lock stops taking needs one in its place that opens no further private
// lock. Or an empty flat's next tenant could only be let in with the master key, or with a
// neighbour's.
fn has_successors(
  survey: Survey,
  present: Cylinder,
  spare: Cylinder,
  is_planned: fn(PatternId, LockId) -> Bool,
) -> Bool {
  // A master comes last, since it takes a walk of every flat to judge one.
  candidates = spare.patterns.keys().sorted_by(pattern => survey.patterns[pattern].opens.size)
  present.patterns.all(dropped => {
    opened = survey.patterns[dropped].opens
    spare.patterns.has(dropped) or candidates.any(pattern => {
      survey.patterns[pattern].opens.all(other => {
        opened.has(other) or survey.doors[other].lock.kind is :shared or is_planned(pattern, other)
      })
    })
  })
}

// Chooses among the spare's patterns that open only locks that the holder is entitled to. One that
// they were promised wins, then the lowest rank, and stock breaks a tie. It also returns whether a
// copy would have to be cut.
fn key_for<Rank: Ordered>(
  survey: Survey,
  holder: HolderId,
  spare: Cylinder,
  handed_out: Map<PatternId, Int>,
  rank: fn(PatternId) -> Rank,
) -> (Bool, PatternId)? {
  entitled = survey.people[holder].entitled
  allowed = spare.patterns.filter_map(pattern => {
    used = survey.patterns[pattern]
    if not entitled.has_all(used.opens) { return none }
    some((used.in_stock <= (handed_out.get(pattern) else 0), copy pattern))
  })

  promised = survey.promised_key(holder, spare)
  allowed.min_by(((must_cut, pattern)) => (promised != pattern, rank(pattern), must_cut))
}
