// What a plan orders for the locks that get neither a kept cylinder nor a spare.
import ./draft { Choice, Draft }
import ./handover { Handover }
import ./ids { CylinderId, HolderId, LockId, PatternId }
import ./proposal { Handout, NewPattern }
import ./register { Cylinder, Register }

// Counts up the ids of what a plan makes, as in plan3-k1 and plan3-k2. It skips those in use.
pub data NewIds { register: read Register, plan: Int, cylinders: Int = 0, patterns: Int = 0 }

fn NewIds.next_cylinder(edit self) -> CylinderId {
  loop {
    @cylinders += 1
    id = CylinderId.of("plan{@plan}-c{@cylinders}") else panic("both numbers fit in an id")
    if not @register.cylinders.has(id) { return id }
  }
}

fn NewIds.next_pattern(edit self) -> PatternId {
  loop {
    @patterns += 1
    id = PatternId.of("plan{@plan}-k{@patterns}") else panic("both numbers fit in an id")
    if not @register.patterns.has(id) { return id }
  }
}

fn lost_patterns(draft: Draft, lock: LockId) -> Set<PatternId> {
  draft.survey.doors[lock].cylinder.patterns.filter(id => draft.survey.patterns[id].is_lost)
}

// A new cylinder keeps those of the old one's patterns that aren't lost, so most people keep their
// keys.
pub fn order_cylinders(edit draft: Draft, locks: [LockId], edit new_ids: NewIds) {
  for lock in locks {
    present = draft.survey.doors[lock].cylinder
    inherited = present.patterns.difference(lost_patterns(draft, lock))
    cylinder = Cylinder { ..present, patterns: inherited.union(draft.carried[lock]) }
    id = new_ids.next_cylinder()
    draft.choose(lock, Choice { id, cylinder, origin: :new_order(inherited) })
  }
}

// An untaken handout of the revised plan stands, if its key opens one of the new orders.
pub fn give_promised_keys(edit draft: Draft, locks: [LockId]) {
  for lock in locks {
    cylinder = draft.choices[lock].cylinder
    handouts = draft.survey.doors[lock].entitled.filter_map(holder => {
      pattern = try draft.survey.promised_key(holder, cylinder)
      if draft.survey.can_open(holder, cylinder) { none } else { some(Handout { holder, pattern }) }
    })

    for handout in handouts { draft.give(handout.holder, handout.pattern) }
  }
}

// Returns the locks where each lost pattern has no successor yet.
pub fn locks_lacking_successors(
  draft: Draft,
  locks: [LockId],
  handover: Handover,
) -> Map<PatternId, List<LockId>> {
  var lacking = Map<PatternId, List<LockId>>()
  for lock in locks {
    for lost in lost_patterns(draft, lock) {
      if not handover.carries_successor(lost, lock, draft.choices[lock].cylinder) {
        lacking.get_or_insert(lost, []).push(lock)
      }
    }
  }

  lacking
}

// Returns the locks that each person is entitled to, and would have no key for.
pub fn locks_lacking_keys(draft: Draft, locks: [LockId]) -> Map<HolderId, List<LockId>> {
  var lacking = Map<HolderId, List<LockId>>()
  for lock in locks {
    cylinder = draft.choices[lock].cylinder
    for holder in draft.survey.doors[lock].entitled {
      if not draft.survey.can_open(holder, cylinder) {
        lacking.get_or_insert(holder, []).push(lock)
      }
    }
  }

  lacking
}

// Makes one pattern for each different group of locks, and adds it to just their orders.
pub fn make_patterns(
  edit draft: Draft,
  groups: [List<LockId>],
  edit new_ids: NewIds,
) -> Map<List<LockId>, PatternId> {
  var made = Map<List<LockId>, PatternId>()
  for opens in groups {
    if made.has(opens) { continue }
    id = new_ids.next_pattern()
    for lock in opens { draft.choices[lock].cylinder.patterns.add(id) }

    draft.new_patterns.push(NewPattern { id, opens })
    made[opens] = id
  }

  made
}
