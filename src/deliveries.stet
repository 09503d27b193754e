// A delivery is a spare that's just what an unfinished plan ordered, whatever its id. It's tried
// first in the lock that it was ordered for. Elsewhere, or once it has lost that place, it's like
// any spare.
import ./draft { Draft }
import ./history { EarlierPlan, History }
import ./ids { CylinderId, LockId, PatternId }
import ./key_choice { Fit, fit_with_keys }
import ./proposal { is_as_found }
import ./register { Cylinder, Register }
import ./repinnings { Repinnings }
import ./spares { keying, only_adds_entitled }
import ./survey { Survey }

// Returns the delivery for each of `locks` that has one. The latest plan's order comes first.
pub fn find_deliveries(
  draft: Draft,
  locks: [LockId],
  register: Register,
  history: History,
  repinnings: Repinnings,
) -> Map<LockId, CylinderId> {
  if draft.unused.is_empty() { return Map() }
  var alike = Map<Make, List<CylinderId>>()
  for id, spare in draft.unused { alike.get_or_insert(make_of(spare.cylinder), []).push(id) }

  in_place = patterns_in_place(draft.survey, history)
  var waiting = Set.of(locks), found = Map<LockId, CylinderId>()
  for plan in reverse history.unfinished {
    strayed = strayed_patterns(plan, in_place)
    for change in plan.lock_changes() {
      ordered = change.as_order()?.cylinder else continue
      has_its_place = waiting.has(change.lock)
        and is_as_found(register, change, plan.lost)
        and not ordered.patterns.has_any(strayed)
        and not repinnings.would_be_undone(change.lock, ordered)
        and only_adds(in_place, draft.survey.doors[change.lock].cylinder, ordered)
      if has_its_place and take_alike(edit alike, ordered) is some(id) {
        found[change.lock] = id
        waiting.swap_remove(change.lock)
      }
    }
  }

  found
}

// A cylinder's profile and its sorted patterns, which is all that the locksmith is told.
type Make = (Text, List<PatternId>)

fn make_of(cylinder: Cylinder) -> Make { (cylinder.profile, keying(cylinder)) }

fn take_alike(edit spares: Map<Make, List<CylinderId>>, ordered: Cylinder) -> CylinderId? {
  edit ids = spares.get(make_of(ordered)) else return none
  ids.pop()
}

// Returns the unfinished plans' new patterns that open only locks that they were made for.
fn patterns_in_place(survey: Survey, history: History) -> Set<PatternId> {
  var in_place = Set<PatternId>()
  for plan in history.unfinished {
    for made in plan.new_patterns {
      if Set.of(made.opens).has_all(survey.patterns[made.id].opens) { in_place.add(made.id) }
    }
  }

  in_place
}

// Returns the plan's own new patterns that have been put in other locks since.
fn strayed_patterns(plan: EarlierPlan, in_place: Set<PatternId>) -> Set<PatternId> {
  Set.of(plan.new_patterns.map(made => made.id)).difference(in_place)
}

// Whether each pattern that the order would add to its lock is `allowed`. That includes any that it
// carried over from an earlier plan.
fn only_adds(allowed: Set<PatternId>, present: Cylinder, ordered: Cylinder) -> Bool {
  allowed.has_all(ordered.patterns.difference(present.patterns))
}

// A cylinder that was made for the lock may share its new patterns with other private locks, as
// with a new master key. Those are also the keys to hand out for it.
pub fn delivered_fit(draft: Draft, lock: LockId, id: CylinderId) -> Fit? {
  survey = draft.survey
  present = survey.doors[lock].cylinder
  spare = draft.unused[id].cylinder
  if spare.profile != present.profile or not only_adds_entitled(survey, lock, spare) { return none }
  fit_with_keys(survey, lock, id, spare, (_, pattern) => Int(present.patterns.has(pattern)))
}
