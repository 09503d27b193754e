// Chooses which of a cylinder's patterns each person is handed.
import ./draft { Draft }
import ./ids { CylinderId, HolderId, LockId, PatternId }
import ./proposal { Handout }
import ./register { Cylinder }
import ./survey { Survey }

// The keys that it would take to put a spare into a lock.
pub data Fit { spare: CylinderId, handouts: List<Handout> = [], keys_to_cut: Int = 0 }

// Returns none if someone who's entitled to the lock can't be given any of the spare's keys.
pub fn fit_with_keys(
  survey: Survey,
  lock: LockId,
  id: CylinderId,
  spare: Cylinder,
  rank: fn(HolderId, PatternId) -> Int,
) -> Fit? {
  var fit = Fit { spare: id }, handed_out = Map<PatternId, Int>()
  for holder in survey.doors[lock].entitled {
    if survey.can_open(holder, spare) { continue }
    (must_cut, pattern) = try key_for(survey, holder, spare, handed_out, key => rank(holder, key))
    if must_cut { fit.keys_to_cut += 1 }
    handed_out.increment(pattern)
    fit.handouts.push(Handout { holder, pattern })
  }

  fit
}

// Chooses a key to a cylinder that a revision keeps or finds fitted. Those in `made` come first.
pub fn key_to_kept(
  draft: Draft,
  holder: HolderId,
  cylinder: Cylinder,
  made: Set<PatternId>,
) -> PatternId? {
  (_, chosen) = try key_for(draft.survey, holder, cylinder, Map(), pattern => {
    (not made.has(pattern), breadth(draft, holder, pattern))
  })

  chosen
}

// Ranks a key for the holder, so that a resident isn't handed a master while there's another. One
// that's only in spares opens no lock yet, but more cylinders take it than a flat's key.
pub fn breadth(draft: Draft, holder: HolderId, pattern: PatternId) -> Int {
  if draft.survey.people[holder].role is :resident { draft.cylinder_counts[pattern] } else { 0 }
}

// Chooses among the spare's patterns that open only locks that the holder is entitled to. One that
// they were promised wins, then the lowest rank, and stock breaks a tie. It also returns whether a
// copy would have to be cut.
fn key_for<Rank: Ordered>(
  survey: Survey,
  holder: HolderId,
  spare: Cylinder,
  handed_out: Map<PatternId, Int>,
  rank: fn(PatternId) -> Rank,
) -> (Bool, PatternId)? {
  entitled = survey.people[holder].entitled
  allowed = spare.patterns.filter_map(pattern => {
    used = survey.patterns[pattern]
    if not entitled.has_all(used.opens) { return none }
    some((used.in_stock <= (handed_out.get(pattern) else 0), copy pattern))
  })

  promised = survey.promised_key(holder, spare)
  allowed.min_by(((must_cut, pattern)) => (promised != pattern, rank(pattern), must_cut))
}
