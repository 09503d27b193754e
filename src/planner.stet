// Works out which cylinder each compromised lock gets, who needs which keys, and in what order.
// It only proposes. The register checks each step again as it's taken.
import ./deliveries { delivered_fit, find_deliveries }
import ./draft { Choice, Draft }
import ./handover { Handover }
import ./history { History }
import ./ids { LockId, PatternId }
import ./key_choice { Fit, key_to_kept }
import ./orders {
  NewIds, give_promised_keys, locks_lacking_keys, locks_lacking_successors, make_patterns,
  order_cylinders,
}
import ./proposal { Prices, Proposal, changes }
import ./register { Cylinder, Register }
import ./repinnings { Repinnings }
import ./spares { best_fit, safe_spares }
import ./survey { Survey }

// `spares` uses one wherever it suits, and `mixed` only where its keys cost less than a cylinder.
// Any other lock gets a new cylinder.
pub type Strategy = replace | spares | mixed

fn Strategy.accepts(self, fit: Fit, prices: Prices) -> Bool {
  self is :spares or fit.keys_to_cut * prices.key_price < prices.cylinder_price
}

// What every strategy starts from. `compromised` has the locks to change, in their order, and
// `settled` has those of a revision's ancestors that need no change.
pub type Planner {
  pub readonly register: read Register,
  history: read History,
  handover: Handover,
  today: Survey,
  repinnings: Repinnings,
  cylinder_counts: Map<PatternId, Int>,
  compromised: List<LockId>,
  settled: List<LockId>,
}
  claim every lock: LockId { @compromised.has(lock) == @register.is_exposed(lock) }

pub fn Planner.new(register: Register, history: History) -> Planner {
  claim identical(result.register, register)

  handover = Handover(register, history)
  today = Survey(register)
  repinnings = Repinnings(register, today, history)
  cylinder_counts = count_cylinders(register)
  compromised = today.compromised_locks()
  settled = handover.settled_locks(today)
  Planner { register, history, handover, today, repinnings, cylinder_counts, compromised, settled }
}

fn count_cylinders(register: Register) -> Map<PatternId, Int> {
  var counts: Map<PatternId, Int> = Map.of(register.patterns.all().keys(), id => (id, 0))
  for cylinder in register.cylinders.all().values() {
    for pattern in cylinder.patterns { counts.increment(pattern) }
  }

  counts
}

pub fn Planner.propose(self, strategy: Strategy, prices: Prices) -> Proposal {
  // It changes every lock that a lost key opens, and no other.
  claim every lock: LockId { changes(result.steps, lock) == @register.is_exposed(lock) }

  var draft = @use_existing_cylinders(strategy, prices, spared: Set())

  // Where a spare takes an order's place, that order's patterns won't open the lock after all, so
  // they needn't be withheld from anyone. Trying again without them can save another order.
  spared = @compromised.filter(lock => draft.has_spare(lock) and not draft.carried[lock].is_empty())
  if not spared.is_empty() {
    second = @use_existing_cylinders(strategy, prices, Set.of(spared))
    if second.undecided(spared).is_empty() { draft = second }
  }

  @order_the_rest(edit draft)
  steps = draft.steps(@today, @settled, @compromised)
  kept_orders = draft.kept_orders()
  dropped_orders = @handover.dropped_orders(@register, Set.of(kept_orders))
  Proposal {
    steps,
    new_patterns: draft.new_patterns,
    successors: draft.successors,
    settled_locks: @settled,
    kept_orders,
    dropped_orders,
  }
}

// Keeps what still serves, and then uses deliveries and other spares. The locks that are left need
// new orders, and the draft only holds if none of them is in `spared`.
fn Planner.use_existing_cylinders(
  self,
  strategy: Strategy,
  prices: Prices,
  spared: Set<LockId>,
) -> Draft {
  var draft = Draft { survey: @today, cylinder_counts: @cylinder_counts }
  if strategy is not :replace { draft.unused = safe_spares(@register, @repinnings) }

  // Every kept cylinder is settled before any key, since a key mustn't open another's door later.
  @carry_over(edit draft, spared)
  @keep_cylinders(edit draft)
  @give_keys_to_kept(edit draft)
  @use_deliveries(edit draft, strategy, prices)
  @use_spares(edit draft, strategy, prices)
  draft
}

// Takes over the revised plan's untaken handouts, and the patterns that its untaken orders add.
fn Planner.carry_over(self, edit draft: Draft, spared: Set<LockId>) {
  for handout in @handover.handouts {
    draft.survey.people[handout.holder].promised.push(handout.pattern)
  }

  for lock in @compromised {
    // These will open the lock whether its order is kept or replaced by another.
    draft.carried[lock] = if spared.has(lock) { Set() } else { @handover.unspoiled(@today, lock) }
    draft.survey.plan_opening(lock, draft.carried[lock])
  }
}

fn Planner.keep_cylinders(self, edit draft: Draft) {
  var sound = List<(LockId, Choice)>()
  for lock in @compromised {
    order = @handover.sound_order(@register, @today, lock)
    choice = (order else @handover.sound_spare(@register, draft.survey, lock)) else continue
    draft.survey.plan_opening(lock, choice.cylinder.patterns)
    sound.push((lock, choice))
  }

  // Giving up a cylinder that passes nothing on may free a key for the rest, so those are judged
  // first, starting with the shared locks.
  sound.reverse()
  sound.sort_by(((lock, _)) => not draft.carried[lock].is_empty())
  for (lock, choice) in take sound {
    if draft.survey.has_keys_for_all(lock, choice.cylinder) {
      draft.choose(lock, choice)
    } else {
      staying = @today.doors[lock].cylinder.patterns.union(draft.carried[lock])
      for pattern in choice.cylinder.patterns.difference(staying) {
        draft.survey.patterns[pattern].opens.swap_remove(lock)
      }
    }
  }
}

// A settled lock's cylinder counts as kept, and its keys are chosen first.
fn Planner.give_keys_to_kept(self, edit draft: Draft) {
  for lock in @settled { @supply_keys(edit draft, lock, @today.doors[lock].cylinder) }

  for lock in @compromised {
    kept = draft.choices.get(lock) else continue
    @supply_keys(edit draft, lock, kept.cylinder)
  }
}

// Plans a key for everyone who's entitled to the lock and lacks one, if there's one they may have.
fn Planner.supply_keys(self, edit draft: Draft, lock: LockId, cylinder: Cylinder) {
  for holder in @today.doors[lock].entitled {
    if draft.survey.can_open(holder, cylinder) { continue }
    if key_to_kept(draft, holder, cylinder, @handover.made) is some(pattern) {
      draft.give(holder, pattern)
    }
  }
}

fn Planner.use_deliveries(self, edit draft: Draft, strategy: Strategy, prices: Prices) {
  locks = draft.undecided(@compromised)
  delivered = find_deliveries(draft, locks, @register, @history, @repinnings)

  // These come before any handout, or a new master key would look like the first flat's own.
  for lock, id in delivered {
    draft.survey.plan_opening(lock, draft.unused[id].cylinder.patterns)
  }

  for lock, id in delivered {
    fit = delivered_fit(draft, lock, id) else continue
    if strategy.accepts(fit, prices) { use_spare(edit draft, lock, fit) }
  }
}

fn Planner.use_spares(self, edit draft: Draft, strategy: Strategy, prices: Prices) {
  locks = draft.undecided(@compromised)
  shared_count = locks.count(lock => @today.doors[lock].lock.kind is :shared)
  for at, lock in locks {
    shared_left = min(shared_count, locks.size - at)  // The shared locks come last.
    fit = best_fit(draft, lock, shared_left) else continue
    if strategy.accepts(fit, prices) { use_spare(edit draft, lock, fit) }
  }
}

fn use_spare(edit draft: Draft, lock: LockId, fit: Fit) {
  choice = Choice { id: fit.spare, cylinder: draft.unused[fit.spare].cylinder, origin: :spare }
  draft.survey.plan_opening(lock, choice.cylinder.patterns)
  for handout in fit.handouts { draft.give(handout.holder, handout.pattern) }

  draft.choose(lock, choice)
}

fn Planner.order_the_rest(self, edit draft: Draft) {
  locks = draft.undecided(@compromised)
  var new_ids = NewIds { register: @register, plan: @history.number }
  order_cylinders(edit draft, locks, edit new_ids)
  if not @handover.handouts.is_empty() { give_promised_keys(edit draft, locks) }

  // A lost pattern gets a successor even if nobody needs it yet, for an empty flat's next tenant.
  // Whoever still lacks a key gets one, of a pattern that opens just the locks that they'd miss.
  unreplaced = locks_lacking_successors(draft, locks, @handover)
  missed = locks_lacking_keys(draft, locks)
  pattern_for = make_patterns(edit draft, unreplaced.values() + missed.values(), edit new_ids)
  for lost, opens in unreplaced { draft.successors[lost] = pattern_for[opens] }

  for holder, opens in missed { draft.survey.people[holder].keys.add(pattern_for[opens]) }
}
