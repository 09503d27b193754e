// Works out which cylinder each compromised lock gets, who needs which keys, and in what order.
// It only proposes. The register checks each step again as it's taken.
import ./handover { Handover }
import ./history { EarlierPlan, History }
import ./ids { CylinderId, HolderId, LockId, PatternId }
import ./proposal {
  Handout, LockChange, NewPattern, Order, Prices, Proposal, Source, Step, changes,
}
import ./register { Cylinder, Register }
import ./spares {
  Fit, best_fit, count_cylinders, delivered_fit, delivered_spares, key_to_kept, overtaken_orders,
  safe_spares,
}
import ./survey { Survey }

// `spares` uses one wherever it suits, and `mixed` only where its keys cost less than a cylinder.
// Any other lock gets a new cylinder.
pub type Strategy = replace | spares | mixed

fn Strategy.accepts(self, fit: Fit, prices: Prices) -> Bool {
  self is :spares or fit.keys_to_cut * prices.key_price < prices.cylinder_price
}

// What every strategy starts from. `compromised` has the locks in the order that they're changed.
pub type Planner {
  pub readonly register: read Register,
  history: read History,
  handover: Handover,
  today: Survey,
  compromised: List<LockId>,
}
  claim every lock: LockId { @compromised.has(lock) == @register.is_exposed(lock) }

pub fn Planner.new(register: Register, history: History) -> Planner {
  claim identical(result.register, register)

  today = Survey(register)
  compromised = today.compromised_locks()
  Planner { register, history, handover: Handover(register, history), today, compromised }
}

pub fn Planner.propose(self, strategy: Strategy, prices: Prices) -> Proposal {
  // It changes every lock that a lost key opens, and no other.
  claim every lock: LockId { changes(result.steps, lock) == @register.is_exposed(lock) }

  Planner { register, history, handover, today, compromised } = self
  History { number, unfinished, .. } = history
  var draft = Draft(register, today, strategy, prices, unfinished, handover)

  // Where a spare takes an order's place, that order's patterns won't open the lock after all, so
  // they needn't be withheld from anyone. That can save another order.
  spared =
    Set.of(compromised.filter(lock => draft.has_spare(lock) and not draft.carried[lock].is_empty()))
  if not spared.is_empty() {
    second = Draft(register, today, strategy, prices, unfinished, handover, spared)
    if spared.all(lock => second.choices.has(lock)) { draft = second }
  }

  to_order = compromised.filter(lock => not draft.choices.has(lock))
  settled_locks = handover.settled_locks(today)
  draft.order_cylinders(register, handover, to_order, number)
  steps = draft.steps(today, settled_locks, compromised)
  kept_orders = draft.kept_orders()
  dropped_orders = handover.dropped_orders(register, Set.of(kept_orders))
  Proposal {
    steps,
    new_patterns: draft.new_patterns,
    successors: draft.successors,
    settled_locks,
    kept_orders,
    dropped_orders,
  }
}

// An order's `inherited` is as in `Order`. A kept one was placed by an earlier plan.
type Origin = spare | new_order(inherited: Set<PatternId>) | kept_order(inherited: Set<PatternId>)

// The cylinder that a lock is to get.
data Choice { id: CylinderId, cylinder: Cylinder, origin: Origin }

fn Choice.source(self) -> Source {
  match @origin {
    :spare => :spare(@cylinder)
    :new_order(inherited) | :kept_order(inherited) =>
      :order(Order { cylinder: @cylinder, inherited })
  }
}

// In `survey`, people also have the keys that are planned for them, and patterns also open the
// locks whose spares or earlier orders they fit. `carried` has what each lock's earlier order
// passes on to a new one.
type Draft {
  survey: Survey,
  unused: Map<CylinderId, Cylinder>,
  choices: Map<LockId, Choice> = Map(),
  new_patterns: List<NewPattern> = [],
  successors: Map<PatternId, PatternId> = Map(),
  carried: Map<LockId, Set<PatternId>> = Map(),
}

// Keeps what still serves, and then uses spares. The locks that are left need new orders, and the
// draft only holds if none of them is in `spared`.
fn Draft.new(
  register: Register,
  today: Survey,
  strategy: Strategy,
  prices: Prices,
  unfinished: [EarlierPlan],
  handover: Handover,
  spared: Set<LockId> = Set(),
) -> Draft {
  compromised = today.compromised_locks()
  cylinder_counts = count_cylinders(register)
  unused = if strategy is :replace { Map<CylinderId, Cylinder>() } else { safe_spares(register) }
  var draft = Draft { survey: today, unused }
  draft.take_over(register, today, handover, spared, cylinder_counts)

  undecided = Set.of(compromised.filter(lock => not draft.choices.has(lock)))
  delivered = delivered_spares(register, draft.survey, undecided, draft.unused, unfinished)
  draft.use_deliveries(delivered, strategy, prices)

  overtaken = overtaken_orders(today, draft.unused, unfinished)
  rest = compromised.filter(lock => not draft.choices.has(lock))
  shared_count = rest.count(lock => today.doors[lock].lock.kind is :shared)
  for at, lock in rest {
    shared_left = min(shared_count, rest.size - at)  // The shared locks come last.
    best = best_fit(draft.survey, lock, draft.unused, overtaken, shared_left, cylinder_counts)
    if best is some(fit) and strategy.accepts(fit, prices) { draft.use_spare(lock, fit) }
  }

  draft
}

fn Draft.has_spare(self, lock: LockId) -> Bool { @choices.get(lock)?.origin == :spare }

fn Draft.kept_orders(self) -> List<CylinderId> {
  kept = @choices.filter_map((_, choice) => {
    if choice.origin is :kept_order(_) { some(copy choice.id) } else { none }
  })

  kept.sorted()
}

// Every kept cylinder is settled before any key, since a key mustn't open another's door later.
fn Draft.take_over(
  edit self,
  register: Register,
  today: Survey,
  handover: Handover,
  spared: Set<LockId>,
  cylinder_counts: Map<PatternId, Int>,
) {
  for handout in handover.handouts {
    @survey.people[handout.holder].promised.push(handout.pattern)
  }

  compromised = today.compromised_locks()
  for lock in compromised {
    // These will open the lock whether its order is kept or replaced by another.
    @carried[lock] = if spared.has(lock) { Set() } else { handover.unspoiled(today, lock) }
    @survey.plan_opening(lock, @carried[lock])
  }

  @keep_cylinders(register, today, handover, compromised)
  for lock in handover.settled_locks(today) {
    @supply_keys(lock, today.doors[lock].cylinder, handover.made, cylinder_counts)
  }

  for lock in compromised {
    kept = @choices.get(lock) else continue
    @supply_keys(lock, kept.cylinder, handover.made, cylinder_counts)
  }
}

fn Draft.keep_cylinders(
  edit self,
  register: Register,
  today: Survey,
  handover: Handover,
  locks: [LockId],
) {
  var sound = List<(LockId, Cylinder)>()
  for lock in locks {
    order = handover.sound_order(register, today, lock)
    cylinder = (order else handover.sound_spare(register, @survey, lock)) else continue
    @survey.plan_opening(lock, cylinder.patterns)
    sound.push((lock, cylinder))
  }

  // Giving up a cylinder that passes nothing on may free a key for the rest, so those are judged
  // first, starting with the shared locks.
  sound.reverse()
  for (lock, cylinder) in sound.sorted_by(((id, _)) => not @carried[id].is_empty()) {
    if @survey.has_keys_for_all(lock, cylinder) {
      change = handover.changes[lock]
      @unused.swap_remove(change.installs)
      origin: Origin = match change.source() {
        :order(order) => :kept_order(order.inherited else panic("a handover's orders have this"))
        :spare(_) => :spare
      }

      @choices[lock] = Choice { id: change.installs, cylinder, origin }
    } else {
      staying = today.doors[lock].cylinder.patterns.union(@carried[lock])
      for pattern in cylinder.patterns.difference(staying) {
        @survey.patterns[pattern].opens.swap_remove(lock)
      }
    }
  }
}

// Plans a key for everyone who's entitled to the lock and lacks one, if there's one they may have.
fn Draft.supply_keys(
  edit self,
  lock: LockId,
  cylinder: Cylinder,
  made: Set<PatternId>,
  cylinder_counts: Map<PatternId, Int>,
) {
  for holder in @survey.doors[lock].entitled.filter(
    holder => not @survey.can_open(holder, cylinder)
  ) {
    if key_to_kept(@survey, holder, cylinder, made, cylinder_counts) is some(pattern) {
      @give(holder, pattern)
    }
  }
}

fn Draft.give(edit self, holder: HolderId, pattern: PatternId) {
  @survey.give(holder, pattern)
  edit used = @survey.patterns[pattern]
  if used.in_stock > 0 { used.in_stock -= 1 }
}

fn Draft.use_deliveries(
  edit self,
  delivered: Map<LockId, CylinderId>,
  strategy: Strategy,
  prices: Prices,
) {
  // These come before any handout, or a new master key would look like the first flat's own.
  for lock, id in delivered { @survey.plan_opening(lock, @unused[id].patterns) }

  for lock, id in delivered {
    if delivered_fit(@survey, lock, id, @unused[id]) is some(fit)
        and strategy.accepts(fit, prices) {
      @use_spare(lock, fit)
    }
  }
}

fn Draft.use_spare(edit self, lock: LockId, fit: Fit) {
  cylinder = @unused.swap_remove(fit.spare) else panic("a fit is for an unused spare")
  @survey.plan_opening(lock, cylinder.patterns)
  for handout in fit.handouts { @give(handout.holder, handout.pattern) }

  @choices[lock] = Choice { id: fit.spare, cylinder, origin: :spare }
}

// A new cylinder keeps those of the old one's patterns that aren't lost, so most people keep their
// keys. The others get one key each, of a new pattern that opens just the locks that they'd miss.
fn Draft.order_cylinders(
  edit self,
  register: Register,
  handover: Handover,
  locks: [LockId],
  number: Int,
) {
  var cylinder_ids = Names { prefix: "plan{number}-c" }
  var dropped = Map<PatternId, List<LockId>>(), missed = Map<HolderId, List<LockId>>()
  for lock in locks {
    door = @survey.doors[lock]
    lost = door.cylinder.patterns.filter(pattern => @survey.patterns[pattern].is_lost)
    inherited = door.cylinder.patterns.difference(lost)
    cylinder = Cylinder { ..door.cylinder, patterns: inherited.union(@carried[lock]) }
    for pattern in lost {
      if handover.carries_successor(pattern, lock, cylinder) { continue }
      dropped.get_or_insert(pattern, []).push(lock)
    }

    for holder in door.entitled {
      if @survey.can_open(holder, cylinder) { continue }
      match @survey.promised_key(holder, cylinder) {
        some(pattern) => @give(holder, pattern)
        none => missed.get_or_insert(holder, []).push(lock)
      }
    }

    id = CylinderId(cylinder_ids.next_free(name => register.cylinders.has(CylinderId(name))))
    @choices[lock] = Choice { id, cylinder, origin: :new_order(inherited) }
  }

  // A lost pattern gets a successor even if nobody needs it yet, for an empty flat's next tenant.
  var pattern_ids = Names { prefix: "plan{number}-k" }, pattern_for = Map<List<LockId>, PatternId>()
  for opens in Set.of(dropped.values() + missed.values()) {
    id = PatternId(pattern_ids.next_free(name => register.patterns.has(PatternId(name))))
    @add_pattern(NewPattern { id, opens })
    pattern_for[opens] = id
  }

  for lost, opens in dropped { @successors[lost] = pattern_for[opens] }

  for holder, opens in missed { @survey.people[holder].keys.add(pattern_for[opens]) }
}

fn Draft.add_pattern(edit self, pattern: NewPattern) {
  for lock in pattern.opens { @choices[lock].cylinder.patterns.add(pattern.id) }

  @new_patterns.push(pattern)
}

// Each lock is changed as soon as everyone who's entitled to it has been handed a key.
fn Draft.steps(self, take so_far: Survey, settled_locks: [LockId], locks: [LockId]) -> List<Step> {
  claim every lock: LockId { changes(result, lock) == locks.has(lock) }

  var steps = List<Step>()
  for lock in settled_locks {
    door = @survey.doors[lock]
    for holder in door.entitled {
      if so_far.can_open(holder, door.cylinder) { continue }
      pattern = @planned_key(holder, door.cylinder) else continue
      so_far.people[holder].keys.add(pattern)
      steps.push(:hand_out(Handout { holder, pattern }))
    }
  }

  for at, lock in locks {
    Choice { id, cylinder, .. } = @choices[lock]
    door = @survey.doors[lock]
    for holder in door.entitled {
      invariant every other: LockId { changes(steps, other) == locks[..at].has(other) }

      if so_far.can_open(holder, cylinder) { continue }
      pattern = @planned_key(holder, cylinder)
        else panic("a cylinder is only chosen along with a key for everyone who's entitled")
      so_far.people[holder].keys.add(pattern)
      steps.push(:hand_out(Handout { holder, pattern }))
    }

    source = @choices[lock].source()
    removes = door.lock.cylinder
    steps.push(:change_lock(LockChange(lock, removes, id, source)))
  }

  steps
}

fn Draft.planned_key(self, holder: HolderId, cylinder: Cylinder) -> PatternId? {
  @survey.people[holder].keys.keys().first_where(key => cylinder.patterns.has(key))
}

// Counts up from `prefix`, as in plan3-k1, plan3-k2.
type Names { prefix: Text, count: Int = 0 }

fn Names.next_free(edit self, is_taken: fn(Str) -> Bool) -> Text {
  loop {
    @count += 1
    name = "{@prefix}{@count}"
    if not is_taken(name) { return name }
  }
}
