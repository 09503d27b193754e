import ./buildings { after_anns_loss, give, key, oval, usual_prices }
import ./ids { CylinderId }
import ./proposal { Handout }
import ./refusal { Obstacle }
import ./register { Cylinder, Holder }
import ./state { State }
import ./generated/driver {
  attempt, cancel_and_take_deliveries, cancel_any, expect_plan_to_work, is_ready, replan,
  spares_chosen, take_a_step, take_ready_steps, toggle, try_revising,
}
import ./generated/histories { Happening, Round, Turns, Watched, live_through, watch }
import ./generated/inputs { Building, Few, nth, nth_key }
import ./generated/models {
  access, changes_in, changes_left, doors_of, expect_no_harm, has_lost_pattern_in, latest_steps,
  line_of, lockouts_at, locks_of, may_have, order_serves, pins_of, saved_plan, steps_of,
}

// Lets a test edit a saved plan as no method would.
pub fn tamper_with_plan(edit book: PlanBook, id: Int, change: fn(edit Plan)) {
  expect book.plans.update(id, change)
}

pub fn has_steps_left(book: PlanBook, register: Register, id: Int) -> Bool {
  book.has_work_left(register, id, book.plan(id))
}

test "a plan shuts the lost keys out, locks nobody out, and costs what it said" (
  building: Building,
  losses: [(u8, Strategy); 3],
  prices: Prices,
) {
  var register = building.register(), book = PlanBook()
  for (n, strategy) in losses {
    _ = register.record(nth_key(register, n), :lose) catch :wrong_status { continue }
    mixed = propose(register, :mixed, prices, 9).estimate(register, prices)
    expect mixed.cost <= propose(register, :replace, prices, 9).estimate(register, prices).cost
    expect_plan_to_work(edit book, edit register, strategy, prices)
  }
}

fn State.expect_handouts_to_be_deserved(self) {
  for receipt in @book.receipts.all().values() {
    given = receipt.key else continue
    expect @register.copies.get((given.pattern, given.number)) is some(:issued(who))
      and @register.holders.get(who) is some(holder)
      and @register.locks_opened_by(given.pattern).all(lock => holder.locks.has(lock))
  }
}

test "a key that a plan hands out only comes to open doors that its holder is entitled to" (
  building: Building,
  loser: Few,
  strategy: Strategy,
  last_first: Bool,
) {
  adopted = building.with_plan(loser, strategy) else return
  var untouched = copy adopted
  take_ready_steps(edit untouched, last_first)
  untouched.expect_handouts_to_be_deserved()
  expect untouched.book.plans.get(1)?.status == :finished

  // The same goes if any one entitlement is withdrawn after the plan was made.
  for (who, holder) in adopted.register.holders.all().to_list() {
    for withdrawn in holder.locks {
      var state = copy adopted
      locks = holder.locks.filter(lock => lock != withdrawn)
      state.register.update_holder(who, Holder { ..holder, locks })
      take_ready_steps(edit state, last_first)
      state.expect_handouts_to_be_deserved()
    }
  }
}

fn cylinders_taking(register: Register, pattern: PatternId) -> Int {
  register.cylinders.all().values().count(cylinder => cylinder.patterns.has(pattern))
}

test "no other key to a spare would fit fewer cylinders than the one that a resident is handed" (
  building: Building,
) {
  for loser in 0..4 {
    var state = building.with_plan(loser, :spares) else continue
    was = copy state.register
    take_ready_steps(edit state, false)
    steps = latest_steps(state.book)
    for step in steps {
      :hand_out(Handout { holder: who, pattern: given }) = step else continue
      holder = was.holders.get(who) else panic("a holder is never removed")
      is_new = cylinders_taking(was, given) == 0
      if holder.role is :contractor or is_new { continue }

      // Another key would only have done if it opens just their doors, before the plan and after.
      narrower = was.patterns.all().keys().filter(other => {
        opened = was.locks_opened_by(other) + state.register.locks_opened_by(other)
        cylinders_taking(was, other) < cylinders_taking(was, given)
          and opened.all(lock => holder.locks.has(lock))
      })

      expect steps.any(each => {
        each is :change_lock(change)
          and change.spare is some(spare)
          and spare.patterns.has(given)
          and not narrower.any(other => spare.patterns.has(other))
      })
    }
  }
}

fn homes_opened_by(register: Register, pattern: PatternId) -> Set<LockId> {
  opened = register.locks_opened_by(pattern)
  Set.of(opened.filter(id => register.locks.get(id)?.kind == :private))
}

// Whoever might have been given an old pattern, as a new tenant might, can still be let through
// each of its doors, by a key that opens no further private lock.
fn expect_successors(was: Register, now: Register) {
  for pattern in was.patterns.all().keys() {
    homes = homes_opened_by(was, pattern)
    for lock in was.locks_opened_by(pattern) {
      expect now.patterns.all().keys().any(next => {
        now.locks_opened_by(next).has(lock) and homes.has_all(homes_opened_by(now, next))
      })
    }
  }
}

test "after a plan, a newcomer can be let in without the key to someone else's home" (
  building: Building,
  vacated: List<Few>,
) {
  for loser in 0..4 {
    var emptied = copy building
    for n in vacated { emptied.holders[n].1.clear() }

    var state = emptied.with_plan(loser, :spares) else continue
    was = copy state.register
    take_ready_steps(edit state, false)
    expect_successors(was, state.register)
  }
}

test "a plan locks nobody out, however a cylinder that it counts on has come to be pinned" (
  building: Building,
  loser: Few,
  strategy: Strategy,
  dropped: List<u8>,
  added: List<u8>,
) {
  adopted = building.with_plan(loser, strategy) else return
  patterns = adopted.register.patterns.all().keys()
  for step in latest_steps(adopted.book) {
    :change_lock(change) = step else continue
    var state = copy adopted
    planned = (change.order else state.register.cylinders.get(change.installs))
      else panic("a plan orders a cylinder or uses a spare")
    if change.order is none { state.register.scrap_spare(change.installs) }
    pins = planned.patterns.difference(Set.of(dropped.map(n => nth(patterns, n))))
      .union(Set.of(added.map(n => nth(patterns, n))))
    state.register.add_spare(change.installs, Cylinder { ..planned, patterns: pins })
    take_ready_steps(edit state, false)

    if pins != planned.patterns and state.register.lock_with(change.installs) is none { continue }
    has = access(state.register)
    for (who, holder) in state.register.holders.all().to_list() {
      if holder.locks.has(change.lock) { expect has.has((who, change.lock)) }
    }
  }
}

test "wherever a plan is canceled, the next one uses every cylinder that was delivered for it" (
  building: Building,
  loser: Few,
) {
  var begun = building.with_plan(loser, :replace) else return
  steps = copy latest_steps(begun.book)
  for taken in 0..steps.size {
    var state = copy begun
    state.book.cancel(1, Moment.epoch())
    for n, step in steps[taken..] {
      if step is :change_lock(change) and change.order is some(cylinder) {
        state.register.add_spare(CylinderId("delivered{n}"), cylinder)
      }
    }

    expect_plan_to_work(edit state.book, edit state.register, :spares, usual_prices)
    expect state.book.plans.get(2)?.estimate.cylinders_to_buy == 0
    begun.book.take_step(edit begun.register, 1, taken + 1, "karin", Moment.epoch())
  }
}

test "a step that's ready is accepted, and none does harm, whatever happens meanwhile" (
  building: Building,
  strategy: Strategy,
  prices: Prices,
  history: List<(Happening, u8)>,
) {
  var state = State { register: building.register() }
  opening: List<(Happening, u8)> = [(:move_out(0), 0), (:replan(strategy), 1)]
  for turn, (happening, n) in opening + history {
    attempt(edit state, now => happening.apply(edit now.book, edit now.register, prices, turn))

    was = copy state.register
    number = Int(n) % (latest_steps(state.book).size + 2)  // The first and last aren't steps.
    id = state.book.plans.size()
    was_ready = is_ready(state, id, number)
    receipts = state.book.receipts.size()
    attempt(edit state, now => {
      _ = now.book.take_step(edit now.register, id, number, "karin", Moment.epoch())
    })

    expect state.book.receipts.size() == receipts + Int(was_ready)
    expect_no_harm(was, state.register, (role, kind) => role is :resident and kind is :shared)
  }

  // However tangled things are by now, a fresh plan gets out of it.
  cancel_any(edit state.book)
  expect_plan_to_work(edit state.book, edit state.register, strategy, prices)
}

// Checks plan 1's list against the locks that `stepped` has, that differ from how they `were`, or
// that take none of its lost patterns.
fn State.expect_lockouts(self, were: Register, stepped: [LockId]) {
  plan = saved_plan(@book, 1)
  changed = locks_of(plan).filter(id => {
    stepped.has(id)
      or @register.locks.get(id) != were.locks.get(id)
      or not has_lost_pattern_in(plan, @register, id)
  })

  expected = lockouts_at(@register, changed)
  expect @book.locked_out(@register, 1, plan) == expected

  // Once nobody is listed, it's only open for one of the other two reasons.
  if plan.status is :open and expected.is_empty() {
    expect not plan.has_shut_out(@register) or has_steps_left(@book, @register, 1)
  }
}

test "a plan lists whom it has locked out, and finishes just when the last of them has a key" (
  building: Building,
  loser: Few,
  strategy: Strategy,
  meanwhile: List<Happening>,
) {
  var state = building.with_plan(loser, strategy) else return
  were = copy state.register
  var stepped = List<LockId>()
  for turn, step in copy latest_steps(state.book) {
    if meanwhile.get(turn) is some(happening) {
      attempt(
        edit state,
        now => happening.apply(edit now.book, edit now.register, usual_prices, turn),
      )
    }

    if is_ready(state, 1, turn + 1) {
      attempt(edit state, now => {
        _ = now.book.take_step(edit now.register, 1, turn + 1, "karin", Moment.epoch())
      })

      if step is :change_lock(change) { stepped.push(change.lock) }
    }

    state.expect_lockouts(were, stepped)
  }

  plan = saved_plan(state.book, 1)
  for lockout in lockouts_at(state.register, locks_of(plan)) {
    for id in lockout.locks {
      lock = state.register.locks.get(id) else panic("a lock is never removed")
      pins = state.register.cylinder_in(lock).patterns.keys()
      pattern = pins.first() else continue  // It has been repinned to take no key.
      attempt(edit state, now => give(edit now.register, lockout.holder, pattern))
      state.expect_lockouts(were, stepped)
    }
  }
}

// Checks which of the open plan's orders the revision keeps and drops. Returns how many it keeps.
fn State.expect_orders(self, revision: Proposal, done: Register) -> Int {
  var kept = 0, dropped = List<CylinderId>()
  for change in changes_in(steps_of(@book, @book.plans.size(), false)) {
    order = change.order else continue
    is_kept = revision.steps.has(:change_lock(change))
    expect is_kept == order_serves(self, change, order, done)
    if is_kept {
      kept += 1
    } else if @register.lock_with(change.installs) is none {
      dropped.push(change.installs)
    }
  }

  expect revision.dropped_orders == dropped.sorted()
  kept
}

// Revises a copy of the state, and takes the steps in order with nothing in between.
fn State.expect_revision_to_work(self, strategy: Strategy) {
  var state = copy self
  if not try_revising(edit state, strategy) { return }
  expect state.register.copies.all().to_list() == @register.copies.all().to_list()
  expect state.register.locks.all().to_list() == @register.locks.all().to_list()
  expect state.book.receipts.all().to_list() == @book.receipts.all().to_list()

  id = state.book.plans.size()
  plan = saved_plan(state.book, id)
  for number in 1..=plan.proposal.steps.size {
    was = copy state.register
    state.book.take_step(edit state.register, id, number, "karin", Moment.epoch())
    state.book.track(state.register, Moment.epoch())
    expect_no_harm(was, state.register, (_, _) => true)
  }

  done = state.register
  has = access(done)
  expect has.all(((who, _)) => who is not none)
  for step in plan.proposal.steps {
    if step is :hand_out(given) {
      expect may_have(@register, done, given.holder, given.pattern)
    }
  }

  // Whoever is still without a key to one of these plans' locks may have none of its keys.
  locks = line_of(state.book, id).flat_map(each => locks_of(saved_plan(state.book, each)))
  for who in done.holders.all().keys() {
    for lock in locks.filter(lock => doors_of(done, who).has(lock) and not has.has((who, lock))) {
      fitted = done.cylinder_in(done.locks.get(lock) else panic("a lock is never removed"))
      expect not fitted.patterns.any(pattern => may_have(@register, done, who, pattern))
    }
  }

  if lockouts_at(done, locks) == [] { expect saved_plan(state.book, id).status == :finished }
  orders = changes_in(plan.proposal.steps).count(change => change.order is not none)
  bought = orders - @expect_orders(plan.proposal, done)
  expect plan.estimate.cost == (done.copies.size() - @register.copies.size()) * 200 + bought * 1500
  expect plan.proposal.new_patterns.size == done.patterns.size() - @register.patterns.size()
}

test "whatever has happened, a revision keeps just the orders that serve, and works in its order" (
  building: Building,
  loser: Few,
  strategies: [Strategy; 2],
  turns: Turns,
) {
  var state = building.with_plan(loser, strategies[0]) else return
  live_through(edit state, turns, now => now.expect_revision_to_work(strategies[1]))
}

test "whichever pattern a lock gains or loses, a revision keeps just the orders that serve" (
  building: Building,
  loser: Few,
  strategies: [Strategy; 2],
  taken: Few,
  repinned: u8,
) {
  var begun = building.with_plan(loser, strategies[0]) else return
  for _ in 0..taken { take_a_step(edit begun, 0) }

  lock = nth(locks_of(saved_plan(begun.book, 1)), repinned)
  for pattern in begun.register.patterns.all().keys() {
    var state = copy begun
    toggle(edit state, lock, pattern)
    state.expect_revision_to_work(strategies[1])
  }
}

// Takes some of the latest plan's steps, and revises a copy of the state before each.
fn State.expect_same_work(self, strategy: Strategy, picks: [u8]) {
  var state = copy self
  id = state.book.plans.size()
  settled = saved_plan(state.book, id).proposal.settled_locks
  var ended = copy state
  for _ in latest_steps(state.book) { take_a_step(edit ended, 0) }

  for at, n in picks {
    left = steps_of(state.book, id, false)
    var revised = copy state
    var steps = List<Step>()
    if try_revising(edit revised, strategy) {
      plan = saved_plan(revised.book, id + 1)
      expect plan.estimate.cylinders_to_buy == 0
      expect plan.proposal.dropped_orders == [] and plan.proposal.new_patterns == []
      steps = plan.proposal.steps
    }

    // NOTES.md has the two exceptions. A step may have freed a key for someone who got no handout.
    freed = steps.filter(step => {
      :hand_out(given) = step else return false
      @register.locks_opened_by(given.pattern)
          .any(lock => { not doors_of(@register, given.holder).has(lock) })
        and state.register.locks_opened_by(given.pattern).any(lock => {
          settled.has(lock) and not access(ended.register).has((given.holder, lock))
        })
    })

    // That key, or a step that's taken ahead of its turn, may make a handout needless.
    if freed.is_empty() and picks[..at].all(pick => pick == 0) {
      expect steps == left
    } else {
      expect changes_in(steps) == changes_in(left)
        and steps.all(step => left.has(step) or freed.has(step))
      state.expect_revision_to_work(strategy)
    }

    take_a_step(edit state, n)
  }
}

test "if only its own steps have been taken, revising a plan or a revision leaves the same work" (
  building: Building,
  loser: Few,
  strategies: [Strategy; 3],
  turns: Turns,
  picks: [u8; 6]?,
) {
  var state = building.with_plan(loser, strategies[0]) else return
  state.expect_same_work(strategies[1], picks else [0; 6])
  live_through(edit state, turns, _ => {})
  if try_revising(edit state, strategies[2]) {
    state.expect_same_work(strategies[1], picks else [0; 6])
  }
}

test "a revision keeps the cylinders that were delivered for a canceled plan" (
  building: Building,
  loser: Few,
  taken: Few,
  picks: [u8; 6]?,
) {
  var state = building.with_plan(loser, :replace) else return
  for _ in 0..taken { take_a_step(edit state, 0) }

  left = changes_in(steps_of(state.book, 1, false))
  if left.is_empty() { return }
  state.book.cancel(1, Moment.epoch())
  for change in left {
    state.register.add_spare(change.installs, change.order else panic("`replace` only orders"))
  }

  state.book.adopt(edit state.register, :spares, usual_prices, Moment.epoch())
  state.expect_same_work(:replace, picks else [0; 6])
}

fn Watched.expect_steps_to_respect_repinnings(self) {
  for change in changes_left(@state) {
    patterns = @put_back_by(change).keys().sorted()
    plan = saved_plan(@state.book, @state.book.plans.size())
    match plan.progress(@state.register).readiness(:change_lock(change)) {
      :ready => expect patterns == []
      :blocked(obstacle) if obstacle.reason is :repinned_out =>
        expect patterns != [] and obstacle.patterns == patterns
      :blocked(_) | :not_needed => {}
    }
  }
}

fn Watched.expect_revision_to_respect_repinnings(self, strategy: Strategy, is_delivered: Bool) {
  var revised = copy @state
  for change in changes_left(@state) {
    if is_delivered and change.order is some(order) {
      revised.register.add_spare(change.installs, order)
    }
  }

  if not try_revising(edit revised, strategy) { return }
  revision = saved_plan(revised.book, revised.book.plans.size()).proposal
  for change in changes_left(@state) {
    patterns = @put_back_by(change)
    expect patterns.is_empty() or revision.dropped_orders.has(change.installs)
    for next in revision.lock_changes().filter(next => next.lock == change.lock) {
      expect patterns.is_empty() or next.installs != change.installs
      if next.order is some(order) { expect not order.patterns.has_any(patterns) }
    }
  }
}

test "whatever is repinned out of a lock, no step of a plan or its revision orders it back in" (
  building: Building,
  rounds: [Round; 4],
  strategy: Strategy,
  is_delivered: Bool,
) {
  watch(building, rounds, watched => watched.try_repinnings(repinned => {
    repinned.expect_steps_to_respect_repinnings()
    repinned.expect_revision_to_respect_repinnings(strategy, is_delivered)
  }))
}

// As with any spare, a home may only share a pattern with doors whose keys all open it already.
fn Watched.expect_deliveries_to_respect_repinnings(self) {
  var state = copy @state
  cancel_and_take_deliveries(edit state)
  chosen = spares_chosen(state)
  register = state.register
  for change in changes_left(@state) {
    spare = chosen.get(change.lock) else continue
    if register.locks.get(change.lock)?.kind == :shared { continue }
    for pattern in @put_back_by(change).intersection(spare.patterns) {
      for other in register.locks_opened_by(pattern) {
        expect pins_of(register, change.lock).has_all(pins_of(register, other))
      }
    }
  }
}

test "whatever is repinned out of a home, no delivered cylinder lets another door's key back in" (
  building: Building,
  rounds: [Round; 4],
) {
  watch(building, rounds, watched => {
    watched.try_repinnings(repinned => repinned.expect_deliveries_to_respect_repinnings())
  })
}

// Leaves the plans as an earlier version would have saved them.
fn PlanBook.forget_inherited(edit self) {
  for id in @plans.all().keys() {
    tamper_with_plan(edit self, id, plan => {
      for edit step in plan.proposal.steps {
        if edit step is :change_lock(change) { change.inherited = none }
      }
    })
  }
}

test "what an older plan's order inherits is worked out, unless the order before it added that" (
  building: Building,
  rounds: [Round; 4],
) {
  watch(building, rounds, watched => {
    book = watched.state.book
    id = book.plans.size()
    if id == 0 { return }
    var older = copy book
    older.forget_inherited()
    before = if book.revises(id) is some(previous) { steps_of(book, previous, false) } else { [] }
    for change in changes_in(older.steps(id, saved_plan(older, id))) {
      order = change.order else continue
      expected = order.patterns.intersection(watched.took[change.installs])
      inferred = change.inherited else panic("an order notes what it inherits")
      expect expected.has_all(inferred)
      for missed in expected.difference(inferred) {
        expect changes_in(before).any(earlier => {
          earlier.lock == change.lock and earlier.order?.patterns.has(missed) == true
        })

        expect Str(missed).starts_with("plan") and rounds.any(round => round.repinned is not none)
      }
    }
  })
}

test "an older plan's order is blocked, dropped and passed over as a new one's is" {
  var state = State { register: after_anns_loss() }
  state.register.repin("c1", oval("A1 A2").patterns)
  state.register.move_out("cia", Set.of([key("A2", 1)]))
  replan(edit state, :replace)
  for _ in 0..each(0..3) { expect try_revising(edit state, :replace) }

  state.book.forget_inherited()
  toggle(edit state, "flat1", "A2")
  id = state.book.plans.size()
  expect state.book.take_step(edit state.register, id, 3, "karin", Moment.epoch()) fails Obstacle {
    reason: :repinned_out,
    ..,
  }

  var revised = copy state
  expect try_revising(edit revised, :replace)
  expect changes_left(revised)[0].order == oval("plan1-k1")

  cancel_and_take_deliveries(edit state)
  expect not spares_chosen(state).has("flat1")
}

fn State.expect_deliveries_to_keep_their_places(self) {
  var delivered = copy self
  cancel_and_take_deliveries(edit delivered)
  before = spares_chosen(delivered)
  placed = changes_left(self).filter(change => before.get(change.lock) == change.order)
  for other in @register.locks.all().keys() {
    for pattern in Set.of(@register.patterns.all().keys()).difference(pins_of(@register, other)) {
      var state = copy delivered
      toggle(edit state, other, pattern)
      chosen = spares_chosen(state)
      for change in placed {
        if change.lock != other
            and change.order is some(order)
            and not order.patterns.has(pattern) {
          expect chosen.get(change.lock) == order
        }
      }
    }
  }
}

test "a delivery keeps its place, whichever other lock gains a pattern that it doesn't take" (
  building: Building,
  rounds: [Round; 3],
) {
  watch(building, rounds, watched => watched.state.expect_deliveries_to_keep_their_places())
}
