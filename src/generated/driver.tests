// What a caretaker does with plans, made directly on the stored data.
import server/saved_state
import ../buildings { ordered, usual_prices }
import ../ids { CylinderId, LockId, PatternId }
import ../plan_book { PlanBook }
import ../planner { Planner, Strategy }
import ../proposal { Prices, Proposal }
import ../refusal { Obstacle, Refusal }
import ../register { Cylinder, Register }
import ../state { State }
import ./models {
  access, changes_in, changes_left, expect_no_harm, latest_steps, lockouts_at, locks_of, pins_of,
  saved_plan, spare_in, stepped_locks,
}

// Makes a change as the server would. It may be refused, and the rules have to hold all the same.
pub fn attempt(edit state: State, change: fn(edit State) fails Refusal | Obstacle) {
  before = copy state
  change(edit state) catch _ {}
  state.book.track(state.register, Moment.epoch())

  var tx = saved_state.fake_tx("karin", Moment.epoch())
  saved_state.run_rules(before, state, edit tx)
  expect tx.broken_rule is none

  for (id, plan) in state.book.plans.all().to_list() {
    if plan.status is not :finished or before.book.plans.get(id)?.status == :finished { continue }
    expect lockouts_at(state.register, locks_of(plan) + stepped_locks(state.book, id)) == []
    for (_, lock) in state.register.locks.all().to_list() {
      pins = state.register.cylinder_in(lock).patterns
      expect not plan.lost_keys.any(lost => {
        state.register.copies.get((lost.pattern, lost.number)) is some(:lost(_))
          and pins.has(lost.pattern)
      })
    }
  }
}

// Returns whether the caretaker is told that the step is ready.
pub fn is_ready(state: State, id: Int, number: Int) -> Bool {
  plan = state.book.plans.get(id) else return false
  step = plan.proposal.steps.get(number - 1) else return false
  plan.status is :open
    and not state.book.receipts.has((id, number))
    and plan.progress(state.register).readiness(step) is :ready
}

// Takes one of the latest plan's ready steps, which is the first if `n` is 0.
pub fn take_a_step(edit state: State, n: Int) {
  id = state.book.plans.size()
  numbers = List.filled_by(latest_steps(state.book).size, index => index + 1)
  ready = numbers.filter(number => is_ready(state, id, number))
  if ready.is_empty() { return }
  attempt(edit state, now => {
    _ = now.book.take_step(edit now.register, id, ready[n % ready.size], "karin", Moment.epoch())
  })
}

// Takes plan 1's first ready step, or its last, until none is ready.
pub fn take_ready_steps(edit state: State, last_first: Bool) {
  numbers = List.filled_by(latest_steps(state.book).size, index => index + 1)
  loop {
    ready = numbers.filter(number => is_ready(state, 1, number))
    number = (if last_first { ready.last() } else { ready.first() }) else break
    state.book.take_step(edit state.register, 1, number, "karin", Moment.epoch())
  }

  state.book.track(state.register, Moment.epoch())
}

pub fn cancel_any(edit book: PlanBook) {
  if book.plans.get(book.plans.size())?.status == :open {
    book.cancel(book.plans.size(), Moment.epoch())
  }
}

// Returns false if there's no open plan, or its revision would have no steps.
pub fn try_revising(edit state: State, strategy: Strategy) -> Bool {
  id = state.book.plans.size()
  attempt(edit state, now => {
    _ = now.book.revise(edit now.register, id, strategy, usual_prices, Moment.epoch())
  })

  state.book.plans.size() > id
}

// Cancels any open plan, and adopts a new one.
pub fn replan(edit state: State, strategy: Strategy) {
  attempt(edit state, now => {
    cancel_any(edit now.book)
    _ = now.book.adopt(edit now.register, strategy, usual_prices, Moment.epoch())
  })
}

// Repins the lock to take the pattern, or to stop taking it. That may be refused.
pub fn toggle(edit state: State, id: LockId, pattern: PatternId) {
  lock = state.register.locks.get(id) else panic("a lock is never removed")
  var pins = pins_of(state.register, id)
  if pins.has(pattern) { pins.swap_remove(pattern) } else { pins.add(pattern) }
  attempt(edit state, now => now.register.repin(lock.cylinder, pins))
}

// Cancels the open plan. Each order that's left is then delivered, and added as a spare.
pub fn cancel_and_take_deliveries(edit state: State) {
  left = changes_left(state)
  cancel_any(edit state.book)
  for change in left {
    if ordered(change) is some(order) {
      state.register.add_spare(CylinderId("delivered-{change.installs}"), order)
    }
  }
}

pub fn propose_afresh(state: State, strategy: Strategy) -> Proposal {
  history = state.book.history_for_new_plan(state.register)
  Planner(state.register, history).propose(strategy, usual_prices)
}

// Returns the spare that a new plan would put in each lock.
pub fn spares_chosen(state: State) -> Map<LockId, Cylinder> {
  changes = changes_in(propose_afresh(state, :spares).steps)
  Map.of_pairs(
    changes.filter_map(change => spare_in(change).map(spare => (copy change.lock, spare)))
  )
}

// Adopts a plan, and takes its steps in order with nothing in between.
pub fn expect_plan_to_work(
  edit book: PlanBook,
  edit register: Register,
  strategy: Strategy,
  prices: Prices,
) {
  if access(register).all(((who, _)) => who is not none) {
    expect book.adopt(
      edit register,
      strategy,
      prices,
      Moment.epoch(),
    ) fails Refusal.nothing_compromised
    return
  }

  copies_before = register.copies.size()
  cylinders_before = register.cylinders.size()
  id = book.adopt(edit register, strategy, prices, Moment.epoch())
  plan = saved_plan(book, id)
  expect plan.status is :open
  for number in 1..=plan.proposal.steps.size {
    was = copy register
    book.take_step(edit register, id, number, "karin", Moment.epoch())
    book.track(register, Moment.epoch())
    expect_no_harm(was, register, (_, _) => true)
  }

  expect book.plans.get(id)?.status == :finished
  expect access(register).all(((who, _)) => who is not none)
  keys_cut = register.copies.size() - copies_before
  cylinders_bought = register.cylinders.size() - cylinders_before
  expect plan.estimate.cost
    == keys_cut * prices.key_price + cylinders_bought * prices.cylinder_price
}
