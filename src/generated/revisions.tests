// What a revision keeps, and that it works.
import ../buildings { ordered, usual_prices }
import ../ids { CylinderId }
import ../planner { Strategy }
import ../proposal { Proposal, Step }
import ../register { Register }
import ../state { State }
import ./driver { take_a_step, toggle, try_revising }
import ./histories { Turns, live_through }
import ./inputs { Building, Few, nth }
import ./models {
  access, changes_in, doors_of, expect_no_harm, latest_steps, line_of, lockouts_at, locks_of,
  may_have, order_serves, saved_plan, steps_of,
}

// Checks which of the open plan's orders the revision keeps and drops. Returns how many it keeps.
fn State.expect_orders(self, revision: Proposal, done: Register) -> Int {
  var kept = 0, dropped = List<CylinderId>()
  for change in changes_in(steps_of(@book, @book.plans.size(), false)) {
    order = ordered(change) else continue
    is_kept = revision.steps.has(:change_lock(change))
    expect is_kept == order_serves(self, change, order, done)
    if is_kept {
      kept += 1
    } else if @register.lock_with(change.installs) is none {
      dropped.push(change.installs)
    }
  }

  expect revision.dropped_orders == dropped.sorted()
  kept
}

// Revises a copy of the state, and takes the steps in order with nothing in between.
fn State.expect_revision_to_work(self, strategy: Strategy) {
  var state = copy self
  if not try_revising(edit state, strategy) { return }
  expect state.register.copies.all().to_list() == @register.copies.all().to_list()
  expect state.register.locks.all().to_list() == @register.locks.all().to_list()
  expect state.book.receipts.all().to_list() == @book.receipts.all().to_list()

  id = state.book.plans.size()
  plan = saved_plan(state.book, id)
  for number in 1..=plan.proposal.steps.size {
    was = copy state.register
    state.book.take_step(edit state.register, id, number, "karin", Moment.epoch())
    state.book.track(state.register, Moment.epoch())
    expect_no_harm(was, state.register, (_, _) => true)
  }

  done = state.register
  has = access(done)
  expect has.all(((who, _)) => who is not none)
  for step in plan.proposal.steps {
    if step is :hand_out(given) {
      expect may_have(@register, done, given.holder, given.pattern)
    }
  }

  // Whoever is still without a key to one of these plans' locks may have none of its keys.
  locks = line_of(state.book, id).flat_map(each => locks_of(saved_plan(state.book, each)))
  for who in done.holders.all().keys() {
    for lock in locks.filter(lock => doors_of(done, who).has(lock) and not has.has((who, lock))) {
      fitted = done.cylinder_in(done.locks.get(lock) else panic("a lock is never removed"))
      expect not fitted.patterns.any(pattern => may_have(@register, done, who, pattern))
    }
  }

  if lockouts_at(done, locks) == [] { expect saved_plan(state.book, id).status == :finished }
  orders = changes_in(plan.proposal.steps).count(change => change.source() is :order(_))
  bought = orders - @expect_orders(plan.proposal, done)
  expect plan.estimate.cost == (done.copies.size() - @register.copies.size()) * 200 + bought * 1500
  expect plan.proposal.new_patterns.size == done.patterns.size() - @register.patterns.size()
}

test "whatever has happened, a revision keeps just the orders that serve, and works in its order" (
  building: Building,
  loser: Few,
  strategies: [Strategy; 2],
  turns: Turns,
) {
  var state = building.with_plan(loser, strategies[0]) else return
  live_through(edit state, turns, now => now.expect_revision_to_work(strategies[1]))
}

test "whichever pattern a lock gains or loses, a revision keeps just the orders that serve" (
  building: Building,
  loser: Few,
  strategies: [Strategy; 2],
  taken: Few,
  repinned: u8,
) {
  var begun = building.with_plan(loser, strategies[0]) else return
  for _ in 0..taken { take_a_step(edit begun, 0) }

  lock = nth(locks_of(saved_plan(begun.book, 1)), repinned)
  for pattern in begun.register.patterns.all().keys() {
    var state = copy begun
    toggle(edit state, lock, pattern)
    state.expect_revision_to_work(strategies[1])
  }
}

// Takes some of the latest plan's steps, and revises a copy of the state before each.
fn State.expect_same_work(self, strategy: Strategy, picks: [u8]) {
  var state = copy self
  id = state.book.plans.size()
  settled = saved_plan(state.book, id).proposal.settled_locks
  var ended = copy state
  for _ in latest_steps(state.book) { take_a_step(edit ended, 0) }

  for at, n in picks {
    left = steps_of(state.book, id, false)
    var revised = copy state
    var steps = List<Step>()
    if try_revising(edit revised, strategy) {
      plan = saved_plan(revised.book, id + 1)
      expect plan.estimate.cylinders_to_buy == 0
      expect plan.proposal.dropped_orders == [] and plan.proposal.new_patterns == []
      steps = plan.proposal.steps
    }

    // NOTES.md has the two exceptions. A step may have freed a key for someone who got no handout.
    freed = steps.filter(step => {
      :hand_out(given) = step else return false
      @register.locks_opened_by(given.pattern)
          .any(lock => { not doors_of(@register, given.holder).has(lock) })
        and state.register.locks_opened_by(given.pattern).any(lock => {
          settled.has(lock) and not access(ended.register).has((given.holder, lock))
        })
    })

    // That key, or a step that's taken ahead of its turn, may make a handout needless.
    if freed.is_empty() and picks[..at].all(pick => pick == 0) {
      expect steps == left
    } else {
      expect changes_in(steps) == changes_in(left)
        and steps.all(step => left.has(step) or freed.has(step))
      state.expect_revision_to_work(strategy)
    }

    take_a_step(edit state, n)
  }
}

test "if only its own steps have been taken, revising a plan or a revision leaves the same work" (
  building: Building,
  loser: Few,
  strategies: [Strategy; 3],
  turns: Turns,
  picks: [u8; 6]?,
) {
  var state = building.with_plan(loser, strategies[0]) else return
  state.expect_same_work(strategies[1], picks else [0; 6])
  live_through(edit state, turns, _ => {})
  if try_revising(edit state, strategies[2]) {
    state.expect_same_work(strategies[1], picks else [0; 6])
  }
}

test "a revision keeps the cylinders that were delivered for a canceled plan" (
  building: Building,
  loser: Few,
  taken: Few,
  picks: [u8; 6]?,
) {
  var state = building.with_plan(loser, :replace) else return
  for _ in 0..taken { take_a_step(edit state, 0) }

  left = changes_in(steps_of(state.book, 1, false))
  if left.is_empty() { return }
  state.book.cancel(1, Moment.epoch())
  for change in left {
    state.register.add_spare(change.installs, ordered(change) else panic("`replace` only orders"))
  }

  state.book.adopt(edit state.register, :spares, usual_prices, Moment.epoch())
  state.expect_same_work(:replace, picks else [0; 6])
}
