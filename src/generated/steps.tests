// Carrying a plan out while other things happen.
import ../buildings { give, ordered, usual_prices }
import ../ids { LockId }
import ../plan_book { has_steps_left }
import ../planner { Strategy }
import ../proposal { Prices }
import ../register { Cylinder, Register }
import ../state { State }
import ./driver { attempt, cancel_any, expect_plan_to_work, is_ready, take_ready_steps }
import ./histories { Happening }
import ./inputs { Building, Few, nth }
import ./models {
  access, expect_no_harm, has_lost_pattern_in, latest_steps, lockouts_at, locks_of, saved_plan,
}

test "a step that's ready is accepted, and none does harm, whatever happens meanwhile" (
  building: Building,
  strategy: Strategy,
  prices: Prices,
  history: List<(Happening, u8)>,
) {
  var state = State { register: building.register() }
  opening: List<(Happening, u8)> = [(:move_out(0), 0), (:replan(strategy), 1)]
  for turn, (happening, n) in opening + history {
    attempt(edit state, now => happening.apply(edit now.book, edit now.register, prices, turn))

    was = copy state.register
    number = Int(n) % (latest_steps(state.book).size + 2)  // The first and last aren't steps.
    id = state.book.plans.size()
    was_ready = is_ready(state, id, number)
    receipts = state.book.receipts.size()
    attempt(edit state, now => {
      _ = now.book.take_step(edit now.register, id, number, "karin", Moment.epoch())
    })

    expect state.book.receipts.size() == receipts + Int(was_ready)
    expect_no_harm(was, state.register, (role, kind) => role is :resident and kind is :shared)
  }

  // However tangled things are by now, a fresh plan gets out of it.
  cancel_any(edit state.book)
  expect_plan_to_work(edit state.book, edit state.register, strategy, prices)
}

test "a plan locks nobody out, however a cylinder that it counts on has come to be pinned" (
  building: Building,
  loser: Few,
  strategy: Strategy,
  dropped: List<u8>,
  added: List<u8>,
) {
  adopted = building.with_plan(loser, strategy) else return
  patterns = adopted.register.patterns.all().keys()
  for step in latest_steps(adopted.book) {
    :change_lock(change) = step else continue
    var state = copy adopted
    planned = (ordered(change) else state.register.cylinders.get(change.installs))
      else panic("a plan orders a cylinder or uses a spare")
    if change.source() is :spare(_) { state.register.scrap_spare(change.installs) }
    pins = planned.patterns.difference(Set.of(dropped.map(n => nth(patterns, n))))
      .union(Set.of(added.map(n => nth(patterns, n))))
    state.register.add_spare(change.installs, Cylinder { ..planned, patterns: pins })
    take_ready_steps(edit state, false)

    if pins != planned.patterns and state.register.lock_with(change.installs) is none { continue }
    has = access(state.register)
    for (who, holder) in state.register.holders.all().to_list() {
      if holder.locks.has(change.lock) { expect has.has((who, change.lock)) }
    }
  }
}

// Checks plan 1's list against the locks that `stepped` has, that differ from how they `were`, or
// that take none of its lost patterns.
fn State.expect_lockouts(self, were: Register, stepped: [LockId]) {
  plan = saved_plan(@book, 1)
  changed = locks_of(plan).filter(id => {
    stepped.has(id)
      or @register.locks.get(id) != were.locks.get(id)
      or not has_lost_pattern_in(plan, @register, id)
  })

  expected = lockouts_at(@register, changed)
  expect @book.locked_out(@register, 1, plan) == expected

  // Once nobody is listed, it's only open for one of the other two reasons.
  if plan.status is :open and expected.is_empty() {
    expect not plan.has_shut_out(@register) or has_steps_left(@book, @register, 1)
  }
}

test "a plan lists whom it has locked out, and finishes just when the last of them has a key" (
  building: Building,
  loser: Few,
  strategy: Strategy,
  meanwhile: List<Happening>,
) {
  var state = building.with_plan(loser, strategy) else return
  were = copy state.register
  var stepped = List<LockId>()
  for turn, step in copy latest_steps(state.book) {
    if meanwhile.get(turn) is some(happening) {
      attempt(
        edit state,
        now => happening.apply(edit now.book, edit now.register, usual_prices, turn),
      )
    }

    if is_ready(state, 1, turn + 1) {
      attempt(edit state, now => {
        _ = now.book.take_step(edit now.register, 1, turn + 1, "karin", Moment.epoch())
      })

      if step is :change_lock(change) { stepped.push(change.lock) }
    }

    state.expect_lockouts(were, stepped)
  }

  plan = saved_plan(state.book, 1)
  for lockout in lockouts_at(state.register, locks_of(plan)) {
    for id in lockout.locks {
      lock = state.register.locks.get(id) else panic("a lock is never removed")
      pins = state.register.cylinder_in(lock).patterns.keys()
      pattern = pins.first() else continue  // It has been repinned to take no key.
      attempt(edit state, now => give(edit now.register, lockout.holder, pattern))
      state.expect_lockouts(were, stepped)
    }
  }
}
