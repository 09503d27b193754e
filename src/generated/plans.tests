// What a new plan chooses, and that it works if its steps are taken as they come.
import ../history { History }
import ../ids { LockId, PatternId }
import ../plan_book { PlanBook }
import ../planner { Planner, Strategy }
import ../proposal { Handout, Prices }
import ../register { Holder, Register }
import ../state { State }
import ./driver { expect_plan_to_work, take_ready_steps }
import ./inputs { Building, Few, nth_key }
import ./models { latest_steps, spare_in }

test "a plan shuts the lost keys out, locks nobody out, and costs what it said" (
  building: Building,
  losses: [(u8, Strategy); 3],
  prices: Prices,
) {
  var register = building.register(), book = PlanBook()
  for (n, strategy) in losses {
    _ = register.record(nth_key(register, n), :lose) catch :wrong_status { continue }
    no_history = History { number: 9 }
    planner = Planner(register, no_history)
    mixed = planner.propose(:mixed, prices).estimate(register, prices)
    expect mixed.cost <= planner.propose(:replace, prices).estimate(register, prices).cost
    expect_plan_to_work(edit book, edit register, strategy, prices)
  }
}

fn State.expect_handouts_to_be_deserved(self) {
  for receipt in @book.receipts.all().values() {
    given = receipt.key else continue
    expect @register.copies.get((given.pattern, given.number)) is some(:issued(who))
      and @register.holders.get(who) is some(holder)
      and @register.locks_opened_by(given.pattern).all(lock => holder.locks.has(lock))
  }
}

test "a key that a plan hands out only comes to open doors that its holder is entitled to" (
  building: Building,
  loser: Few,
  strategy: Strategy,
  last_first: Bool,
) {
  adopted = building.with_plan(loser, strategy) else return
  var untouched = copy adopted
  take_ready_steps(edit untouched, last_first)
  untouched.expect_handouts_to_be_deserved()
  expect untouched.book.plans.get(1)?.status == :finished

  // The same goes if any one entitlement is withdrawn after the plan was made.
  for (who, holder) in adopted.register.holders.all().to_list() {
    for withdrawn in holder.locks {
      var state = copy adopted
      locks = holder.locks.filter(lock => lock != withdrawn)
      state.register.update_holder(who, Holder { ..holder, locks })
      take_ready_steps(edit state, last_first)
      state.expect_handouts_to_be_deserved()
    }
  }
}

fn cylinders_taking(register: Register, pattern: PatternId) -> Int {
  register.cylinders.all().values().count(cylinder => cylinder.patterns.has(pattern))
}

test "no other key to a spare would fit fewer cylinders than the one that a resident is handed" (
  building: Building,
) {
  for loser in 0..4 {
    var state = building.with_plan(loser, :spares) else continue
    was = copy state.register
    take_ready_steps(edit state, false)
    steps = latest_steps(state.book)
    for step in steps {
      :hand_out(Handout { holder: who, pattern: given }) = step else continue
      holder = was.holders.get(who) else panic("a holder is never removed")
      is_new = cylinders_taking(was, given) == 0
      if holder.role is :contractor or is_new { continue }

      // Another key would only have done if it opens just their doors, before the plan and after.
      narrower = was.patterns.all().keys().filter(other => {
        opened = was.locks_opened_by(other) + state.register.locks_opened_by(other)
        cylinders_taking(was, other) < cylinders_taking(was, given)
          and opened.all(lock => holder.locks.has(lock))
      })

      expect steps.any(each => {
        each is :change_lock(change)
          and spare_in(change) is some(spare)
          and spare.patterns.has(given)
          and not narrower.any(other => spare.patterns.has(other))
      })
    }
  }
}

fn homes_opened_by(register: Register, pattern: PatternId) -> Set<LockId> {
  opened = register.locks_opened_by(pattern)
  Set.of(opened.filter(id => register.locks.get(id)?.kind == :private))
}

// Whoever might have been given an old pattern, as a new tenant might, can still be let through
// each of its doors, by a key that opens no further private lock.
fn expect_successors(was: Register, now: Register) {
  for pattern in was.patterns.all().keys() {
    homes = homes_opened_by(was, pattern)
    for lock in was.locks_opened_by(pattern) {
      expect now.patterns.all().keys().any(next => {
        now.locks_opened_by(next).has(lock) and homes.has_all(homes_opened_by(now, next))
      })
    }
  }
}

test "after a plan, a newcomer can be let in without the key to someone else's home" (
  building: Building,
  vacated: List<Few>,
) {
  for loser in 0..4 {
    var emptied = copy building
    for n in vacated { emptied.holders[n].1.clear() }

    var state = emptied.with_plan(loser, :spares) else continue
    was = copy state.register
    take_ready_steps(edit state, false)
    expect_successors(was, state.register)
  }
}
