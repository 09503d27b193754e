// Each test edits the tables directly to break a rule in `State.rules`, so that it's noticed if the
// rule is weakened or removed.
import ./buildings { after_anns_loss, key, oval, person, usual_prices }
import ./copies { Status }
import ./ids { CylinderId, PatternId }
import ./plan_book { Plan, tamper_with_plan }
import ./register { Lock, Tables, tamper_with_tables }

// Returns whether the rules allow the change.
fn State.allows(self, change: fn(edit State) fails Refusal) -> Bool {
  var after = copy self, tx = saved_state.fake_tx("karin", Moment.epoch())
  change(edit after)
  saved_state.run_rules(self, after, edit tx)
  tx.broken_rule is none
}

// The building has one resident, one shared lock and one spare.
fn with_one_lock() -> State {
  var register = Register()
  for pattern in [PatternId("A"), PatternId("B")] {
    register.add_pattern(pattern, "")
    register.cut(pattern, 3)
  }

  register.add_lock("entrance", :shared, "c1", oval("A"))
  register.add_spare("spare", oval("B"))
  register.add_holder("ann", person(:resident, "entrance"))
  register.record(key("A", 2), :lose)
  register.record(key("A", 3), :destroy)
  State { register }
}

fn is_allowed(change: fn(edit Tables)) -> Bool {
  with_one_lock().allows(state => tamper_with_tables(edit state.register, change))
}

fn Tables.force_spare_in(edit self, statuses: [Status]) {
  for i, status in statuses { @copies.put(("B", i + 1), status) }

  @locks.put("entrance", Lock { kind: :shared, cylinder: "spare" })
}

// Plan 1 is for Ann's key and Cia's. Cia's has been found since.
fn with_one_of_two_found() -> State {
  var state = State { register: after_anns_loss() }
  state.register.record(key("A2", 1), :lose)
  state.book.adopt(edit state.register, :replace, usual_prices, Moment.epoch())
  state.register.record(key("A2", 1), :find)
  state
}

fn State.allows_in_plan(self, change: fn(edit Plan)) -> Bool {
  @allows(state => tamper_with_plan(edit state.book, 1, change))
}

test "no copy vanishes, or returns once it's destroyed" {
  expect is_allowed(tables => tables.copies.put(("A", 1), :destroyed))
  expect not is_allowed(tables => tables.copies.remove(("A", 1)))
  expect not is_allowed(tables => tables.copies.put(("A", 3), :in_stock))
}

test "a lost copy stays lost until it's back in stock" {
  expect is_allowed(tables => tables.copies.put(("A", 2), :in_stock))
  expect not is_allowed(tables => tables.copies.put(("A", 2), :destroyed))
  expect not is_allowed(tables => tables.copies.put(("A", 2), :issued("ann")))
}

test "a cylinder keeps its profile" {
  round = Cylinder { ..oval("B"), profile: "round" }
  expect not is_allowed(tables => tables.cylinders.put("spare", round))
}

test "a shared lock is only repinned once its residents have keys" {
  expect is_allowed(tables => tables.cylinders.put("spare", oval("A")))
  expect not is_allowed(tables => tables.cylinders.put("c1", oval("B")))
  expect is_allowed(tables => {
    tables.copies.put(("B", 1), :issued("ann"))
    tables.cylinders.put("c1", oval("B"))
  })
}

test "a cylinder that's in a lock stays in the register" {
  expect is_allowed(tables => tables.cylinders.remove("spare"))
  expect not is_allowed(tables => tables.cylinders.remove("c1"))
}

test "a lock stays in the register, and keeps its kind" {
  expect not is_allowed(tables => tables.locks.remove("entrance"))
  expect not is_allowed(tables => {
    tables.force_spare_in([:issued("ann")])
    tables.locks.put("entrance", Lock { kind: :private, cylinder: "spare" })
  })
}

test "a lock is added along with its own cylinder" {
  expect with_one_lock().allows(state => state.register.add_lock("attic", :shared, "c2", oval("A")))
  cylinder = each(CylinderId("spare"), CylinderId("unknown"))
  expect not is_allowed(tables => tables.locks.put("attic", Lock { kind: :shared, cylinder }))
}

test "a shared lock only gets a cylinder that its residents can open, and a lost key can't" {
  expect is_allowed(tables => tables.force_spare_in([:issued("ann")]))
  expect not is_allowed(tables => tables.force_spare_in([:in_stock]))
  expect not is_allowed(tables => tables.force_spare_in([:issued("ann"), :lost(none)]))
}

test "the stored data's rules refuse a plan that's marked finished too soon" {
  var state = with_one_of_two_found()
  expect state.allows_in_plan(plan => plan.status = :canceled)
  expect not state.allows_in_plan(plan => plan.status = :finished)

  state.register.record(key("A1", 1), :find)
  expect state.allows_in_plan(plan => plan.status = :finished)
}

test "the stored data's rules refuse a plan that's marked finished with a resident locked out" {
  var state = with_one_of_two_found()
  steps = state.book.plans.get(1)?.proposal.steps else panic("a plan has been adopted")
  for number in 1..=steps.size {
    state.book.take_step(edit state.register, 1, number, "karin", Moment.epoch())
  }

  expect state.allows_in_plan(plan => plan.status = :finished)

  state.register.add_holder("dan", person(:resident, "flat1"))
  expect not state.allows_in_plan(plan => plan.status = :finished)
  expect state.allows_in_plan(plan => plan.status = :canceled)
}

test "only an open plan changes, and it keeps its lost keys" {
  var state = with_one_of_two_found()
  expect not state.allows_in_plan(plan => plan.lost_keys = [key("A2", 1)])

  state.book.cancel(1, Moment.epoch())
  expect not state.allows_in_plan(plan => plan.status = :open)
}
