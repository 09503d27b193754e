// Each test edits the tables directly to break a rule in `State.rules`, so that it's noticed if the
// rule is weakened or removed.
import server/saved_state
import ./state { State }

fn oval(pattern: PatternId) -> Cylinder {
  Cylinder { profile: "oval", patterns: Set.of([pattern]) }
}

// Makes a change to a building with one resident, one shared lock and one spare, and returns
// whether the rules allow it.
fn is_allowed(change: fn(edit Register) fails Refusal) -> Bool {
  var before = State {}
  for pattern in [PatternId("A"), PatternId("B")] {
    before.register.add_pattern(pattern, "")
    before.register.cut(pattern, 3)
  }

  before.register.add_lock("entrance", :shared, "c1", oval("A"))
  before.register.add_spare("spare", oval("B"))
  before.register.add_holder("ann", Holder {
    name: "Ann",
    role: :resident,
    locks: Set.of([LockId("entrance")]),
  })

  before.register.record(CopyId { pattern: "A", number: 2 }, :lose)
  before.register.record(CopyId { pattern: "A", number: 3 }, :destroy)

  var after = copy before, tx = saved_state.fake_tx("karin", Moment.epoch())
  change(edit after.register)
  saved_state.run_rules(before, after, edit tx)
  tx.broken_rule is none
}

fn Register.force_spare_in(edit self, statuses: [Status]) {
  for i, status in statuses { @copies.put(("B", i + 1), status) }

  @locks.put("entrance", Lock { kind: :shared, cylinder: "spare" })
}

test "no copy vanishes, or returns once it's destroyed" {
  expect is_allowed(register => register.copies.put(("A", 1), :destroyed))
  expect not is_allowed(register => register.copies.remove(("A", 1)))
  expect not is_allowed(register => register.copies.put(("A", 3), :in_stock))
}

test "a lost copy stays lost until it's back in stock" {
  expect is_allowed(register => register.copies.put(("A", 2), :in_stock))
  expect not is_allowed(register => register.copies.put(("A", 2), :destroyed))
  expect not is_allowed(register => register.copies.put(("A", 2), :issued("ann")))
}

test "a cylinder keeps its profile" {
  round = Cylinder { ..oval("B"), profile: "round" }
  expect not is_allowed(register => register.cylinders.put("spare", round))
}

test "a shared lock is only repinned once its residents have keys" {
  expect is_allowed(register => register.cylinders.put("spare", oval("A")))
  expect not is_allowed(register => register.cylinders.put("c1", oval("B")))
  expect is_allowed(register => {
    register.copies.put(("B", 1), :issued("ann"))
    register.cylinders.put("c1", oval("B"))
  })
}

test "a cylinder that's in a lock stays in the register" {
  expect is_allowed(register => register.cylinders.remove("spare"))
  expect not is_allowed(register => register.cylinders.remove("c1"))
}

test "a lock stays in the register, and keeps its kind" {
  expect not is_allowed(register => register.locks.remove("entrance"))
  expect not is_allowed(register => {
    register.force_spare_in([:issued("ann")])
    register.locks.put("entrance", Lock { kind: :private, cylinder: "spare" })
  })
}

test "a lock is added along with its own cylinder" {
  expect is_allowed(register => register.add_lock("attic", :shared, "c2", oval("A")))
  cylinder = each(CylinderId("spare"), CylinderId("unknown"))
  expect not is_allowed(register => register.locks.put("attic", Lock { kind: :shared, cylinder }))
}

test "a shared lock only gets a cylinder that its residents can open, and a lost key can't" {
  expect is_allowed(register => register.force_spare_in([:issued("ann")]))
  expect not is_allowed(register => register.force_spare_in([:in_stock]))
  expect not is_allowed(register => register.force_spare_in([:issued("ann"), :lost(none)]))
}
