// What revisions keep and hand out, in the building with two flats.
import ./buildings {
  after_anns_loss, give, key, ordered, outline, oval, person, two_flats, usual_prices,
}
import ./ids { HolderId }
import ./planner { Strategy }
import ./proposal { Proposal }
import ./register { Cylinder, Register }
import ./state { State }
import ./generated/driver { propose_afresh }
import ./generated/models { changes_in }

// Adopts plan 1, and takes the steps in `done`. With `replace` after Ann's loss, it has the steps
// ann:plan1-k1 bo:plan1-k1 flat1:plan1-c1 entrance:plan1-c2 laundry:plan1-c3.
fn begun(take register: Register, strategy: Strategy, done: [Int]) -> State {
  var state = State { register }
  state.book.adopt(edit state.register, strategy, usual_prices, Moment.epoch())
  for number in done {
    state.book.take_step(edit state.register, 1, number, "karin", Moment.epoch())
  }

  state
}

fn State.revised(edit self, strategy: Strategy = :replace) -> Proposal {
  id = @book.revise(edit @register, @book.plans.size(), strategy, usual_prices, Moment.epoch())
  @book.plans.get(id)?.proposal else panic("the revision has been saved")
}

fn Proposal.lock_changes(self) -> List<LockChange> { changes_in(@steps) }

test "a contractor who has come since gets a key to a fitted cylinder, before anything else" {
  var state = begun(after_anns_loss(), :replace, [1, 2, 3, 5])
  state.register.add_holder("sweep", person(:contractor, "entrance laundry"))
  expect outline(state.revised().steps) == "sweep:SV entrance:plan1-c2"
}

test "a pattern that these plans made comes before a narrower one, or one that's in stock" {
  var state = begun(after_anns_loss(), :replace, [1, 2, 4, 5])
  state.register.add_spare("s1", oval("plan1-k1"))
  state.register.cut("SV", 1)
  state.register.add_holder("dan", person(each(:resident, :contractor), "flat1 entrance laundry"))
  expect outline(state.revised().steps).starts_with("dan:plan1-k1 ")
}

test "someone who may have none of a fitted cylinder's keys gets no step" {
  var state = begun(after_anns_loss(), :replace, [1, 2, 4, 5])
  state.register.add_holder("dan", person(:resident, "entrance"))
  expect not outline(state.revised().steps).contains("dan")
}

test "an untaken handout keeps its pattern, though another would be chosen today" {
  var register = after_anns_loss()
  register.add_spare("s1", oval("S T"))
  var state = begun(register, :spares, [1, 3])
  state.register.cut("T", 1)
  state.register.add_holder("dan", person(:resident, "flat1"))
  expect outline(state.revised().steps).starts_with("bo:S dan:T ")

  state.register.add_lock("garage", :shared, "c5", oval("S"))
  expect outline(state.revised().steps).starts_with("bo:T dan:T ")
}

test "orders are kept whatever the strategy, and a delivered one isn't used as a spare too" {
  var state = begun(after_anns_loss(), :replace, [1, 2])
  state.register.add_spare("plan1-c1", oval("plan1-k1"))
  state.register.add_spare("s1", oval("A2 SV plan1-k1"))
  state.register.add_lock("store", :shared, "c5", oval("A1"))
  for id in "ann bo".words() {
    state.register.update_holder(HolderId(id), person(:resident, "flat1 store entrance laundry"))
  }

  expect outline(state.revised(each(Strategy.all)).steps)
    == "flat1:plan1-c1 entrance:plan1-c2 laundry:plan1-c3 ann:plan2-k1 bo:plan2-k1 store:plan2-c1"
}

// Returns the orders that are kept and those that are dropped, if this follows Ann's handout.
fn orders_after(event: fn(edit Register)) -> Text {
  var state = begun(after_anns_loss(), :replace, [1])
  event(edit state.register)
  revision = state.revised()
  [revision.kept_orders, revision.dropped_orders]
    .map(ids => ids.map(id => Text(id)).join(" "))
    .join(" / ")
}

test "an order is dropped if a lost key opens it, or it's recorded differently" {
  expect orders_after(register => { _ = register.record(key("SV", 1), :lose) })
    == "plan1-c1 / plan1-c2 plan1-c3"
  recorded = each(oval("plan1-k1 S"), Cylinder { ..oval("plan1-k1"), profile: "round" })
  expect orders_after(register => register.add_spare("plan1-c1", recorded))
    == "plan1-c2 plan1-c3 / plan1-c1"
}

test "a pattern is spoiled for just the locks that its holder isn't entitled to" {
  expect orders_after(register => give(edit register, "cia", "plan1-k1"))
    == "plan1-c2 plan1-c3 / plan1-c1"
}

test "an order that's fitted elsewhere spoils its pattern, and isn't listed as dropped" {
  orders = orders_after(register => {
    register.add_lock("store", :private, "c5", oval("S"))
    register.update_holder("bo", person(:resident, "flat1 store entrance laundry"))
    register.add_spare("plan1-c1", oval("plan1-k1"))
    register.install("store", "plan1-c1")
  })

  expect orders == " / plan1-c2 plan1-c3"
}

test "an order is dropped if its lock was changed by hand, even if it's compromised again" {
  orders = orders_after(register => {
    register.add_spare("s1", oval("S"))
    register.install("flat1", "s1")
    number = register.cut("S", 1)
    if each(true, false) { _ = register.record(key("S", number), :lose) }
  })

  expect orders == "plan1-c2 plan1-c3 / plan1-c1"
}

test "nobody is handed a key to a fitted cylinder that will open someone else's flat" {
  var state = begun(after_anns_loss(), :replace, [1, 2, 4, 5])
  state.register.add_holder("sweep", person(:contractor, "entrance laundry"))
  expect outline(state.revised().steps) == "sweep:SV flat1:plan1-c1"
}

test "an untaken handout of a carried pattern stands, however often the order is replaced" {
  var state = begun(after_anns_loss(), :replace, [1])
  for id in "plan1-c1 plan2-c1".words() {
    state.register.add_spare(CylinderId(id), oval("S"))
    state.register.add_spare(CylinderId(id.replace("c1", "c2")), oval("S"))
    state.register.add_spare(CylinderId(id.replace("c1", "c3")), oval("S"))
    revision = state.revised()
    expect outline(revision.steps).starts_with("bo:plan1-k1 flat1:") and revision.steps.size == 4
    expect revision.new_patterns == [] and revision.dropped_orders.size == 3
  }
}

// Plan 1 is for Ann's key and Cia's, and has changed both flats. Their new keys are plan1-k1 and
// plan1-k2.
pub fn with_both_flats_changed() -> State {
  var register = after_anns_loss()
  register.record(key("A2", 1), :lose)
  begun(register, :replace, [1, 2, 3, 4, 5])
}

test "only a lost pattern whose own successor is spoiled gets another, even if its flat is empty" {
  var state = with_both_flats_changed()
  for id in "c1 c2".words() { state.register.scrap_spare(CylinderId(id)) }

  state.register.move_out("cia", Set())
  revision = state.revised()
  expect revision.successors.keys() == ["plan1-k2", "A2"]
  expect ordered(revision.lock_changes()[1]) == oval("SV plan1-k1 plan2-k2")
}

// Plan 1 begins ann:S bo:S flat1:s1, and Ann has her key. Returns the cylinder that flat 1 gets if
// it's revised after this.
fn spare_after(event: fn(edit Register)) -> CylinderId {
  var register = after_anns_loss()
  register.add_spare("s1", oval("S"))
  var state = begun(register, :spares, [1])
  event(edit state.register)
  state.revised().lock_changes()[0].installs
}

fn repin(edit register: Register, patterns: Str) {
  if each(true, false) { return register.repin("s1", oval(patterns).patterns) }
  register.scrap_spare("s1")
  register.add_spare("s1", oval(patterns))
}

test "a spare is kept, even by `replace`, just while a plan may still use it there" {
  expect spare_after(_ => {}) == "s1"
  expect spare_after(register => repin(edit register, "T")) == "s1"
  expect spare_after(register => repin(edit register, "S plan1-k1")) == "plan2-c1"
  expect spare_after(register => register.scrap_spare("s1")) == "plan2-c1"
  expect spare_after(register => register.install("flat2", "s1")) == "plan2-c1"
  expect spare_after(register => give(edit register, "cia", "S")) == "plan2-c1"
  expect spare_after(register => { _ = register.record(key("S", 1), :lose) }) == "plan2-c1"
  expect spare_after(register => register.add_lock("flat3", :private, "c5", oval("S")))
    == "plan2-c1"
}

// Ann and Bo have a store too, and plan 1 begins ann:S bo:S flat1:s1 store:s2.
pub fn with_spares_keyed_alike(done: [Int]) -> State {
  var register = after_anns_loss()
  register.add_lock("store", :private, "c5", oval("A1"))
  for id in "ann bo".words() {
    register.update_holder(HolderId(id), person(:resident, "flat1 store entrance laundry"))
  }

  for id in "s1 s2".words() { register.add_spare(CylinderId(id), oval("S")) }

  begun(register, :spares, done)
}

test "a spare is kept once its twin has been fitted, however often the plan is revised" {
  var state = with_spares_keyed_alike([1, 2, 3])
  state.register.scrap_spare("c1")
  for _ in 0..2 {
    expect outline(state.revised().steps).starts_with("store:s2 ")
  }
}

test "only one of two spares is given up if a newcomer may not have the key that they share" {
  var state = with_spares_keyed_alike([1, 2])
  state.register.add_holder("dan", person(:resident, "store"))
  state.register.add_holder("eva", person(:resident, "flat1"))
  expect outline(state.revised().steps)
    .starts_with("eva:S flat1:s1 ann:plan2-k1 bo:plan2-k1 dan:plan2-k1 store:plan2-c1 ")
}

test "a key isn't withheld for the sake of an order that gives way to a spare" {
  var state = begun(after_anns_loss(), :replace, [])
  state.register.add_spare("plan1-c1", oval("A2"))
  state.register.add_spare("s1", oval("S"))
  state.register.update_holder("bo", person(:resident, "entrance laundry"))
  var replacing = copy state
  expect outline(replacing.revised().steps)
    == "ann:plan1-k1 flat1:plan2-c1 bo:SV entrance:plan1-c2 laundry:plan1-c3"
  expect outline(state.revised(:spares).steps)
    == "ann:S flat1:s1 ann:plan1-k1 bo:plan1-k1 entrance:plan1-c2 laundry:plan1-c3"
}

test "a canceled revision's delivered cylinder is passed over once its pattern is in another flat" {
  var state = begun(after_anns_loss(), :replace, [])
  _ = state.revised()
  state.book.cancel(2, Moment.epoch())
  state.register.add_spare("d1", oval("plan1-k1"))
  for id in "ann bo".words() { state.register.move_out(HolderId(id), Set()) }

  has_strayed = each(false, true)
  if has_strayed {
    state.register.add_lock("flat3", :private, "c5", oval("plan1-k1"))
  }

  afresh = propose_afresh(state, :spares)
  expect outline(afresh.steps).starts_with("flat1:d1") == not has_strayed
}

test "an order that another lock's spare would save doesn't give way to a spare itself" {
  var register = two_flats()
  register.add_pattern("G", "")
  for id in "garage sauna".words() {
    register.add_lock(LockId(id), :shared, CylinderId(id), oval("G"))
  }

  number = register.cut("G", 1)
  register.record(key("G", number), :lose)
  var state = begun(register, :replace, [])
  state.register.add_spare("s1", oval("S"))
  state.register.add_spare("t1", oval("T"))
  state.register.add_holder("dan", person(:resident, "garage"))
  state.register.add_holder("eva", person(:resident, "sauna"))
  expect outline(state.revised(:spares).steps) == "dan:plan1-k1 garage:plan1-c1 eva:S sauna:s1"
}

test "an order is dropped if its lock was repinned to shut the key out, even if another opens it" {
  orders = orders_after(register => {
    register.repin("c1", oval("S").patterns)
    number = register.cut("S", 1)
    if each(true, false) { _ = register.record(key("S", number), :lose) }
  })

  expect orders == "plan1-c2 plan1-c3 / plan1-c1"
}

test "an order that would put a pattern back is dropped, whether or not an outsider holds that" {
  var register = after_anns_loss()
  register.repin("c1", oval("A1 S").patterns)
  var state = begun(register, :replace, [])
  expect state.revised().dropped_orders == []

  state.register.repin("c1", oval("A1").patterns)
  if each(false, true) { give(edit state.register, "cia", "S") }
  revision = state.revised()
  expect revision.dropped_orders == ["plan1-c1"]
  expect ordered(revision.lock_changes()[0]) == oval("plan1-k1")
}

test "a revision doesn't shut out a cleaner whom a repinning has let in since the order" {
  var state = begun(after_anns_loss(), :replace, [1, 2])
  state.register.add_holder("eva", person(:contractor, "entrance"))
  give(edit state.register, "eva", "S")
  state.register.repin("c4", oval("A1 A2 SV plan1-k1 S").patterns)
  revision = state.revised()
  expect outline(revision.steps) == "flat1:plan1-c1 entrance:plan2-c1 laundry:plan1-c3"
  expect ordered(revision.lock_changes()[1]) == oval("A2 SV plan1-k1 S")
}

test "an order isn't kept to put back a pattern that a canceled plan gave to its lock and another" {
  var state = begun(after_anns_loss(), :replace, [1, 2, 3, 4])
  state.book.cancel(1, Moment.epoch())
  state.book.adopt(edit state.register, :replace, usual_prices, Moment.epoch())
  state.register.repin("c3", oval("A1 A2 plan1-k1").patterns)
  if each(false, true) { state.register.add_lock("garage", :shared, "c5", oval("SV")) }
  expect state.revised().dropped_orders == ["plan2-c1"]
}

// Flat 1 also takes flat 3's key S, and the lost master T. Its order is delivered as d1 for a
// canceled plan. Then it's repinned, and SV is lost. Returns what the next plan puts there.
fn delivery_after_repinning(patterns: Str) -> CylinderId {
  var register = two_flats()
  register.repin("c1", oval("A1 S T").patterns)
  register.add_lock("flat3", :private, "c5", oval("S T"))
  number = register.cut("T", 1)
  register.record(key("T", number), :lose)
  var state = begun(register, :replace, [2])
  state.book.cancel(1, Moment.epoch())
  state.register.add_spare("d1", oval("A1 S plan1-k1"))
  state.register.repin("c1", oval(patterns).patterns)
  state.register.record(key("SV", 1), :lose)
  propose_afresh(state, :spares).lock_changes()[0].installs
}

test "a delivered cylinder doesn't put back a neighbour's key or a master that was repinned out" {
  expect delivery_after_repinning("A1 S T plan1-k1") == "d1"
  expect delivery_after_repinning("A1 T") == "plan2-c1"
  expect delivery_after_repinning("A1 S SV") == "plan2-c1"
}

test "a lost pattern gets no further successor if one is repinned out and another is carried over" {
  var state = begun(after_anns_loss(), :replace, [3])
  state.register.repin("plan1-c1", oval("A1 plan1-k1").patterns)
  expect ordered(state.revised().lock_changes()[0]) == oval("plan1-k1 plan2-k1")

  state.register.repin("plan1-c1", oval("A1").patterns)
  for id in "ann bo".words() { state.register.move_out(HolderId(id), Set()) }

  expect ordered(state.revised().lock_changes()[0]) == oval("plan2-k1")
}

test "a kept order may add a pattern that its lock has only taken for a while since it was placed" {
  var state = begun(after_anns_loss(), :replace, [1, 2])
  for patterns in ["A1 plan1-k1", "A1"] {
    state.register.repin("c1", oval(patterns).patterns)
    expect state.revised().dropped_orders == []
  }
}

test "an order that's dropped for a repinning doesn't go into its lock as a spare" {
  var state = begun(after_anns_loss(), :replace, [1, 2, 3, 5])
  state.register.add_spare("plan1-c2", oval("A2 SV plan1-k1"))
  state.register.repin("c4", oval("A1 A2 plan1-k1").patterns)
  strategy = each(Strategy.all)
  var revising = copy state
  revision = revising.revised(strategy)
  expect revision.dropped_orders == ["plan1-c2"]
  expect outline(revision.steps) == "plumber:plan2-k1 entrance:plan2-c1"

  // It's only passed over while it takes the pattern.
  state.register.repin("plan1-c2", oval("A2 S plan1-k1").patterns)
  expect outline(state.revised(:spares).steps) == "plumber:S entrance:plan1-c2"
}
