import ./buildings {
  after_anns_loss, give, key, ordered, outline, oval, person, two_flats, usual_prices,
}
import ./history { EarlierPlan }
import ./ids { CylinderId }
import ./proposal { NewPattern }

fn first_plan(register: Register, strategy: Strategy, prices: Prices = usual_prices) -> Proposal {
  Planner(register, History {}).propose(strategy, prices)
}

fn replacing(register: Register) -> Proposal { first_plan(register, :replace) }

fn planned(register: Register, strategy: Strategy) -> Text {
  outline(first_plan(register, strategy).steps)
}

// Plan 1 was to replace the cylinders, and was canceled before any step.
fn with_plan_canceled(register: Register) -> History {
  proposal = replacing(register)
  untaken = List.filled_by(proposal.steps.size, index => index)
  History { number: 2, unfinished: [EarlierPlan(proposal, register.lost_keys(), false, untaken)] }
}

fn planned_after(history: History, register: Register) -> Text {
  outline(Planner(register, history).propose(:spares, usual_prices).steps)
}

test "nothing is proposed if no lost key opens a lock" {
  expect replacing(two_flats()).steps.is_empty()
}

test "with new cylinders, only the lost key's household needs keys" {
  register = after_anns_loss()
  proposal = replacing(register)
  expect outline(proposal.steps)
    == "ann:plan1-k1 bo:plan1-k1 flat1:plan1-c1 entrance:plan1-c2 laundry:plan1-c3"
  expect proposal.steps[3] is :change_lock(change) and ordered(change) == oval("A2 SV plan1-k1")
  expect proposal.estimate(register, usual_prices).cost == 2 * 200 + 3 * 1500
}

test "an empty flat's next tenant can have one key for everything" {
  var register = two_flats()
  register.move_out("ann", Set())
  register.move_out("bo", Set.of([key("A1", 2)]))
  proposal = replacing(register)
  expect outline(proposal.steps) == "flat1:plan1-c1 entrance:plan1-c2 laundry:plan1-c3"
  expect proposal.new_patterns
    == [NewPattern { id: "plan1-k1", opens: ["flat1", "entrance", "laundry"] }]
}

test "a new key opens only what its holder is entitled to" {
  var register = after_anns_loss()
  register.update_holder("bo", person(:resident, "entrance"))
  proposal = replacing(register)
  expect outline(proposal.steps)
    == "ann:plan1-k1 flat1:plan1-c1 bo:plan1-k2 entrance:plan1-c2 laundry:plan1-c3"
  expect proposal.new_patterns[1] == NewPattern { id: "plan1-k2", opens: ["entrance"] }
}

test "an id that the caretaker has used is skipped" {
  var register = after_anns_loss()
  register.add_pattern("plan1-k1", "")
  register.add_spare("plan1-c1", oval("S"))
  expect outline(replacing(register).steps).starts_with("ann:plan1-k2 bo:plan1-k2 flat1:plan1-c2")
}

test "spares that are keyed alike can go in both shared locks, but not in a flat as well" {
  var register = after_anns_loss()
  register.add_spare("s1", oval("S"))
  register.add_spare("s2", oval("S"))
  expect planned(register, :spares)
    == "ann:S bo:S flat1:s1 ann:plan1-k1 bo:plan1-k1 entrance:plan1-c1 laundry:plan1-c2"

  register.add_spare("t1", oval("T"))
  register.add_spare("t2", oval("T"))
  expect planned(register, :spares)
    == "ann:S bo:S flat1:s1 ann:T bo:T cia:T plumber:T entrance:t1 laundry:t2"
}

test "a spare is passed over if it doesn't fit, or a lost key or a neighbour opens it" {
  var register = after_anns_loss()
  register.add_spare("s1", each(oval("S A1"), oval("A2"), oval(""), Cylinder {
    ..oval("S"),
    profile: "round",
  }))

  expect planned(register, :spares) == planned(register, :replace)
}

test "a spare doesn't let a neighbour into a shared room that isn't theirs" {
  var register = two_flats()
  register.add_lock("garage", :shared, "c5", oval("T"))
  register.add_holder("dan", person(:resident, "garage"))
  give(edit register, "dan", "T")
  register.record(key("T", 1), :lose)
  register.add_spare("s1", oval("S A2"))
  expect planned(register, :spares) == "dan:plan1-k1 garage:plan1-c1"
}

test "a new key doesn't open a door that isn't its holder's, even if their old one did" {
  var register = after_anns_loss()
  register.add_lock("store", :private, "c5", oval("A1"))
  register.update_holder("ann", person(:resident, "flat1 store laundry entrance"))
  register.add_spare("s1", oval("S"))
  register.add_spare("s2", oval("S"))
  expect planned(register, :spares).starts_with("ann:S bo:S flat1:s1 ann:plan1-k1 store:plan1-c1")
}

test "a flat doesn't get a spare that the next tenant of an empty flat could open" {
  var register = after_anns_loss()
  register.move_out("cia", Set.of([key("A2", 1)]))
  register.add_spare("s1", oval("S A2"))
  expect planned(register, :spares).contains("flat1:plan1-c1")
}

test "an empty flat doesn't get a spare that only the master key opens, or that nothing does" {
  var register = two_flats()
  register.add_pattern("M", "")
  register.add_lock("flat3", :private, "c5", oval("M S"))
  register.add_lock("flat4", :private, "c6", oval("M T"))
  register.add_holder("dan", person(:resident, "flat4"))
  give(edit register, "dan", "T")
  register.move_out("dan", Set())
  register.add_spare("s1", oval(each("M", "")))
  expect planned(register, :mixed) == "flat4:plan1-c1"
}

test "the entrance doesn't get a spare that an empty flat's next tenant would need Ann's key for" {
  var register = after_anns_loss()
  register.move_out("cia", Set.of([key("A2", 1)]))
  register.move_out("plumber", Set.of([key("SV", 1)]))
  register.add_spare("s1", oval("S"))
  register.add_spare("s2", oval("S"))
  expect planned(register, :mixed)
    == "ann:S bo:S flat1:s1 ann:plan1-k1 bo:plan1-k1 entrance:plan1-c1 laundry:plan1-c2"
}

test "a tenant isn't given the master key, even if it's in stock" {
  var register = two_flats()
  register.add_pattern("M", "")
  register.cut("M", 5)
  register.add_lock("boiler", :shared, "c5", oval("M"))
  register.add_lock("flat3", :private, "c6", oval("M T"))
  register.add_holder("dan", person(:resident, "flat3"))
  give(edit register, "dan", "T")
  register.record(key("T", 1), :lose)
  register.add_spare("s1", oval("M S"))
  expect planned(register, :spares) == "dan:S flat3:s1"
}

// Ann has lost her key. The spare s1 takes S and T, and one T is in stock.
fn with_two_keys_to_a_spare() -> Register {
  var register = after_anns_loss()
  register.add_spare("s1", oval("S T"))
  register.cut("T", 1)
  register
}

test "stock only decides between keys that fit equally many cylinders" {
  var register = with_two_keys_to_a_spare()
  expect planned(register, :spares).starts_with("ann:T bo:S flat1:s1")

  // A spare counts even if this plan can't use it.
  register.add_spare("s2", each(oval("T A1"), Cylinder { ..oval("T"), profile: "round" }))
  expect planned(register, :spares).starts_with("ann:S bo:S flat1:s1")
}

test "a cylinder that's in a lock counts against a key too" {
  var register = two_flats()
  register.add_pattern("U", "")
  register.add_lock("garage", :shared, "c5", oval("T"))
  register.add_lock("sauna", :shared, "c6", oval("U"))
  register.add_holder("dan", person(:resident, "garage sauna"))
  give(edit register, "dan", "U")
  register.record(key("U", 1), :lose)
  register.add_spare("s1", oval("S T"))
  register.cut("T", 1)
  expect planned(register, :spares) == "dan:S sauna:s1"
}

test "a contractor gets the key that's in stock, however many cylinders take it" {
  var register = with_two_keys_to_a_spare()
  register.add_spare("s2", Cylinder { ..oval("T"), profile: "round" })
  register.update_holder("bo", person(:contractor, "flat1 laundry entrance"))
  expect planned(register, :spares).starts_with("ann:S bo:T flat1:s1")
}

test "a resident gets a delivered cylinder's new key, though more cylinders take that one" {
  var register = after_anns_loss()
  register.add_spare("s1", oval("A1 S"))
  register.record(key("A1", 1), :find)
  register.install("flat1", "s1")
  register.record(key("A1", 1), :lose)
  canceled = with_plan_canceled(register)
  register.add_pattern("plan1-k1", "")
  register.add_spare("d1", oval("S plan1-k1"))
  for id in "d2 d3".words() { register.add_spare(CylinderId(id), oval("A2 SV plan1-k1")) }

  expect planned_after(canceled, register).starts_with("ann:plan1-k1 bo:plan1-k1 flat1:d1")
}

test "a delivered cylinder is an ordinary spare once its new pattern has gone to another flat" {
  var register = after_anns_loss()
  canceled = with_plan_canceled(register)
  register.add_pattern("plan1-k1", "")
  register.add_spare("s1", oval("plan1-k1"))
  expect planned_after(canceled, register).contains("flat1:s1")

  register.add_lock("flat3", :private, "c5", oval("plan1-k1"))
  expect not planned_after(canceled, register).contains("flat1:s1")
}

test "the spare whose keys are in stock is chosen, and only the rest are cut" {
  var register = after_anns_loss()
  register.add_spare("s1", oval("S"))
  register.add_spare("t1", oval("T"))
  register.cut("T", 1)
  estimate = first_plan(register, :spares).estimate(register, usual_prices)
  expect estimate.keys.map(needed => "{needed.pattern} {needed.from_stock}+{needed.to_cut}")
    == ["T 1+1", "S 0+4", "plan1-k1 0+2"]
  expect estimate.cost == 7 * 200 + 1500
}

test "a mixed plan leaves a spare out where everyone's new keys would cost more than a cylinder" {
  var register = after_anns_loss()
  register.add_spare("s1", oval("S"))
  register.add_spare("t1", oval("T"))
  proposal = first_plan(register, :mixed, Prices { key_price: 400, cylinder_price: 1500 })
  expect outline(proposal.steps)
    == "ann:S bo:S flat1:s1 ann:plan1-k1 bo:plan1-k1 entrance:plan1-c1 laundry:plan1-c2"
}

test "a set that's keyed alike is kept for the shared locks, so that everyone needs just one key" {
  var register = after_anns_loss()
  register.add_pattern("R", "")
  register.cut("R", each(0, 2))
  register.cut("S", 1)
  register.cut("T", 1)
  register.add_spare("r1", oval("R"))
  register.add_spare("r2", oval("R"))
  register.add_spare("s1", oval("S"))
  register.add_spare("t1", oval("T"))
  expect planned(register, :spares)
    == "ann:S bo:S flat1:s1 ann:R bo:R cia:R plumber:R entrance:r1 laundry:r2"
}
