import ./buildings { after_anns_loss, key, outline, oval, person, two_flats }
import ./proposal { Prices }

const prices = Prices { key_price: 200, cylinder_price: 1500 }

fn replacing(register: Register) -> Proposal { propose(register, 1) }

test "nothing is proposed if no lost key opens a lock" {
  expect replacing(two_flats()).steps.is_empty()
}

test "with new cylinders, only the lost key's household needs keys" {
  register = after_anns_loss()
  proposal = replacing(register)
  expect outline(proposal.steps)
    == "ann:plan1-k1 bo:plan1-k1 flat1:plan1-c1 entrance:plan1-c2 laundry:plan1-c3"
  expect proposal.steps[3] is :change_lock(change) and change.order == oval("A2 SV plan1-k1")
  expect proposal.estimate(register, prices).cost == 2 * 200 + 3 * 1500
}

test "an empty flat's next tenant can have one key for everything" {
  var register = two_flats()
  register.move_out("ann", Set())
  register.move_out("bo", Set.of([key("A1", 2)]))
  proposal = replacing(register)
  expect outline(proposal.steps) == "flat1:plan1-c1 entrance:plan1-c2 laundry:plan1-c3"
  expect proposal.new_patterns
    == [NewPattern { id: "plan1-k1", opens: ["flat1", "entrance", "laundry"] }]
}

test "a new key opens only what its holder is entitled to" {
  var register = after_anns_loss()
  register.update_holder("bo", person(:resident, "entrance"))
  proposal = replacing(register)
  expect outline(proposal.steps)
    == "ann:plan1-k1 flat1:plan1-c1 bo:plan1-k2 entrance:plan1-c2 laundry:plan1-c3"
  expect proposal.new_patterns[1] == NewPattern { id: "plan1-k2", opens: ["entrance"] }
}

test "an id that the caretaker has used is skipped" {
  var register = after_anns_loss()
  register.add_pattern("plan1-k1", "")
  register.add_spare("plan1-c1", oval("S"))
  expect outline(replacing(register).steps).starts_with("ann:plan1-k2 bo:plan1-k2 flat1:plan1-c2")
}
