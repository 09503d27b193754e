// What revisions keep and hand out, in the building with two flats.
import ./buildings { after_anns_loss, give, key, outline, oval, person }
import ./planner { Strategy }
import ./proposal { Prices }
import ./register { Register }
import ./state { State }

const prices = Prices { key_price: 200, cylinder_price: 1500 }

// Adopts plan 1, and takes the steps in `done`. With `replace` after Ann's loss, it has the steps
// ann:plan1-k1 bo:plan1-k1 flat1:plan1-c1 entrance:plan1-c2 laundry:plan1-c3.
fn begun(take register: Register, strategy: Strategy, done: [Int]) -> State {
  var state = State { register }
  state.book.adopt(edit state.register, strategy, prices, Moment.epoch())
  for number in done {
    state.book.take_step(edit state.register, 1, number, "karin", Moment.epoch())
  }

  state
}

fn State.revised(edit self, strategy: Strategy = :replace) -> Proposal {
  id = @book.revise(edit @register, @book.plans.size(), strategy, prices, Moment.epoch())
  @book.plans.get(id)?.proposal else panic("the revision has been saved")
}

test "a contractor who has come since gets a key to a fitted cylinder, before anything else" {
  var state = begun(after_anns_loss(), :replace, [1, 2, 3, 5])
  state.register.add_holder("sweep", person(:contractor, "entrance laundry"))
  expect outline(state.revised().steps).starts_with("sweep:SV ")
}

test "a pattern that these plans made comes before a narrower one, or one that's in stock" {
  var state = begun(after_anns_loss(), :replace, [1, 2, 4, 5])
  state.register.add_spare("s1", oval("plan1-k1"))
  state.register.cut("SV", 1)
  state.register.add_holder("dan", person(each(:resident, :contractor), "flat1 entrance laundry"))
  expect outline(state.revised().steps).starts_with("dan:plan1-k1 ")
}

test "someone who may have none of a fitted cylinder's keys gets no step" {
  var state = begun(after_anns_loss(), :replace, [1, 2, 4, 5])
  state.register.add_holder("dan", person(:resident, "entrance"))
  expect not outline(state.revised().steps).contains("dan")
}

test "an untaken handout keeps its pattern, though another would be chosen today" {
  var register = after_anns_loss()
  register.add_spare("s1", oval("S T"))
  var state = begun(register, :spares, [1, 3])
  state.register.cut("T", 1)
  state.register.add_holder("dan", person(:resident, "flat1"))
  expect outline(state.revised().steps).starts_with("bo:S dan:T ")

  state.register.add_lock("garage", :shared, "c5", oval("S"))
  expect outline(state.revised().steps).starts_with("bo:T dan:T ")
}
