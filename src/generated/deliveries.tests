// What the next plan does with a canceled plan's orders, once they've been added as spares.
import ../buildings { ordered, usual_prices }
import ../ids { CylinderId }
import ../state { State }
import ./driver { cancel_and_take_deliveries, expect_plan_to_work, spares_chosen, toggle }
import ./histories { Round, Watched, watch }
import ./inputs { Building, Few }
import ./models { changes_left, latest_steps, pins_of }

test "wherever a plan is canceled, the next one uses every cylinder that was delivered for it" (
  building: Building,
  loser: Few,
) {
  var begun = building.with_plan(loser, :replace) else return
  steps = copy latest_steps(begun.book)
  for taken in 0..steps.size {
    var state = copy begun
    state.book.cancel(1, Moment.epoch())
    for n, step in steps[taken..] {
      if step is :change_lock(change) and ordered(change) is some(cylinder) {
        state.register.add_spare(CylinderId("delivered{n}"), cylinder)
      }
    }

    expect_plan_to_work(edit state.book, edit state.register, :spares, usual_prices)
    expect state.book.plans.get(2)?.estimate.cylinders_to_buy == 0
    begun.book.take_step(edit begun.register, 1, taken + 1, "karin", Moment.epoch())
  }
}

// As with any spare, a home may only share a pattern with doors whose keys all open it already.
fn Watched.expect_deliveries_to_respect_repinnings(self) {
  var state = copy @state
  cancel_and_take_deliveries(edit state)
  chosen = spares_chosen(state)
  register = state.register
  for change in changes_left(@state) {
    spare = chosen.get(change.lock) else continue
    if register.locks.get(change.lock)?.kind == :shared { continue }
    for pattern in @put_back_by(change).intersection(spare.patterns) {
      for other in register.locks_opened_by(pattern) {
        expect pins_of(register, change.lock).has_all(pins_of(register, other))
      }
    }
  }
}

test "whatever is repinned out of a home, no delivered cylinder lets another door's key back in" (
  building: Building,
  rounds: [Round; 4],
) {
  watch(building, rounds, watched => {
    watched.try_repinnings(repinned => repinned.expect_deliveries_to_respect_repinnings())
  })
}

fn State.expect_deliveries_to_keep_their_places(self) {
  var delivered = copy self
  cancel_and_take_deliveries(edit delivered)
  before = spares_chosen(delivered)
  placed = changes_left(self).filter(change => before.get(change.lock) == ordered(change))
  for other in @register.locks.all().keys() {
    for pattern in Set.of(@register.patterns.all().keys()).difference(pins_of(@register, other)) {
      var state = copy delivered
      toggle(edit state, other, pattern)
      chosen = spares_chosen(state)
      for change in placed {
        if change.lock != other
            and ordered(change) is some(order)
            and not order.patterns.has(pattern) {
          expect chosen.get(change.lock) == order
        }
      }
    }
  }
}

test "a delivery keeps its place, whichever other lock gains a pattern that it doesn't take" (
  building: Building,
  rounds: [Round; 3],
) {
  watch(building, rounds, watched => watched.state.expect_deliveries_to_keep_their_places())
}
