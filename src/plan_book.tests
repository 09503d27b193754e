import ./buildings { after_anns_loss, key, ordered, oval }
import ./proposal { Order }
import ./refusal { Obstacle }
import ./state { State }
import ./generated/driver {
  cancel_and_take_deliveries, replan, spares_chosen, toggle, try_revising,
}
import ./generated/histories { Round, watch }
import ./generated/inputs { Building }
import ./generated/models { changes_in, changes_left, saved_plan, steps_of }

// Lets a test edit a saved plan as no method would.
pub fn tamper_with_plan(edit book: PlanBook, id: Int, change: fn(edit Plan)) {
  expect book.plans.update(id, change)
}

pub fn has_steps_left(book: PlanBook, register: Register, id: Int) -> Bool {
  book.has_work_left(register, id, book.plan(id))
}

// Leaves the plans as an earlier version would have saved them.
fn PlanBook.forget_inherited(edit self) {
  for id in @plans.all().keys() {
    tamper_with_plan(edit self, id, plan => {
      for edit step in plan.proposal.steps {
        if edit step is :change_lock(change) and ordered(change) is some(cylinder) {
          order = Order { cylinder, inherited: none }
          change = LockChange(change.lock, change.removes, change.installs, :order(order))
        }
      }
    })
  }
}

test "what an older plan's order inherits is worked out, unless the order before it added that" (
  building: Building,
  rounds: [Round; 4],
) {
  watch(building, rounds, watched => {
    book = watched.state.book
    id = book.plans.size()
    if id == 0 { return }
    var older = copy book
    older.forget_inherited()
    before = if book.revises(id) is some(previous) { steps_of(book, previous, false) } else { [] }
    for change in changes_in(older.steps(id, saved_plan(older, id))) {
      order = ordered(change) else continue
      expected = order.patterns.intersection(watched.took[change.installs])
      inferred = change.as_order()?.inherited else panic("an order notes what it inherits")
      expect expected.has_all(inferred)
      for missed in expected.difference(inferred) {
        expect changes_in(before).any(earlier => {
          earlier.lock == change.lock and ordered(earlier)?.patterns.has(missed) == true
        })

        expect Str(missed).starts_with("plan") and rounds.any(round => round.repinned is not none)
      }
    }
  })
}

test "an older plan's order is blocked, dropped and passed over as a new one's is" {
  var state = State { register: after_anns_loss() }
  state.register.repin("c1", oval("A1 A2").patterns)
  state.register.move_out("cia", Set.of([key("A2", 1)]))
  replan(edit state, :replace)
  for _ in 0..each(0..3) { expect try_revising(edit state, :replace) }

  state.book.forget_inherited()
  toggle(edit state, "flat1", "A2")
  id = state.book.plans.size()
  expect state.book.take_step(edit state.register, id, 3, "karin", Moment.epoch()) fails Obstacle {
    reason: :repinned_out,
    ..,
  }

  var revised = copy state
  expect try_revising(edit revised, :replace)
  expect ordered(changes_left(revised)[0]) == oval("plan1-k1")

  cancel_and_take_deliveries(edit state)
  expect not spares_chosen(state).has("flat1")
}
