// Each test makes plans with today's version, and then takes out what an earlier one didn't save.
import ./buildings { after_anns_loss, key, ordered, outline, oval }
import ./handover { Handover, with_both_flats_changed, with_spares_keyed_alike }
import ./plan_book { PlanBook, tamper_with_plan }
import ./proposal { Order }
import ./refusal { Obstacle }
import ./state { State }
import ./generated/driver {
  cancel_and_take_deliveries, replan, spares_chosen, toggle, try_revising,
}
import ./generated/histories { Round, watch }
import ./generated/inputs { Building }
import ./generated/models { changes_in, changes_left, latest_steps, spare_in, steps_of }

fn PlanBook.edit_changes(edit self, forget: fn(edit LockChange)) {
  for id in @plans.all().keys() {
    tamper_with_plan(edit self, id, plan => {
      for edit step in plan.proposal.steps {
        if edit step is :change_lock(change) { forget(edit change) }
      }
    })
  }
}

fn PlanBook.forget_inherited(edit self) {
  @edit_changes(change => {
    cylinder = ordered(change) else return
    order = Order { cylinder, inherited: none }
    change = LockChange(change.lock, change.removes, change.installs, :order(order))
  })
}

fn PlanBook.forget_spares(edit self) {
  @edit_changes(change => {
    if change.source() is :spare(_) {
      change = LockChange(change.lock, change.removes, change.installs, :spare(none))
    }
  })
}

fn State.successors_to(self, lost: PatternId) -> List<PatternId> {
  Handover(@register, @book.history_for_revision(@register, 1)).successors[lost].keys()
}

test "what an older plan's order inherits is worked out, unless the order before it added that" (
  building: Building,
  rounds: [Round; 4],
) {
  watch(building, rounds, watched => {
    book = watched.state.book
    id = book.plans.size()
    if id == 0 { return }
    var older = copy book
    older.forget_inherited()
    before = if book.revises(id) is some(previous) { steps_of(book, previous, false) } else { [] }
    for change in changes_in(older.plan(id).proposal.steps) {
      order = ordered(change) else continue
      expected = order.patterns.intersection(watched.took[change.installs])
      inferred = change.as_order()?.inherited else panic("an order notes what it inherits")
      expect expected.has_all(inferred)
      for missed in expected.difference(inferred) {
        expect changes_in(before).any(earlier => {
          earlier.lock == change.lock and ordered(earlier)?.patterns.has(missed) == true
        })

        expect Str(missed).starts_with("plan") and rounds.any(round => round.repinned is not none)
      }
    }
  })
}

test "an older plan's order is blocked, dropped and passed over as a new one's is" {
  var state = State { register: after_anns_loss() }
  state.register.repin("c1", oval("A1 A2").patterns)
  state.register.move_out("cia", Set.of([key("A2", 1)]))
  replan(edit state, :replace)
  for _ in 0..each(0..3) { expect try_revising(edit state, :replace) }

  state.book.forget_inherited()
  toggle(edit state, "flat1", "A2")
  id = state.book.plans.size()
  expect state.book.take_step(edit state.register, id, 3, "karin", Moment.epoch()) fails Obstacle {
    reason: :repinned_out,
    ..,
  }

  var revised = copy state
  expect try_revising(edit revised, :replace)
  expect ordered(changes_left(revised)[0]) == oval("plan1-k1")

  cancel_and_take_deliveries(edit state)
  expect not spares_chosen(state).has("flat1")
}

test "an older plan stays open for its orders once its key is found" {
  var state = with_both_flats_changed()
  state.book.forget_inherited()
  for pattern in "A1 A2".words() { state.register.record(key(PatternId(pattern), 1), :find) }

  state.book.track(state.register, Moment.epoch())
  expect state.book.plan(1).status == :open
}

test "the successors of a plan that was saved without them are worked out from its old cylinders" {
  var state = with_both_flats_changed()
  tamper_with_plan(edit state.book, 1, plan => plan.proposal.successors = Map())
  if each(true, false) {
    state.register.scrap_spare("c1")
  } else {
    state.register.repin("c1", oval("S").patterns)
  }

  expect state.successors_to("A1") == ["plan1-k1"]
  expect state.successors_to("A2") == ["plan1-k2"]

  state.register.scrap_spare("c2")
  expect state.successors_to("A1").size == 2
}

test "a spare whose pinning wasn't saved is kept once its twin is fitted, and no guess is shown" {
  var state = with_spares_keyed_alike([1, 2, 3])
  state.book.forget_spares()
  expect try_revising(edit state, :replace)
  expect outline(latest_steps(state.book)).starts_with("store:s2 ")
  expect changes_in(state.book.plan(1).proposal.steps).all(change => spare_in(change) is none)
}
