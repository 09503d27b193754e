// No order undoes a repinning.
import ../buildings { ordered }
import ../planner { Strategy }
import ./driver { try_revising }
import ./histories { Round, Watched, watch }
import ./inputs { Building }
import ./models { changes_in, changes_left, saved_plan }

fn Watched.expect_steps_to_respect_repinnings(self) {
  for change in changes_left(@state) {
    patterns = @put_back_by(change).keys().sorted()
    plan = saved_plan(@state.book, @state.book.plans.size())
    match plan.progress(@state.register).readiness(:change_lock(change)) {
      :ready => expect patterns == []
      :blocked(obstacle) if obstacle.reason is :repinned_out =>
        expect patterns != [] and obstacle.about == :patterns(patterns)
      :blocked(_) | :not_needed => {}
    }
  }
}

fn Watched.expect_revision_to_respect_repinnings(self, strategy: Strategy, is_delivered: Bool) {
  var revised = copy @state
  for change in changes_left(@state) {
    if is_delivered and ordered(change) is some(order) {
      revised.register.add_spare(change.installs, order)
    }
  }

  if not try_revising(edit revised, strategy) { return }
  revision = saved_plan(revised.book, revised.book.plans.size()).proposal
  for change in changes_left(@state) {
    patterns = @put_back_by(change)
    expect patterns.is_empty() or revision.dropped_orders.has(change.installs)
    for next in changes_in(revision.steps).filter(next => next.lock == change.lock) {
      expect patterns.is_empty() or next.installs != change.installs
      if ordered(next) is some(order) { expect not order.patterns.has_any(patterns) }
    }
  }
}

test "whatever is repinned out of a lock, no step of a plan or its revision orders it back in" (
  building: Building,
  rounds: [Round; 4],
  strategy: Strategy,
  is_delivered: Bool,
) {
  watch(building, rounds, watched => watched.try_repinnings(repinned => {
    repinned.expect_steps_to_respect_repinnings()
    repinned.expect_revision_to_respect_repinnings(strategy, is_delivered)
  }))
}
