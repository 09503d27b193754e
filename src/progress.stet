// Judges a plan's steps against the register as it is now. People move and keys go missing while a
// plan is under way, and the caretaker may do some of its work through the other routes.
import ./copies { CopyId, patterns_of }
import ./ids { LockId, PatternId }
import ./proposal { Handout, LockChange, Step, is_as_found }
import ./refusal { Obstacle }
import ./register { Cylinder, Register }
import ./survey { Survey, keeps_out_as_the_register_does }

pub type Readiness = ready | blocked(Obstacle) | not_needed

// `targets` has the cylinder that each of the plan's locks will end up with, unless it's scrapped.
// `changed` has those locks that aren't as the plan found them.
pub type Progress {
  pub readonly register: read Register,
  survey: Survey,
  targets: Map<LockId, Cylinder>,
  changed: Set<LockId>,
}
  claim @survey.matches(@register)

pub fn Progress.new(
  register: Register,
  steps: [Step],
  lost_keys: [CopyId],
  settled_locks: [LockId] = [],
) -> Progress {
  claim identical(result.register, register)

  var progress = Progress { register, survey: Survey(register), targets: Map(), changed: Set() }
  for lock in settled_locks {
    progress.targets[lock] = progress.survey.doors[lock].cylinder
  }

  lost = patterns_of(lost_keys)
  for step in steps {
    :change_lock(change) = step else continue
    if not is_as_found(register, change, lost) { progress.changed.add(change.lock) }
    if progress.target_of(change) is some(cylinder) { progress.targets[change.lock] = cylinder }
  }

  progress
}

// If the caretaker has recorded an ordered cylinder, this is how it was delivered.
fn Progress.target_of(self, change: LockChange) -> Cylinder? {
  if @changed.has(change.lock) { return @survey.doors[change.lock].cylinder }
  @register.cylinders.get(change.installs) else change.as_order()?.cylinder
}

pub fn Progress.is_needed(self, step: Step) -> Bool {
  match step {
    :hand_out(Handout { holder, pattern }) => @survey.people[holder].entitled.any(lock => {
      @targets.get(lock) is some(cylinder)
        and cylinder.patterns.has(pattern)
        and not @survey.can_open(holder, cylinder)
    })
    :change_lock(change) => not @changed.has(change.lock)
  }
}

// Whether everyone whom the step would let through a door is entitled to it, or can open it now.
pub spec fn is_harmless(step: Step, register: Register) -> Bool {
  match step {
    :hand_out(handout) => every lock: LockId {
      if register.lock_takes(lock, handout.pattern) { register.may_enter(handout.holder, lock) }
    }
    :change_lock(change) => {
      cylinder =
        (register.cylinders.row(change.installs) else change.as_order()?.cylinder) else return false
      every key: (PatternId, Int) {
        if register.copies.row(key) is some(:issued(holder)) and cylinder.patterns.has(key.0) {
          register.may_enter(holder, change.lock)
        }
      }
    }
  }
}

pub fn Progress.readiness(self, step: Step) -> Readiness {
  claim if result is :ready { is_harmless(step, @register) }

  // An order never brings back a pattern that its lock has stopped taking.
  claim if result is :ready
      and step is :change_lock(change)
      and change.source() is :order(order)
      and order.inherited is some(patterns) {
    every pattern in patterns { @register.lock_takes(change.lock, pattern) }
  }

  proof keeps_out_as_the_register_does(@survey, @register)
  if not @is_needed(step) { return :not_needed }
  match step {
    :hand_out(handout) => @of_handout(handout)
    :change_lock(change) => @of_change(change)
  }
}

fn Progress.of_handout(self, handout: Handout) -> Readiness {
  Handout { holder, pattern } = handout
  entitled = @survey.people[holder].entitled
  used = @survey.patterns[pattern]
  if used.is_lost { return :blocked(Obstacle { reason: :pattern_is_lost }) }

  // A new key opens nothing yet, so the cylinders that are still to come count too.
  will_trespass =
    @targets.any((lock, cylinder) => cylinder.patterns.has(pattern) and not entitled.has(lock))
  if will_trespass or not entitled.has_all(used.opens) {
    return :blocked(Obstacle { reason: :lets_others_in, about: :holders([holder]) })
  }

  :ready
}

fn Progress.of_change(self, change: LockChange) -> Readiness {
  cylinder = @target_of(change) else return :blocked(Obstacle { reason: :unknown_cylinder })
  if @register.lock_with(change.installs) is not none {
    return :blocked(Obstacle { reason: :not_a_spare })
  }

  // The plan's keys were chosen for these patterns, and an id can be given to another cylinder.
  if change.expected() is some(planned) and planned.patterns != cylinder.patterns {
    return :blocked(Obstacle { reason: :wrong_patterns })
  }

  if @register.obstacle(change.lock, @survey.doors[change.lock].lock, cylinder) is some(obstacle) {
    return :blocked(obstacle)
  }

  holders = @survey.intruders(change.lock, cylinder)
  if not holders.is_empty() {
    return :blocked(Obstacle { reason: :lets_others_in, about: :holders(holders) })
  }

  order = change.as_order() else return :ready
  patterns = order.repinned_out(@survey.doors[change.lock].cylinder).keys().sorted()
  if patterns.is_empty() { return :ready }
  :blocked(Obstacle { reason: :repinned_out, about: :patterns(patterns) })
}
