// There are two ways to generate a history.
//
// Use `Turns` to show that something holds whatever the caretaker does during a plan. A turn can be
// any change at all, so most of them leave the plan's locks alone.
//
// Use `Round`s for what takes a line of plans, such as a repinning that meets an earlier plan's
// order. Every round tries to revise or adopt a plan, which turns seldom do several times in a row,
// and `Watched` remembers what each lock took when its order was placed.
import ../buildings { give, key, ordered, usual_prices }
import ../ids { CylinderId, HolderId, LockId, PatternId }
import ../plan_book { PlanBook }
import ../planner { Strategy }
import ../proposal { LockChange, Prices }
import ../register { LockKind, Register, Role }
import ../state { State }
import ./driver { attempt, cancel_any, replan, take_a_step, toggle, try_revising }
import ./inputs { Building, Few, Several, entitled, lock_id, nth, nth_key, pinned }
import ./models { changes_left, latest_steps, pins_of }

// Each u8 picks one of the things that are in the register by then, so it may be a newcomer or
// something that a plan has made.
pub type Happening =
  | lose(u8)
  | find(u8)
  | take_back(u8)
  | destroy(u8)
  | issue(holder: u8, pattern: u8)
  | move_in(Role, locks: List<u8>, pattern: u8?)
  | move_out(u8)
  | entitle(u8, Role, locks: List<u8>)
  | add_lock(LockKind, shape: Few, patterns: [u8; 2])
  | add_spare(shape: Few, patterns: [u8; 2])
  | deliver(step: u8, extra_pattern: u8?)
  | install(lock: u8, cylinder: u8)
  | repin(cylinder: u8, dropped: u8?, added: u8?)
  | scrap(u8)
  | replan(Strategy)
  | revise(Strategy)
  | pause

// `turn` goes in the ids of what's added.
pub fn Happening.apply(
  self,
  edit book: PlanBook,
  edit register: Register,
  prices: Prices,
  turn: Int,
) {
  patterns = register.patterns.all().keys()
  cylinders = register.cylinders.all().keys()
  locks = register.locks.all().keys()
  holders = register.holders.all().keys()
  new_cylinder = CylinderId("new{turn}")
  match self {
    :lose(n) => register.record(nth_key(register, n), :lose)
    :find(n) => register.record(nth_key(register, n), :find)
    :take_back(n) => register.record(nth_key(register, n), :take_back)
    :destroy(n) => register.record(nth_key(register, n), :destroy)
    :issue(holder, pattern) => give(edit register, nth(holders, holder), nth(patterns, pattern))
    :move_in(role, doors, pattern) => {
      newcomer = HolderId("new{turn}")
      register.add_holder(newcomer, entitled(role, doors.map(n => nth(locks, n))))
      if pattern is some(n) { give(edit register, newcomer, nth(patterns, n)) }
    }
    :move_out(holder) => register.move_out(nth(holders, holder), Set())
    :entitle(holder, role, doors) =>
      register.update_holder(nth(holders, holder), entitled(role, doors.map(n => nth(locks, n))))
    :add_lock(kind, shape, pins) => {
      cylinder = pinned(shape, pins.map(n => nth(patterns, n)))
      register.add_lock(LockId("new{turn}"), kind, new_cylinder, cylinder)
    }
    :add_spare(shape, pins) =>
      register.add_spare(new_cylinder, pinned(shape, pins.map(n => nth(patterns, n))))
    // The caretaker records a cylinder that the plan ordered, which may have come wrongly pinned.
    :deliver(step, extra_pattern) => {
      changes = latest_steps(book).filter(each => each is :change_lock(_))
      if changes.is_empty() { return }
      :change_lock(change) = nth(changes, step) else return
      var cylinder = ordered(change) else return
      if extra_pattern is some(n) { cylinder.patterns.add(nth(patterns, n)) }
      register.add_spare(change.installs, cylinder)
    }
    :install(lock, cylinder) => register.install(nth(locks, lock), nth(cylinders, cylinder))
    :repin(cylinder, dropped, added) => {
      id = nth(cylinders, cylinder)
      var pins = register.cylinders.get(id)?.patterns else panic("the id is from the register")
      if dropped is some(n) and not pins.is_empty() { pins.swap_remove(nth(pins.keys(), n)) }
      if added is some(n) { pins.add(nth(patterns, n)) }
      register.repin(id, pins)
    }
    :scrap(cylinder) => register.scrap_spare(nth(cylinders, cylinder))
    :replan(strategy) => {
      cancel_any(edit book)
      book.adopt(edit register, strategy, prices, Moment.epoch())
    }
    :revise(strategy) =>
      book.revise(edit register, book.plans.size(), strategy, prices, Moment.epoch())
    :pause => {}
  }
}

// In each turn something happens, and then perhaps a step is taken.
pub type Turns = [(Happening, u8?); 4]

// Calls `check` after each turn.
pub fn live_through(edit state: State, turns: Turns, check: fn(State)) {
  for turn, (happening, step) in turns {
    attempt(
      edit state,
      now => happening.apply(edit now.book, edit now.register, usual_prices, turn),
    )
    if step is some(n) { take_a_step(edit state, n) }
    check(state)
  }
}

// In each round a lock may gain or lose a pattern, and a key to one may be lost. Then the open plan
// is revised, or a new one is adopted, and some of its steps are taken.
pub data Round {
  repinned: (Few, u8)?,
  lost: (Few, u8)?,
  is_afresh: Bool,
  strategy: Strategy,
  steps: Several,
}

// `took` has the patterns that each order's lock took when the order was first seen.
pub data Watched { state: State, took: Map<CylinderId, Set<PatternId>> = Map() }

// Calls `check` after each round.
pub fn watch(building: Building, rounds: [Round], check: fn(Watched)) {
  var watched = Watched { state: State { register: building.register() } }
  for round in rounds {
    watched.play(round)
    check(watched)
  }
}

fn Watched.play(edit self, round: Round) {
  if round.repinned is some((lock, n)) {
    toggle(edit @state, lock_id(lock), nth(@state.register.patterns.all().keys(), n))
  }

  if round.lost is some((lock, n)) and not pins_of(@state.register, lock_id(lock)).is_empty() {
    pattern = nth(pins_of(@state.register, lock_id(lock)).keys(), n)
    number = @state.register.cut(pattern, 1)
    @state.register.record(key(pattern, number), :lose)
  }

  if round.is_afresh or not try_revising(edit @state, round.strategy) {
    replan(edit @state, round.strategy)
  }

  for change in changes_left(@state) {
    if change.source() is :order(_) and not @took.has(change.installs) {
      @took[change.installs] = pins_of(@state.register, change.lock)
    }
  }

  for _ in 0..round.steps { take_a_step(edit @state, 0) }
}

// The patterns of the change's order that its lock took when that was placed, and no longer takes.
pub fn Watched.put_back_by(self, change: LockChange) -> Set<PatternId> {
  order = ordered(change) else return Set()
  present = pins_of(@state.register, change.lock)
  order.patterns.filter(pattern => @took[change.installs].has(pattern) and not present.has(pattern))
}

// Checks things as they are, and after each pattern is repinned out of each lock that's to change.
pub fn Watched.try_repinnings(self, check: fn(Watched)) {
  check(self)
  for change in changes_left(@state) {
    for pattern in pins_of(@state.register, change.lock) {
      var repinned = copy self
      toggle(edit repinned.state, change.lock, pattern)
      check(repinned)
    }
  }
}
