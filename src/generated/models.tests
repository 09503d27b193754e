// Slow, plain answers that come from reading the tables row by row. They check the program's own,
// so they mustn't be rewritten to call the code that they check.
import ../buildings { ordered }
import ../ids { HolderId, LockId, PatternId }
import ../plan_book { Plan, PlanBook }
import ../proposal { LockChange, Step }
import ../register { Cylinder, LockKind, Lockout, Register, Role }
import ../state { State }

// Who can open which lock. A lost key's holder is none.
pub fn access(register: Register) -> List<(HolderId?, LockId)> {
  var found = List<(HolderId?, LockId)>()
  for (id, lock) in register.locks.all().to_list() {
    cylinder = register.cylinders.get(lock.cylinder) else panic("a lock has a cylinder")
    for ((pattern, _), status) in register.copies.all().to_list() {
      if not cylinder.patterns.has(pattern) { continue }
      if status is :issued(holder) { found.push((holder, id)) }
      if status is :lost(_) { found.push((none, id)) }
    }
  }

  found
}

pub fn pins_of(register: Register, lock: LockId) -> Set<PatternId> {
  register.cylinder_in(register.locks.get(lock) else panic("a lock is never removed")).patterns
}

pub fn doors_of(register: Register, who: HolderId) -> Set<LockId> {
  register.holders.get(who)?.locks else panic("a holder is never removed")
}

// The residents who are entitled to some of these locks, and can't open them.
pub fn lockouts_at(register: Register, locks: [LockId]) -> List<Lockout> {
  has = access(register)
  var found = List<Lockout>()
  for (who, holder) in register.holders.all().to_list() {
    closed = locks.filter(lock => holder.locks.has(lock) and not has.has((who, lock)))
    if holder.role is :resident and not closed.is_empty() {
      found.push(Lockout { holder: who, locks: closed.sorted() })
    }
  }

  found.sorted_by(lockout => lockout.holder)
}

// Whether the pattern opens only their doors, both before a plan and after it.
pub fn may_have(was: Register, now: Register, who: HolderId, pattern: PatternId) -> Bool {
  doors_of(was, who).has_all(Set.of(was.locks_opened_by(pattern) + now.locks_opened_by(pattern)))
}

// Nobody gains a door that they aren't entitled to. A changed lock has a cylinder that fits, shuts
// lost keys out, and lets in those who are entitled to it and whom it `waits_for`.
pub fn expect_no_harm(was: Register, now: Register, waits_for: fn(Role, LockKind) -> Bool) {
  had = access(was)
  has = access(now)
  for (who, lock) in has.filter(pair => not had.has(pair)) {
    expect who is some(id) and now.holders.get(id) is some(holder) and holder.locks.has(lock)
  }

  for (id, lock) in now.locks.all().to_list() {
    earlier = was.locks.get(id) else panic("a step adds no lock")
    if earlier == lock { continue }
    expect now.cylinders.get(lock.cylinder)?.profile == was.cylinders.get(earlier.cylinder)?.profile
    expect not has.has((none, id))
    for (who, holder) in now.holders.all().to_list() {
      if holder.locks.has(id) and waits_for(holder.role, lock.kind) { expect has.has((who, id)) }
    }
  }
}

pub fn saved_plan(book: PlanBook, id: Int) -> Plan {
  book.plans.get(id) else panic("a plan is never removed")
}

pub fn latest_steps(book: PlanBook) -> List<Step> {
  book.plans.get(book.plans.size())?.proposal.steps else []
}

// Plan `id` and those that it descends from, newest first.
pub fn line_of(book: PlanBook, id: Int) -> List<Int> {
  if book.plans.get(id - 1)?.status == :revised { [id] + line_of(book, id - 1) } else { [id] }
}

pub fn steps_of(book: PlanBook, id: Int, taken: Bool) -> List<Step> {
  var found = List<Step>()
  for index, step in saved_plan(book, id).proposal.steps {
    if book.receipts.has((id, index + 1)) == taken { found.push(step) }
  }

  found
}

pub fn changes_in(steps: [Step]) -> List<LockChange> {
  steps.filter_map(step => if step is :change_lock(change) { some(change) } else { none })
}

pub fn spare_in(change: LockChange) -> Cylinder? {
  if change.source() is :spare(pinned) { pinned } else { none }
}

// The open plan's lock changes that haven't been taken.
pub fn changes_left(state: State) -> List<LockChange> {
  id = state.book.plans.size()
  if state.book.plans.get(id)?.status == :open {
    changes_in(steps_of(state.book, id, false))
  } else {
    []
  }
}

pub fn stepped_locks(book: PlanBook, id: Int) -> List<LockId> {
  changes_in(line_of(book, id).flat_map(each => steps_of(book, each, true)))
    .map(change => change.lock)
}

pub fn locks_of(plan: Plan) -> List<LockId> {
  changes_in(plan.proposal.steps).map(change => change.lock)
}

pub fn has_lost_pattern_in(plan: Plan, register: Register, lock: LockId) -> Bool {
  plan.lost_keys.any(lost => register.locks_opened_by(lost.pattern).has(lock))
}

// Whether a revision should keep the order. `done` is the register once that revision is done.
pub fn order_serves(state: State, change: LockChange, order: Cylinder, done: Register) -> Bool {
  if state.register.locks.get(change.lock)?.cylinder != change.removes { return false }
  latest = saved_plan(state.book, state.book.plans.size())
  if not has_lost_pattern_in(latest, state.register, change.lock) { return false }
  present = state.register.cylinders.get(change.removes) else panic("a lock has a cylinder")
  people = state.register.holders.all().keys()
  unfinished = state.book.plans.all().values().filter(plan => plan.status is not :finished)
  is_spoiled = order.patterns.difference(present.patterns).any(pattern => {
    made_for = unfinished.flat_map(plan => {
      taking = changes_in(plan.proposal.steps)
        .filter(each => (ordered(each) else spare_in(each))?.patterns.has(pattern) == true)
        .map(each => each.lock)
      if taking.has(change.lock) { taking } else { [] }
    })

    state.register.locks_opened_by(pattern).any(lock => not made_for.has(lock))
      or people.any(who => {
        state.register.keys_of(who).any(held => held.pattern == pattern)
          and not doors_of(state.register, who).has(change.lock)
      })
  })

  all_get_in = people.all(who => {
    not doors_of(state.register, who).has(change.lock)
      or state.register.has_key_for(who, order)
      or order.patterns.any(pattern => may_have(state.register, done, who, pattern))
  })

  state.register.is_compromised(present)
    and not state.register.is_compromised(order)
    and (state.register.cylinders.get(change.installs) else order) == order
    and state.register.lock_with(change.installs) is none
    and all_get_in
    and not is_spoiled
    and present.patterns.has_all(
      change.as_order()?.inherited else panic("an order notes what it inherits")
    )
}
