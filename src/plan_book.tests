// Plans for generated buildings, judged by reading the tables row by row.
import server/saved_state
import ./buildings { after_anns_loss, give, key, oval, usual_prices }
import ./ids { CylinderId, HolderId, PatternId }
import ./proposal { Handout, LockChange }
import ./refusal { Obstacle }
import ./register { Cylinder, Holder, LockKind, Role }
import ./state { State }

// There are few of everything, so that locks, spares and people often share a pattern.
type Few = Int where 0 <= it < 4
type Several = Int where 0 <= it < 7

fn pattern_id(n: Int) -> PatternId { PatternId("p{n}") }
fn lock_id(n: Int) -> LockId { LockId("lock{n}") }
fn holder_id(n: Int) -> HolderId { HolderId("holder{n}") }

// Most cylinders are oval, so that a spare often fits.
fn pinned(shape: Few, patterns: [PatternId]) -> Cylinder {
  Cylinder { profile: if shape == 2 { "round" } else { "oval" }, patterns: Set.of(patterns) }
}

fn entitled(role: Role, locks: [LockId]) -> Holder {
  Holder { name: "Someone", role, locks: Set.of(locks) }
}

data Building {
  locks: [(LockKind, Few, Few, Few); 4],  // each with a shape and two patterns
  spares: [(Few, Several, Several); 4],
  holders: [(Role, List<Few>, Few); 4],
  stock: List<Several>,
}

fn Building.register(self) -> Register {
  var register = Register()
  for n in 0..7 { register.add_pattern(pattern_id(n), "") }

  for n, (kind, shape, a, b) in @locks {
    cylinder = pinned(shape, [pattern_id(a), pattern_id(b)])
    register.add_lock(lock_id(n), kind, CylinderId("c{n}"), cylinder)
  }

  for n, (shape, a, b) in @spares {
    register.add_spare(CylinderId("c{n + 4}"), pinned(shape, [pattern_id(a), pattern_id(b)]))
  }

  for n, (role, locks, pattern) in @holders {
    register.add_holder(holder_id(n), entitled(role, locks.map(lock => lock_id(lock))))
    give(edit register, holder_id(n), pattern_id(pattern))
  }

  for n in @stock { register.cut(pattern_id(n), 1) }

  register
}

// Who can open which lock. A lost key's holder is none.
fn access(register: Register) -> List<(HolderId?, LockId)> {
  var found = List<(HolderId?, LockId)>()
  for (id, lock) in register.locks.all().to_list() {
    cylinder = register.cylinders.get(lock.cylinder) else panic("a lock has a cylinder")
    for ((pattern, _), status) in register.copies.all().to_list() {
      if not cylinder.patterns.has(pattern) { continue }
      if status is :issued(holder) { found.push((holder, id)) }
      if status is :lost(_) { found.push((none, id)) }
    }
  }

  found
}

// Nobody gains a door that they aren't entitled to. A changed lock has a cylinder that fits, shuts
// lost keys out, and lets in those who are entitled to it and whom it `waits_for`.
fn expect_no_harm(was: Register, now: Register, waits_for: fn(Role, LockKind) -> Bool) {
  had = access(was)
  has = access(now)
  for (who, lock) in has.filter(pair => not had.has(pair)) {
    expect who is some(id) and now.holders.get(id) is some(holder) and holder.locks.has(lock)
  }

  for (id, lock) in now.locks.all().to_list() {
    earlier = was.locks.get(id) else panic("a step adds no lock")
    if earlier == lock { continue }
    expect now.cylinders.get(lock.cylinder)?.profile == was.cylinders.get(earlier.cylinder)?.profile
    expect not has.has((none, id))
    for (who, holder) in now.holders.all().to_list() {
      if holder.locks.has(id) and waits_for(holder.role, lock.kind) { expect has.has((who, id)) }
    }
  }
}

// Adopts a plan, and takes its steps in order with nothing in between.
fn expect_plan_to_work(
  edit book: PlanBook,
  edit register: Register,
  strategy: Strategy,
  prices: Prices,
) {
  if access(register).all(((who, _)) => who is not none) {
    expect book.adopt(
      edit register,
      strategy,
      prices,
      Moment.epoch(),
    ) fails Refusal.nothing_compromised
    return
  }

  copies_before = register.copies.size()
  cylinders_before = register.cylinders.size()
  id = book.adopt(edit register, strategy, prices, Moment.epoch())
  plan = book.open_plan(id)
  for number in 1..=plan.proposal.steps.size {
    was = copy register
    book.take_step(edit register, id, number, "karin", Moment.epoch())
    book.track(register, Moment.epoch())
    expect_no_harm(was, register, (_, _) => true)
  }

  expect book.plans.get(id)?.status == :finished
  expect access(register).all(((who, _)) => who is not none)
  keys_cut = register.copies.size() - copies_before
  cylinders_bought = register.cylinders.size() - cylinders_before
  expect plan.estimate.cost
    == keys_cut * prices.key_price + cylinders_bought * prices.cylinder_price
}

// Counts back from the last id, since those that a plan makes come late in the alphabet.
fn nth<T: Copy>(ids: [T], n: Int) -> T { ids[ids.size - 1 - n % ids.size] }

fn nth_key(register: Register, n: Int) -> CopyId {
  (pattern, number) = nth(register.copies.all().keys(), n)
  key(pattern, number)
}

test "a plan shuts the lost keys out, locks nobody out, and costs what it said" (
  building: Building,
  losses: [(u8, Strategy); 3],
  prices: Prices,
) {
  var register = building.register(), book = PlanBook()
  for (n, strategy) in losses {
    _ = register.record(nth_key(register, n), :lose) catch :wrong_status { continue }
    mixed = propose(register, :mixed, prices, 9).estimate(register, prices)
    expect mixed.cost <= propose(register, :replace, prices, 9).estimate(register, prices).cost
    expect_plan_to_work(edit book, edit register, strategy, prices)
  }
}

// Adopts plan 1, after holder `loser` has lost their key. Returns none if that key opens nothing.
fn Building.with_plan(self, loser: Few, strategy: Strategy) -> State? {
  var state = State { register: @register() }
  for id in state.register.keys_of(holder_id(loser)) { state.register.record(id, :lose) }

  state.book.adopt(
    edit state.register,
    strategy,
    usual_prices,
    Moment.epoch(),
  ) catch :nothing_compromised {
    return none
  }

  state
}

// Takes plan 1's first ready step, or its last, until none is ready.
fn State.take_ready_steps(edit self, last_first: Bool) {
  numbers = List.filled_by(@book.latest_steps().size, index => index + 1)
  loop {
    ready = numbers.filter(number => @is_ready(1, number))
    number = (if last_first { ready.last() } else { ready.first() }) else break
    @book.take_step(edit @register, 1, number, "karin", Moment.epoch())
  }

  @book.track(@register, Moment.epoch())
}

fn State.expect_handouts_to_be_deserved(self) {
  for receipt in @book.receipts.all().values() {
    given = receipt.key else continue
    expect @register.copies.get((given.pattern, given.number)) is some(:issued(who))
      and @register.holders.get(who) is some(holder)
      and @register.locks_opened_by(given.pattern).all(lock => holder.locks.has(lock))
  }
}

test "a key that a plan hands out only comes to open doors that its holder is entitled to" (
  building: Building,
  loser: Few,
  strategy: Strategy,
  last_first: Bool,
) {
  adopted = building.with_plan(loser, strategy) else return
  var untouched = copy adopted
  untouched.take_ready_steps(last_first)
  untouched.expect_handouts_to_be_deserved()
  expect untouched.book.plans.get(1)?.status == :finished

  // The same goes if any one entitlement is withdrawn after the plan was made.
  for (who, holder) in adopted.register.holders.all().to_list() {
    for withdrawn in holder.locks {
      var state = copy adopted
      locks = holder.locks.filter(lock => lock != withdrawn)
      state.register.update_holder(who, Holder { ..holder, locks })
      state.take_ready_steps(last_first)
      state.expect_handouts_to_be_deserved()
    }
  }
}

fn cylinders_taking(register: Register, pattern: PatternId) -> Int {
  register.cylinders.all().values().count(cylinder => cylinder.patterns.has(pattern))
}

test "no other key to a spare would fit fewer cylinders than the one that a resident is handed" (
  building: Building,
) {
  for loser in 0..4 {
    var state = building.with_plan(loser, :spares) else continue
    was = copy state.register
    state.take_ready_steps(false)
    steps = state.book.latest_steps()
    for step in steps {
      :hand_out(Handout { holder: who, pattern: given }) = step else continue
      holder = was.holders.get(who) else panic("a holder is never removed")
      is_new = cylinders_taking(was, given) == 0
      if holder.role is :contractor or is_new { continue }

      // Another key would only have done if it opens just their doors, before the plan and after.
      narrower = was.patterns.all().keys().filter(other => {
        opened = was.locks_opened_by(other) + state.register.locks_opened_by(other)
        cylinders_taking(was, other) < cylinders_taking(was, given)
          and opened.all(lock => holder.locks.has(lock))
      })

      expect steps.any(each => {
        each is :change_lock(change)
          and change.spare is some(spare)
          and spare.patterns.has(given)
          and not narrower.any(other => spare.patterns.has(other))
      })
    }
  }
}

fn homes_opened_by(register: Register, pattern: PatternId) -> Set<LockId> {
  opened = register.locks_opened_by(pattern)
  Set.of(opened.filter(id => register.locks.get(id)?.kind == :private))
}

// Whoever might have been given an old pattern, as a new tenant might, can still be let through
// each of its doors, by a key that opens no further private lock.
fn expect_successors(was: Register, now: Register) {
  for pattern in was.patterns.all().keys() {
    homes = homes_opened_by(was, pattern)
    for lock in was.locks_opened_by(pattern) {
      expect now.patterns.all().keys().any(next => {
        now.locks_opened_by(next).has(lock) and homes.has_all(homes_opened_by(now, next))
      })
    }
  }
}

test "after a plan, a newcomer can be let in without the key to someone else's home" (
  building: Building,
  vacated: List<Few>,
) {
  for loser in 0..4 {
    var emptied = copy building
    for n in vacated { emptied.holders[n].1.clear() }

    var state = emptied.with_plan(loser, :spares) else continue
    was = copy state.register
    state.take_ready_steps(false)
    expect_successors(was, state.register)
  }
}

test "a plan locks nobody out, however a cylinder that it counts on has come to be pinned" (
  building: Building,
  loser: Few,
  strategy: Strategy,
  dropped: List<u8>,
  added: List<u8>,
) {
  adopted = building.with_plan(loser, strategy) else return
  patterns = adopted.register.patterns.all().keys()
  for step in adopted.book.latest_steps() {
    :change_lock(change) = step else continue
    var state = copy adopted
    planned = (change.order else state.register.cylinders.get(change.installs))
      else panic("a plan orders a cylinder or uses a spare")
    if change.order is none { state.register.scrap_spare(change.installs) }
    pins = planned.patterns.difference(Set.of(dropped.map(n => nth(patterns, n))))
      .union(Set.of(added.map(n => nth(patterns, n))))
    state.register.add_spare(change.installs, Cylinder { ..planned, patterns: pins })
    state.take_ready_steps(false)

    if pins != planned.patterns and state.register.lock_with(change.installs) is none { continue }
    has = access(state.register)
    for (who, holder) in state.register.holders.all().to_list() {
      if holder.locks.has(change.lock) { expect has.has((who, change.lock)) }
    }
  }
}

test "wherever a plan is canceled, the next one uses every cylinder that was delivered for it" (
  building: Building,
  loser: Few,
) {
  var begun = building.with_plan(loser, :replace) else return
  steps = copy begun.book.latest_steps()
  for taken in 0..steps.size {
    var state = copy begun
    state.book.cancel(1, Moment.epoch())
    for n, step in steps[taken..] {
      if step is :change_lock(change) and change.order is some(cylinder) {
        state.register.add_spare(CylinderId("delivered{n}"), cylinder)
      }
    }

    expect_plan_to_work(edit state.book, edit state.register, :spares, usual_prices)
    expect state.book.plans.get(2)?.estimate.cylinders_to_buy == 0
    begun.book.take_step(edit begun.register, 1, taken + 1, "karin", Moment.epoch())
  }
}

// Each u8 picks one of the things that are in the register by then, so it may be a newcomer or
// something that a plan has made.
type Happening =
  | lose(u8)
  | find(u8)
  | take_back(u8)
  | destroy(u8)
  | issue(holder: u8, pattern: u8)
  | move_in(Role, locks: List<u8>, pattern: u8?)
  | move_out(u8)
  | entitle(u8, Role, locks: List<u8>)
  | add_lock(LockKind, shape: Few, patterns: [u8; 2])
  | add_spare(shape: Few, patterns: [u8; 2])
  | deliver(step: u8, extra_pattern: u8?)
  | install(lock: u8, cylinder: u8)
  | repin(cylinder: u8, dropped: u8?, added: u8?)
  | scrap(u8)
  | replan(Strategy)
  | revise(Strategy)
  | pause

fn PlanBook.cancel_any(edit self) {
  if @plans.get(@plans.size())?.status == :open { @cancel(@plans.size(), Moment.epoch()) }
}

fn PlanBook.latest_steps(self) -> List<Step> { @plans.get(@plans.size())?.proposal.steps else [] }

// `turn` goes in the ids of what's added.
fn Happening.apply(self, edit book: PlanBook, edit register: Register, prices: Prices, turn: Int) {
  patterns = register.patterns.all().keys()
  cylinders = register.cylinders.all().keys()
  locks = register.locks.all().keys()
  holders = register.holders.all().keys()
  new_cylinder = CylinderId("new{turn}")
  match self {
    :lose(n) => register.record(nth_key(register, n), :lose)
    :find(n) => register.record(nth_key(register, n), :find)
    :take_back(n) => register.record(nth_key(register, n), :take_back)
    :destroy(n) => register.record(nth_key(register, n), :destroy)
    :issue(holder, pattern) => give(edit register, nth(holders, holder), nth(patterns, pattern))
    :move_in(role, doors, pattern) => {
      newcomer = HolderId("new{turn}")
      register.add_holder(newcomer, entitled(role, doors.map(n => nth(locks, n))))
      if pattern is some(n) { give(edit register, newcomer, nth(patterns, n)) }
    }
    :move_out(holder) => register.move_out(nth(holders, holder), Set())
    :entitle(holder, role, doors) =>
      register.update_holder(nth(holders, holder), entitled(role, doors.map(n => nth(locks, n))))
    :add_lock(kind, shape, pins) => {
      cylinder = pinned(shape, pins.map(n => nth(patterns, n)))
      register.add_lock(LockId("new{turn}"), kind, new_cylinder, cylinder)
    }
    :add_spare(shape, pins) =>
      register.add_spare(new_cylinder, pinned(shape, pins.map(n => nth(patterns, n))))
    // The caretaker records a cylinder that the plan ordered, which may have come wrongly pinned.
    :deliver(step, extra_pattern) => {
      changes = book.latest_steps().filter(each => each is :change_lock(_))
      if changes.is_empty() { return }
      :change_lock(change) = nth(changes, step) else return
      var cylinder = change.order else return
      if extra_pattern is some(n) { cylinder.patterns.add(nth(patterns, n)) }
      register.add_spare(change.installs, cylinder)
    }
    :install(lock, cylinder) => register.install(nth(locks, lock), nth(cylinders, cylinder))
    :repin(cylinder, dropped, added) => {
      id = nth(cylinders, cylinder)
      var pins = register.cylinders.get(id)?.patterns else panic("the id is from the register")
      if dropped is some(n) and not pins.is_empty() { pins.swap_remove(nth(pins.keys(), n)) }
      if added is some(n) { pins.add(nth(patterns, n)) }
      register.repin(id, pins)
    }
    :scrap(cylinder) => register.scrap_spare(nth(cylinders, cylinder))
    :replan(strategy) => {
      book.cancel_any()
      book.adopt(edit register, strategy, prices, Moment.epoch())
    }
    :revise(strategy) =>
      book.revise(edit register, book.plans.size(), strategy, prices, Moment.epoch())
    :pause => {}
  }
}

fn Plan.locks(self) -> List<LockId> { @proposal.lock_changes().map(change => change.lock) }

// Plan `id` and those that it descends from, newest first.
fn PlanBook.line(self, id: Int) -> List<Int> {
  if @plans.get(id - 1)?.status == :revised { [id] + @line(id - 1) } else { [id] }
}

fn PlanBook.steps_of(self, id: Int, taken: Bool) -> List<Step> {
  var found = List<Step>()
  for index, step in @plan(id).proposal.steps {
    if @receipts.has((id, index + 1)) == taken { found.push(step) }
  }

  found
}

fn changes_in(steps: [Step]) -> List<LockChange> {
  steps.filter_map(step => if step is :change_lock(change) { some(change) } else { none })
}

fn PlanBook.stepped_locks(self, id: Int) -> List<LockId> {
  changes_in(@line(id).flat_map(each => @steps_of(each, true))).map(change => change.lock)
}

// The residents who are entitled to some of these locks, and can't open them.
fn lockouts_at(register: Register, locks: [LockId]) -> List<Lockout> {
  has = access(register)
  var found = List<Lockout>()
  for (who, holder) in register.holders.all().to_list() {
    closed = locks.filter(lock => holder.locks.has(lock) and not has.has((who, lock)))
    if holder.role is :resident and not closed.is_empty() {
      found.push(Lockout { holder: who, locks: closed.sorted() })
    }
  }

  found.sorted_by(lockout => lockout.holder)
}

// Makes a change as the server would. It may be refused, and the rules have to hold all the same.
fn State.attempt(edit self, change: fn(edit State) fails Refusal | Obstacle) {
  before = copy self
  change(edit self) catch _ {}
  @book.track(@register, Moment.epoch())

  var tx = saved_state.fake_tx("karin", Moment.epoch())
  saved_state.run_rules(before, self, edit tx)
  expect tx.broken_rule is none

  for (id, plan) in @book.plans.all().to_list() {
    if plan.status is not :finished or before.book.plans.get(id)?.status == :finished { continue }
    expect lockouts_at(@register, plan.locks() + @book.stepped_locks(id)) == []
    for (_, lock) in @register.locks.all().to_list() {
      pins = @register.cylinder_in(lock).patterns
      expect not plan.lost_keys.any(lost => {
        @register.copies.get((lost.pattern, lost.number)) is some(:lost(_))
          and pins.has(lost.pattern)
      })
    }
  }
}

// Returns whether the caretaker is told that the step is ready.
fn State.is_ready(self, id: Int, number: Int) -> Bool {
  plan = @book.plans.get(id) else return false
  step = plan.proposal.steps.get(number - 1) else return false
  plan.status is :open
    and not @book.receipts.has((id, number))
    and plan.progress(@register).readiness(step) is :ready
}

test "a step that's ready is accepted, and none does harm, whatever happens meanwhile" (
  building: Building,
  strategy: Strategy,
  prices: Prices,
  history: List<(Happening, u8)>,
) {
  var state = State { register: building.register() }
  opening: List<(Happening, u8)> = [(:move_out(0), 0), (:replan(strategy), 1)]
  for turn, (happening, n) in opening + history {
    state.attempt(now => happening.apply(edit now.book, edit now.register, prices, turn))

    was = copy state.register
    number = Int(n) % (state.book.latest_steps().size + 2)  // The first and last aren't steps.
    id = state.book.plans.size()
    was_ready = state.is_ready(id, number)
    receipts = state.book.receipts.size()
    state.attempt(now => {
      _ = now.book.take_step(edit now.register, id, number, "karin", Moment.epoch())
    })

    expect state.book.receipts.size() == receipts + Int(was_ready)
    expect_no_harm(was, state.register, (role, kind) => role is :resident and kind is :shared)
  }

  // However tangled things are by now, a fresh plan gets out of it.
  state.book.cancel_any()
  expect_plan_to_work(edit state.book, edit state.register, strategy, prices)
}

fn Plan.has_lost_pattern_in(self, register: Register, lock: LockId) -> Bool {
  @lost_keys.any(lost => register.locks_opened_by(lost.pattern).has(lock))
}

// Checks plan 1's list against the locks that `stepped` has, that differ from how they `were`, or
// that take none of its lost patterns.
fn State.expect_lockouts(self, were: Register, stepped: [LockId]) {
  plan = @book.plans.get(1) else panic("a plan has been adopted")
  changed = plan.locks().filter(id => {
    stepped.has(id)
      or @register.locks.get(id) != were.locks.get(id)
      or not plan.has_lost_pattern_in(@register, id)
  })

  expected = lockouts_at(@register, changed)
  expect @book.locked_out(@register, 1, plan) == expected

  // Once nobody is listed, it's only open for one of the other two reasons.
  if plan.status is :open and expected.is_empty() {
    expect not plan.has_shut_out(@register) or @book.has_work_left(@register, 1, plan)
  }
}

test "a plan lists whom it has locked out, and finishes just when the last of them has a key" (
  building: Building,
  loser: Few,
  strategy: Strategy,
  meanwhile: List<Happening>,
) {
  var state = building.with_plan(loser, strategy) else return
  were = copy state.register
  var stepped = List<LockId>()
  for turn, step in copy state.book.latest_steps() {
    if meanwhile.get(turn) is some(happening) {
      state.attempt(now => happening.apply(edit now.book, edit now.register, usual_prices, turn))
    }

    if state.is_ready(1, turn + 1) {
      state.attempt(now => {
        _ = now.book.take_step(edit now.register, 1, turn + 1, "karin", Moment.epoch())
      })

      if step is :change_lock(change) { stepped.push(change.lock) }
    }

    state.expect_lockouts(were, stepped)
  }

  plan = state.book.plans.get(1) else panic("a plan has been adopted")
  for lockout in lockouts_at(state.register, plan.locks()) {
    for id in lockout.locks {
      lock = state.register.locks.get(id) else panic("a lock is never removed")
      pins = state.register.cylinder_in(lock).patterns.keys()
      pattern = pins.first() else continue  // It has been repinned to take no key.
      state.attempt(now => give(edit now.register, lockout.holder, pattern))
      state.expect_lockouts(were, stepped)
    }
  }
}

// Returns false if there's no open plan, or its revision would have no steps.
fn State.try_revising(edit self, strategy: Strategy) -> Bool {
  id = @book.plans.size()
  @attempt(
    now => Happening.revise(strategy).apply(edit now.book, edit now.register, usual_prices, 0)
  )
  @book.plans.size() > id
}

// Takes one of the latest plan's ready steps, which is the first if `n` is 0.
fn State.take_a_step(edit self, n: Int) {
  id = @book.plans.size()
  numbers = List.filled_by(@book.latest_steps().size, index => index + 1)
  ready = numbers.filter(number => @is_ready(id, number))
  if ready.is_empty() { return }
  @attempt(now => {
    _ = now.book.take_step(edit now.register, id, ready[n % ready.size], "karin", Moment.epoch())
  })
}

fn doors_of(register: Register, who: HolderId) -> Set<LockId> {
  register.holders.get(who)?.locks else panic("a holder is never removed")
}

// Whether the pattern opens only their doors, both before a plan and after it.
fn may_have(was: Register, now: Register, who: HolderId, pattern: PatternId) -> Bool {
  doors_of(was, who).has_all(Set.of(was.locks_opened_by(pattern) + now.locks_opened_by(pattern)))
}

// The ticket's rules for keeping an order, where `done` is the register once the revision is done.
fn State.order_serves(self, change: LockChange, order: Cylinder, done: Register) -> Bool {
  if @register.locks.get(change.lock)?.cylinder != change.removes { return false }
  if not @book.plan(@book.plans.size()).has_lost_pattern_in(@register, change.lock) { return false }
  present = @register.cylinders.get(change.removes) else panic("a lock has a cylinder")
  people = @register.holders.all().keys()
  unfinished = @book.plans.all().values().filter(plan => plan.status is not :finished)
  is_spoiled = order.patterns.difference(present.patterns).any(pattern => {
    made_for = unfinished.flat_map(plan => {
      taking = changes_in(plan.proposal.steps)
        .filter(each => (each.order else each.spare)?.patterns.has(pattern) == true)
        .map(each => each.lock)
      if taking.has(change.lock) { taking } else { [] }
    })

    @register.locks_opened_by(pattern).any(lock => not made_for.has(lock)) or people.any(who => {
      @register.keys_of(who).any(held => held.pattern == pattern)
        and not doors_of(@register, who).has(change.lock)
    })
  })

  all_get_in = people.all(who => {
    not doors_of(@register, who).has(change.lock)
      or @register.has_key_for(who, order)
      or order.patterns.any(pattern => may_have(@register, done, who, pattern))
  })

  @register.is_compromised(present)
    and not @register.is_compromised(order)
    and (@register.cylinders.get(change.installs) else order) == order
    and @register.lock_with(change.installs) is none
    and all_get_in
    and not is_spoiled
    and present.patterns.has_all(change.inherited else panic("an order notes what it inherits"))
}

// Checks which of the open plan's orders the revision keeps and drops. Returns how many it keeps.
fn State.expect_orders(self, revision: Proposal, done: Register) -> Int {
  var kept = 0, dropped = List<CylinderId>()
  for change in changes_in(@book.steps_of(@book.plans.size(), false)) {
    order = change.order else continue
    is_kept = revision.steps.has(:change_lock(change))
    expect is_kept == @order_serves(change, order, done)
    if is_kept {
      kept += 1
    } else if @register.lock_with(change.installs) is none {
      dropped.push(change.installs)
    }
  }

  expect revision.dropped_orders == dropped.sorted()
  kept
}

// Revises a copy of the state, and takes the steps in order with nothing in between.
fn State.expect_revision_to_work(self, strategy: Strategy) {
  var state = copy self
  if not state.try_revising(strategy) { return }
  expect state.register.copies.all().to_list() == @register.copies.all().to_list()
  expect state.register.locks.all().to_list() == @register.locks.all().to_list()
  expect state.book.receipts.all().to_list() == @book.receipts.all().to_list()

  id = state.book.plans.size()
  plan = state.book.plan(id)
  for number in 1..=plan.proposal.steps.size {
    was = copy state.register
    state.book.take_step(edit state.register, id, number, "karin", Moment.epoch())
    state.book.track(state.register, Moment.epoch())
    expect_no_harm(was, state.register, (_, _) => true)
  }

  done = state.register
  has = access(done)
  expect has.all(((who, _)) => who is not none)
  for step in plan.proposal.steps {
    if step is :hand_out(given) {
      expect may_have(@register, done, given.holder, given.pattern)
    }
  }

  // Whoever is still without a key to one of these plans' locks may have none of its keys.
  locks = state.book.line(id).flat_map(each => state.book.plan(each).locks())
  for who in done.holders.all().keys() {
    for lock in locks.filter(lock => doors_of(done, who).has(lock) and not has.has((who, lock))) {
      fitted = done.cylinder_in(done.locks.get(lock) else panic("a lock is never removed"))
      expect not fitted.patterns.any(pattern => may_have(@register, done, who, pattern))
    }
  }

  if lockouts_at(done, locks) == [] { expect state.book.plan(id).status == :finished }
  orders = changes_in(plan.proposal.steps).count(change => change.order is not none)
  bought = orders - @expect_orders(plan.proposal, done)
  expect plan.estimate.cost == (done.copies.size() - @register.copies.size()) * 200 + bought * 1500
  expect plan.proposal.new_patterns.size == done.patterns.size() - @register.patterns.size()
}

// In each turn something happens, and then perhaps a step is taken.
type Turns = [(Happening, u8?); 4]

fn State.live_through(edit self, turns: Turns, check: fn(State)) {
  for turn, (happening, step) in turns {
    @attempt(now => happening.apply(edit now.book, edit now.register, usual_prices, turn))
    if step is some(n) { @take_a_step(n) }
    check(self)
  }
}

test "whatever has happened, a revision keeps just the orders that serve, and works in its order" (
  building: Building,
  loser: Few,
  strategies: [Strategy; 2],
  turns: Turns,
) {
  var state = building.with_plan(loser, strategies[0]) else return
  state.live_through(turns, now => now.expect_revision_to_work(strategies[1]))
}

test "whichever pattern a lock gains or loses, a revision keeps just the orders that serve" (
  building: Building,
  loser: Few,
  strategies: [Strategy; 2],
  taken: Few,
  repinned: u8,
) {
  var begun = building.with_plan(loser, strategies[0]) else return
  for _ in 0..taken { begun.take_a_step(0) }

  lock = nth(begun.book.plan(1).locks(), repinned)
  for pattern in begun.register.patterns.all().keys() {
    var state = copy begun
    state.toggle(lock, pattern)
    state.expect_revision_to_work(strategies[1])
  }
}

// Takes some of the latest plan's steps, and revises a copy of the state before each.
fn State.expect_same_work(self, strategy: Strategy, picks: [u8]) {
  var state = copy self
  id = state.book.plans.size()
  settled = state.book.plan(id).proposal.settled_locks
  var ended = copy state
  for _ in state.book.latest_steps() { ended.take_a_step(0) }

  for at, n in picks {
    left = state.book.steps_of(id, false)
    var revised = copy state
    var steps = List<Step>()
    if revised.try_revising(strategy) {
      plan = revised.book.plan(id + 1)
      expect plan.estimate.cylinders_to_buy == 0
      expect plan.proposal.dropped_orders == [] and plan.proposal.new_patterns == []
      steps = plan.proposal.steps
    }

    // NOTES.md has the two exceptions. A step may have freed a key for someone who got no handout.
    freed = steps.filter(step => {
      :hand_out(given) = step else return false
      @register.locks_opened_by(given.pattern)
          .any(lock => { not doors_of(@register, given.holder).has(lock) })
        and state.register.locks_opened_by(given.pattern).any(lock => {
          settled.has(lock) and not access(ended.register).has((given.holder, lock))
        })
    })

    // That key, or a step that's taken ahead of its turn, may make a handout needless.
    if freed.is_empty() and picks[..at].all(pick => pick == 0) {
      expect steps == left
    } else {
      expect changes_in(steps) == changes_in(left)
        and steps.all(step => left.has(step) or freed.has(step))
      state.expect_revision_to_work(strategy)
    }

    state.take_a_step(n)
  }
}

test "if only its own steps have been taken, revising a plan or a revision leaves the same work" (
  building: Building,
  loser: Few,
  strategies: [Strategy; 3],
  turns: Turns,
  picks: [u8; 6]?,
) {
  var state = building.with_plan(loser, strategies[0]) else return
  state.expect_same_work(strategies[1], picks else [0; 6])
  state.live_through(turns, _ => {})
  if state.try_revising(strategies[2]) { state.expect_same_work(strategies[1], picks else [0; 6]) }
}

test "a revision keeps the cylinders that were delivered for a canceled plan" (
  building: Building,
  loser: Few,
  taken: Few,
  picks: [u8; 6]?,
) {
  var state = building.with_plan(loser, :replace) else return
  for _ in 0..taken { state.take_a_step(0) }

  left = changes_in(state.book.steps_of(1, false))
  if left.is_empty() { return }
  state.book.cancel(1, Moment.epoch())
  for change in left {
    state.register.add_spare(change.installs, change.order else panic("`replace` only orders"))
  }

  state.book.adopt(edit state.register, :spares, usual_prices, Moment.epoch())
  state.expect_same_work(:replace, picks else [0; 6])
}

// In each round a lock may gain or lose a pattern, and a key to one may be lost. Then the open plan
// is revised, or a new one is adopted, and some of its steps are taken.
data Round {
  repinned: (Few, u8)?,
  lost: (Few, u8)?,
  is_afresh: Bool,
  strategy: Strategy,
  steps: Several,
}

// `took` has the patterns that each order's lock took when the order was first seen.
data Watched { state: State, took: Map<CylinderId, Set<PatternId>> = Map() }

fn pins_of(register: Register, lock: LockId) -> Set<PatternId> {
  register.cylinder_in(register.locks.get(lock) else panic("a lock is never removed")).patterns
}

// Repins the lock to take the pattern, or to stop taking it. That may be refused.
fn State.toggle(edit self, id: LockId, pattern: PatternId) {
  lock = @register.locks.get(id) else panic("a lock is never removed")
  var pins = pins_of(@register, id)
  if pins.has(pattern) { pins.swap_remove(pattern) } else { pins.add(pattern) }
  @attempt(now => now.register.repin(lock.cylinder, pins))
}

fn State.replan(edit self, strategy: Strategy) {
  @attempt(
    now => Happening.replan(strategy).apply(edit now.book, edit now.register, usual_prices, 0)
  )
}

// The open plan's lock changes that haven't been taken.
fn State.changes_left(self) -> List<LockChange> {
  id = @book.plans.size()
  if @book.plans.get(id)?.status == :open { changes_in(@book.steps_of(id, false)) } else { [] }
}

fn Building.watch(self, rounds: [Round], check: fn(Watched)) {
  var watched = Watched { state: State { register: @register() } }
  for round in rounds {
    watched.play(round)
    check(watched)
  }
}

fn Watched.play(edit self, round: Round) {
  if round.repinned is some((lock, n)) {
    @state.toggle(lock_id(lock), nth(@state.register.patterns.all().keys(), n))
  }

  if round.lost is some((lock, n)) and not pins_of(@state.register, lock_id(lock)).is_empty() {
    pattern = nth(pins_of(@state.register, lock_id(lock)).keys(), n)
    number = @state.register.cut(pattern, 1)
    @state.register.record(key(pattern, number), :lose)
  }

  if round.is_afresh or not @state.try_revising(round.strategy) { @state.replan(round.strategy) }
  for change in @state.changes_left() {
    if change.order is not none and not @took.has(change.installs) {
      @took[change.installs] = pins_of(@state.register, change.lock)
    }
  }

  for _ in 0..round.steps { @state.take_a_step(0) }
}

// The patterns of the change's order that its lock took when that was placed, and no longer takes.
fn Watched.put_back_by(self, change: LockChange) -> Set<PatternId> {
  order = change.order else return Set()
  present = pins_of(@state.register, change.lock)
  order.patterns.filter(pattern => @took[change.installs].has(pattern) and not present.has(pattern))
}

// Checks things as they are, and after each pattern is repinned out of each lock that's to change.
fn Watched.try_repinnings(self, check: fn(Watched)) {
  check(self)
  for change in @state.changes_left() {
    for pattern in pins_of(@state.register, change.lock) {
      var repinned = copy self
      repinned.state.toggle(change.lock, pattern)
      check(repinned)
    }
  }
}

fn Watched.expect_steps_to_respect_repinnings(self) {
  for change in @state.changes_left() {
    patterns = @put_back_by(change).keys().sorted()
    plan = @state.book.open_plan(@state.book.plans.size())
    match plan.progress(@state.register).readiness(:change_lock(change)) {
      :ready => expect patterns == []
      :blocked(obstacle) if obstacle.reason is :repinned_out =>
        expect patterns != [] and obstacle.patterns == patterns
      :blocked(_) | :not_needed => {}
    }
  }
}

fn Watched.expect_revision_to_respect_repinnings(self, strategy: Strategy, is_delivered: Bool) {
  var revised = copy @state
  for change in @state.changes_left() {
    if is_delivered and change.order is some(order) {
      revised.register.add_spare(change.installs, order)
    }
  }

  if not revised.try_revising(strategy) { return }
  revision = revised.book.plan(revised.book.plans.size()).proposal
  for change in @state.changes_left() {
    patterns = @put_back_by(change)
    expect patterns.is_empty() or revision.dropped_orders.has(change.installs)
    for next in revision.lock_changes().filter(next => next.lock == change.lock) {
      expect patterns.is_empty() or next.installs != change.installs
      if next.order is some(order) { expect not order.patterns.has_any(patterns) }
    }
  }
}

test "whatever is repinned out of a lock, no step of a plan or its revision orders it back in" (
  building: Building,
  rounds: [Round; 4],
  strategy: Strategy,
  is_delivered: Bool,
) {
  building.watch(rounds, watched => watched.try_repinnings(repinned => {
    repinned.expect_steps_to_respect_repinnings()
    repinned.expect_revision_to_respect_repinnings(strategy, is_delivered)
  }))
}

// Cancels the open plan. Each order that's left is then delivered, and added as a spare.
fn State.cancel_and_take_deliveries(edit self) {
  left = @changes_left()
  @book.cancel_any()
  for change in left {
    if change.order is some(order) {
      @register.add_spare(CylinderId("delivered-{change.installs}"), order)
    }
  }
}

// Returns the spare that a new plan would put in each lock.
fn State.spares_chosen(self) -> Map<LockId, Cylinder> {
  proposal = propose(@register, :spares, usual_prices, @book.next_id(), @book.unfinished())
  Map.of_pairs(proposal.lock_changes()
    .filter_map(change => { change.spare.map(spare => (copy change.lock, spare)) }))
}

// As with any spare, a home may only share a pattern with doors whose keys all open it already.
fn Watched.expect_deliveries_to_respect_repinnings(self) {
  var state = copy @state
  state.cancel_and_take_deliveries()
  chosen = state.spares_chosen()
  register = state.register
  for change in @state.changes_left() {
    spare = chosen.get(change.lock) else continue
    if register.locks.get(change.lock)?.kind == :shared { continue }
    for pattern in @put_back_by(change).intersection(spare.patterns) {
      for other in register.locks_opened_by(pattern) {
        expect pins_of(register, change.lock).has_all(pins_of(register, other))
      }
    }
  }
}

test "whatever is repinned out of a home, no delivered cylinder lets another door's key back in" (
  building: Building,
  rounds: [Round; 4],
) {
  building.watch(rounds, watched => {
    watched.try_repinnings(repinned => repinned.expect_deliveries_to_respect_repinnings())
  })
}

// Lets a test edit a saved plan as no method would.
pub fn tamper_with_plan(edit book: PlanBook, id: Int, change: fn(edit Plan)) {
  expect book.plans.update(id, change)
}

// Leaves the plans as an earlier version would have saved them.
fn PlanBook.forget_inherited(edit self) {
  for id in @plans.all().keys() {
    tamper_with_plan(edit self, id, plan => {
      for edit step in plan.proposal.steps {
        if edit step is :change_lock(change) { change.inherited = none }
      }
    })
  }
}

test "what an older plan's order inherits is worked out, unless the order before it added that" (
  building: Building,
  rounds: [Round; 4],
) {
  building.watch(rounds, watched => {
    book = watched.state.book
    id = book.plans.size()
    if id == 0 { return }
    var older = copy book
    older.forget_inherited()
    before = if book.revises(id) is some(previous) { book.steps_of(previous, false) } else { [] }
    for change in changes_in(older.steps(id, older.plan(id))) {
      order = change.order else continue
      expected = order.patterns.intersection(watched.took[change.installs])
      inferred = change.inherited else panic("an order notes what it inherits")
      expect expected.has_all(inferred)
      for missed in expected.difference(inferred) {
        expect changes_in(before).any(earlier => {
          earlier.lock == change.lock and earlier.order?.patterns.has(missed) == true
        })

        expect Str(missed).starts_with("plan") and rounds.any(round => round.repinned is not none)
      }
    }
  })
}

test "an older plan's order is blocked, dropped and passed over as a new one's is" {
  var state = State { register: after_anns_loss() }
  state.register.repin("c1", oval("A1 A2").patterns)
  state.register.move_out("cia", Set.of([key("A2", 1)]))
  state.replan(:replace)
  for _ in 0..each(0..3) { expect state.try_revising(:replace) }

  state.book.forget_inherited()
  state.toggle("flat1", "A2")
  id = state.book.plans.size()
  expect state.book.take_step(edit state.register, id, 3, "karin", Moment.epoch()) fails Obstacle {
    reason: :repinned_out,
    ..,
  }

  var revised = copy state
  expect revised.try_revising(:replace)
  expect revised.changes_left()[0].order == oval("plan1-k1")

  state.cancel_and_take_deliveries()
  expect not state.spares_chosen().has("flat1")
}

fn State.expect_deliveries_to_keep_their_places(self) {
  var delivered = copy self
  delivered.cancel_and_take_deliveries()
  before = delivered.spares_chosen()
  placed = @changes_left().filter(change => before.get(change.lock) == change.order)
  for other in @register.locks.all().keys() {
    for pattern in Set.of(@register.patterns.all().keys()).difference(pins_of(@register, other)) {
      var state = copy delivered
      state.toggle(other, pattern)
      chosen = state.spares_chosen()
      for change in placed {
        if change.lock != other
            and change.order is some(order)
            and not order.patterns.has(pattern) {
          expect chosen.get(change.lock) == order
        }
      }
    }
  }
}

test "a delivery keeps its place, whichever other lock gains a pattern that it doesn't take" (
  building: Building,
  rounds: [Round; 3],
) {
  building.watch(rounds, watched => watched.state.expect_deliveries_to_keep_their_places())
}
