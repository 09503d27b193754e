// Plans for generated buildings, judged by reading the tables row by row.
import server/saved_state
import ./buildings { after_anns_loss, give, key }
import ./ids { CylinderId, HolderId, PatternId }
import ./register { Cylinder, Holder, LockKind, Role }
import ./state { State }

// There are few of everything, so that locks, spares and people often share a pattern.
type Few = Int where 0 <= it < 4
type Several = Int where 0 <= it < 7

fn pattern_id(n: Int) -> PatternId { PatternId("p{n}") }
fn lock_id(n: Int) -> LockId { LockId("lock{n}") }
fn holder_id(n: Int) -> HolderId { HolderId("holder{n}") }

fn pinned(patterns: [Int]) -> Cylinder {
  Cylinder { profile: "oval", patterns: Set.of(patterns.map(n => pattern_id(n))) }
}

fn entitled(role: Role, locks: [Few]) -> Holder {
  Holder { name: "Someone", role, locks: Set.of(locks.map(n => lock_id(n))) }
}

data Building {
  locks: [(LockKind, Few, Few); 4],
  spares: [(Several, Several); 4],
  holders: [(Role, List<Few>, Few); 4],
  stock: List<Several>,
}

fn Building.register(self) -> Register {
  var register = Register()
  for n in 0..7 { register.add_pattern(pattern_id(n), "") }

  for n, (kind, a, b) in @locks {
    register.add_lock(lock_id(n), kind, CylinderId("c{n}"), pinned([a, b]))
  }

  for n, (a, b) in @spares { register.add_spare(CylinderId("c{n + 4}"), pinned([a, b])) }

  for n, (role, locks, pattern) in @holders {
    register.add_holder(holder_id(n), entitled(role, locks))
    give(edit register, holder_id(n), pattern_id(pattern))
  }

  for n in @stock { register.cut(pattern_id(n), 1) }

  register
}

// Who can open which lock. A lost key's holder is none.
fn access(register: Register) -> List<(HolderId?, LockId)> {
  var found = List<(HolderId?, LockId)>()
  for (id, lock) in register.locks.all().to_list() {
    cylinder = register.cylinders.get(lock.cylinder) else panic("a lock has a cylinder")
    for ((pattern, _), status) in register.copies.all().to_list() {
      if not cylinder.patterns.has(pattern) { continue }
      if status is :issued(holder) { found.push((holder, id)) }
      if status is :lost(_) { found.push((none, id)) }
    }
  }

  found
}

// Nobody gains a door that they aren't entitled to. A changed lock shuts lost keys out, and lets in
// those who are entitled to it and whom it `waits_for`.
fn expect_no_harm(was: Register, now: Register, waits_for: fn(Role, LockKind) -> Bool) {
  had = access(was)
  has = access(now)
  for (who, lock) in has.filter(pair => not had.has(pair)) {
    expect who is some(id) and now.holders.get(id) is some(holder) and holder.locks.has(lock)
  }

  for (id, lock) in now.locks.all().to_list() {
    if was.locks.get(id) == lock { continue }
    expect not has.has((none, id))
    for (who, holder) in now.holders.all().to_list() {
      if holder.locks.has(id) and waits_for(holder.role, lock.kind) { expect has.has((who, id)) }
    }
  }
}

// Adopts a plan, and takes its steps in order with nothing in between.
fn expect_plan_to_work(
  edit book: PlanBook,
  edit register: Register,
  strategy: Strategy,
  prices: Prices,
) {
  if access(register).all(((who, _)) => who is not none) {
    expect book.adopt(
      edit register,
      strategy,
      prices,
      Moment.epoch(),
    ) fails Refusal.nothing_compromised
    return
  }

  copies_before = register.copies.size()
  cylinders_before = register.cylinders.size()
  id = book.adopt(edit register, strategy, prices, Moment.epoch())
  plan = book.open_plan(id)
  for number in 1..=plan.proposal.steps.size {
    was = copy register
    book.take_step(edit register, id, number, "karin", Moment.epoch())
    book.track(register, Moment.epoch())
    expect_no_harm(was, register, (_, _) => true)
  }

  expect book.plans.get(id)?.status == :finished
  expect access(register).all(((who, _)) => who is not none)
  keys_cut = register.copies.size() - copies_before
  cylinders_bought = register.cylinders.size() - cylinders_before
  expect plan.estimate.cost
    == keys_cut * prices.key_price + cylinders_bought * prices.cylinder_price
}

// Counts back from the last copy, since those of new patterns come last.
fn nth_key(register: Register, n: Int) -> CopyId {
  keys = register.copies.all().reversed().keys()
  (pattern, number) = keys[n % keys.size]
  key(pattern, number)
}

test "a plan shuts the lost keys out, locks nobody out, and costs what it said" (
  building: Building,
  losses: [(u8, Strategy); 3],
  prices: Prices,
) {
  var register = building.register(), book = PlanBook()
  for (n, strategy) in losses {
    _ = register.record(nth_key(register, n), :lose) catch :wrong_status { continue }
    mixed = propose(register, :mixed, prices, 9).estimate(register, prices)
    expect mixed.cost <= propose(register, :replace, prices, 9).estimate(register, prices).cost
    expect_plan_to_work(edit book, edit register, strategy, prices)
  }
}

type Happening =
  | lose(u8)
  | find(u8)
  | take_back(u8)
  | issue(Few, Several)
  | move_out(Few)
  | entitle(Few, Role, List<Few>)
  | install(Few, Several)
  | scrap(Several)
  | replan(Strategy)

fn PlanBook.cancel_any(edit self) {
  if @plans.get(@plans.size())?.status == :open { @cancel(@plans.size(), Moment.epoch()) }
}

fn Happening.apply(self, edit book: PlanBook, edit register: Register, prices: Prices) {
  match self {
    :lose(n) => register.record(nth_key(register, n), :lose)
    :find(n) => register.record(nth_key(register, n), :find)
    :take_back(n) => register.record(nth_key(register, n), :take_back)
    :issue(holder, pattern) => give(edit register, holder_id(holder), pattern_id(pattern))
    :move_out(holder) => register.move_out(holder_id(holder), Set())
    :entitle(holder, role, locks) =>
      register.update_holder(holder_id(holder), entitled(role, locks))
    :install(lock, cylinder) => register.install(lock_id(lock), CylinderId("c{cylinder}"))
    :scrap(cylinder) => register.scrap_spare(CylinderId("c{cylinder}"))
    :replan(strategy) => {
      book.cancel_any()
      book.adopt(edit register, strategy, prices, Moment.epoch())
    }
  }
}

test "no step does harm, in any order and whatever happens meanwhile" (
  building: Building,
  strategy: Strategy,
  prices: Prices,
  history: List<(Happening, Several)>,
) {
  var register = building.register(), book = PlanBook()
  opening: List<(Happening, Several)> = [(:move_out(0), 0), (:replan(strategy), 1)]
  for (happening, number) in opening + history {
    // Either of these may be refused, and the rules have to hold all the same.
    happening.apply(edit book, edit register, prices) catch _ {}
    was = copy register
    _ = book.take_step(edit register, book.plans.size(), number, "karin", Moment.epoch()) catch _ {}
    book.track(register, Moment.epoch())
    expect_no_harm(was, register, (role, kind) => role is :resident and kind is :shared)
  }

  // However tangled things are by now, a fresh plan gets out of it.
  book.cancel_any()
  expect_plan_to_work(edit book, edit register, strategy, prices)
}

test "the stored data's rules refuse a plan that's marked finished too soon" {
  var before = State { register: after_anns_loss() }
  prices = Prices { key_price: 200, cylinder_price: 1500 }
  id = before.book.adopt(edit before.register, :replace, prices, Moment.epoch())

  status = each(PlanStatus.canceled, PlanStatus.finished)
  var after = copy before, tx = saved_state.fake_tx("karin", Moment.epoch())
  after.book.plans.put(id, Plan { ..before.book.open_plan(id), status })
  saved_state.run_rules(before, after, edit tx)
  expect (tx.broken_rule is none) == (status is :canceled)
}
