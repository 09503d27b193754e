// The buildings that this folder's tests generate. histories.tests generates what then happens in
// them, driver.tests acts as the caretaker, and models.tests judges the result.
import ../buildings { give, key, usual_prices }
import ../copies { CopyId }
import ../ids { CylinderId, HolderId, LockId, PatternId }
import ../planner { Strategy }
import ../register { Cylinder, Holder, LockKind, Register, Role }
import ../state { State }

// There are few of everything, so that locks, spares and people often share a pattern.
pub type Few = Int where 0 <= it < 4

pub type Several = Int where 0 <= it < 7

fn pattern_id(n: Int) -> PatternId { PatternId("p{n}") }

pub fn lock_id(n: Int) -> LockId { LockId("lock{n}") }

fn holder_id(n: Int) -> HolderId { HolderId("holder{n}") }

// Most cylinders are oval, so that a spare often fits.
pub fn pinned(shape: Few, patterns: [PatternId]) -> Cylinder {
  Cylinder { profile: if shape == 2 { "round" } else { "oval" }, patterns: Set.of(patterns) }
}

pub fn entitled(role: Role, locks: [LockId]) -> Holder {
  Holder { name: "Someone", role, locks: Set.of(locks) }
}

// Counts back from the last id, since those that a plan makes come late in the alphabet.
pub fn nth<T: Copy>(ids: [T], n: Int) -> T { ids[ids.size - 1 - n % ids.size] }

pub fn nth_key(register: Register, n: Int) -> CopyId {
  (pattern, number) = nth(register.copies.all().keys(), n)
  key(pattern, number)
}

pub data Building {
  locks: [(LockKind, Few, Few, Few); 4],  // each with a shape and two patterns
  spares: [(Few, Several, Several); 4],
  holders: [(Role, List<Few>, Few); 4],
  stock: List<Several>,
}

pub fn Building.register(self) -> Register {
  var register = Register()
  for n in 0..7 { register.add_pattern(pattern_id(n), "") }

  for n, (kind, shape, a, b) in @locks {
    cylinder = pinned(shape, [pattern_id(a), pattern_id(b)])
    register.add_lock(lock_id(n), kind, CylinderId("c{n}"), cylinder)
  }

  for n, (shape, a, b) in @spares {
    register.add_spare(CylinderId("c{n + 4}"), pinned(shape, [pattern_id(a), pattern_id(b)]))
  }

  for n, (role, locks, pattern) in @holders {
    register.add_holder(holder_id(n), entitled(role, locks.map(lock => lock_id(lock))))
    give(edit register, holder_id(n), pattern_id(pattern))
  }

  for n in @stock { register.cut(pattern_id(n), 1) }

  register
}

// Adopts plan 1, after holder `loser` has lost their key. Returns none if that key opens nothing.
pub fn Building.with_plan(self, loser: Few, strategy: Strategy) -> State? {
  var state = State { register: @register() }
  for id in state.register.keys_of(holder_id(loser)) { state.register.record(id, :lose) }

  state.book.adopt(
    edit state.register,
    strategy,
    usual_prices,
    Moment.epoch(),
  ) catch :nothing_compromised {
    return none
  }

  state
}
