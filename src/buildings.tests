// Buildings and prices for other tests to start from.
import ./copies { CopyId }
import ./ids { HolderId, LockId, PatternId }
import ./proposal { LockChange, Prices, Step }
import ./register { Cylinder, Holder, Register, Role }

pub const usual_prices = Prices { key_price: 200, cylinder_price: 1500 }

// `patterns` and `locks` here are ids with spaces between them.
pub fn oval(patterns: Str) -> Cylinder {
  Cylinder { profile: "oval", patterns: Set.of(patterns.words().map(id => PatternId(id))) }
}

pub fn person(role: Role, locks: Str) -> Holder {
  Holder { name: "Someone", role, locks: Set.of(locks.words().map(id => LockId(id))) }
}

pub fn key(pattern: PatternId, number: Int) -> CopyId { CopyId { pattern, number } }

pub fn give(edit register: Register, holder: HolderId, pattern: PatternId) {
  number = register.cut(pattern, 1)
  register.record(key(pattern, number), :issue(holder))
}

// Ann and Bo live in flat 1, and Cia in flat 2. The patterns S and T are left for spares.
pub fn two_flats() -> Register {
  var register = Register()
  for id in "A1 A2 SV S T".words() { register.add_pattern(PatternId(id), "") }

  register.add_lock("flat1", :private, "c1", oval("A1"))
  register.add_lock("flat2", :private, "c2", oval("A2"))
  register.add_lock("laundry", :shared, "c3", oval("A1 A2 SV"))
  register.add_lock("entrance", :shared, "c4", oval("A1 A2 SV"))
  register.add_holder("ann", person(:resident, "flat1 laundry entrance"))
  register.add_holder("bo", person(:resident, "flat1 laundry entrance"))
  register.add_holder("cia", person(:resident, "flat2 laundry entrance"))
  register.add_holder("plumber", person(:contractor, "laundry entrance"))
  give(edit register, "ann", "A1")
  give(edit register, "bo", "A1")
  give(edit register, "cia", "A2")
  give(edit register, "plumber", "SV")
  register
}

pub fn after_anns_loss() -> Register {
  var register = two_flats()
  register.record(key("A1", 1), :lose)
  register
}

// Says who or what gets what, as in "ann:S flat1:s1".
pub fn outline(steps: [Step]) -> Text {
  parts = steps.map(step => match step {
    :hand_out(handout) => "{handout.holder}:{handout.pattern}"
    :change_lock(change) => "{change.lock}:{change.installs}"
  })

  parts.join(" ")
}

pub fn ordered(change: LockChange) -> Cylinder? {
  if change.source() is :order(order) { order.cylinder } else { none }
}
