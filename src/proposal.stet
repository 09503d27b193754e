// A way to shut the lost keys out, and what it costs.
import json { Json }
import server/http
import server/store
import ./ids { CylinderId, HolderId, LockId, PatternId }
import ./register { Cylinder, Register }

pub data Handout { holder: HolderId, pattern: PatternId }

// A cylinder to buy from the locksmith. `inherited` has those of its patterns that the lock took
// when it was placed. Older plans were saved without that, and older_plans.stet works it out.
pub data Order { cylinder: read Cylinder, inherited: read Set<PatternId>? }

pub fn Order.inherited_patterns(self) -> read Set<PatternId> {
  @inherited else panic("an older plan is repaired before its orders are judged")
}

// Returns the patterns that the order would put back, if the lock has the `present` cylinder.
pub fn Order.repinned_out(self, present: Cylinder) -> Set<PatternId> {
  @inherited_patterns().difference(present.patterns)
}

// Returns the patterns of the order that the lock didn't take when it was placed.
pub fn Order.added(self) -> Set<PatternId> { @cylinder.patterns.difference(@inherited_patterns()) }

// Where a lock's next cylinder comes from. A spare was in the register when the plan chose it, and
// `pinned` is how it was then, except in the oldest plans. An order stays an order when it's
// delivered, or kept by a revision. Once it's dropped or its plan is canceled, its delivery is just
// a spare.
pub type Source = order(Order) | spare(pinned: read Cylinder?)

// The private fields are how its `Source` is saved, and shown in a reply.
pub type LockChange {
  pub readonly lock: LockId,
  pub readonly removes: CylinderId,
  pub readonly installs: CylinderId,
  order: Cylinder?,
  spare: Cylinder? = none,
  inherited: Set<PatternId>? = none,
}

pub LockChange is Json { skip inherited }
pub LockChange is store.Row

pub fn LockChange.new(
  lock: LockId,
  removes: CylinderId,
  installs: CylinderId,
  source: Source,
) -> LockChange {
  match source {
    :order(Order { cylinder, inherited }) => LockChange {
      lock,
      removes,
      installs,
      order: cylinder,
      inherited,
    }
    :spare(pinned) => LockChange { lock, removes, installs, order: none, spare: pinned }
  }
}

pub fn LockChange.source(self) -> Source {
  cylinder = @order else return :spare(@spare)
  :order(Order { cylinder, inherited: @inherited })
}

pub fn LockChange.as_order(self) -> read Order? {
  match @source() {
    :order(order) => order
    :spare(_) => none
  }
}

// Returns the cylinder that the plan chose its keys for.
pub fn LockChange.expected(self) -> read Cylinder? {
  match @source() {
    :order(order) => order.cylinder
    :spare(pinned) => pinned
  }
}

pub fn LockChange.set_inherited(edit self, take patterns: Set<PatternId>) { @inherited = patterns }

// Whether the lock has the cylinder that the plan found there. That one took one of its `lost`
// patterns, which tells it from one that has been repinned to shut them all out.
pub fn is_as_found(register: Register, change: LockChange, lost: Set<PatternId>) -> Bool {
  register.locks.get(change.lock)?.cylinder == change.removes
    and register.takes_any(change.removes, lost)
}

pub type Step = hand_out(Handout) | change_lock(LockChange)
pub Step is Json { tag = :member("action") }

pub spec fn changes(steps: [Step], lock: LockId) -> Bool {
  any step in steps { step is :change_lock(change) and change.lock == lock }
}

pub data NewPattern is Json { id: PatternId, opens: List<LockId> }

// `successors` has the new pattern that takes each lost one's place, except in older saved plans.
// `settled_locks` are those of a revision's ancestors that need no change, but may still need keys.
// Of the previous plan's orders, it installs `kept_orders`, and has no use for `dropped_orders`.
pub data Proposal {
  new_patterns: List<NewPattern>,
  steps: List<Step>,
  successors: Map<PatternId, PatternId> = Map(),
  settled_locks: List<LockId> = [],
  kept_orders: List<CylinderId> = [],
  dropped_orders: List<CylinderId> = [],
}

// The locksmith's prices for cutting one key, and for one new cylinder.
pub type Kronor = Int where 0 <= it <= 1_000_000
pub data Prices is http.Query { key_price: Kronor, cylinder_price: Kronor }

pub data KeysNeeded { pattern: PatternId, holders: List<HolderId>, from_stock: Int, to_cut: Int }
pub data Estimate is Json { keys: List<KeysNeeded>, cylinders_to_buy: Int, cost: Int }

pub fn Proposal.estimate(self, register: Register, prices: Prices) -> Estimate {
  var recipients = Map<PatternId, List<HolderId>>()
  for step in @steps {
    if step is :hand_out(handout) {
      recipients.get_or_insert(handout.pattern, []).push(handout.holder)
    }
  }

  keys = recipients.map((pattern, holders) => {
    from_stock = min(holders.size, register.counts(pattern).in_stock)
    KeysNeeded { pattern, holders, from_stock, to_cut: holders.size - from_stock }
  })

  orders = @steps.count(step => step is :change_lock(change) and change.source() is :order(_))
  cylinders_to_buy = orders - @kept_orders.size
  cost =
    keys.sum(needed => needed.to_cut) * prices.key_price + cylinders_to_buy * prices.cylinder_price
  Estimate { keys, cylinders_to_buy, cost }
}
