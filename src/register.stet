// The register of one building. Other modules can read it, but can only change it by its methods.
import json { Json }
import server/store
import ./copies { CopyId, Counts, Event, Status, patterns_of }
import ./ids { CylinderId, HolderId, LockId, PatternId }
import ./refusal { Obstacle, Refusal }

pub type Description = Text where it.size <= 200

// One way of cutting a key. All of its copies open the same cylinders.
pub data Pattern { description: Description }

pub data CopyIndexes {
  issued_to: store.Index<HolderId>,
  issued: store.Index<PatternId>,
  lost: store.Index<PatternId>,
}

CopyIndexes is store.Indexes<(PatternId, Int), Status> {
  fn add_keys(edit self, id: (PatternId, Int), status: Status) {
    if status is :issued(holder) { @issued_to.add(holder) }
    if status is :issued(_) { @issued.add(id.0) }
    if status is :lost(_) { @lost.add(id.0) }
  }
}

// A cylinder's shape, such as "oval" or "round". It only fits a lock that has the same.
pub type Profile = Text where 1 <= it.size <= 40

// `patterns` are those that open it.
pub data Cylinder is Json { profile: Profile, patterns: Set<PatternId> }

pub type LockKind = private | shared
pub data Lock { kind: LockKind, cylinder: CylinderId }

pub data LockIndexes { cylinder: store.Index<CylinderId> }

LockIndexes is store.Indexes<LockId, Lock> {
  fn add_keys(edit self, _id: LockId, lock: Lock) { @cylinder.add_unique(lock.cylinder) }
}

pub type Name = Text where not it.is_blank() and it.size <= 200, "must have 1 to 200 bytes"
pub type Role = resident | contractor

// `locks` are those that the holder is entitled to open, whichever keys they have.
pub data Holder { name: Name, role: Role, locks: Set<LockId> }

pub type Register {
  pub readonly patterns: store.Table<PatternId, Pattern> = store.Table(),
  pub readonly copies: store.Table<(PatternId, Int), Status, store.InMemory, CopyIndexes> =
    store.Table(),
  pub readonly cylinders: store.Table<CylinderId, Cylinder> = store.Table(),
  pub readonly locks: store.Table<LockId, Lock, store.InMemory, LockIndexes> = store.Table(),
  pub readonly holders: store.Table<HolderId, Holder> = store.Table(),
}

pub Register is store.Tables

pub fn Register.new() -> Register { Register {} }

pub fn Register.add_pattern(edit self, id: PatternId, description: Description) {
  if @patterns.has(id) { fail Refusal.id_taken }
  @patterns.insert(id, Pattern { description })
}

pub spec fn Register.status_of(self, id: CopyId) -> Status? { @copies.row((id.pattern, id.number)) }

// Whether the copies numbered `from..to` are new and in stock, and the others are as they were.
spec fn Register.has_new_stock(
  self,
  earlier: Register,
  pattern: PatternId,
  from: Int,
  to: Int,
) -> Bool {
  every key: (PatternId, Int) {
    if key.0 == pattern and from <= key.1 < to {
      earlier.copies.row(key) is none and @copies.row(key) is some(:in_stock)
    } else {
      @copies.row(key) == earlier.copies.row(key)
    }
  }
}

// Adds copies to the stock, and returns the number of the first.
pub fn Register.cut(edit self, pattern: PatternId, count: Size) -> ignorable Int {
  claim succeeds == @patterns.has(pattern)
  claim if succeeds { @has_new_stock(old self, pattern, result, result + count) }

  if not @patterns.has(pattern) { fail Refusal.unknown_pattern }
  first = @copies.count_under(pattern) + 1
  for number in first..first + count { @copies.insert((pattern, number), :in_stock) }

  first
}

// Records what has happened to a copy, and returns its new status.
pub fn Register.record(edit self, id: CopyId, event: Event) -> ignorable Status {
  spec next = (old self).status_of(id)?.after(event)
  claim succeeds == (next is not none and if event is :issue(holder) { @holders.has(holder) })
  claim if succeeds { result == next and @status_of(id) == next }
  claim @copies.differs_only_at(old @copies, (id.pattern, id.number))

  was = @copies.get((id.pattern, id.number)) else fail Refusal.unknown_copy
  if event is :issue(holder) and not @holders.has(holder) { fail Refusal.unknown_holder }
  status = was.after(event) else fail Refusal.wrong_status
  @copies.put((id.pattern, id.number), status)
  status
}

// Issues the first copy that's in stock, or else a new one.
pub fn Register.hand_out(edit self, holder: HolderId, pattern: PatternId) -> CopyId {
  claim if succeeds {
    result.pattern == pattern and @status_of(result) == :issued(holder)
  }

  claim if succeeds { (old self).status_of(result) is none | some(:in_stock) }
  claim if succeeds {
    @copies.differs_only_at(old @copies, (pattern, result.number))
  }

  stocked = @copies.all().under(pattern).keys().first_where(key => @copies.get(key) == :in_stock)
  id = CopyId { pattern, number: stocked?.1 else @cut(pattern, 1) }
  @record(id, :issue(holder))
  id
}

spec fn Register.statuses_of(self, pattern: PatternId) -> [Status] {
  @copies.entries().filter(((key, _)) => key.0 == pattern).map(((_, status)) => status)
}

pub fn Register.counts(self, pattern: PatternId) -> Counts {
  claim result.cut == @copies.count_under(pattern)
  claim result.cut == result.in_stock + result.issued + result.lost + result.destroyed
  claim result.in_stock == @statuses_of(pattern).count_of(:in_stock)
  claim result.issued == @statuses_of(pattern).count(status => status is :issued(_))
  claim result.lost == @statuses_of(pattern).count(status => status is :lost(_))
  claim result.destroyed == @statuses_of(pattern).count_of(:destroyed)

  found = @copies.all().under(pattern).to_list()

  // Both lists are in the order of their keys, so it's enough that they have the same rows.
  spec rows = @copies.entries().filter(((key, _)) => key.0 == pattern)
  prove rows.strictly_sorted((a, b) => a.0 < b.0)
  prove every row in found { @copies.entries().has(row) and row.0.0 == pattern }
  prove every row in rows { found.map(each => each.0).has(row.0) }
  proof same_members_sorted(found, rows, (a, b) => a.0 < b.0)
  Counts.of(found.map(((_, status)) => status))
}

pub fn Register.keys_of(self, holder: HolderId) -> List<CopyId> {
  claim every id: CopyId { result.has(id) == (@status_of(id) == :issued(holder)) }

  held = @copies.all_with_key(it => it.issued_to, holder).keys()
  held.map(((pattern, number)) => CopyId { pattern, number })
}

// Returns the lock that a cylinder is in, or none for a spare.
pub fn Register.lock_with(self, cylinder: CylinderId) -> LockId? {
  claim if result is some(id) { @locks.row(id)?.cylinder == cylinder }
  claim every id: LockId {
    if @locks.row(id)?.cylinder == cylinder { result == id }
  }

  (id, _) = try @locks.find(it => it.cylinder, cylinder)
  id
}

pub fn Register.add_spare(edit self, id: CylinderId, cylinder: Cylinder) {
  if @cylinders.has(id) { fail Refusal.id_taken }
  if not cylinder.patterns.all(pattern => @patterns.has(pattern)) { fail Refusal.unknown_pattern }
  @cylinders.insert(id, cylinder)
}

spec fn Register.is_spare(self, id: CylinderId) -> Bool {
  @cylinders.row(id) is not none and every lock: LockId { @locks.row(lock)?.cylinder != id }
}

pub fn Register.scrap_spare(edit self, id: CylinderId) {
  claim succeeds == (old self).is_spare(id)
  claim if succeeds { @cylinders.row(id) is none }

  if not @cylinders.has(id) { fail Refusal.unknown_cylinder }
  if @lock_with(id) is not none { fail Refusal.not_a_spare }
  @cylinders.remove(id)
}

// Records a lock along with the cylinder that's already in it. That can't be one of the spares.
pub fn Register.add_lock(
  edit self,
  id: LockId,
  kind: LockKind,
  cylinder_id: CylinderId,
  cylinder: Cylinder,
) {
  if @locks.has(id) { fail Refusal.id_taken }
  @add_spare(cylinder_id, cylinder)
  @locks.insert(id, Lock { kind, cylinder: cylinder_id })
}

pub fn Register.add_holder(edit self, id: HolderId, holder: Holder) {
  if @holders.has(id) { fail Refusal.id_taken }
  @put_holder(id, holder)
}

pub fn Register.update_holder(edit self, id: HolderId, holder: Holder) {
  if not @holders.has(id) { fail Refusal.unknown_holder }
  @put_holder(id, holder)
}

fn Register.put_holder(edit self, id: HolderId, holder: Holder) {
  if not holder.locks.all(lock => @locks.has(lock)) { fail Refusal.unknown_lock }
  @holders.put(id, holder)
}

spec fn after_move_out(key: (PatternId, Int), holder: HolderId, returned: Set<CopyId>) -> Status {
  if returned.has(CopyId { pattern: key.0, number: key.1 }) { :in_stock } else { :lost(holder) }
}

// Ends a holder's entitlements. Any key that they don't return is lost, and those are the result.
pub fn Register.move_out(edit self, id: HolderId, returned: Set<CopyId>) -> ignorable List<CopyId> {
  claim succeeds
    == ((old @holders).has(id)
      and every key in returned { (old self).status_of(key) == :issued(id) })
  claim if succeeds { @holders.row(id) is some(holder) and holder.locks.is_empty() }
  claim if succeeds {
    every key: (PatternId, Int) {
      was = (old @copies).row(key)
      @copies.row(key)
        == if was == :issued(id) { some(after_move_out(key, id, returned)) } else { was }
    }
  }

  if not @holders.update(id, holder => holder.locks.clear()) { fail Refusal.unknown_holder }
  held = @keys_of(id)
  if not Set.of(held).has_all(returned) { fail Refusal.not_their_key }
  for at, key in held {
    invariant every other: (PatternId, Int) {
      is_done = held[..at].has(CopyId { pattern: other.0, number: other.1 })
      @copies.row(other)
        == if is_done {
          some(after_move_out(other, id, returned))
        } else {
          (old @copies).row(other)
        }
    }

    @record(key, if returned.has(key) { :take_back } else { :lose })
  }

  held.filter(key => not returned.has(key))
}

pub fn Register.has_lost_copy(self, pattern: PatternId) -> Bool {
  claim result == any number: Int { @copies.row((pattern, number)) is some(:lost(_)) }

  @copies.count_by(it => it.lost, pattern) > 0
}

// Returns whether a lost key opens the cylinder.
pub fn Register.is_compromised(self, cylinder: Cylinder) -> Bool {
  claim result == any key: (PatternId, Int) {
    @copies.row(key) is some(:lost(_)) and cylinder.patterns.has(key.0)
  }

  cylinder.patterns.any(pattern => @has_lost_copy(pattern))
}

pub fn Register.cylinder_in(self, lock: Lock) -> Cylinder {
  @cylinders.get(lock.cylinder) else panic("a cylinder that's in a lock is never scrapped")
}

pub spec fn Register.lock_takes(self, id: LockId, pattern: PatternId) -> Bool {
  @locks.row(id) is some(lock)
    and @cylinders.row(lock.cylinder) is some(cylinder)
    and cylinder.patterns.has(pattern)
}

// Whether the copy is lost, and opens the lock.
pub spec fn Register.exposes(self, key: CopyId, lock: LockId) -> Bool {
  @status_of(key) is some(:lost(_)) and @lock_takes(lock, key.pattern)
}

// Whether any lost copy opens the lock.
pub spec fn Register.is_exposed(self, lock: LockId) -> Bool {
  any key: (PatternId, Int) {
    @copies.row(key) is some(:lost(_)) and @lock_takes(lock, key.0)
  }
}

// This reads every lock, so to ask about many patterns, use `openings`.
pub fn Register.locks_opened_by(self, pattern: PatternId) -> List<LockId> {
  claim every id: LockId { result.has(id) == @lock_takes(id, pattern) }

  @locks.all().keys().filter(id => @opens(pattern, id))
}

fn Register.opens(self, pattern: PatternId, id: LockId) -> Bool {
  @locks.get(id) is some(lock)
    and @cylinders.read(lock.cylinder, cylinder => cylinder.patterns.has(pattern)) == true
}

// The locks that each pattern opens, in the order of their ids.
pub type Openings { locks: Map<PatternId, List<LockId>> = Map() }

pub fn Openings.of(self, pattern: PatternId) -> [LockId] { @locks.get(pattern) else return [] }

pub fn Register.openings(self) -> Openings {
  claim every pattern: PatternId {
    every id: LockId { result.of(pattern).has(id) == @lock_takes(id, pattern) }
  }

  var openings = Openings {}
  locks = @locks.all().to_list()
  for at, (id, lock) in locks {
    invariant every pattern: PatternId {
      every other: LockId {
        openings.of(pattern).has(other)
          == (@lock_takes(other, pattern) and any i in 0..at { locks[i].0 == other })
      }
    }

    cylinder = @cylinder_in(lock)
    spec before = openings
    for pattern in cylinder.patterns {
      invariant every each: PatternId {
        every other: LockId {
          openings.of(each).has(other)
            == (before.of(each).has(other)
              or (other == id and cylinder.patterns.has(each) and not _rest.has(each)))
        }
      }

      openings.locks.get_or_insert(pattern, []).push(id)
    }
  }

  openings
}

pub fn Register.has_lock_for_any(self, patterns: Set<PatternId>) -> Bool {
  claim result == any id: LockId {
    any pattern in patterns { @lock_takes(id, pattern) }
  }

  @locks.all().values().any(lock => @takes_any(lock.cylinder, patterns))
}

pub fn Register.takes_any(self, id: CylinderId, patterns: Set<PatternId>) -> Bool {
  @cylinders.read(id, cylinder => cylinder.patterns.any(pattern => patterns.has(pattern))) == true
}

pub fn Register.lost_keys(self) -> List<CopyId> {
  claim every id: CopyId { result.has(id) == (@status_of(id) is some(:lost(_))) }

  @copies.all_by(it => it.lost).keys().map(((pattern, number)) => CopyId { pattern, number })
}

// Returns the patterns of those of the keys that are lost today.
pub fn Register.still_lost(self, keys: [CopyId]) -> Set<PatternId> {
  claim every pattern: PatternId {
    result.has(pattern)
      == any key in keys { key.pattern == pattern and @status_of(key) is some(:lost(_)) }
  }

  patterns_of(keys.filter(key => @copies.get((key.pattern, key.number)) is some(:lost(_))))
}

// Whether the holder has a key that opens the lock.
pub spec fn Register.lets_in(self, holder: HolderId, lock: LockId) -> Bool {
  any key: (PatternId, Int) {
    @copies.row(key) == :issued(holder) and @lock_takes(lock, key.0)
  }
}

// Whether the holder is entitled to the lock, or can open it anyway.
pub spec fn Register.may_enter(self, holder: HolderId, lock: LockId) -> Bool {
  (@holders.row(holder) is some(row) and row.locks.has(lock)) or @lets_in(holder, lock)
}

// Whether nobody has gained a door that they aren't entitled to, and nor has any lost key.
pub spec fn Register.lets_no_stranger_in(self, earlier: Register) -> Bool {
  every lock: LockId {
    (every holder: HolderId {
      if @lets_in(holder, lock) { earlier.may_enter(holder, lock) }
    })
      and every key: CopyId {
        if @exposes(key, lock) { earlier.exposes(key, lock) }
      }
  }
}

// Returns those who hold a key that opens the cylinder.
fn Register.carriers_for(self, cylinder: Cylinder) -> Set<HolderId> {
  claim every holder: HolderId {
    result.has(holder) == any key: (PatternId, Int) {
      @copies.row(key) == :issued(holder) and cylinder.patterns.has(key.0)
    }
  }

  var found = Set<HolderId>()
  for pattern in cylinder.patterns {
    invariant every holder: HolderId {
      found.has(holder) == any key: (PatternId, Int) {
        @copies.row(key) == :issued(holder)
          and cylinder.patterns.has(key.0)
          and not _rest.has(key.0)
      }
    }

    found.extend(@carriers_of(pattern))
  }

  found
}

fn Register.carriers_of(self, pattern: PatternId) -> List<HolderId> {
  claim every holder: HolderId {
    result.has(holder) == any number: Int { @copies.row((pattern, number)) == :issued(holder) }
  }

  @copies.all_with_key(it => it.issued, pattern).values().map(status => {
    :issued(holder) = status else panic("only issued copies are in this index")
    holder
  })
}

// Returns those who hold a key that opens the lock but aren't entitled to it, in the order of ids.
pub fn Register.outsiders(self, id: LockId) -> List<HolderId> {
  claim every holder: HolderId {
    result.has(holder)
      == (@lets_in(holder, id) and not (@holders.row(holder) is some(row) and row.locks.has(id)))
  }

  lock = @locks.get(id) else return []
  @carriers_for(@cylinder_in(lock))
    .keys()
    .filter(holder => @holders.read(holder, row => row.locks.has(id)) != true)
    .sorted()
}

pub fn Register.has_key_for(self, holder: HolderId, cylinder: Cylinder) -> Bool {
  claim result == any key: (PatternId, Int) {
    @copies.row(key) is some(:issued(to)) and to == holder and cylinder.patterns.has(key.0)
  }

  @copies.all_with_key(it => it.issued_to, holder).keys().any(key => cylinder.patterns.has(key.0))
}

// Returns the entitled residents who would be locked out if the lock had this cylinder.
pub fn Register.would_lock_out(self, lock: LockId, cylinder: Cylinder) -> List<HolderId> {
  claim result.is_empty() == every id: HolderId {
    if @holders.row(id) is some(holder) and holder.role is :resident and holder.locks.has(lock) {
      @has_key_for(id, cylinder)
    }
  }

  @holders.all().keys().filter(id => {
    @holders.read(id, holder => holder.role is :resident and holder.locks.has(lock)) == true
      and not @has_key_for(id, cylinder)
  })
}

// Whether the holder is a resident who's entitled to the lock, and has no key that opens it.
pub spec fn Register.locks_out(self, holder: HolderId, lock: LockId) -> Bool {
  @holders.row(holder) is some(row)
    and row.role is :resident
    and row.locks.has(lock)
    and not @lets_in(holder, lock)
}

pub data Lockout is Json { holder: HolderId, locks: List<LockId> }

pub spec fn has_lockout(lockouts: [Lockout], holder: HolderId, lock: LockId) -> Bool {
  any lockout in lockouts { lockout.holder == holder and lockout.locks.has(lock) }
}

// Returns the residents who are locked out of any of these locks today, all in the order of ids.
pub fn Register.lockouts(self, among: Set<LockId>) -> List<Lockout> {
  claim every holder: HolderId {
    every lock: LockId {
      has_lockout(result, holder, lock) == (among.has(lock) and @locks_out(holder, lock))
    }
  }

  claim every lockout in result {
    not lockout.locks.is_empty() and has_lockout(result, lockout.holder, lockout.locks[0])
  }

  @holders.all()
    .keys()
    .map(holder => Lockout { holder, locks: @closed_to(holder, among) })
    .filter(lockout => not lockout.locks.is_empty())
}

fn Register.closed_to(self, id: HolderId, among: Set<LockId>) -> List<LockId> {
  claim every lock: LockId {
    result.has(lock) == (among.has(lock) and @locks_out(id, lock))
  }

  holder = @holders.get(id) else return []
  if holder.role is not :resident { return [] }
  holder.locks.keys().filter(lock => among.has(lock) and not @can_open(id, lock)).sorted()
}

fn Register.can_open(self, holder: HolderId, lock: LockId) -> Bool {
  claim result == @lets_in(holder, lock)

  @copies.all_with_key(it => it.issued_to, holder).keys().any(key => @opens(key.0, lock))
}

// Whether the cylinder fits the lock, keeps every lost key out, and if the lock is shared, lets
// every entitled resident in.
spec fn Register.may_install(self, id: LockId, lock: Lock, cylinder: Cylinder) -> Bool {
  @cylinders.row(lock.cylinder)?.profile == cylinder.profile
    and (every key: (PatternId, Int) {
      if @copies.row(key) is some(:lost(_)) { not cylinder.patterns.has(key.0) }
    })
    and every who: HolderId {
      if lock.kind is :shared
          and @holders.row(who) is some(holder)
          and holder.role is :resident
          and holder.locks.has(id) {
        any key: (PatternId, Int) {
          @copies.row(key) == :issued(who) and cylinder.patterns.has(key.0)
        }
      }
    }
}

// Returns why a lock can't be given this cylinder yet, or none if it can.
pub fn Register.obstacle(self, id: LockId, lock: Lock, cylinder: Cylinder) -> Obstacle? {
  claim (result is none) == @may_install(id, lock, cylinder)

  if cylinder.profile != @cylinder_in(lock).profile { return Obstacle { reason: :wrong_profile } }
  if @is_compromised(cylinder) { return Obstacle { reason: :lost_key_opens_it } }
  if lock.kind is :private { return none }
  holders = @would_lock_out(id, cylinder)
  if holders.is_empty() { none } else { Obstacle { reason: :residents_lack_keys, holders } }
}

// Moves a spare into a lock. The cylinder that comes out becomes a spare.
pub fn Register.install(edit self, id: LockId, spare: CylinderId) {
  claim succeeds
    == ((old self).is_spare(spare)
      and (old @locks).row(id) is some(lock)
      and @cylinders.row(spare) is some(cylinder)
      and (old self).may_install(id, lock, cylinder))
  claim if succeeds { @locks.row(id)?.cylinder == spare }

  // Whoever has a lost key can't get through the door afterward.
  claim if succeeds {
    every key: (PatternId, Int) {
      if @copies.row(key) is some(:lost(_)) {
        @cylinders.row(spare) is some(fitted) and not fitted.patterns.has(key.0)
      }
    }
  }

  lock = @locks.get(id) else fail Refusal.unknown_lock
  cylinder = @cylinders.get(spare) else fail Refusal.unknown_cylinder
  if @lock_with(spare) is not none { fail Refusal.not_a_spare }
  if @obstacle(id, lock, cylinder) is some(obstacle) { fail obstacle }
  @locks.put(id, Lock { ..lock, cylinder: spare })
}

// Whether each resident who's entitled to a shared lock that has cylinder `id` holds one of these
// patterns.
spec fn Register.has_keys_for_repinning(self, id: CylinderId, patterns: Set<PatternId>) -> Bool {
  every lock: LockId {
    every who: HolderId {
      if @locks.row(lock) is some(row)
          and row.kind is :shared
          and row.cylinder == id
          and @holders.row(who) is some(holder)
          and holder.role is :resident
          and holder.locks.has(lock) {
        any key: (PatternId, Int) { @copies.row(key) == :issued(who) and patterns.has(key.0) }
      }
    }
  }
}

// Gives a cylinder other patterns, wherever it is. A lost one isn't refused, since no spare is
// being installed, and the register has to show what that key opens.
pub fn Register.repin(edit self, id: CylinderId, patterns: Set<PatternId>) {
  spec found = (old @cylinders).row(id)
  claim succeeds
    == (found is some(cylinder)
      and (patterns == cylinder.patterns
        or ((every pattern in patterns { @patterns.has(pattern) })
          and @has_keys_for_repinning(id, patterns))))
  claim if succeeds {
    @cylinders.row(id) is some(now) and now.patterns == patterns and found?.profile == now.profile
  }

  // Nothing else changes, and nothing at all if it's refused or has those patterns already.
  claim identical(@copies, old @copies) and identical(@holders, old @holders)
  claim identical(@locks, old @locks) and @cylinders.differs_only_at(old @cylinders, id)
  claim if fails or found?.patterns == patterns { identical(@cylinders, old @cylinders) }

  // Its lock takes just the new patterns, and every other lock takes what it did.
  claim if succeeds {
    every lock: LockId {
      every pattern: PatternId {
        @lock_takes(lock, pattern)
          == if @locks.row(lock)?.cylinder == id {
            patterns.has(pattern)
          } else {
            (old self).lock_takes(lock, pattern)
          }
      }
    }
  }

  // No resident finds that a shared door of theirs has stopped opening.
  claim every lock: LockId {
    every who: HolderId {
      if @locks.row(lock)?.kind == :shared and @locks_out(who, lock) {
        (old self).locks_out(who, lock)
      }
    }
  }

  was = @cylinders.get(id) else fail Refusal.unknown_cylinder
  if patterns == was.patterns { return }
  if not patterns.all(pattern => @patterns.has(pattern)) { fail Refusal.unknown_pattern }
  repinned = Cylinder { profile: was.profile, patterns }
  holders = @awaited_by_repinning(id, repinned)
  if not holders.is_empty() { fail Obstacle { reason: :residents_lack_keys, holders } }
  @cylinders.put(id, repinned)
}

// If cylinder `id` is in a shared lock, returns that lock's residents who can't open `repinned`.
pub fn Register.awaited_by_repinning(self, id: CylinderId, repinned: Cylinder) -> List<HolderId> {
  claim result.is_empty() == @has_keys_for_repinning(id, repinned.patterns)

  lock = @lock_with(id) else return []
  if @locks.get(lock)?.kind == :shared { @would_lock_out(lock, repinned) } else { [] }
}
