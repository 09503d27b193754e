// The register of one building. Other modules can read it, but can only change it by its methods.
// Those are all in register/changes.stet, and the other parts only answer questions.
part register/changes, register/inventory, register/openings, register/access, register/obstacles

import json { Json }
import server/store
import ./copies { CopyId, Counts, Event, Status, patterns_of }
import ./ids { CylinderId, HolderId, LockId, PatternId }
import ./refusal { Obstacle, Refusal }

pub type Description = Text where it.size <= 200

// One way of cutting a key. All of its copies open the same cylinders.
pub data Pattern { description: Description }

pub data CopyIndexes {
  issued_to: store.Index<HolderId>,
  issued: store.Index<PatternId>,
  lost: store.Index<PatternId>,
}

CopyIndexes is store.Indexes<(PatternId, Int), Status> {
  fn add_keys(edit self, id: (PatternId, Int), status: Status) {
    if status is :issued(holder) { @issued_to.add(holder) }
    if status is :issued(_) { @issued.add(id.0) }
    if status is :lost(_) { @lost.add(id.0) }
  }
}

// A cylinder's shape, such as "oval" or "round". It only fits a lock that has the same.
pub type Profile = Text where 1 <= it.size <= 40

// `patterns` are those that open it.
pub data Cylinder is Json { profile: Profile, patterns: Set<PatternId> }

pub type LockKind = private | shared
pub data Lock { kind: LockKind, cylinder: CylinderId }

pub data LockIndexes { cylinder: store.Index<CylinderId> }

LockIndexes is store.Indexes<LockId, Lock> {
  fn add_keys(edit self, _id: LockId, lock: Lock) { @cylinder.add_unique(lock.cylinder) }
}

pub type Name = Text where not it.is_blank() and it.size <= 200, "must have 1 to 200 bytes"
pub type Role = resident | contractor

// `locks` are those that the holder is entitled to open, whichever keys they have.
pub data Holder { name: Name, role: Role, locks: Set<LockId> }

pub type Register {
  pub readonly patterns: store.Table<PatternId, Pattern> = store.Table(),
  pub readonly copies: store.Table<(PatternId, Int), Status, store.InMemory, CopyIndexes> =
    store.Table(),
  pub readonly cylinders: store.Table<CylinderId, Cylinder> = store.Table(),
  pub readonly locks: store.Table<LockId, Lock, store.InMemory, LockIndexes> = store.Table(),
  pub readonly holders: store.Table<HolderId, Holder> = store.Table(),
}

pub Register is store.Tables

pub fn Register.new() -> Register { Register {} }
