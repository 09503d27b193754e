// The routes for locks.
import error
import json { Json }
import server/http { Request, Response }
import server/verbs { Verbs }
import ../ids { CylinderId, HolderId, LockId }
import ../register { Lock, LockKind, Register }
import ../state { Caretaker, database, write }
import ./cylinders { NewCylinder }
import ./pages { Page, Wanted }

pub fn add_routes(edit router: http.Router<Text>) {
  router.read("GET /locks", list)
  router.read("GET /locks/:id", show)
  router.write("POST /locks", add)
  router.write("POST /locks/:id/install", install)
}

data LockView is Json {
  id: LockId,
  kind: LockKind,
  cylinder: CylinderId,
  is_compromised: Bool,
  outsiders: List<HolderId>,
}

fn view(register: Register, id: LockId) -> LockView {
  lock = error.found(register.locks.get(id))
  is_compromised = register.is_compromised(register.cylinder_in(lock))
  LockView {
    id,
    kind: lock.kind,
    cylinder: lock.cylinder,
    is_compromised,
    outsiders: register.outsiders(id),
  }
}

fn list(_: Caretaker, request: Request, wanted: Wanted) -> Page<LockView> {
  database.read(request, state => {
    rows = state.register.locks.all()
    Page(rows.page(wanted.from, wanted.limit, (id, _) => view(state.register, id)))
  })
}

fn show(_: Caretaker, request: Request, id: LockId) -> LockView {
  database.read(request, state => view(state.register, id))
}

data NewLock is Json { id: LockId, kind: LockKind, cylinder: NewCylinder }

fn add(caller: Caretaker, request: Request, new: NewLock) -> Response {
  write(request, caller, (state, _) => {
    state.register.add_lock(new.id, new.kind, new.cylinder.id, new.cylinder.row())
    http.json_of(201, view(state.register, new.id))
  })
}

data Spare is Json { cylinder: CylinderId }

fn install(caller: Caretaker, request: Request, id: LockId, spare: Spare) -> Response {
  write(request, caller, (state, _) => {
    state.register.install(id, spare.cylinder)
    http.json_of(200, view(state.register, id))
  })
}
