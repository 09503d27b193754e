// The routes for the residents and contractors who hold keys.
import error
import json { Json }
import server/http { Request, Response }
import server/verbs { Verbs }
import ../copies { CopyId }
import ../ids { HolderId, LockId }
import ../register { Holder, Name, Register, Role }
import ../state { Caretaker, database, write }
import ./pages { Page, Wanted }

pub fn add_routes(edit router: http.Router<Text>) {
  router.read("GET /holders", list)
  router.read("GET /holders/:id", show)
  router.write("POST /holders", add)
  router.write("PUT /holders/:id", update)
  router.write("POST /holders/:id/move-out", move_out)
}

data HolderView is Json {
  id: HolderId,
  name: Name,
  role: Role,
  locks: Set<LockId>,
  keys: List<CopyId>,
  lacks_key_for: Set<LockId>,
}

fn view(register: Register, id: HolderId) -> HolderView {
  Holder { name, role, locks } = error.found(register.holders.get(id))
  lacks_key_for = locks.filter(lock_id => {
    lock = register.locks.get(lock_id) else panic("a lock is never removed")
    not register.has_key_for(id, register.cylinder_in(lock))
  })

  HolderView { id, name, role, locks, keys: register.keys_of(id), lacks_key_for }
}

fn list(_: Caretaker, request: Request, wanted: Wanted) -> Page<HolderView> {
  database.read(request, state => {
    rows = state.register.holders.all()
    Page(rows.page(wanted.from, wanted.limit, (id, _) => view(state.register, id)))
  })
}

fn show(_: Caretaker, request: Request, id: HolderId) -> HolderView {
  database.read(request, state => view(state.register, id))
}

data NewHolder is Json { id: HolderId, name: Name, role: Role, locks: Set<LockId> }

fn add(caller: Caretaker, request: Request, new: NewHolder) -> Response {
  write(request, caller, (state, _) => {
    state.register.add_holder(new.id, Holder { name: new.name, role: new.role, locks: new.locks })
    http.json_of(201, view(state.register, new.id))
  })
}

data Details is Json { name: Name, role: Role, locks: Set<LockId> }

fn update(caller: Caretaker, request: Request, id: HolderId, new: Details) -> Response {
  write(request, caller, (state, _) => {
    state.register.update_holder(id, Holder { name: new.name, role: new.role, locks: new.locks })
    http.json_of(200, view(state.register, id))
  })
}

data MoveOut is Json { returned: Set<CopyId> }
data MovedOut is Json { lost: List<CopyId> }

fn move_out(caller: Caretaker, request: Request, id: HolderId, body: MoveOut) -> Response {
  write(request, caller, (state, _) => {
    http.json_of(200, MovedOut { lost: state.register.move_out(id, body.returned) })
  })
}
