// The routes for cylinders. One that isn't in a lock is a spare.
import error
import json { Json }
import server/http { Request, Response }
import server/verbs { Verbs }
import ../ids { CylinderId, LockId, PatternId }
import ../register { Cylinder, Profile, Register }
import ../state { Caretaker, database, write }
import ./pages { Page, Wanted }

pub fn add_routes(edit router: http.Router<Text>) {
  router.read("GET /cylinders", list)
  router.read("GET /cylinders/:id", show)
  router.write("POST /cylinders", add_spare)
  router.write("POST /cylinders/:id/repin", repin)
  router.write("DELETE /cylinders/:id", scrap_spare)
}

data CylinderView {
  id: CylinderId,
  profile: Profile,
  patterns: Set<PatternId>,
  lock: LockId?,
  is_compromised: Bool,
}

CylinderView is Json { writes_null = true }

fn view(register: Register, id: CylinderId) -> CylinderView {
  cylinder = error.found(register.cylinders.get(id))
  CylinderView {
    id,
    profile: cylinder.profile,
    patterns: cylinder.patterns,
    lock: register.lock_with(id),
    is_compromised: register.is_compromised(cylinder),
  }
}

fn list(_: Caretaker, request: Request, wanted: Wanted) -> Page<CylinderView> {
  database.read(request, state => {
    rows = state.register.cylinders.all()
    Page(rows.page(wanted.from, wanted.limit, (id, _) => view(state.register, id)))
  })
}

fn show(_: Caretaker, request: Request, id: CylinderId) -> CylinderView {
  database.read(request, state => view(state.register, id))
}

pub data NewCylinder is Json { id: CylinderId, profile: Profile, patterns: Set<PatternId> }

pub fn NewCylinder.row(self) -> Cylinder { Cylinder { profile: @profile, patterns: @patterns } }

fn add_spare(caller: Caretaker, request: Request, new: NewCylinder) -> Response {
  write(request, caller, (state, _) => {
    state.register.add_spare(new.id, new.row())
    http.json_of(201, view(state.register, new.id))
  })
}

data Pinning is Json { patterns: Set<PatternId> }

fn repin(caller: Caretaker, request: Request, id: CylinderId, new: Pinning) -> Response {
  write(request, caller, (state, _) => {
    state.register.repin(id, new.patterns)
    http.json_of(200, view(state.register, id))
  })
}

fn scrap_spare(caller: Caretaker, request: Request, id: CylinderId) -> Response {
  write(request, caller, (state, _) => {
    state.register.scrap_spare(id)
    http.empty(204)
  })
}
