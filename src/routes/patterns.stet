// The routes for key patterns and their copies.
import error
import json { Json }
import server/http { Request, Response }
import server/verbs { Verbs }
import ../copies { CopyId, Counts, Event, Status }
import ../ids { HolderId, LockId, PatternId }
import ../register { Description, Register }
import ../state { Caretaker, database, write }
import ./pages { Page, Wanted }

pub fn add_routes(edit router: http.Router<Text>) {
  router.read("GET /patterns", list)
  router.read("GET /patterns/:id", show)
  router.write("POST /patterns", add)

  router.read("GET /patterns/:pattern/copies", list_copies)
  router.write("POST /patterns/:pattern/copies", cut)
  router.write("POST /patterns/:pattern/copies/:number/issue", issue)
  router.write("POST /patterns/:pattern/copies/:number/:action", act)
}

data PatternView is Json {
  id: PatternId,
  description: Description,
  counts: Counts,
  opens: List<LockId>,
}

fn view(register: Register, id: PatternId, opens: [LockId]) -> PatternView {
  pattern = error.found(register.patterns.get(id))
  PatternView { id, description: pattern.description, counts: register.counts(id), opens }
}

fn list(_: Caretaker, request: Request, wanted: Wanted) -> Page<PatternView> {
  database.read(request, state => {
    rows = state.register.patterns.all()
    openings = state.register.openings()
    Page(rows.page(wanted.from, wanted.limit, (id, _) => view(state.register, id, openings.of(id))))
  })
}

fn show(_: Caretaker, request: Request, id: PatternId) -> PatternView {
  database.read(request, state => view(state.register, id, state.register.locks_opened_by(id)))
}

data NewPattern is Json { id: PatternId, description: Description = "" }

fn add(caller: Caretaker, request: Request, new: NewPattern) -> Response {
  write(request, caller, (state, _) => {
    state.register.add_pattern(new.id, new.description)
    http.json_of(201, view(state.register, new.id, []))
  })
}

// `holder` is who has the copy, or who lost it.
data CopyView is Json { pattern: PatternId, number: Int, status: Literal, holder: HolderId? = none }

fn copy_view(id: CopyId, status: Status) -> CopyView {
  CopyId { pattern, number } = id
  match status {
    :in_stock => CopyView { pattern, number, status: "in_stock" }
    :issued(holder) => CopyView { pattern, number, status: "issued", holder }
    :lost(holder) => CopyView { pattern, number, status: "lost", holder }
    :destroyed => CopyView { pattern, number, status: "destroyed" }
  }
}

fn list_copies(
  _: Caretaker,
  request: Request,
  pattern: PatternId,
  wanted: Wanted,
) -> Page<CopyView> {
  database.read(request, state => {
    if not state.register.patterns.has(pattern) { fail error.not_found() }
    rows = state.register.copies.all().under(pattern)
    Page(rows.page(wanted.from, wanted.limit, ((_, number), status) => {
      copy_view(CopyId { pattern, number }, status)
    }))
  })
}

type BatchSize = Int where 1 <= it <= 1000
data Batch is Json { count: BatchSize }

fn cut(caller: Caretaker, request: Request, pattern: PatternId, batch: Batch) -> Response {
  write(request, caller, (state, _) => {
    first = state.register.cut(pattern, batch.count)
    items =
      List.filled_by(batch.count, i => copy_view(CopyId { pattern, number: first + i }, :in_stock))
    http.json_of(201, Page { items, next: none })
  })
}

data Recipient is Json { holder: HolderId }

fn issue(
  caller: Caretaker,
  request: Request,
  pattern: PatternId,
  number: Int,
  to: Recipient,
) -> Response {
  record(caller, request, CopyId { pattern, number }, :issue(to.holder))
}

fn act(
  caller: Caretaker,
  request: Request,
  pattern: PatternId,
  number: Int,
  action: Str,
) -> Response {
  event: Event = match action {
    "return" => :take_back
    "lose" => :lose
    "find" => :find
    "destroy" => :destroy
    else => fail error.not_found()
  }

  record(caller, request, CopyId { pattern, number }, event)
}

fn record(caller: Caretaker, request: Request, id: CopyId, event: Event) -> Response {
  write(request, caller, (state, _) => {
    http.json_of(200, copy_view(id, state.register.record(id, event)))
  })
}
