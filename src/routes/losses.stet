// The route that says what each lost key opens.
import json { Json }
import server/http { Request }
import server/verbs { Verbs }
import ../ids { HolderId, LockId, PatternId }
import ../state { Caretaker, database }
import ./pages { Page, Wanted }

pub fn add_routes(edit router: http.Router<Text>) { router.read("GET /losses", list) }

data Loss is Json { pattern: PatternId, number: Int, holder: HolderId?, opens: List<LockId> }

fn list(_: Caretaker, request: Request, wanted: Wanted) -> Page<Loss> {
  database.read(request, state => {
    rows = state.register.copies.all_by(it => it.lost)
    openings = state.register.openings()
    Page(rows.page(wanted.from, wanted.limit, ((pattern, number), status) => {
      :lost(holder) = status else panic("only lost copies are in this index")
      Loss { pattern, number, holder, opens: openings.of(pattern) }
    }))
  })
}
