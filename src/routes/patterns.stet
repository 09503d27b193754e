// The routes for key patterns and their copies.
import json { Json }
import server/http { Request, Response }
import server/verbs { Verbs }
import ../ids { PatternId }
import ../register { Description }
import ../state { Caretaker, write }

pub fn add_routes(edit router: http.Router<Text>) { router.write("POST /patterns", add) }

data NewPattern is Json { id: PatternId, description: Description = "" }

fn add(caller: Caretaker, request: Request, new: NewPattern) -> Response {
  write(request, caller, (state, _) => {
    state.register.add_pattern(new.id, new.description)
    http.json_of(201, new)
  })
}
