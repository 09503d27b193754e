// The stored data, and the rules that every change to it has to pass.
import error
import server/http { Request, Response, SignedIn }
import server/saved_state { Tx }
import server/store
import ./refusal { Refusal }
import ./register { Register }

pub type State { pub register: Register = Register() }

pub State is store.Tables

pub State is saved_state.Stored {
  fn rules(before: State, after: State, edit tx: Tx) {
    was = before.register
    now = after.register

    copies_remain = now.copies.all_changes(was.copies, (_, old_status, new_status) => {
      new_status is not none and old_status is not some(:destroyed)
    })

    kept_copies = tx.keeps_rule("no copy vanishes, or returns once it's destroyed", copies_remain)
    proved require kept_copies
  }
}

pub const database = saved_state.Database<State>.new()

// Everyone who has a token is a caretaker, and may call every route.
pub type Caretaker = SignedIn<Text>

// Runs a route's change as one transaction. If it's refused, nothing is saved.
pub inline fn write(
  request: Request,
  caller: Caretaker,
  change: saved_state.Edit<State, Response, Refusal>,
) -> Response {
  database.write(request, caller, (state, tx) => {
    change(edit state, edit tx) catch Refusal(refusal) { fail as_error(refusal) }
  })
}

fn as_error(refusal: Refusal) -> error.Error {
  error.new(refusal.status, "{refusal.message}", code: "{refusal}")
}
