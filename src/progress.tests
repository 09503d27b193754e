import ./buildings { after_anns_loss, give, key, oval, person }
import ./ids { HolderId }
import ./refusal { Refusal }

const handout = Step.hand_out(Handout { holder: "ann", pattern: "S" })

const change = Step.change_lock(LockChange("flat1", "c1", "s1", :spare(none)))

// Returns how a plan's two steps stand after something has happened.
fn after(event: fn(edit Register)) -> (Readiness, Readiness) {
  var register = after_anns_loss()
  register.add_spare("s1", oval("S"))
  event(edit register)
  progress = Progress(register, [handout, change], [key("A1", 1)])
  (progress.readiness(handout), progress.readiness(change))
}

fn blocked(reason: Refusal, holders: List<HolderId> = []) -> Readiness {
  :blocked(Obstacle { reason, about: :holders(holders) })
}

test "steps are ready if nothing has happened" {
  expect after(_ => {}) == (:ready, :ready)
}

test "someone who has moved out, or already has the key, needs no handout" {
  expect after(register => { _ = register.move_out("ann", Set()) }) == (:not_needed, :ready)
  expect after(register => give(edit register, "ann", "S")) == (:not_needed, :ready)
}

test "if the lock was changed by hand, only a key for its cylinder is still owed" {
  expect after(register => register.install("flat1", "s1")) == (:ready, :not_needed)
  with_another = after(register => {
    register.add_spare("t1", oval("T"))
    register.install("flat1", "t1")
  })

  expect with_another == (:not_needed, :not_needed)
}

test "a lock that's repinned has been changed by hand once it takes no lost pattern" {
  expect after(register => register.repin("c1", oval("S").patterns)) == (:ready, :not_needed)
  expect after(register => register.repin("c1", oval("T").patterns)) == (:not_needed, :not_needed)
  expect after(register => register.repin("c1", oval("A1 T").patterns)) == (:ready, :ready)
}

test "losing a copy of the new key blocks both steps" {
  steps = after(register => {
    give(edit register, "bo", "S")
    _ = register.record(key("S", 1), :lose)
  })

  expect steps == (blocked(:pattern_is_lost), blocked(:lost_key_opens_it))
}

test "a spare that was scrapped or used elsewhere blocks the change" {
  expect after(register => register.scrap_spare("s1")) == (:not_needed, blocked(:unknown_cylinder))
  expect after(register => register.install("flat2", "s1"))
    == (blocked(:lets_others_in, ["ann"]), blocked(:not_a_spare))
}

test "a neighbour who has been given the spare's key blocks the change" {
  expect after(register => give(edit register, "cia", "S"))
    == (:ready, blocked(:lets_others_in, ["cia"]))
}

// Returns how the lock change stands once someone who has the new key loses their right to the
// flat.
fn after_withdrawal(holder: HolderId) -> Readiness {
  steps = after(register => {
    give(edit register, holder, "S")
    register.update_holder(holder, person(:resident, "laundry entrance"))
  })

  steps.1
}

test "a withdrawn entitlement only blocks the change if it would let that person back in" {
  // Bo can still open the old cylinder, but Ann has lost her key to it.
  expect after_withdrawal("bo") == :ready
  expect after_withdrawal("ann") == blocked(:lets_others_in, ["ann"])
}
