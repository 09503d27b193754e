// The residents whom a plan has left without a key, and how it waits for them.
import server/scenarios { kill, start }
import ../main { with_server }
import ./answers { standing, status_of }
import ./requests {
  add_patterns, adopt, caretaker, cylinder, give, holder, install, issue, lock, post, race, revise,
  take_all_steps, take_steps,
}
import ./setups { with_flat, with_plan, with_plan_begun }

with scenarios

// Dan moves in with Ann during her plan, and gets the old key. Then both steps are taken.
fn with_newcomer(role: Str, scene: fn()) {
  with_flat(["ann"], () => {
    post("/patterns/A1/copies/1/lose")
    adopt()
    post("/holders", holder("dan", role, ["flat1"]))
    give("dan", "A1")
    expect standing() == "open []"
    take_steps(1, [1, 2])
    scene()
  })
}

test "a plan stays open until someone who moved in meanwhile has a key to their flat" {
  with_newcomer("resident", () => {
    plan = caretaker().get("/plans/1")
    expect plan.text_at("status") == "open" and plan.json_at("exposed_locks") == "[]"
    expect plan.json_at("locked_out") == `[{"holder":"dan","locks":["flat1"]}]`

    give("dan", "plan1-k1")
    expect standing() == "finished []"
  })
}

test "a plan finishes when the resident whom it locked out moves out" {
  with_newcomer("resident", () => {
    post("/holders/dan/move-out", `{"returned":[{"pattern":"A1","number":2}]}`)
    expect standing() == "finished []"
  })
}

test "a plan doesn't wait for a contractor who came meanwhile" {
  with_newcomer("contractor", () => { expect standing() == "finished []" })
}

test "when two caretakers issue the last two missing keys at once, the plan finishes" {
  with_newcomer("resident", () => {
    post("/holders", holder("eva", "resident", ["flat1"]))
    post("/patterns/plan1-k1/copies", `{"count":2}`)
    statuses =
      race(() => issue("plan1-k1/copies/2", "dan"), () => issue("plan1-k1/copies/3", "eva"))
    expect statuses == [200, 200] and standing() == "finished []"
  })
}

test "a finished plan shows who has no key today, and stays finished" {
  with_newcomer("contractor", () => {
    post("/patterns/plan1-k1/copies/1/return")
    expect standing() == `finished [{"holder":"ann","locks":["flat1"]}]`
  })
}

test "those who are locked out are sorted by id, and so are their locks" {
  with_plan(() => {
    take_steps(1, [1, 2, 3, 4, 5])
    post("/holders", holder("eva", "resident", ["laundry", "flat2", "flat1", "entrance"]))
    post("/holders", holder("dan", "resident", ["laundry"]))
    expect standing()
      == `finished [{"holder":"dan","locks":["laundry"]},`
        + `{"holder":"eva","locks":["entrance","flat1","laundry"]}]`
  })
}

test "a lock that's changed by hand counts, even if its cylinder is repinned under the same id" {
  with_flat(["ann"], () => {
    post("/patterns/A1/copies/1/lose")
    adopt()
    add_patterns(["S"])
    post("/cylinders", cylinder("s1", ["S"]))
    expect install("s1", "flat1").status() == 200
    expect standing() == `open [{"holder":"ann","locks":["flat1"]}]`

    post("/plans/1/cancel")
    expect caretaker().delete("/cylinders/c1").status() == 204
    post("/cylinders", cylinder("c1", ["S"]))
    expect install("c1", "flat1").status() == 200
    expect standing() == `canceled [{"holder":"ann","locks":["flat1"]}]`
  })
}

test "a lock that a step changed still counts once its old cylinder is put back" {
  with_newcomer("resident", () => {
    post("/patterns/A1/copies/1/find")
    expect install("c1", "flat1").status() == 200
    expect standing() == `open [{"holder":"ann","locks":["flat1"]}]`

    issue("A1/copies/1", "ann")
    expect standing() == "finished []"
  })
}

test "a plan that waits for a resident's key can be canceled" {
  with_newcomer("resident", () => {
    expect post("/plans/1/cancel").text_at("locked_out.0.holder") == "dan"
  })
}

test "a canceled plan shows whom it left behind, at just the locks that were changed" {
  with_server(() => {
    add_patterns(["A1"])
    post("/locks", lock("flat1", "private", cylinder("c1", ["A1"])))
    post("/locks", lock("entrance", "shared", cylinder("c2", ["A1"])))
    for id in ["ann", "bo"] {
      post("/holders", holder(id, "resident", ["flat1", "entrance"]))
      give(id, "A1")
    }

    post("/patterns/A1/copies/1/lose")
    adopt()
    take_steps(1, [1, 3])
    post("/plans/1/cancel")
    kill()
    start([])
    expect standing() == `canceled [{"holder":"bo","locks":["flat1"]}]`

    give("bo", "plan1-k1")
    expect standing() == "canceled []"
  })
}

test "a canceled plan doesn't hide that someone is left without a key" {
  with_plan(() => {
    take_steps(1, [1, 3])
    post("/plans/1/cancel")
    expect caretaker().get("/holders/ann").json_at("lacks_key_for") == `["laundry","entrance"]`
    expect caretaker().get("/holders/bo").json_at("lacks_key_for") == `["flat1"]`
  })
}

test "a revision waits for someone who's locked out of a door that an earlier plan changed" {
  with_plan_begun([1, 2, 3], () => {
    expect revise(1).status() == 201
    expect revise(2).status() == 201
    post("/holders", holder("dan", "resident", ["flat1"]))
    take_all_steps(3)
    expect caretaker().get("/plans/3").json_at("locked_out")
      == `[{"holder":"dan","locks":["flat1"]}]`
    expect status_of(3) == "open"

    give("dan", "plan1-k1")
    expect status_of(3) == "finished"
  })
}
