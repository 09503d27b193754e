// These tests, and those in scenes/, run the real server on a simulated network, disk and clock.
import server/scenarios { anonymous, as_user, kill, start }
import server/two_worlds
import ./scenes/answers {
  obstacle_to, opened_by, refusal, spares_option, standing, status_of, step_statuses, work,
}
import ./scenes/requests {
  add_patterns, adopt, caretaker, compare, cylinder, entitle, give, holder, install, issue, lock,
  post, preview, race, repin, revise, step, take_steps, token,
}
import ./scenes/setups {
  add_flats, with_flat, with_lost_master, with_master_repinned_out, with_plan_begun, with_two_flats,
}

with scenarios

pub fn with_server(scene: fn()) {
  scenarios.run(main, settings: ["TOKENS=karin:{token}"], scene)
}

test "a pattern survives a crash, and its id can't be used again" {
  with_server(() => {
    post("/patterns", `{"id":"A1"}`)
    kill()
    start([])
    expect refusal(caretaker().post("/patterns", `{"id":"A1"}`)) == "409 id_taken"
  })
}

test "only a caretaker gets in" {
  with_server(() => {
    for client in [anonymous(), anonymous().with_header("authorization", "Bearer a-wrong-guess")] {
      expect client.post("/patterns", `{"id":"A1"}`).status() == 401
      expect client.post("/cylinders/c1/repin", `{"patterns":[]}`).status() == 401
      for path in "patterns cylinders locks holders losses options plans plans/1/options".words() {
        expect client.get("/{path}").status() == 401
      }
    }
  })
}

test "a stranger can't tell that a key has been lost" {
  set_time_limit(120s)
  two_worlds.run(with_server, worlds => {
    add_patterns(["A1"])
    post("/patterns/A1/copies", `{"count":1}`)
    post("/locks", lock("flat1", "private", cylinder("c1", ["A1"])))
    post("/cylinders", cylinder("s1", ["A1"]))
    expect install("s1", "flat1").status() == 200
    guesser = as_user("mallory").with_header("authorization", "Bearer a-wrong-guess")
    _ = worlds.secretly(owner: caretaker(), outsiders: [anonymous(), guesser], () => {
      post("/patterns/A1/copies/1/lose")
      adopt()
    })

    for client in [anonymous(), guesser] {
      expect client.post("/plans/1/steps/1/done", "").status() == 401
    }
  })
}

test "cylinders that were delivered for a canceled plan aren't bought again" {
  with_server(() => {
    add_patterns(["A1", "A2", "A3", "M"])
    for n in 1..=3 {
      post("/locks", lock("flat{n}", "private", cylinder("c{n}", ["A{n}", "M"])))
      post("/patterns/A{n}/copies", `{"count":1}`)
    }

    post("/holders", holder("janitor", "contractor", ["flat1", "flat2", "flat3"]))
    post("/patterns/M/copies", `{"count":1}`)
    post("/patterns/M/copies/1/lose")
    adopt()
    post("/plans/1/cancel")
    for n in 1..=3 { post("/cylinders", cylinder("s{n}", ["A{n}", "plan1-k1"])) }

    // The janitor gets the new master key, and not each flat's own from stock.
    estimate = `{"keys":[{"pattern":"plan1-k1","holders":["janitor"],"from_stock":0,"to_cut":1}],`
      + `"cylinders_to_buy":0,"cost":200}`
    expect compare().json_at("options.1.estimate") == estimate
    expect adopt("mixed").json_at("estimate") == estimate
  })
}

test "a delivered cylinder is passed over once someone with its new key loses the right to the door" {
  with_flat(["ann", "bo"], () => {
    post("/patterns/A1/copies/1/lose")
    adopt()
    take_steps(1, [1, 2])
    post("/plans/1/cancel")
    post("/cylinders", cylinder("d1", ["plan1-k1"]))
    expect spares_option() == "flat1:d1 for 0"

    entitle("bo", [])
    expect spares_option() == "ann:plan2-k1 flat1:plan2-c1 for 1700"
  })
}

test "a delivered cylinder is passed over once its new pattern is in another flat, even an empty one" {
  with_flat([], () => {
    add_patterns(["A2"])
    post("/locks", lock("flat2", "private", cylinder("c2", ["A2"])))
    post("/patterns/A1/copies", `{"count":1}`)
    post("/patterns/A1/copies/1/lose")
    adopt()
    post("/plans/1/cancel")
    for id in ["d1", "d2"] { post("/cylinders", cylinder(id, ["plan1-k1"])) }

    expect install("d2", "flat2").status() == 200
    expect caretaker().delete("/cylinders/c2").status() == 204
    expect spares_option() == "flat1:plan2-c1 for 1500"
  })
}

test "a revision ends the open plan, which keeps its receipts" {
  with_plan_begun([1, 2], () => {
    receipt = caretaker().get("/plans/1").json_at("steps.0.receipt")
    revision = revise(1)
    expect revision.status() == 201 and revision.int_at("id") == 2
    expect revision.int_at("revises") == 1

    kill()
    start([])
    first = caretaker().get("/plans/1")
    expect first.text_at("status") == "revised" and first.json_at("steps.0.receipt") == receipt
    expect first.text_at("ended") == revision.text_at("started")
    expect List.filled_by(4, at => first.text_at("steps.{at}.status"))
      == ["done", "done", "skipped", "skipped"]
    expect refusal(revise(1)) == "409 plan_has_ended" and refusal(revise(9)) == "404 unknown_plan"

    post("/plans/2/cancel")
    expect not adopt().contains("revises")
  })
}

test "a revision with no steps is refused, and nothing changes" {
  with_plan_begun([], () => {
    post("/patterns/A1/copies/1/find")
    issue("A1/copies/1", "ann")
    expect refusal(revise(1)) == "409 nothing_compromised"
    plan = caretaker().get("/plans/1")
    expect plan.text_at("status") == "open" and not plan.contains("revises")
    expect plan.json_at("dropped_orders") == "[]"
    expect caretaker().get("/plans/2").status() == 404
  })
}

test "when two caretakers revise a plan at once, there's one revision" {
  with_plan_begun([], () => {
    expect race(() => revise(1), () => revise(1)).sorted() == [201, 409]
    expect caretaker().get("/plans").int_at("items.size") == 2
  })
}

test "once the key is found, a revision has just the handouts that are still owed" {
  with_plan_begun([1, 3], () => {
    post("/patterns/A1/copies/1/find")
    revision = revise(1)
    expect work(revision) == "bo:plan1-k1 ann:A1 for 200" and revision.json_at("lost_keys") == "[]"
    expect revision.json_at("dropped_orders") == `["plan1-c2"]`
    expect revision.json_at("locked_out") == `[{"holder":"bo","locks":["flat1"]}]`

    take_steps(2, [1])
    expect status_of(2) == "open"
    expect post("/plans/2/steps/2/done").json_at("key") == `{"pattern":"A1","number":1}`
    expect status_of(2) == "finished"
  })
}

test "a revision keeps the cylinders that are on order, and doesn't count them again" {
  with_plan_begun([1, 2], () => {
    revision = revise(1)
    expect work(revision) == "flat1:plan1-c1 entrance:plan1-c2 for 0"
    expect revision.int_at("estimate.cylinders_to_buy") == 0
    expect revision.json_at("new_patterns") == "[]" and revision.json_at("dropped_orders") == "[]"

    kill()
    start([])
    take_steps(2, [1, 2])
    expect status_of(2) == "finished"
  })
}

test "a handout that's taken just as the plan is revised is made once" {
  with_plan_begun([], () => {
    statuses = race(() => step(1), () => revise(1))
    left = work(caretaker().get("/plans/2"))
    rest = "bo:plan1-k1 flat1:plan1-c1 entrance:plan1-c2"
    expect (statuses == [200, 201] and left == "{rest} for 200")
      or (statuses == [409, 201] and left == "ann:plan1-k1 {rest} for 400")
  })
}

test "after a second loss, a new order takes the keys that have been handed out" {
  with_plan_begun([1, 2, 3], () => {
    post("/patterns/A2/copies/1/lose")
    revision = revise(1)
    expect revision.int_at("lost_keys.size") == 2
    expect work(revision) == "cia:plan2-k1 flat2:plan2-c1 entrance:plan2-c2 for 3200"
    expect revision.json_at("steps.2.step.order.patterns") == `["plan1-k1","plan2-k1"]`
    expect revision.json_at("new_patterns") == `[{"id":"plan2-k1","opens":["flat2","entrance"]}]`
    expect revision.json_at("dropped_orders") == `["plan1-c2"]`
  })
}

test "a second revision hands a newcomer the key to a door that the first plan changed" {
  with_plan_begun([1, 2, 3], () => {
    post("/patterns/A2/copies/1/lose")
    expect revise(1).status() == 201
    take_steps(2, [1, 2])
    post("/holders", holder("dan", "resident", ["flat1", "entrance"]))
    revision = revise(2)
    expect revision.int_at("revises") == 2 and revision.json_at("dropped_orders") == "[]"
    expect work(revision) == "dan:plan1-k1 entrance:plan2-c2 for 200"
    expect revision.json_at("locked_out") == `[{"holder":"dan","locks":["flat1"]}]`

    take_steps(3, [1])
    expect caretaker().get("/plans/3").json_at("locked_out") == "[]" and status_of(3) == "open"
    take_steps(3, [2])
    expect status_of(3) == "finished"
  })
}

test "an order is replaced if someone may no longer be handed its key" {
  with_plan_begun([], () => {
    entitle("bo", ["entrance"])
    revision = revise(1)
    expect work(revision) == "ann:plan1-k1 flat1:plan1-c1 bo:plan2-k1 entrance:plan2-c1 for 1900"
    expect revision.json_at("steps.3.step.order.patterns") == `["A2","plan1-k1","plan2-k1"]`
    expect revision.json_at("new_patterns") == `[{"id":"plan2-k1","opens":["entrance"]}]`
    expect revision.json_at("dropped_orders") == `["plan1-c2"]`
  })
}

test "if the new key is lost too, no new order takes it" {
  with_plan_begun([1, 2], () => {
    post("/patterns/plan1-k1/copies/1/lose")
    revision = revise(1)
    expect work(revision) == "ann:plan2-k1 bo:plan2-k1 flat1:plan2-c1 entrance:plan2-c2 for 3400"
    expect revision.json_at("steps.2.step.order.patterns") == `["plan2-k1"]`
    expect revision.json_at("steps.3.step.order.patterns") == `["A2","plan2-k1"]`
    expect revision.json_at("dropped_orders") == `["plan1-c1","plan1-c2"]`
  })
}

test "each strategy's revision can be previewed, and the strategy settles what isn't kept" {
  with_plan_begun([1, 2, 3], () => {
    post("/patterns/A2/copies/1/lose")
    add_patterns(["S"])
    post("/cylinders", cylinder("s1", ["S"]))
    options = preview(1)
    afresh = compare()
    for at, cost in [3200, 1900, 1900] {
      expect options.int_at("options.{at}.estimate.cost") == cost
      expect options.json_at("options.{at}.dropped_orders") == `["plan1-c2"]`
      expect afresh.json_at("options.{at}.dropped_orders") == "[]"
    }

    expect status_of(1) == "open" and caretaker().get("/patterns/plan2-k1").status() == 404

    revision = revise(1, "mixed")
    expect work(revision) == "cia:S flat2:s1 cia:plan2-k1 entrance:plan2-c1 for 1900"
    expect revision.json_at("steps.3.step.order.patterns") == `["plan1-k1","plan2-k1"]`
    expect refusal(preview(1)) == "409 plan_has_ended" and refusal(preview(9)) == "404 unknown_plan"
  })
}

test "a plan finishes without its orders once its locks have been repinned" {
  with_plan_begun([1, 2], () => {
    expect repin("c-flat1", ["plan1-k1"]).status() == 200
    expect step_statuses() == "done done not_needed ready"
    expect refusal(step(3)) == "409 step_not_needed"
    expect caretaker().get("/plans/1").json_at("exposed_locks") == `["entrance"]`

    expect repin("c-entrance", ["A2", "plan1-k1"]).status() == 200
    expect status_of(1) == "finished" and step_statuses() == "done done skipped skipped"
    for n in 1..=2 {
      expect caretaker().get("/cylinders/plan1-c{n}").status() == 404
    }
  })
}

test "a plan's spare blocks its step while it's repinned to other patterns" {
  with_two_flats(() => {
    add_patterns(["S", "T"])
    post("/cylinders", cylinder("s1", ["S"]))
    post("/patterns/A2/copies/1/lose")
    expect work(adopt("spares")).starts_with("cia:S flat2:s1 ")
    take_steps(1, [1])
    expect repin("s1", ["T"]).status() == 200 and step_statuses().starts_with("done blocked ")
    expect caretaker().get("/plans/1").text_at("steps.1.obstacle.reason") == "wrong_patterns"
    expect repin("s1", ["S"]).status() == 200 and step_statuses().starts_with("done ready ")
  })
}

test "a plan waits for a resident whom a repinning locked out, and it can be undone" {
  with_flat(["ann"], () => {
    post("/patterns/A1/copies/1/lose")
    adopt()
    add_patterns(["B"])
    expect repin("c1", ["B"]).status() == 200
    expect standing() == `open [{"holder":"ann","locks":["flat1"]}]`

    expect repin("c1", ["A1"]).status() == 200
    expect standing() == "open []" and step_statuses() == "ready ready"

    expect repin("c1", ["B"]).status() == 200
    revision = revise(1)
    expect work(revision) == "ann:B for 200"
      and revision.json_at("dropped_orders") == `["plan1-c1"]`
    take_steps(2, [1])
    expect status_of(2) == "finished"
  })
}

test "a lock keeps its step until it's repinned to take neither of a plan's two lost patterns" {
  with_flat(["ann"], () => {
    add_patterns(["M"])
    expect repin("c1", ["A1", "M"]).status() == 200
    post("/patterns/M/copies", `{"count":1}`)
    for pattern in ["A1", "M"] { post("/patterns/{pattern}/copies/1/lose") }

    adopt()
    for left in ["A1", "M"] {
      expect repin("c1", [left, "plan1-k1"]).status() == 200 and step_statuses() == "ready ready"
    }

    expect repin("c1", ["plan1-k1"]).status() == 200 and step_statuses() == "ready not_needed"
    take_steps(1, [1])
    expect standing() == "finished []"
  })
}

// Flat 1 also takes the empty flat 2's A2. Ann has lost her A1, and been handed a plan1-k1. Step 2
// puts plan1-c1, which takes that and A2, into flat 1.
fn with_neighbours_key(scene: fn()) {
  with_server(() => {
    add_flats(["A1", "A2"], ["A2"])
    post("/patterns/A1/copies/1/lose")
    adopt()
    take_steps(1, [1])
    scene()
  })
}

test "a step is blocked while its order would put back a pattern that has been repinned out" {
  with_neighbours_key(() => {
    expect repin("c-flat1", ["A1"]).status() == 200
    expect obstacle_to(1, 2) == `{"reason":"repinned_out","patterns":["A2"]}`
    before = caretaker().get("/plans/1").body
    kill()
    start([])
    refused = step(2)
    expect refusal(refused) == "409 repinned_out" and refused.json_at("patterns") == `["A2"]`
    expect caretaker().get("/plans/1").body == before
    expect caretaker().get("/cylinders/plan1-c1").status() == 404

    expect repin("c-flat1", ["A1", "A2"]).status() == 200 and step_statuses() == "done ready"
    expect repin("c-flat1", ["A1"]).status() == 200
    revision = revise(1)
    expect work(revision) == "flat1:plan2-c1 for 1500"
    expect revision.json_at("dropped_orders") == `["plan1-c1"]`
    expect revision.json_at("steps.0.step")
      == `{"action":"change_lock","lock":"flat1","removes":"c-flat1","installs":"plan2-c1",`
        + `"order":{"profile":"oval","patterns":["plan1-k1"]}}`
    take_steps(2, [1])
    expect status_of(2) == "finished" and opened_by("A2") == `["flat2"]`
  })
}

test "any other obstacle is shown before a repinning, and the order can still be fitted by hand" {
  with_neighbours_key(() => {
    expect repin("c-flat1", ["A1"]).status() == 200
    post("/cylinders", cylinder("plan1-c1", ["plan1-k1"]))
    expect obstacle_to(1, 2) == `{"reason":"wrong_patterns","holders":[]}`

    expect repin("plan1-c1", ["A2", "plan1-k1"]).status() == 200
    expect refusal(step(2)) == "409 repinned_out"
    post("/holders", holder("cia", "resident", ["flat2"]))
    give("cia", "A2")
    expect obstacle_to(1, 2) == `{"reason":"lets_others_in","holders":["cia"]}`

    post("/holders", holder("dan", "resident", ["flat1"]))  // He keeps the plan open.
    expect install("plan1-c1", "flat1").status() == 200 and step_statuses() == "done not_needed"
    expect repin("plan1-c1", ["plan1-k1"]).status() == 200 and step_statuses() == "done not_needed"
  })
}

test "a revision drops an order that would put the master back" {
  with_master_repinned_out(() => {
    expect obstacle_to(3, 2) == `{"reason":"repinned_out","patterns":["plan1-k1"]}`
    revision = revise(3)
    expect work(revision) == "flat1:plan4-c1 for 1500"
    expect revision.json_at("dropped_orders") == `["plan3-c1"]`
    expect revision.json_at("steps.0.step.order.patterns") == `["plan3-k1"]`
    take_steps(4, [1])
    expect status_of(4) == "finished" and opened_by("plan1-k1") == `["flat2"]`
  })
}

test "a new plan passes over a delivered cylinder that would put the master back" {
  with_master_repinned_out(() => {
    post("/plans/3/cancel")
    post("/cylinders", cylinder("d1", ["plan1-k1", "plan3-k1"]))
    plan = adopt("spares")
    expect work(plan) == "ann:plan4-k1 flat1:plan4-c1 for 1700"
    expect plan.json_at("steps.1.step.order.patterns") == `["plan4-k1"]`
    take_steps(4, [1, 2])
    expect status_of(4) == "finished" and opened_by("plan1-k1") == `["flat2"]`
  })
}

test "an earlier plan's delivery is passed over too, if a later order shows the repinning" {
  with_lost_master(() => {
    take_steps(1, [2])
    post("/plans/1/cancel")
    post("/cylinders", cylinder("d1", ["A1", "plan1-k1"]))
    expect repin("c-flat1", ["A1", "M", "plan1-k1"]).status() == 200
    adopt()
    expect repin("c-flat1", ["A1", "M"]).status() == 200
    post("/plans/2/cancel")
    expect work(adopt("spares")) == "flat1:plan3-c1 for 1500"
  })
}

test "an order that replaces another leaves out a master that has been repinned out" {
  with_lost_master(() => {
    take_steps(1, [1])
    post("/patterns/A1/copies/1/lose")
    expect revise(1).status() == 201
    take_steps(2, [1])
    expect repin("plan1-c1", ["A1"]).status() == 200
    post("/patterns/plan2-k1/copies/1/lose")
    revision = revise(2)
    expect work(revision) == "ann:plan3-k1 flat1:plan3-c1 flat2:plan1-c2 for 1700"
    expect revision.json_at("dropped_orders") == `["plan2-c1"]`
    expect revision.json_at("steps.1.step.order.patterns") == `["plan3-k1"]`
    take_steps(3, [1, 2, 3])
    expect status_of(3) == "finished" and opened_by("plan1-k1") == `["flat2"]`
  })
}

test "delivered cylinders keep their places when another lock gains a key that they don't take" {
  with_server(() => {
    add_flats(["A1", "M"], ["A2", "M"])
    add_patterns(["A3", "B"])
    post("/locks", lock("flat3", "private", cylinder("c-flat3", ["A3", "M"])))
    post("/locks", lock("bikes", "shared", cylinder("c-bikes", ["B"])))
    entitle("ann", ["flat1", "bikes"])
    give("ann", "B")
    post("/patterns/M/copies", `{"count":1}`)
    for pattern in ["A1", "M"] { post("/patterns/{pattern}/copies/1/lose") }

    adopt()
    take_steps(1, [1, 2])
    post("/plans/1/cancel")
    for n in [2, 3] { post("/cylinders", cylinder("d{n}", ["A{n}", "plan1-k2"])) }

    expect repin("c-bikes", ["B", "plan1-k1"]).status() == 200
    expect work(adopt("spares")) == "flat2:d2 flat3:d3 for 0"
    take_steps(2, [1, 2])
    expect status_of(2) == "finished"
  })
}
