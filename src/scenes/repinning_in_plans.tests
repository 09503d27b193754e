// Repinning a lock or a spare that the open plan counts on.
import server/scenarios { kill, start }
import ../main { with_server }
import ./answers { obstacle_to, opened_by, refusal, standing, status_of, step_statuses, work }
import ./requests {
  add_patterns, adopt, caretaker, cylinder, give, holder, install, post, repin, revise, step,
  take_steps,
}
import ./setups {
  add_flats, begin_anns_plan, with_ann_and_cia, with_flat, with_lost_master,
  with_master_repinned_out, with_plan_begun, with_two_flats,
}

with scenarios

// Flat 1 also takes the empty flat 2's A2. Ann has lost her A1, and been handed a plan1-k1. Step 2
// puts plan1-c1, which takes that and A2, into flat 1.
fn with_neighbours_key(scene: fn()) {
  with_server(() => {
    add_flats(["A1", "A2"], ["A2"])
    begin_anns_plan()
    scene()
  })
}

test "a plan finishes without its orders once its locks have been repinned" {
  with_plan_begun([1, 2], () => {
    expect repin("c-flat1", ["plan1-k1"]).status() == 200
    expect step_statuses() == "done done not_needed ready"
    expect refusal(step(3)) == "409 step_not_needed"
    expect caretaker().get("/plans/1").json_at("exposed_locks") == `["entrance"]`

    expect repin("c-entrance", ["A2", "plan1-k1"]).status() == 200
    expect status_of(1) == "finished" and step_statuses() == "done done skipped skipped"
    for n in 1..=2 {
      expect caretaker().get("/cylinders/plan1-c{n}").status() == 404
    }
  })
}

test "a plan's spare blocks its step while it's repinned to other patterns" {
  with_two_flats(() => {
    add_patterns(["S", "T"])
    post("/cylinders", cylinder("s1", ["S"]))
    post("/patterns/A2/copies/1/lose")
    expect work(adopt("spares")).starts_with("cia:S flat2:s1 ")
    take_steps(1, [1])
    expect repin("s1", ["T"]).status() == 200 and step_statuses().starts_with("done blocked ")
    expect caretaker().get("/plans/1").text_at("steps.1.obstacle.reason") == "wrong_patterns"
    expect repin("s1", ["S"]).status() == 200 and step_statuses().starts_with("done ready ")
  })
}

test "a plan waits for a resident whom a repinning locked out, and it can be undone" {
  with_flat(["ann"], () => {
    post("/patterns/A1/copies/1/lose")
    adopt()
    add_patterns(["B"])
    expect repin("c1", ["B"]).status() == 200
    expect standing() == `open [{"holder":"ann","locks":["flat1"]}]`

    expect repin("c1", ["A1"]).status() == 200
    expect standing() == "open []" and step_statuses() == "ready ready"

    expect repin("c1", ["B"]).status() == 200
    revision = revise(1)
    expect work(revision) == "ann:B for 200"
      and revision.json_at("dropped_orders") == `["plan1-c1"]`
    take_steps(2, [1])
    expect status_of(2) == "finished"
  })
}

test "a lock keeps its step until it's repinned to take neither of a plan's two lost patterns" {
  with_flat(["ann"], () => {
    add_patterns(["M"])
    expect repin("c1", ["A1", "M"]).status() == 200
    post("/patterns/M/copies", `{"count":1}`)
    for pattern in ["A1", "M"] { post("/patterns/{pattern}/copies/1/lose") }

    adopt()
    for left in ["A1", "M"] {
      expect repin("c1", [left, "plan1-k1"]).status() == 200 and step_statuses() == "ready ready"
    }

    expect repin("c1", ["plan1-k1"]).status() == 200 and step_statuses() == "ready not_needed"
    take_steps(1, [1])
    expect standing() == "finished []"
  })
}

test "a step is blocked while its order would put back a pattern that has been repinned out" {
  with_neighbours_key(() => {
    expect repin("c-flat1", ["A1"]).status() == 200
    expect obstacle_to(1, 2) == `{"reason":"repinned_out","patterns":["A2"]}`
    before = caretaker().get("/plans/1").body
    kill()
    start([])
    refused = step(2)
    expect refusal(refused) == "409 repinned_out" and refused.json_at("patterns") == `["A2"]`
    expect caretaker().get("/plans/1").body == before
    expect caretaker().get("/cylinders/plan1-c1").status() == 404

    expect repin("c-flat1", ["A1", "A2"]).status() == 200 and step_statuses() == "done ready"
    expect repin("c-flat1", ["A1"]).status() == 200
    revision = revise(1)
    expect work(revision) == "flat1:plan2-c1 for 1500"
    expect revision.json_at("dropped_orders") == `["plan1-c1"]`
    expect revision.json_at("steps.0.step")
      == `{"action":"change_lock","lock":"flat1","removes":"c-flat1","installs":"plan2-c1",`
        + `"order":{"profile":"oval","patterns":["plan1-k1"]}}`
    take_steps(2, [1])
    expect status_of(2) == "finished" and opened_by("A2") == `["flat2"]`
  })
}

test "any other obstacle is shown before a repinning, and the order can still be fitted by hand" {
  with_neighbours_key(() => {
    expect repin("c-flat1", ["A1"]).status() == 200
    post("/cylinders", cylinder("plan1-c1", ["plan1-k1"]))
    expect obstacle_to(1, 2) == `{"reason":"wrong_patterns","holders":[]}`

    expect repin("plan1-c1", ["A2", "plan1-k1"]).status() == 200
    expect refusal(step(2)) == "409 repinned_out"
    post("/holders", holder("cia", "resident", ["flat2"]))
    give("cia", "A2")
    expect obstacle_to(1, 2) == `{"reason":"lets_others_in","holders":["cia"]}`

    post("/holders", holder("dan", "resident", ["flat1"]))  // He keeps the plan open.
    expect install("plan1-c1", "flat1").status() == 200 and step_statuses() == "done not_needed"
    expect repin("plan1-c1", ["plan1-k1"]).status() == 200 and step_statuses() == "done not_needed"
  })
}

test "a revision drops an order that would put the master back" {
  with_master_repinned_out(() => {
    expect obstacle_to(3, 2) == `{"reason":"repinned_out","patterns":["plan1-k1"]}`
    revision = revise(3)
    expect work(revision) == "flat1:plan4-c1 for 1500"
    expect revision.json_at("dropped_orders") == `["plan3-c1"]`
    expect revision.json_at("steps.0.step.order.patterns") == `["plan3-k1"]`
    take_steps(4, [1])
    expect status_of(4) == "finished" and opened_by("plan1-k1") == `["flat2"]`
  })
}

test "an order that replaces another leaves out a master that has been repinned out" {
  with_lost_master(() => {
    take_steps(1, [1])
    post("/patterns/A1/copies/1/lose")
    expect revise(1).status() == 201
    take_steps(2, [1])
    expect repin("plan1-c1", ["A1"]).status() == 200
    post("/patterns/plan2-k1/copies/1/lose")
    revision = revise(2)
    expect work(revision) == "ann:plan3-k1 flat1:plan3-c1 flat2:plan1-c2 for 1700"
    expect revision.json_at("dropped_orders") == `["plan2-c1"]`
    expect revision.json_at("steps.1.step.order.patterns") == `["plan3-k1"]`
    take_steps(3, [1, 2, 3])
    expect status_of(3) == "finished" and opened_by("plan1-k1") == `["flat2"]`
  })
}

test "an obstacle has either sorted patterns or holders, in the plan and in the refusal" {
  with_ann_and_cia(() => {
    expect repin("c-flat1", ["A1", "P", "M"]).status() == 200
    begin_anns_plan()
    expect repin("c-flat1", ["A1"]).status() == 200
    expect obstacle_to(1, 2) == `{"reason":"repinned_out","patterns":["M","P"]}`
    repinned = step(2)
    expect refusal(repinned) == "409 repinned_out"
    expect repinned.json_at("patterns") == `["M","P"]` and not repinned.contains("holders")

    post("/patterns/plan1-k1/copies/1/lose")
    expect obstacle_to(1, 2) == `{"reason":"lost_key_opens_it","holders":[]}`
    exposed = step(2)
    expect refusal(exposed) == "409 lost_key_opens_it"
    expect exposed.json_at("holders") == "[]" and not exposed.contains("patterns")
  })
}
