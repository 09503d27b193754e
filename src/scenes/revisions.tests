// Revising the open plan: what's kept, what's ordered again, and who is handed a key.
import server/scenarios { kill, start }
import ./answers { refusal, status_of, work }
import ./requests {
  add_patterns, adopt, caretaker, compare, cylinder, entitle, holder, issue, post, preview, race,
  revise, step, take_steps,
}
import ./setups { with_plan_begun }

with scenarios

test "a revision ends the open plan, which keeps its receipts" {
  with_plan_begun([1, 2], () => {
    receipt = caretaker().get("/plans/1").json_at("steps.0.receipt")
    revision = revise(1)
    expect revision.status() == 201 and revision.int_at("id") == 2
    expect revision.int_at("revises") == 1

    kill()
    start([])
    first = caretaker().get("/plans/1")
    expect first.text_at("status") == "revised" and first.json_at("steps.0.receipt") == receipt
    expect first.text_at("ended") == revision.text_at("started")
    expect List.filled_by(4, at => first.text_at("steps.{at}.status"))
      == ["done", "done", "skipped", "skipped"]
    expect refusal(revise(1)) == "409 plan_has_ended" and refusal(revise(9)) == "404 unknown_plan"

    post("/plans/2/cancel")
    expect not adopt().contains("revises")
  })
}

test "a revision with no steps is refused, and nothing changes" {
  with_plan_begun([], () => {
    post("/patterns/A1/copies/1/find")
    issue("A1/copies/1", "ann")
    expect refusal(revise(1)) == "409 nothing_compromised"
    plan = caretaker().get("/plans/1")
    expect plan.text_at("status") == "open" and not plan.contains("revises")
    expect plan.json_at("dropped_orders") == "[]"
    expect caretaker().get("/plans/2").status() == 404
  })
}

test "each strategy's revision can be previewed, and the strategy settles what isn't kept" {
  with_plan_begun([1, 2, 3], () => {
    post("/patterns/A2/copies/1/lose")
    add_patterns(["S"])
    post("/cylinders", cylinder("s1", ["S"]))
    options = preview(1)
    afresh = compare()
    for at, cost in [3200, 1900, 1900] {
      expect options.int_at("options.{at}.estimate.cost") == cost
      expect options.json_at("options.{at}.dropped_orders") == `["plan1-c2"]`
      expect afresh.json_at("options.{at}.dropped_orders") == "[]"
    }

    expect status_of(1) == "open" and caretaker().get("/patterns/plan2-k1").status() == 404

    revision = revise(1, "mixed")
    expect work(revision) == "cia:S flat2:s1 cia:plan2-k1 entrance:plan2-c1 for 1900"
    expect revision.json_at("steps.3.step.order.patterns") == `["plan1-k1","plan2-k1"]`
    expect refusal(preview(1)) == "409 plan_has_ended" and refusal(preview(9)) == "404 unknown_plan"
  })
}

test "a revision keeps the cylinders that are on order, and doesn't count them again" {
  with_plan_begun([1, 2], () => {
    revision = revise(1)
    expect work(revision) == "flat1:plan1-c1 entrance:plan1-c2 for 0"
    expect revision.int_at("estimate.cylinders_to_buy") == 0
    expect revision.json_at("new_patterns") == "[]" and revision.json_at("dropped_orders") == "[]"

    kill()
    start([])
    take_steps(2, [1, 2])
    expect status_of(2) == "finished"
  })
}

test "once the key is found, a revision has just the handouts that are still owed" {
  with_plan_begun([1, 3], () => {
    post("/patterns/A1/copies/1/find")
    revision = revise(1)
    expect work(revision) == "bo:plan1-k1 ann:A1 for 200" and revision.json_at("lost_keys") == "[]"
    expect revision.json_at("dropped_orders") == `["plan1-c2"]`
    expect revision.json_at("locked_out") == `[{"holder":"bo","locks":["flat1"]}]`

    take_steps(2, [1])
    expect status_of(2) == "open"
    expect post("/plans/2/steps/2/done").json_at("key") == `{"pattern":"A1","number":1}`
    expect status_of(2) == "finished"
  })
}

test "after a second loss, a new order takes the keys that have been handed out" {
  with_plan_begun([1, 2, 3], () => {
    post("/patterns/A2/copies/1/lose")
    revision = revise(1)
    expect revision.int_at("lost_keys.size") == 2
    expect work(revision) == "cia:plan2-k1 flat2:plan2-c1 entrance:plan2-c2 for 3200"
    expect revision.json_at("steps.2.step.order.patterns") == `["plan1-k1","plan2-k1"]`
    expect revision.json_at("new_patterns") == `[{"id":"plan2-k1","opens":["flat2","entrance"]}]`
    expect revision.json_at("dropped_orders") == `["plan1-c2"]`
  })
}

test "a second revision hands a newcomer the key to a door that the first plan changed" {
  with_plan_begun([1, 2, 3], () => {
    post("/patterns/A2/copies/1/lose")
    expect revise(1).status() == 201
    take_steps(2, [1, 2])
    post("/holders", holder("dan", "resident", ["flat1", "entrance"]))
    revision = revise(2)
    expect revision.int_at("revises") == 2 and revision.json_at("dropped_orders") == "[]"
    expect work(revision) == "dan:plan1-k1 entrance:plan2-c2 for 200"
    expect revision.json_at("locked_out") == `[{"holder":"dan","locks":["flat1"]}]`

    take_steps(3, [1])
    expect caretaker().get("/plans/3").json_at("locked_out") == "[]" and status_of(3) == "open"
    take_steps(3, [2])
    expect status_of(3) == "finished"
  })
}

test "an order is replaced if someone may no longer be handed its key" {
  with_plan_begun([], () => {
    entitle("bo", ["entrance"])
    revision = revise(1)
    expect work(revision) == "ann:plan1-k1 flat1:plan1-c1 bo:plan2-k1 entrance:plan2-c1 for 1900"
    expect revision.json_at("steps.3.step.order.patterns") == `["A2","plan1-k1","plan2-k1"]`
    expect revision.json_at("new_patterns") == `[{"id":"plan2-k1","opens":["entrance"]}]`
    expect revision.json_at("dropped_orders") == `["plan1-c2"]`
  })
}

test "if the new key is lost too, no new order takes it" {
  with_plan_begun([1, 2], () => {
    post("/patterns/plan1-k1/copies/1/lose")
    revision = revise(1)
    expect work(revision) == "ann:plan2-k1 bo:plan2-k1 flat1:plan2-c1 entrance:plan2-c2 for 3400"
    expect revision.json_at("steps.2.step.order.patterns") == `["plan2-k1"]`
    expect revision.json_at("steps.3.step.order.patterns") == `["A2","plan2-k1"]`
    expect revision.json_at("dropped_orders") == `["plan1-c1","plan1-c2"]`
  })
}

test "when two caretakers revise a plan at once, there's one revision" {
  with_plan_begun([], () => {
    expect race(() => revise(1), () => revise(1)).sorted() == [201, 409]
    expect caretaker().get("/plans").int_at("items.size") == 2
  })
}

test "a handout that's taken just as the plan is revised is made once" {
  with_plan_begun([], () => {
    statuses = race(() => step(1), () => revise(1))
    left = work(caretaker().get("/plans/2"))
    rest = "bo:plan1-k1 flat1:plan1-c1 entrance:plan1-c2"
    expect (statuses == [200, 201] and left == "{rest} for 200")
      or (statuses == [409, 201] and left == "ann:plan1-k1 {rest} for 400")
  })
}
