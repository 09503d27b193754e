// Taking a plan's steps, what blocks them, and when the plan finishes.
import server/scenarios { kill, start }
import ./answers { counts, opened_by, refusal, status_of }
import ./requests {
  add_patterns, adopt, caretaker, cylinder, entitle, give, holder, install, lock, post, race, step,
  take_all_steps, take_steps, try_adopting,
}
import ./setups { with_building, with_plan }

with scenarios

test "a plan is tracked until the lost key opens nothing" {
  with_plan(() => {
    expect refusal(try_adopting()) == "409 plan_in_progress"
    expect step(1).json_at("key") == `{"pattern":"plan1-k1","number":1}`
    expect refusal(step(1)) == "409 step_is_done"
    expect refusal(step(0)) == "404 unknown_step" and refusal(step(6)) == "404 unknown_step"

    // The flat needn't wait for Bo's key, but the entrance does.
    expect step(3).text_at("by") == "karin"
    expect refusal(step(4)) == "409 residents_lack_keys"
    kill()
    start([])
    halfway = caretaker().get("/plans/1")
    expect halfway.text_at("status") == "open"
    expect halfway.json_at("exposed_locks") == `["entrance","laundry"]`
    expect halfway.json_at("steps.3.obstacle")
      == `{"reason":"residents_lack_keys","holders":["bo"]}`

    take_steps(1, [2, 5, 4])
    expect caretaker().get("/plans").text_at("items.0.status") == "finished"
    expect caretaker().get("/losses").json_at("items.0.opens") == "[]"
    expect refusal(install("c1", "flat1")) == "409 lost_key_opens_it"
    expect refusal(try_adopting()) == "409 nothing_compromised"
  })
}

test "when two caretakers take the same step at once, one key is handed out" {
  with_plan(() => {
    expect race(() => step(1), () => step(1)).sorted() == [200, 409]
    expect counts("plan1-k1") == `{"cut":1,"in_stock":0,"issued":1,"lost":0,"destroyed":0}`
  })
}

test "whatever fails, a retried handout cuts one key and is recorded" {
  with_plan(() => {
    client = caretaker().with_header("idempotency-key", "first-step")
    _ = simulate(() => client.post("/plans/1/steps/1/done", ""))
    expect client.post("/plans/1/steps/1/done", "").status() == 200
    expect counts("plan1-k1") == `{"cut":1,"in_stock":0,"issued":1,"lost":0,"destroyed":0}`
    expect caretaker().get("/plans/1").text_at("steps.0.status") == "done"
  })
}

test "a second loss blocks the plan, and a new one deals with both keys" {
  with_plan(() => {
    take_steps(1, [1, 2, 3])
    post("/patterns/A2/copies/1/lose")
    expect refusal(step(4)) == "409 lost_key_opens_it"
    expect post("/plans/1/cancel").text_at("steps.3.status") == "skipped"
    expect refusal(step(4)) == "409 plan_has_ended"

    expect adopt().int_at("lost_keys.size") == 2
    take_all_steps(2)
    expect status_of(2) == "finished"
    expect status_of(1) == "canceled"
  })
}

test "a shared lock also waits for someone who moved in after the plan was made" {
  with_plan(() => {
    take_steps(1, [1, 2, 3])
    post("/holders", holder("dan", "resident", ["flat1", "entrance"]))
    expect step(4).json_at("holders") == `["dan"]`

    give("dan", "plan1-k1")
    expect step(4).status() == 200
  })
}

test "someone who loses their right to a flat during a plan isn't handed its new key" {
  with_plan(() => {
    entitle("bo", ["laundry", "entrance"])
    expect refusal(step(2)) == "409 lets_others_in"

    post("/plans/1/cancel")
    adopt()
    take_all_steps(2)
    bo = caretaker().get("/holders/bo")
    expect bo.json_at("lacks_key_for") == "[]"
    expect opened_by(bo.text_at("keys.1.pattern")) == `["entrance","laundry"]`
  })
}

test "a plan doesn't put in a spare that was scrapped and added again with other patterns" {
  with_building(() => {
    add_patterns(["S", "T"])
    post("/cylinders", cylinder("s1", ["S"]))
    post("/patterns/A1/copies/1/lose")
    plan = adopt("spares")
    expect plan.text_at("steps.2.step.installs") == "s1"
    take_steps(1, [1, 2])
    expect caretaker().delete("/cylinders/s1").status() == 204
    post("/cylinders", cylinder("s1", ["T"]))
    kill()
    start([])
    expect refusal(step(3)) == "409 wrong_patterns"

    expect caretaker().delete("/cylinders/s1").status() == 204
    post("/cylinders", cylinder("s1", ["S"]))
    expect step(3).status() == 200
  })
}

test "a plan stays open until a contractor has their key, even one that's issued by hand" {
  with_building(() => {
    post("/patterns/SV/copies/1/lose")
    adopt()
    take_steps(1, [2, 3])
    expect status_of(1) == "open"
    give("plumber", "plan1-k1")
    expect status_of(1) == "finished"
  })
}

test "a plan stays open while its key opens a lock that was recorded too late for it" {
  with_plan(() => {
    post("/locks", lock("attic", "shared", cylinder("c5", ["A1"])))
    take_steps(1, [1, 2, 3, 4, 5])
    plan = caretaker().get("/plans/1")
    expect plan.text_at("status") == "open" and plan.json_at("exposed_locks") == `["attic"]`
  })
}

test "a plan for two keys stays open while either of them opens a lock" {
  with_building(() => {
    for pattern in ["A1", "SV"] { post("/patterns/{pattern}/copies/1/lose") }

    adopt()
    post("/locks", lock("attic", "shared", cylinder("c5", ["SV"])))
    take_all_steps(1)
    expect caretaker().get("/losses").json_at("items.0.opens") == "[]"
    expect status_of(1) == "open"
    post("/patterns/SV/copies/1/find")
    expect status_of(1) == "finished"
  })
}

test "a lock that's recorded after a plan has finished is reported, and takes a new plan" {
  with_plan(() => {
    take_steps(1, [1, 2, 3, 4, 5])
    post("/locks", lock("attic", "shared", cylinder("c5", ["A1"])))
    plan = caretaker().get("/plans/1")
    expect plan.text_at("status") == "finished" and plan.json_at("exposed_locks") == `["attic"]`
    expect adopt().json_at("exposed_locks") == `["attic"]`
  })
}
