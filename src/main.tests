// These tests, and those in scenes/, run the real server on a simulated network, disk and clock.
import server/scenarios { anonymous, as_user, kill, start }
import server/two_worlds
import ./scenes/answers {
  counts, obstacle_to, opened_by, refusal, spares_option, standing, status_of, step_statuses, work,
}
import ./scenes/requests {
  add_patterns, adopt, caretaker, compare, cylinder, entitle, give, holder, install, issue, lock,
  post, preview, race, repin, revise, step, take_all_steps, take_steps, token, try_adopting,
}
import ./scenes/setups {
  add_flats, with_building, with_flat, with_lost_master, with_master_repinned_out, with_plan,
  with_plan_begun, with_two_flats,
}

with scenarios

pub fn with_server(scene: fn()) {
  scenarios.run(main, settings: ["TOKENS=karin:{token}"], scene)
}

test "a pattern survives a crash, and its id can't be used again" {
  with_server(() => {
    post("/patterns", `{"id":"A1"}`)
    kill()
    start([])
    expect refusal(caretaker().post("/patterns", `{"id":"A1"}`)) == "409 id_taken"
  })
}

test "only a caretaker gets in" {
  with_server(() => {
    for client in [anonymous(), anonymous().with_header("authorization", "Bearer a-wrong-guess")] {
      expect client.post("/patterns", `{"id":"A1"}`).status() == 401
      expect client.post("/cylinders/c1/repin", `{"patterns":[]}`).status() == 401
      for path in "patterns cylinders locks holders losses options plans plans/1/options".words() {
        expect client.get("/{path}").status() == 401
      }
    }
  })
}

test "a stranger can't tell that a key has been lost" {
  set_time_limit(120s)
  two_worlds.run(with_server, worlds => {
    add_patterns(["A1"])
    post("/patterns/A1/copies", `{"count":1}`)
    post("/locks", lock("flat1", "private", cylinder("c1", ["A1"])))
    post("/cylinders", cylinder("s1", ["A1"]))
    expect install("s1", "flat1").status() == 200
    guesser = as_user("mallory").with_header("authorization", "Bearer a-wrong-guess")
    _ = worlds.secretly(owner: caretaker(), outsiders: [anonymous(), guesser], () => {
      post("/patterns/A1/copies/1/lose")
      adopt()
    })

    for client in [anonymous(), guesser] {
      expect client.post("/plans/1/steps/1/done", "").status() == 401
    }
  })
}

test "replacing cylinders is compared with moving a spare in" {
  with_building(() => {
    add_patterns(["S"])
    post("/cylinders", cylinder("s1", ["S"]))
    post("/patterns/A1/copies/1/lose")

    reply = compare()
    expect reply.int_at("options.0.estimate.cost") == 4900
    expect reply.int_at("options.1.estimate.cost") == 3800
    expect reply.text_at("cheapest") == "spares"
    expect reply.json_at("options.1.estimate.keys.0")
      == `{"pattern":"S","holders":["ann","bo"],"from_stock":0,"to_cut":2}`
    expect caretaker().get("/options?key_price=-1&cylinder_price=1500").status() == 400
  })
}

test "a plan is tracked until the lost key opens nothing" {
  with_plan(() => {
    expect refusal(try_adopting()) == "409 plan_in_progress"
    expect step(1).json_at("key") == `{"pattern":"plan1-k1","number":1}`
    expect refusal(step(1)) == "409 step_is_done"
    expect refusal(step(0)) == "404 unknown_step" and refusal(step(6)) == "404 unknown_step"

    // The flat needn't wait for Bo's key, but the entrance does.
    expect step(3).text_at("by") == "karin"
    expect refusal(step(4)) == "409 residents_lack_keys"
    kill()
    start([])
    halfway = caretaker().get("/plans/1")
    expect halfway.text_at("status") == "open"
    expect halfway.json_at("exposed_locks") == `["entrance","laundry"]`
    expect halfway.json_at("steps.3.obstacle")
      == `{"reason":"residents_lack_keys","holders":["bo"]}`

    take_steps(1, [2, 5, 4])
    expect caretaker().get("/plans").text_at("items.0.status") == "finished"
    expect caretaker().get("/losses").json_at("items.0.opens") == "[]"
    expect refusal(install("c1", "flat1")) == "409 lost_key_opens_it"
    expect refusal(try_adopting()) == "409 nothing_compromised"
  })
}

test "a second loss blocks the plan, and a new one deals with both keys" {
  with_plan(() => {
    take_steps(1, [1, 2, 3])
    post("/patterns/A2/copies/1/lose")
    expect refusal(step(4)) == "409 lost_key_opens_it"
    expect post("/plans/1/cancel").text_at("steps.3.status") == "skipped"
    expect refusal(step(4)) == "409 plan_has_ended"

    expect adopt().int_at("lost_keys.size") == 2
    take_all_steps(2)
    expect status_of(2) == "finished"
    expect status_of(1) == "canceled"
  })
}

test "a canceled plan doesn't hide that someone is left without a key" {
  with_plan(() => {
    take_steps(1, [1, 3])
    post("/plans/1/cancel")
    expect caretaker().get("/holders/ann").json_at("lacks_key_for") == `["laundry","entrance"]`
    expect caretaker().get("/holders/bo").json_at("lacks_key_for") == `["flat1"]`
  })
}

test "a shared lock also waits for someone who moved in after the plan was made" {
  with_plan(() => {
    take_steps(1, [1, 2, 3])
    post("/holders", holder("dan", "resident", ["flat1", "entrance"]))
    expect step(4).json_at("holders") == `["dan"]`

    give("dan", "plan1-k1")
    expect step(4).status() == 200
  })
}

test "a plan stays open until a contractor has their key, even one that's issued by hand" {
  with_building(() => {
    post("/patterns/SV/copies/1/lose")
    adopt()
    take_steps(1, [2, 3])
    expect status_of(1) == "open"
    give("plumber", "plan1-k1")
    expect status_of(1) == "finished"
  })
}

test "a plan stays open while its key opens a lock that was recorded too late for it" {
  with_plan(() => {
    post("/locks", lock("attic", "shared", cylinder("c5", ["A1"])))
    take_steps(1, [1, 2, 3, 4, 5])
    plan = caretaker().get("/plans/1")
    expect plan.text_at("status") == "open" and plan.json_at("exposed_locks") == `["attic"]`
  })
}

test "a plan for two keys stays open while either of them opens a lock" {
  with_building(() => {
    for pattern in ["A1", "SV"] { post("/patterns/{pattern}/copies/1/lose") }

    adopt()
    post("/locks", lock("attic", "shared", cylinder("c5", ["SV"])))
    take_all_steps(1)
    expect caretaker().get("/losses").json_at("items.0.opens") == "[]"
    expect status_of(1) == "open"
    post("/patterns/SV/copies/1/find")
    expect status_of(1) == "finished"
  })
}

test "a lock that's recorded after a plan has finished is reported, and takes a new plan" {
  with_plan(() => {
    take_steps(1, [1, 2, 3, 4, 5])
    post("/locks", lock("attic", "shared", cylinder("c5", ["A1"])))
    plan = caretaker().get("/plans/1")
    expect plan.text_at("status") == "finished" and plan.json_at("exposed_locks") == `["attic"]`
    expect adopt().json_at("exposed_locks") == `["attic"]`
  })
}

test "when two caretakers take the same step at once, one key is handed out" {
  with_plan(() => {
    expect race(() => step(1), () => step(1)).sorted() == [200, 409]
    expect counts("plan1-k1") == `{"cut":1,"in_stock":0,"issued":1,"lost":0,"destroyed":0}`
  })
}

test "when two caretakers adopt a plan at once, only one is opened" {
  with_building(() => {
    post("/patterns/A1/copies/1/lose")
    expect race(() => try_adopting(), () => try_adopting()).sorted() == [201, 409]
    expect caretaker().get("/plans").int_at("items.size") == 1
  })
}

test "whatever fails, a retried handout cuts one key and is recorded" {
  with_plan(() => {
    client = caretaker().with_header("idempotency-key", "first-step")
    _ = simulate(() => client.post("/plans/1/steps/1/done", ""))
    expect client.post("/plans/1/steps/1/done", "").status() == 200
    expect counts("plan1-k1") == `{"cut":1,"in_stock":0,"issued":1,"lost":0,"destroyed":0}`
    expect caretaker().get("/plans/1").text_at("steps.0.status") == "done"
  })
}

test "someone who loses their right to a flat during a plan isn't handed its new key" {
  with_plan(() => {
    entitle("bo", ["laundry", "entrance"])
    expect refusal(step(2)) == "409 lets_others_in"

    post("/plans/1/cancel")
    adopt()
    take_all_steps(2)
    bo = caretaker().get("/holders/bo")
    expect bo.json_at("lacks_key_for") == "[]"
    expect opened_by(bo.text_at("keys.1.pattern")) == `["entrance","laundry"]`
  })
}

test "a plan doesn't put in a spare that was scrapped and added again with other patterns" {
  with_building(() => {
    add_patterns(["S", "T"])
    post("/cylinders", cylinder("s1", ["S"]))
    post("/patterns/A1/copies/1/lose")
    plan = adopt("spares")
    expect plan.text_at("steps.2.step.installs") == "s1"
    take_steps(1, [1, 2])
    expect caretaker().delete("/cylinders/s1").status() == 204
    post("/cylinders", cylinder("s1", ["T"]))
    kill()
    start([])
    expect refusal(step(3)) == "409 wrong_patterns"

    expect caretaker().delete("/cylinders/s1").status() == 204
    post("/cylinders", cylinder("s1", ["S"]))
    expect step(3).status() == 200
  })
}

test "cylinders that were delivered for a canceled plan aren't bought again" {
  with_server(() => {
    add_patterns(["A1", "A2", "A3", "M"])
    for n in 1..=3 {
      post("/locks", lock("flat{n}", "private", cylinder("c{n}", ["A{n}", "M"])))
      post("/patterns/A{n}/copies", `{"count":1}`)
    }

    post("/holders", holder("janitor", "contractor", ["flat1", "flat2", "flat3"]))
    post("/patterns/M/copies", `{"count":1}`)
    post("/patterns/M/copies/1/lose")
    adopt()
    post("/plans/1/cancel")
    for n in 1..=3 { post("/cylinders", cylinder("s{n}", ["A{n}", "plan1-k1"])) }

    // The janitor gets the new master key, and not each flat's own from stock.
    estimate = `{"keys":[{"pattern":"plan1-k1","holders":["janitor"],"from_stock":0,"to_cut":1}],`
      + `"cylinders_to_buy":0,"cost":200}`
    expect compare().json_at("options.1.estimate") == estimate
    expect adopt("mixed").json_at("estimate") == estimate
  })
}

// Dan moves in with Ann during her plan, and gets the old key. Then both steps are taken.
fn with_newcomer(role: Str, scene: fn()) {
  with_flat(["ann"], () => {
    post("/patterns/A1/copies/1/lose")
    adopt()
    post("/holders", holder("dan", role, ["flat1"]))
    give("dan", "A1")
    expect standing() == "open []"
    take_steps(1, [1, 2])
    scene()
  })
}

test "a plan stays open until someone who moved in meanwhile has a key to their flat" {
  with_newcomer("resident", () => {
    plan = caretaker().get("/plans/1")
    expect plan.text_at("status") == "open" and plan.json_at("exposed_locks") == "[]"
    expect plan.json_at("locked_out") == `[{"holder":"dan","locks":["flat1"]}]`

    give("dan", "plan1-k1")
    expect standing() == "finished []"
  })
}

test "a plan finishes when the resident whom it locked out moves out" {
  with_newcomer("resident", () => {
    post("/holders/dan/move-out", `{"returned":[{"pattern":"A1","number":2}]}`)
    expect standing() == "finished []"
  })
}

test "a plan doesn't wait for a contractor who came meanwhile" {
  with_newcomer("contractor", () => { expect standing() == "finished []" })
}

test "a plan that waits for a resident's key can be canceled" {
  with_newcomer("resident", () => {
    expect post("/plans/1/cancel").text_at("locked_out.0.holder") == "dan"
  })
}

test "when two caretakers issue the last two missing keys at once, the plan finishes" {
  with_newcomer("resident", () => {
    post("/holders", holder("eva", "resident", ["flat1"]))
    post("/patterns/plan1-k1/copies", `{"count":2}`)
    statuses =
      race(() => issue("plan1-k1/copies/2", "dan"), () => issue("plan1-k1/copies/3", "eva"))
    expect statuses == [200, 200] and standing() == "finished []"
  })
}

test "a finished plan shows who has no key today, and stays finished" {
  with_newcomer("contractor", () => {
    post("/patterns/plan1-k1/copies/1/return")
    expect standing() == `finished [{"holder":"ann","locks":["flat1"]}]`
  })
}

test "a canceled plan shows whom it left behind, at just the locks that were changed" {
  with_server(() => {
    add_patterns(["A1"])
    post("/locks", lock("flat1", "private", cylinder("c1", ["A1"])))
    post("/locks", lock("entrance", "shared", cylinder("c2", ["A1"])))
    for id in ["ann", "bo"] {
      post("/holders", holder(id, "resident", ["flat1", "entrance"]))
      give(id, "A1")
    }

    post("/patterns/A1/copies/1/lose")
    adopt()
    take_steps(1, [1, 3])
    post("/plans/1/cancel")
    kill()
    start([])
    expect standing() == `canceled [{"holder":"bo","locks":["flat1"]}]`

    give("bo", "plan1-k1")
    expect standing() == "canceled []"
  })
}

test "those who are locked out are sorted by id, and so are their locks" {
  with_plan(() => {
    take_steps(1, [1, 2, 3, 4, 5])
    post("/holders", holder("eva", "resident", ["laundry", "flat2", "flat1", "entrance"]))
    post("/holders", holder("dan", "resident", ["laundry"]))
    expect standing()
      == `finished [{"holder":"dan","locks":["laundry"]},`
        + `{"holder":"eva","locks":["entrance","flat1","laundry"]}]`
  })
}

test "a lock that's changed by hand counts, even if its cylinder is repinned under the same id" {
  with_flat(["ann"], () => {
    post("/patterns/A1/copies/1/lose")
    adopt()
    add_patterns(["S"])
    post("/cylinders", cylinder("s1", ["S"]))
    expect install("s1", "flat1").status() == 200
    expect standing() == `open [{"holder":"ann","locks":["flat1"]}]`

    post("/plans/1/cancel")
    expect caretaker().delete("/cylinders/c1").status() == 204
    post("/cylinders", cylinder("c1", ["S"]))
    expect install("c1", "flat1").status() == 200
    expect standing() == `canceled [{"holder":"ann","locks":["flat1"]}]`
  })
}

test "a lock that a step changed still counts once its old cylinder is put back" {
  with_newcomer("resident", () => {
    post("/patterns/A1/copies/1/find")
    expect install("c1", "flat1").status() == 200
    expect standing() == `open [{"holder":"ann","locks":["flat1"]}]`

    issue("A1/copies/1", "ann")
    expect standing() == "finished []"
  })
}

test "a tenant isn't handed the master key of a set of spares, though a copy is in stock" {
  with_flat(["ann"], () => {
    add_patterns(["S1", "S2", "Z"])
    post("/cylinders", cylinder("s1", ["S1", "Z"]))
    post("/cylinders", cylinder("s2", ["S2", "Z"]))
    post("/patterns/Z/copies", `{"count":1}`)
    post("/patterns/A1/copies/1/lose")
    expect spares_option() == "ann:S1 flat1:s1 for 200"
  })
}

test "a delivered cylinder is passed over once someone with its new key loses the right to the door" {
  with_flat(["ann", "bo"], () => {
    post("/patterns/A1/copies/1/lose")
    adopt()
    take_steps(1, [1, 2])
    post("/plans/1/cancel")
    post("/cylinders", cylinder("d1", ["plan1-k1"]))
    expect spares_option() == "flat1:d1 for 0"

    entitle("bo", [])
    expect spares_option() == "ann:plan2-k1 flat1:plan2-c1 for 1700"
  })
}

test "a delivered cylinder is passed over once its new pattern is in another flat, even an empty one" {
  with_flat([], () => {
    add_patterns(["A2"])
    post("/locks", lock("flat2", "private", cylinder("c2", ["A2"])))
    post("/patterns/A1/copies", `{"count":1}`)
    post("/patterns/A1/copies/1/lose")
    adopt()
    post("/plans/1/cancel")
    for id in ["d1", "d2"] { post("/cylinders", cylinder(id, ["plan1-k1"])) }

    expect install("d2", "flat2").status() == 200
    expect caretaker().delete("/cylinders/c2").status() == 204
    expect spares_option() == "flat1:plan2-c1 for 1500"
  })
}

test "a revision ends the open plan, which keeps its receipts" {
  with_plan_begun([1, 2], () => {
    receipt = caretaker().get("/plans/1").json_at("steps.0.receipt")
    revision = revise(1)
    expect revision.status() == 201 and revision.int_at("id") == 2
    expect revision.int_at("revises") == 1

    kill()
    start([])
    first = caretaker().get("/plans/1")
    expect first.text_at("status") == "revised" and first.json_at("steps.0.receipt") == receipt
    expect first.text_at("ended") == revision.text_at("started")
    expect List.filled_by(4, at => first.text_at("steps.{at}.status"))
      == ["done", "done", "skipped", "skipped"]
    expect refusal(revise(1)) == "409 plan_has_ended" and refusal(revise(9)) == "404 unknown_plan"

    post("/plans/2/cancel")
    expect not adopt().contains("revises")
  })
}

test "a revision with no steps is refused, and nothing changes" {
  with_plan_begun([], () => {
    post("/patterns/A1/copies/1/find")
    issue("A1/copies/1", "ann")
    expect refusal(revise(1)) == "409 nothing_compromised"
    plan = caretaker().get("/plans/1")
    expect plan.text_at("status") == "open" and not plan.contains("revises")
    expect plan.json_at("dropped_orders") == "[]"
    expect caretaker().get("/plans/2").status() == 404
  })
}

test "a revision waits for someone who's locked out of a door that an earlier plan changed" {
  with_plan_begun([1, 2, 3], () => {
    expect revise(1).status() == 201
    expect revise(2).status() == 201
    post("/holders", holder("dan", "resident", ["flat1"]))
    take_all_steps(3)
    expect caretaker().get("/plans/3").json_at("locked_out")
      == `[{"holder":"dan","locks":["flat1"]}]`
    expect status_of(3) == "open"

    give("dan", "plan1-k1")
    expect status_of(3) == "finished"
  })
}

test "a plan that's adopted afresh doesn't answer for the locks of those before it" {
  with_plan_begun([1, 3], () => {
    expect revise(1).text_at("locked_out.0.holder") == "bo"
    post("/plans/2/cancel")
    expect adopt().json_at("locked_out") == "[]"
    expect revise(3).json_at("locked_out") == "[]"
  })
}

test "when two caretakers revise a plan at once, there's one revision" {
  with_plan_begun([], () => {
    expect race(() => revise(1), () => revise(1)).sorted() == [201, 409]
    expect caretaker().get("/plans").int_at("items.size") == 2
  })
}

test "once the key is found, a revision has just the handouts that are still owed" {
  with_plan_begun([1, 3], () => {
    post("/patterns/A1/copies/1/find")
    revision = revise(1)
    expect work(revision) == "bo:plan1-k1 ann:A1 for 200" and revision.json_at("lost_keys") == "[]"
    expect revision.json_at("dropped_orders") == `["plan1-c2"]`
    expect revision.json_at("locked_out") == `[{"holder":"bo","locks":["flat1"]}]`

    take_steps(2, [1])
    expect status_of(2) == "open"
    expect post("/plans/2/steps/2/done").json_at("key") == `{"pattern":"A1","number":1}`
    expect status_of(2) == "finished"
  })
}

test "a revision keeps the cylinders that are on order, and doesn't count them again" {
  with_plan_begun([1, 2], () => {
    revision = revise(1)
    expect work(revision) == "flat1:plan1-c1 entrance:plan1-c2 for 0"
    expect revision.int_at("estimate.cylinders_to_buy") == 0
    expect revision.json_at("new_patterns") == "[]" and revision.json_at("dropped_orders") == "[]"

    kill()
    start([])
    take_steps(2, [1, 2])
    expect status_of(2) == "finished"
  })
}

test "a handout that's taken just as the plan is revised is made once" {
  with_plan_begun([], () => {
    statuses = race(() => step(1), () => revise(1))
    left = work(caretaker().get("/plans/2"))
    rest = "bo:plan1-k1 flat1:plan1-c1 entrance:plan1-c2"
    expect (statuses == [200, 201] and left == "{rest} for 200")
      or (statuses == [409, 201] and left == "ann:plan1-k1 {rest} for 400")
  })
}

test "after a second loss, a new order takes the keys that have been handed out" {
  with_plan_begun([1, 2, 3], () => {
    post("/patterns/A2/copies/1/lose")
    revision = revise(1)
    expect revision.int_at("lost_keys.size") == 2
    expect work(revision) == "cia:plan2-k1 flat2:plan2-c1 entrance:plan2-c2 for 3200"
    expect revision.json_at("steps.2.step.order.patterns") == `["plan1-k1","plan2-k1"]`
    expect revision.json_at("new_patterns") == `[{"id":"plan2-k1","opens":["flat2","entrance"]}]`
    expect revision.json_at("dropped_orders") == `["plan1-c2"]`
  })
}

test "a second revision hands a newcomer the key to a door that the first plan changed" {
  with_plan_begun([1, 2, 3], () => {
    post("/patterns/A2/copies/1/lose")
    expect revise(1).status() == 201
    take_steps(2, [1, 2])
    post("/holders", holder("dan", "resident", ["flat1", "entrance"]))
    revision = revise(2)
    expect revision.int_at("revises") == 2 and revision.json_at("dropped_orders") == "[]"
    expect work(revision) == "dan:plan1-k1 entrance:plan2-c2 for 200"
    expect revision.json_at("locked_out") == `[{"holder":"dan","locks":["flat1"]}]`

    take_steps(3, [1])
    expect caretaker().get("/plans/3").json_at("locked_out") == "[]" and status_of(3) == "open"
    take_steps(3, [2])
    expect status_of(3) == "finished"
  })
}

test "an order is replaced if someone may no longer be handed its key" {
  with_plan_begun([], () => {
    entitle("bo", ["entrance"])
    revision = revise(1)
    expect work(revision) == "ann:plan1-k1 flat1:plan1-c1 bo:plan2-k1 entrance:plan2-c1 for 1900"
    expect revision.json_at("steps.3.step.order.patterns") == `["A2","plan1-k1","plan2-k1"]`
    expect revision.json_at("new_patterns") == `[{"id":"plan2-k1","opens":["entrance"]}]`
    expect revision.json_at("dropped_orders") == `["plan1-c2"]`
  })
}

test "if the new key is lost too, no new order takes it" {
  with_plan_begun([1, 2], () => {
    post("/patterns/plan1-k1/copies/1/lose")
    revision = revise(1)
    expect work(revision) == "ann:plan2-k1 bo:plan2-k1 flat1:plan2-c1 entrance:plan2-c2 for 3400"
    expect revision.json_at("steps.2.step.order.patterns") == `["plan2-k1"]`
    expect revision.json_at("steps.3.step.order.patterns") == `["A2","plan2-k1"]`
    expect revision.json_at("dropped_orders") == `["plan1-c1","plan1-c2"]`
  })
}

test "each strategy's revision can be previewed, and the strategy settles what isn't kept" {
  with_plan_begun([1, 2, 3], () => {
    post("/patterns/A2/copies/1/lose")
    add_patterns(["S"])
    post("/cylinders", cylinder("s1", ["S"]))
    options = preview(1)
    afresh = compare()
    for at, cost in [3200, 1900, 1900] {
      expect options.int_at("options.{at}.estimate.cost") == cost
      expect options.json_at("options.{at}.dropped_orders") == `["plan1-c2"]`
      expect afresh.json_at("options.{at}.dropped_orders") == "[]"
    }

    expect status_of(1) == "open" and caretaker().get("/patterns/plan2-k1").status() == 404

    revision = revise(1, "mixed")
    expect work(revision) == "cia:S flat2:s1 cia:plan2-k1 entrance:plan2-c1 for 1900"
    expect revision.json_at("steps.3.step.order.patterns") == `["plan1-k1","plan2-k1"]`
    expect refusal(preview(1)) == "409 plan_has_ended" and refusal(preview(9)) == "404 unknown_plan"
  })
}

test "a plan finishes without its orders once its locks have been repinned" {
  with_plan_begun([1, 2], () => {
    expect repin("c-flat1", ["plan1-k1"]).status() == 200
    expect step_statuses() == "done done not_needed ready"
    expect refusal(step(3)) == "409 step_not_needed"
    expect caretaker().get("/plans/1").json_at("exposed_locks") == `["entrance"]`

    expect repin("c-entrance", ["A2", "plan1-k1"]).status() == 200
    expect status_of(1) == "finished" and step_statuses() == "done done skipped skipped"
    for n in 1..=2 {
      expect caretaker().get("/cylinders/plan1-c{n}").status() == 404
    }
  })
}

test "a plan's spare blocks its step while it's repinned to other patterns" {
  with_two_flats(() => {
    add_patterns(["S", "T"])
    post("/cylinders", cylinder("s1", ["S"]))
    post("/patterns/A2/copies/1/lose")
    expect work(adopt("spares")).starts_with("cia:S flat2:s1 ")
    take_steps(1, [1])
    expect repin("s1", ["T"]).status() == 200 and step_statuses().starts_with("done blocked ")
    expect caretaker().get("/plans/1").text_at("steps.1.obstacle.reason") == "wrong_patterns"
    expect repin("s1", ["S"]).status() == 200 and step_statuses().starts_with("done ready ")
  })
}

test "a plan waits for a resident whom a repinning locked out, and it can be undone" {
  with_flat(["ann"], () => {
    post("/patterns/A1/copies/1/lose")
    adopt()
    add_patterns(["B"])
    expect repin("c1", ["B"]).status() == 200
    expect standing() == `open [{"holder":"ann","locks":["flat1"]}]`

    expect repin("c1", ["A1"]).status() == 200
    expect standing() == "open []" and step_statuses() == "ready ready"

    expect repin("c1", ["B"]).status() == 200
    revision = revise(1)
    expect work(revision) == "ann:B for 200"
      and revision.json_at("dropped_orders") == `["plan1-c1"]`
    take_steps(2, [1])
    expect status_of(2) == "finished"
  })
}

test "a lock keeps its step until it's repinned to take neither of a plan's two lost patterns" {
  with_flat(["ann"], () => {
    add_patterns(["M"])
    expect repin("c1", ["A1", "M"]).status() == 200
    post("/patterns/M/copies", `{"count":1}`)
    for pattern in ["A1", "M"] { post("/patterns/{pattern}/copies/1/lose") }

    adopt()
    for left in ["A1", "M"] {
      expect repin("c1", [left, "plan1-k1"]).status() == 200 and step_statuses() == "ready ready"
    }

    expect repin("c1", ["plan1-k1"]).status() == 200 and step_statuses() == "ready not_needed"
    take_steps(1, [1])
    expect standing() == "finished []"
  })
}

// Flat 1 also takes the empty flat 2's A2. Ann has lost her A1, and been handed a plan1-k1. Step 2
// puts plan1-c1, which takes that and A2, into flat 1.
fn with_neighbours_key(scene: fn()) {
  with_server(() => {
    add_flats(["A1", "A2"], ["A2"])
    post("/patterns/A1/copies/1/lose")
    adopt()
    take_steps(1, [1])
    scene()
  })
}

test "a step is blocked while its order would put back a pattern that has been repinned out" {
  with_neighbours_key(() => {
    expect repin("c-flat1", ["A1"]).status() == 200
    expect obstacle_to(1, 2) == `{"reason":"repinned_out","patterns":["A2"]}`
    before = caretaker().get("/plans/1").body
    kill()
    start([])
    refused = step(2)
    expect refusal(refused) == "409 repinned_out" and refused.json_at("patterns") == `["A2"]`
    expect caretaker().get("/plans/1").body == before
    expect caretaker().get("/cylinders/plan1-c1").status() == 404

    expect repin("c-flat1", ["A1", "A2"]).status() == 200 and step_statuses() == "done ready"
    expect repin("c-flat1", ["A1"]).status() == 200
    revision = revise(1)
    expect work(revision) == "flat1:plan2-c1 for 1500"
    expect revision.json_at("dropped_orders") == `["plan1-c1"]`
    expect revision.json_at("steps.0.step")
      == `{"action":"change_lock","lock":"flat1","removes":"c-flat1","installs":"plan2-c1",`
        + `"order":{"profile":"oval","patterns":["plan1-k1"]}}`
    take_steps(2, [1])
    expect status_of(2) == "finished" and opened_by("A2") == `["flat2"]`
  })
}

test "any other obstacle is shown before a repinning, and the order can still be fitted by hand" {
  with_neighbours_key(() => {
    expect repin("c-flat1", ["A1"]).status() == 200
    post("/cylinders", cylinder("plan1-c1", ["plan1-k1"]))
    expect obstacle_to(1, 2) == `{"reason":"wrong_patterns","holders":[]}`

    expect repin("plan1-c1", ["A2", "plan1-k1"]).status() == 200
    expect refusal(step(2)) == "409 repinned_out"
    post("/holders", holder("cia", "resident", ["flat2"]))
    give("cia", "A2")
    expect obstacle_to(1, 2) == `{"reason":"lets_others_in","holders":["cia"]}`

    post("/holders", holder("dan", "resident", ["flat1"]))  // He keeps the plan open.
    expect install("plan1-c1", "flat1").status() == 200 and step_statuses() == "done not_needed"
    expect repin("plan1-c1", ["plan1-k1"]).status() == 200 and step_statuses() == "done not_needed"
  })
}

test "a revision drops an order that would put the master back" {
  with_master_repinned_out(() => {
    expect obstacle_to(3, 2) == `{"reason":"repinned_out","patterns":["plan1-k1"]}`
    revision = revise(3)
    expect work(revision) == "flat1:plan4-c1 for 1500"
    expect revision.json_at("dropped_orders") == `["plan3-c1"]`
    expect revision.json_at("steps.0.step.order.patterns") == `["plan3-k1"]`
    take_steps(4, [1])
    expect status_of(4) == "finished" and opened_by("plan1-k1") == `["flat2"]`
  })
}

test "a new plan passes over a delivered cylinder that would put the master back" {
  with_master_repinned_out(() => {
    post("/plans/3/cancel")
    post("/cylinders", cylinder("d1", ["plan1-k1", "plan3-k1"]))
    plan = adopt("spares")
    expect work(plan) == "ann:plan4-k1 flat1:plan4-c1 for 1700"
    expect plan.json_at("steps.1.step.order.patterns") == `["plan4-k1"]`
    take_steps(4, [1, 2])
    expect status_of(4) == "finished" and opened_by("plan1-k1") == `["flat2"]`
  })
}

test "an earlier plan's delivery is passed over too, if a later order shows the repinning" {
  with_lost_master(() => {
    take_steps(1, [2])
    post("/plans/1/cancel")
    post("/cylinders", cylinder("d1", ["A1", "plan1-k1"]))
    expect repin("c-flat1", ["A1", "M", "plan1-k1"]).status() == 200
    adopt()
    expect repin("c-flat1", ["A1", "M"]).status() == 200
    post("/plans/2/cancel")
    expect work(adopt("spares")) == "flat1:plan3-c1 for 1500"
  })
}

test "an order that replaces another leaves out a master that has been repinned out" {
  with_lost_master(() => {
    take_steps(1, [1])
    post("/patterns/A1/copies/1/lose")
    expect revise(1).status() == 201
    take_steps(2, [1])
    expect repin("plan1-c1", ["A1"]).status() == 200
    post("/patterns/plan2-k1/copies/1/lose")
    revision = revise(2)
    expect work(revision) == "ann:plan3-k1 flat1:plan3-c1 flat2:plan1-c2 for 1700"
    expect revision.json_at("dropped_orders") == `["plan2-c1"]`
    expect revision.json_at("steps.1.step.order.patterns") == `["plan3-k1"]`
    take_steps(3, [1, 2, 3])
    expect status_of(3) == "finished" and opened_by("plan1-k1") == `["flat2"]`
  })
}

test "delivered cylinders keep their places when another lock gains a key that they don't take" {
  with_server(() => {
    add_flats(["A1", "M"], ["A2", "M"])
    add_patterns(["A3", "B"])
    post("/locks", lock("flat3", "private", cylinder("c-flat3", ["A3", "M"])))
    post("/locks", lock("bikes", "shared", cylinder("c-bikes", ["B"])))
    entitle("ann", ["flat1", "bikes"])
    give("ann", "B")
    post("/patterns/M/copies", `{"count":1}`)
    for pattern in ["A1", "M"] { post("/patterns/{pattern}/copies/1/lose") }

    adopt()
    take_steps(1, [1, 2])
    post("/plans/1/cancel")
    for n in [2, 3] { post("/cylinders", cylinder("d{n}", ["A{n}", "plan1-k2"])) }

    expect repin("c-bikes", ["B", "plan1-k1"]).status() == 200
    expect work(adopt("spares")) == "flat2:d2 flat3:d3 for 0"
    take_steps(2, [1, 2])
    expect status_of(2) == "finished"
  })
}
