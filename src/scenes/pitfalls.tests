// What README.md tells a caretaker to watch for. If one of these changes, so should that list.
import server/scenarios
import ./answers { opened_by, standing, status_of, work }
import ./requests {
  adopt, caretaker, cylinder, give, holder, post, repin, revise, take_all_steps, take_steps,
}
import ./setups { begin_anns_plan, with_ann_and_cia, with_plan_begun }

with scenarios

test "a delivery under another id can undo a repinning" {
  with_ann_and_cia(() => {
    expect repin("c-entrance", ["A1", "A2", "P"]).status() == 200
    begin_anns_plan()
    take_steps(1, [2])
    expect repin("c-entrance", ["A1", "A2"]).status() == 200
    post("/cylinders", cylinder("d1", ["A2", "P", "plan1-k1"]))
    revision = revise(1, "spares")
    expect revision.json_at("dropped_orders") == `["plan1-c2"]`
    expect work(revision) == "entrance:d1 for 0"
    take_steps(2, [1])
    expect status_of(2) == "finished" and opened_by("P") == `["entrance"]`
  })
}

test "a spare can take a flat off the master key" {
  with_ann_and_cia(() => {
    for n in 1..=2 { expect repin("c-flat{n}", ["A{n}", "M"]).status() == 200 }

    post("/cylinders", cylinder("s1", ["S"]))
    post("/patterns/A1/copies/1/lose")
    expect work(adopt("mixed")) == "ann:S flat1:s1 ann:plan1-k1 entrance:plan1-c1 for 1900"
    take_all_steps(1)
    expect status_of(1) == "finished" and opened_by("M") == `["flat2"]`
  })
}

test "an order can shut out a contractor who was let in after it was placed" {
  with_ann_and_cia(() => {
    begin_anns_plan()
    post("/holders", holder("eva", "contractor", ["entrance"]))
    give("eva", "P")
    expect repin("c-entrance", ["A1", "A2", "P"]).status() == 200
    take_steps(1, [2, 3])
    expect standing() == "finished []"
    expect caretaker().get("/holders/eva").json_at("lacks_key_for") == `["entrance"]`
  })
}

test "a dropped order may still be wanted as a spare" {
  with_ann_and_cia(() => {
    begin_anns_plan()
    take_steps(1, [2])
    post("/cylinders", cylinder("plan1-c2", ["A2", "plan1-k1", "P"]))
    revision = revise(1, "mixed")
    expect revision.json_at("dropped_orders") == `["plan1-c2"]`
    expect work(revision) == "entrance:plan1-c2 for 0"
    expect revision.json_at("steps.0.step")
      == `{"action":"change_lock","lock":"entrance","removes":"c-entrance","installs":"plan1-c2",`
        + `"spare":{"profile":"oval","patterns":["A2","plan1-k1","P"]}}`
    take_steps(2, [1])
    expect status_of(2) == "finished"
  })
}

test "a plan that's adopted afresh doesn't answer for the locks of those before it" {
  with_plan_begun([1, 3], () => {
    expect revise(1).text_at("locked_out.0.holder") == "bo"
    post("/plans/2/cancel")
    expect adopt().json_at("locked_out") == "[]"
    expect revise(3).json_at("locked_out") == "[]"
  })
}
