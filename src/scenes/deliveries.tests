// A canceled plan's orders, once they've come and been added as spares.
import server/scenarios
import ../main { with_server }
import ./answers { opened_by, spares_option, status_of, work }
import ./requests {
  add_patterns, adopt, caretaker, compare, cylinder, entitle, give, holder, install, lock, post,
  repin, take_steps,
}
import ./setups { add_flats, with_flat, with_lost_master, with_master_repinned_out }

with scenarios

test "cylinders that were delivered for a canceled plan aren't bought again" {
  with_server(() => {
    add_patterns(["A1", "A2", "A3", "M"])
    for n in 1..=3 {
      post("/locks", lock("flat{n}", "private", cylinder("c{n}", ["A{n}", "M"])))
      post("/patterns/A{n}/copies", `{"count":1}`)
    }

    post("/holders", holder("janitor", "contractor", ["flat1", "flat2", "flat3"]))
    post("/patterns/M/copies", `{"count":1}`)
    post("/patterns/M/copies/1/lose")
    adopt()
    post("/plans/1/cancel")
    for n in 1..=3 { post("/cylinders", cylinder("s{n}", ["A{n}", "plan1-k1"])) }

    // The janitor gets the new master key, and not each flat's own from stock.
    estimate = `{"keys":[{"pattern":"plan1-k1","holders":["janitor"],"from_stock":0,"to_cut":1}],`
      + `"cylinders_to_buy":0,"cost":200}`
    expect compare().json_at("options.1.estimate") == estimate
    expect adopt("mixed").json_at("estimate") == estimate
  })
}

test "delivered cylinders keep their places when another lock gains a key that they don't take" {
  with_server(() => {
    add_flats(["A1", "M"], ["A2", "M"])
    add_patterns(["A3", "B"])
    post("/locks", lock("flat3", "private", cylinder("c-flat3", ["A3", "M"])))
    post("/locks", lock("bikes", "shared", cylinder("c-bikes", ["B"])))
    entitle("ann", ["flat1", "bikes"])
    give("ann", "B")
    post("/patterns/M/copies", `{"count":1}`)
    for pattern in ["A1", "M"] { post("/patterns/{pattern}/copies/1/lose") }

    adopt()
    take_steps(1, [1, 2])
    post("/plans/1/cancel")
    for n in [2, 3] { post("/cylinders", cylinder("d{n}", ["A{n}", "plan1-k2"])) }

    expect repin("c-bikes", ["B", "plan1-k1"]).status() == 200
    expect work(adopt("spares")) == "flat2:d2 flat3:d3 for 0"
    take_steps(2, [1, 2])
    expect status_of(2) == "finished"
  })
}

test "a delivered cylinder is passed over once someone with its new key loses the right to the door" {
  with_flat(["ann", "bo"], () => {
    post("/patterns/A1/copies/1/lose")
    adopt()
    take_steps(1, [1, 2])
    post("/plans/1/cancel")
    post("/cylinders", cylinder("d1", ["plan1-k1"]))
    expect spares_option() == "flat1:d1 for 0"

    entitle("bo", [])
    expect spares_option() == "ann:plan2-k1 flat1:plan2-c1 for 1700"
  })
}

test "a delivered cylinder is passed over once its new pattern is in another flat, even an empty one" {
  with_flat([], () => {
    add_patterns(["A2"])
    post("/locks", lock("flat2", "private", cylinder("c2", ["A2"])))
    post("/patterns/A1/copies", `{"count":1}`)
    post("/patterns/A1/copies/1/lose")
    adopt()
    post("/plans/1/cancel")
    for id in ["d1", "d2"] { post("/cylinders", cylinder(id, ["plan1-k1"])) }

    expect install("d2", "flat2").status() == 200
    expect caretaker().delete("/cylinders/c2").status() == 204
    expect spares_option() == "flat1:plan2-c1 for 1500"
  })
}

test "a new plan passes over a delivered cylinder that would put the master back" {
  with_master_repinned_out(() => {
    post("/plans/3/cancel")
    post("/cylinders", cylinder("d1", ["plan1-k1", "plan3-k1"]))
    plan = adopt("spares")
    expect work(plan) == "ann:plan4-k1 flat1:plan4-c1 for 1700"
    expect plan.json_at("steps.1.step.order.patterns") == `["plan4-k1"]`
    take_steps(4, [1, 2])
    expect status_of(4) == "finished" and opened_by("plan1-k1") == `["flat2"]`
  })
}

test "an earlier plan's delivery is passed over too, if a later order shows the repinning" {
  with_lost_master(() => {
    take_steps(1, [2])
    post("/plans/1/cancel")
    post("/cylinders", cylinder("d1", ["A1", "plan1-k1"]))
    expect repin("c-flat1", ["A1", "M", "plan1-k1"]).status() == 200
    adopt()
    expect repin("c-flat1", ["A1", "M"]).status() == 200
    post("/plans/2/cancel")
    expect work(adopt("spares")) == "flat1:plan3-c1 for 1500"
  })
}
