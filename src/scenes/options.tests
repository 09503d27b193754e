// Comparing the strategies, and adopting one.
import server/scenarios
import ./answers { spares_option }
import ./requests { add_patterns, caretaker, compare, cylinder, post, race, try_adopting }
import ./setups { with_building, with_flat }

with scenarios

test "replacing cylinders is compared with moving a spare in" {
  with_building(() => {
    add_patterns(["S"])
    post("/cylinders", cylinder("s1", ["S"]))
    post("/patterns/A1/copies/1/lose")

    reply = compare()
    expect reply.int_at("options.0.estimate.cost") == 4900
    expect reply.int_at("options.1.estimate.cost") == 3800
    expect reply.text_at("cheapest") == "spares"
    expect reply.json_at("options.1.estimate.keys.0")
      == `{"pattern":"S","holders":["ann","bo"],"from_stock":0,"to_cut":2}`
    expect caretaker().get("/options?key_price=-1&cylinder_price=1500").status() == 400
  })
}

test "a tenant isn't handed the master key of a set of spares, though a copy is in stock" {
  with_flat(["ann"], () => {
    add_patterns(["S1", "S2", "Z"])
    post("/cylinders", cylinder("s1", ["S1", "Z"]))
    post("/cylinders", cylinder("s2", ["S2", "Z"]))
    post("/patterns/Z/copies", `{"count":1}`)
    post("/patterns/A1/copies/1/lose")
    expect spares_option() == "ann:S1 flat1:s1 for 200"
  })
}

test "when two caretakers adopt a plan at once, only one is opened" {
  with_building(() => {
    post("/patterns/A1/copies/1/lose")
    expect race(() => try_adopting(), () => try_adopting()).sorted() == [201, 409]
    expect caretaker().get("/plans").int_at("items.size") == 1
  })
}
