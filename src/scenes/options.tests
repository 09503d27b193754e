// Comparing the strategies, and adopting one.
import server/scenarios { Reply }
import ../proposal { Prices }
import ./answers { spares_option, step_at }
import ./requests { add_patterns, caretaker, compare, cylinder, post, race, try_adopting }
import ./setups { with_ann_and_cia, with_building, with_flat }

with scenarios

fn costs(comparison: Reply) -> List<Int> {
  expect List.filled_by(3, at => comparison.text_at("options.{at}.strategy"))
    == ["replace", "spares", "mixed"]
  List.filled_by(3, at => comparison.int_at("options.{at}.estimate.cost"))
}

test "replacing cylinders is compared with moving a spare in" {
  with_building(() => {
    add_patterns(["S"])
    post("/cylinders", cylinder("s1", ["S"]))
    post("/patterns/A1/copies/1/lose")

    reply = compare()
    expect reply.int_at("options.0.estimate.cost") == 4900
    expect reply.int_at("options.1.estimate.cost") == 3800
    expect reply.text_at("cheapest") == "spares"
    expect reply.json_at("options.1.estimate.keys.0")
      == `{"pattern":"S","holders":["ann","bo"],"from_stock":0,"to_cut":2}`
    expect caretaker().get("/options?key_price=-1&cylinder_price=1500").status() == 400
  })
}

test "a tenant isn't handed the master key of a set of spares, though a copy is in stock" {
  with_flat(["ann"], () => {
    add_patterns(["S1", "S2", "Z"])
    post("/cylinders", cylinder("s1", ["S1", "Z"]))
    post("/cylinders", cylinder("s2", ["S2", "Z"]))
    post("/patterns/Z/copies", `{"count":1}`)
    post("/patterns/A1/copies/1/lose")
    expect spares_option() == "ann:S1 flat1:s1 for 200"
  })
}

test "when two caretakers adopt a plan at once, only one is opened" {
  with_building(() => {
    post("/patterns/A1/copies/1/lose")
    expect race(() => try_adopting(), () => try_adopting()).sorted() == [201, 409]
    expect caretaker().get("/plans").int_at("items.size") == 1
  })
}

test "a tie goes to `replace`, and `mixed` only uses a spare whose keys cost less than a cylinder" {
  with_ann_and_cia(() => {
    post("/cylinders", cylinder("s1", ["S"]))
    expect costs(compare()) == [0, 0, 0] and compare().text_at("cheapest") == "replace"

    post("/patterns/A1/copies/1/lose")
    cheaper = compare(Prices { key_price: 1499, cylinder_price: 1500 })
    expect costs(cheaper) == [4499, 4498, 4498] and cheaper.text_at("cheapest") == "spares"
    expect step_at(cheaper, "options.2.steps.1") == "flat1:s1"

    tied = compare(Prices { key_price: 1500, cylinder_price: 1500 })
    expect costs(tied) == [4500, 4500, 4500] and tied.text_at("cheapest") == "replace"
    expect step_at(tied, "options.2.steps.1") == "flat1:plan1-c1"
  })
}
