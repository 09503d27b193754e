// Recording patterns, cylinders, locks and holders, and listing them.
import json
import server/scenarios
import ../main { with_server }
import ./answers { refusal }
import ./requests { caretaker, cylinder, holder, lock, post }
import ./setups { add_holders, add_locks }

with scenarios

test "an id has to fit in a path" {
  with_server(() => {
    for id in ["", "a/b", "..", "a b"] {
      expect caretaker().post("/patterns", "\{\"id\":\"{id}\"}").status() == 400
    }
  })
}

test "an id has at most 40 letters" {
  with_server(() => {
    for (size, status) in [(40, 201), (41, 400)] {
      body = json.object().put("id", "a".repeat(size)).finish()
      expect caretaker().post("/patterns", body).status() == status
    }
  })
}

test "a cylinder is in one lock or is a spare, and only a spare can be scrapped" {
  with_server(() => {
    add_locks()
    expect post("/cylinders", cylinder("s1", ["A2"])).json_at("lock") == "null"
    expect caretaker().get("/cylinders/c1").text_at("lock") == "flat1"
    expect refusal(caretaker().post("/cylinders", cylinder("s2", ["X"]))) == "404 unknown_pattern"
    for used in ["c1", "s1"] {
      attic = lock("attic", "shared", cylinder(used, ["A2"]))
      expect refusal(caretaker().post("/locks", attic)) == "409 id_taken"
    }

    expect refusal(caretaker().delete("/cylinders/c1")) == "409 not_a_spare"
    expect caretaker().delete("/cylinders/s1").status() == 204
    expect caretaker().get("/cylinders/s1").status() == 404
  })
}

test "a holder is only entitled to locks that exist" {
  with_server(() => {
    add_locks()
    add_holders()
    expect refusal(caretaker().post("/holders", holder("ann", "resident", []))) == "409 id_taken"
    dan = holder("dan", "resident", ["attic"])
    expect refusal(caretaker().post("/holders", dan)) == "404 unknown_lock"

    details = `{"name":"Ann Åberg","role":"resident","locks":["flat2"]}`
    expect caretaker().put("/holders/ann", details).status() == 200
    expect caretaker().get("/holders/ann").json_at("locks") == `["flat2"]`
    expect refusal(caretaker().put("/holders/dan", details)) == "404 unknown_holder"
  })
}

test "a list comes in pages" {
  with_server(() => {
    add_locks()
    first = caretaker().get("/locks?limit=3")
    expect first.int_at("items.size") == 3
    last = caretaker().get("/locks?limit=3&from={first.text_at("next")}")
    expect last.text_at("items.0.id") == "laundry" and not last.contains("next")
  })
}
