// Putting a spare into a lock by hand.
import server/scenarios
import ./answers { refusal }
import ./requests { caretaker, cylinder, install, issue, post, race }
import ./setups { with_building }

with scenarios

test "a spare has to fit, and no lost key may open it" {
  with_building(() => {
    post("/cylinders", cylinder("s1", ["A1", "SV"]))
    post("/cylinders", `{"id":"s2","profile":"round","patterns":["A1"]}`)
    expect refusal(install("s2", "flat1")) == "409 wrong_profile"
    expect refusal(install("c2", "flat1")) == "409 not_a_spare"

    post("/patterns/SV/copies/1/lose")
    expect refusal(install("s1", "flat1")) == "409 lost_key_opens_it"

    post("/patterns/SV/copies/1/find")
    expect install("s1", "flat1").text_at("cylinder") == "s1"
    expect caretaker().get("/cylinders/c1").json_at("lock") == "null"
  })
}

test "a shared lock waits for its residents' keys, but not for a contractor's" {
  with_building(() => {
    post("/cylinders", cylinder("s1", ["A1"]))
    early = install("s1", "laundry")
    expect refusal(early) == "409 residents_lack_keys" and early.json_at("holders") == `["cia"]`

    issue("A1/copies/3", "cia")
    expect install("s1", "laundry").status() == 200
  })
}

test "when two caretakers put the same spare in two locks at once, only one lock gets it" {
  with_building(() => {
    post("/cylinders", cylinder("s1", ["A1"]))
    statuses = race(() => install("s1", "flat1"), () => install("s1", "flat2"))
    expect statuses.sorted() == [200, 409]
    expect caretaker().get("/cylinders/s1").text_at("lock")
      == if statuses[0] == 200 { "flat1" } else { "flat2" }
  })
}

test "a spare that's scrapped and installed at once is either gone or in the lock" {
  with_building(() => {
    post("/cylinders", cylinder("s1", ["A1"]))
    statuses = race(() => install("s1", "flat1"), () => caretaker().delete("/cylinders/s1"))
    in_lock = caretaker().get("/locks/flat1").text_at("cylinder")
    expect (statuses == [200, 409] and in_lock == "s1")
      or (statuses == [404, 204] and in_lock == "c1")
  })
}
