// Repinning a cylinder while no plan is open.
import server/scenarios { kill, start }
import ./answers { opened_by, patterns_of, refusal }
import ./requests {
  add_patterns, caretaker, cylinder, give, holder, install, post, race, repin, try_adopting,
}
import ./setups { with_two_flats }

with scenarios

test "a spare is repinned under its own id, and that survives a crash" {
  with_two_flats(() => {
    add_patterns(["S", "T"])
    post("/cylinders", cylinder("s1", ["S"]))
    expected = `{"id":"s1","profile":"oval","patterns":["T"],"lock":null,"is_compromised":false}`
    for _ in 0..2 {
      reply = repin("s1", ["T"])
      expect reply.status() == 200 and reply.body == expected
    }

    kill()
    start([])
    expect caretaker().get("/cylinders/s1").body == expected
  })
}

test "repinning the entrance lets a new cleaner in" {
  with_two_flats(() => {
    add_patterns(["P"])
    post("/holders", holder("eva", "contractor", ["entrance"]))
    give("eva", "P")
    expect caretaker().get("/holders/eva").json_at("lacks_key_for") == `["entrance"]`

    expect repin("c-entrance", ["A1", "A2", "P"]).text_at("lock") == "entrance"
    expect opened_by("P") == `["entrance"]`
    expect caretaker().get("/holders/eva").json_at("lacks_key_for") == "[]"

    // No lock waits for a contractor.
    expect repin("c-entrance", ["A1", "A2"]).status() == 200
    expect caretaker().get("/holders/eva").json_at("lacks_key_for") == `["entrance"]`
  })
}

test "repinning shuts a lost key out without a plan" {
  with_two_flats(() => {
    post("/patterns/A2/copies/1/lose")
    add_patterns(["B"])
    give("cia", "B")
    expect repin("c-flat2", ["B"]).status() == 200
    expect caretaker().get("/losses").json_at("items.0.opens") == `["entrance"]`

    expect repin("c-entrance", ["A1", "B"]).status() == 200
    expect caretaker().get("/losses").json_at("items")
      == `[{"pattern":"A2","number":1,"holder":"cia","opens":[]}]`
    expect refusal(try_adopting()) == "409 nothing_compromised"
    expect caretaker().get("/cylinders").int_at("items.size") == 3
  })
}

test "a repinning that's refused changes nothing" {
  with_two_flats(() => {
    expect refusal(repin("nope", ["A1"])) == "404 unknown_cylinder"
    expect refusal(repin("c-flat1", ["A1", "ZZ"])) == "404 unknown_pattern"
    for body in [`{}`, `{"patterns":["A2"],"profile":"oval"}`] {
      expect caretaker().post("/cylinders/c-flat1/repin", body).status() == 400
    }

    expect patterns_of("c-flat1") == `["A1"]`
  })
}

test "a repinning's list is read as a new spare's is" {
  with_two_flats(() => {
    lists: List<List<Text>> = [[], ["A2", "A1"], ["A2", "A2"], ["a b"], ["ZZ"]]
    for n, list in lists {
      added = caretaker().post("/cylinders", cylinder("s{n}", list))
      repinned = repin("c-flat1", list)
      if added.status() == 201 {
        expect repinned.json_at("patterns") == added.json_at("patterns")
      } else {
        expect refusal(repinned) == refusal(added)
      }
    }
  })
}

test "repinning a shared lock waits for its residents' keys, but a private one doesn't" {
  with_two_flats(() => {
    early = repin("c-entrance", ["A2"])
    expect refusal(early) == "409 residents_lack_keys"
    expect early.json_at("holders") == `["ann","bo"]` and patterns_of("c-entrance") == `["A1","A2"]`

    expect repin("c-flat1", ["A2"]).status() == 200
    expect caretaker().get("/holders/ann").json_at("lacks_key_for") == `["flat1"]`
  })
}

test "while a resident has no key to a shared lock, only the patterns that it has can be sent" {
  with_two_flats(() => {
    post("/patterns/A2/copies/1/lose")
    add_patterns(["P"])
    expect repin("c-entrance", ["A1"]).json_at("holders") == `["cia"]`
    expect repin("c-entrance", ["A1", "A2", "P"]).json_at("holders") == `["cia"]`
    expect repin("c-entrance", ["A2", "A1"]).status() == 200
    expect patterns_of("c-entrance") == `["A1","A2"]`
  })
}

test "a cylinder that's repinned to a lost pattern is reported, and can't be installed" {
  with_two_flats(() => {
    post("/patterns/A1/copies/1/lose")
    post("/cylinders", cylinder("s1", ["A2"]))
    for id in ["c-flat2", "s1"] {
      expect repin(id, ["A1", "A2"]).json_at("is_compromised") == "true"
    }

    expect caretaker().get("/losses").json_at("items.0.opens") == `["entrance","flat1","flat2"]`
    expect caretaker().get("/locks/flat2").json_at("is_compromised") == "true"
    expect refusal(install("s1", "flat1")) == "409 lost_key_opens_it"
  })
}

test "a spare that's repinned and put in a shared lock at once locks no resident out" {
  with_two_flats(() => {
    post("/cylinders", cylinder("s1", ["A1", "A2"]))
    expect race(() => repin("s1", ["A1"]), () => install("s1", "entrance")).sorted() == [200, 409]
    expect caretaker().get("/holders/cia").json_at("lacks_key_for") == "[]"
  })
}
