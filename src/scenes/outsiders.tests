// Who can open a lock without being entitled to it.
import json
import server/scenarios
import ./answers { opened_by, outsiders, standing }
import ./requests {
  add_patterns, adopt, caretaker, cylinder, entitle, give, holder, install, lock, post, repin, step,
  take_steps,
}
import ./setups { with_building, with_flat, with_two_flats }

with scenarios

type Mishap = issue | take_back | lose | entitle | install | repin | add_lock

// Works out a lock's outsiders from what the other routes say of the holders and the patterns.
fn expected_outsiders(id: Str) -> Text {
  found = ["ann", "bo", "cia", "plumber"].filter(who => {
    reply = caretaker().get("/holders/{who}")
    patterns = List.filled_by(reply.int_at("keys.size"), at => reply.text_at("keys.{at}.pattern"))
    not reply.json_at("locks").contains("\"{id}\"")
      and patterns.any(pattern => opened_by(pattern).contains("\"{id}\""))
  })

  json.encode(found.map(who => Text(who)))
}

test "a spare that the neighbour opens can be installed, and the reply says who gets in" {
  with_flat(["ann"], () => {
    add_patterns(["A2"])
    post("/locks", lock("flat2", "private", cylinder("c2", ["A2"])))
    post("/holders", holder("cia", "resident", ["flat2"]))
    give("cia", "A2")
    expect outsiders("flat1") == "[]" and outsiders("flat2") == "[]"

    post("/cylinders", cylinder("s1", ["A2"]))
    reply = install("s1", "flat1")
    expect reply.status() == 200 and reply.json_at("outsiders") == `["cia"]`
    expect caretaker().get("/locks").json_at("items.0.outsiders") == `["cia"]`

    post("/patterns/A2/copies/1/lose")
    expect outsiders("flat1") == "[]"
    expect caretaker().get("/locks/flat1").json_at("is_compromised") == "true"
  })
}

test "a lock's outsiders follow a repinning" {
  with_two_flats(() => {
    expect repin("c-flat2", ["A1", "A2"]).status() == 200 and outsiders("flat2") == `["ann","bo"]`
    expect repin("c-flat2", ["A2"]).status() == 200 and outsiders("flat2") == "[]"
  })
}

test "a withdrawn entitlement doesn't hold up the change, and the lock shows whose key to ask for" {
  with_flat(["ann", "bo"], () => {
    post("/patterns/A1/copies/1/lose")
    adopt()
    take_steps(1, [1, 2])
    entitle("bo", [])
    expect caretaker().get("/plans/1").text_at("steps.2.status") == "ready"
    expect step(3).status() == 200
    expect standing() == "finished []" and outsiders("flat1") == `["bo"]`

    post("/patterns/plan1-k1/copies/2/return")
    expect outsiders("flat1") == "[]"
  })
}

test "wherever a lock is shown, it has everyone who can open it and shouldn't, after any history" (
  history: [(Mishap, u8, u8); 6],
) {
  with_building(() => {
    people = ["ann", "bo", "cia", "plumber"]
    patterns: List<Text> = ["A1", "A2", "SV"]
    doors: List<Text> = ["flat1", "flat2", "laundry", "entrance"]
    for turn, (mishap, a, b) in history {
      (who, door, pattern) = (people[Int(a) % 4], doors[Int(a) % 4], patterns[Int(b) % 3])
      pins = Set.of([patterns[Int(a) % 3], pattern]).keys()
      new_cylinder = cylinder("new{turn}", pins)
      match mishap {
        :issue => give(who, pattern)
        :take_back => _ = caretaker().post("/patterns/{pattern}/copies/1/return", "")
        :lose => _ = caretaker().post("/patterns/{pattern}/copies/1/lose", "")
        :entitle => entitle(who, doors[Int(b) % 5..])
        :install => {
          post("/cylinders", new_cylinder)
          reply = install("new{turn}", door)
          if reply.status() == 200 {
            expect reply.json_at("outsiders") == expected_outsiders(door)
          }
        }
        :repin => _ = repin(caretaker().get("/locks/{door}").text_at("cylinder"), pins)
        :add_lock => {
          reply = post("/locks", lock("new{turn}", "shared", new_cylinder))
          expect reply.json_at("outsiders") == expected_outsiders("new{turn}")
        }
      }
    }

    list = caretaker().get("/locks")
    for at in 0..list.int_at("items.size") {
      id = list.text_at("items.{at}.id")
      expected = expected_outsiders(id)
      expect list.json_at("items.{at}.outsiders") == expected and outsiders(id) == expected
    }
  })
}
