// These tests, and those in scenes/, run the real server on a simulated network, disk and clock.
import server/scenarios { anonymous, as_user, kill, start }
import server/two_worlds
import ./scenes/answers { refusal }
import ./scenes/requests { add_patterns, adopt, caretaker, cylinder, install, lock, post, token }

with scenarios

pub fn with_server(scene: fn()) {
  scenarios.run(main, settings: ["TOKENS=karin:{token}"], scene)
}

test "a pattern survives a crash, and its id can't be used again" {
  with_server(() => {
    post("/patterns", `{"id":"A1"}`)
    kill()
    start([])
    expect refusal(caretaker().post("/patterns", `{"id":"A1"}`)) == "409 id_taken"
  })
}

test "only a caretaker gets in" {
  with_server(() => {
    for client in [anonymous(), anonymous().with_header("authorization", "Bearer a-wrong-guess")] {
      expect client.post("/patterns", `{"id":"A1"}`).status() == 401
      expect client.post("/cylinders/c1/repin", `{"patterns":[]}`).status() == 401
      for path in "patterns cylinders locks holders losses options plans plans/1/options".words() {
        expect client.get("/{path}").status() == 401
      }
    }
  })
}

test "a stranger can't tell that a key has been lost" {
  set_time_limit(120s)
  two_worlds.run(with_server, worlds => {
    add_patterns(["A1"])
    post("/patterns/A1/copies", `{"count":1}`)
    post("/locks", lock("flat1", "private", cylinder("c1", ["A1"])))
    post("/cylinders", cylinder("s1", ["A1"]))
    expect install("s1", "flat1").status() == 200
    guesser = as_user("mallory").with_header("authorization", "Bearer a-wrong-guess")
    _ = worlds.secretly(owner: caretaker(), outsiders: [anonymous(), guesser], () => {
      post("/patterns/A1/copies/1/lose")
      adopt()
    })

    for client in [anonymous(), guesser] {
      expect client.post("/plans/1/steps/1/done", "").status() == 401
    }
  })
}
