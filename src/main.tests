// These tests run the real server on a simulated network, disk and clock.
import server/scenarios { Reply, TestClient, anonymous, as_user, kill, start }

with scenarios

const token = "a-token-for-these-tests"

fn with_server(scene: fn()) {
  scenarios.run(main, settings: ["TOKENS=karin:{token}"], scene)
}

fn caretaker() -> TestClient {
  as_user("karin").with_header("authorization", "Bearer {token}")
}

// Sends a request that has to succeed.
fn post(path: Str, body: Str = "") -> ignorable Reply {
  reply = caretaker().post(path, body)
  expect reply.status() is 200 | 201
  reply
}

// Returns the status and the code of a refusal, as in "409 id_taken".
fn refusal(reply: Reply) -> Text { "{reply.status()} {reply.text_at("error")}" }

test "a pattern survives a crash, and its id can't be used again" {
  with_server(() => {
    post("/patterns", `{"id":"A1"}`)
    kill()
    start([])
    expect refusal(caretaker().post("/patterns", `{"id":"A1"}`)) == "409 id_taken"
  })
}

test "an id has to fit in a path" {
  with_server(() => {
    for id in ["", "a/b", "..", "a b"] {
      expect caretaker().post("/patterns", "\{\"id\":\"{id}\"}").status() == 400
    }
  })
}

test "only a caretaker gets in" {
  with_server(() => {
    for client in [anonymous(), anonymous().with_header("authorization", "Bearer a-wrong-guess")] {
      expect client.post("/patterns", `{"id":"A1"}`).status() == 401
    }
  })
}
