// The requests that a caretaker sends. `post`, `adopt` and those that return nothing have to
// succeed. The rest leave the test to judge the reply.
import json
import tasks
import server/scenarios { Reply, TestClient, as_user }
import ../buildings { usual_prices }
import ../proposal { Prices }

pub const token = "a-token-for-these-tests"

pub fn caretaker() -> TestClient {
  as_user("karin").with_header("authorization", "Bearer {token}")
}

// Sends a request that has to succeed.
pub fn post(path: Str, body: Str = "") -> ignorable Reply {
  reply = caretaker().post(path, body)
  expect reply.status() is 200 | 201
  reply
}

// Returns the statuses of two requests that are sent at the same time.
pub fn race(first: fn() -> Reply, second: fn() -> Reply) -> List<Int> {
  simulate(only: [], () => tasks.map_index(2, i => if i == 0 {
    first().status()
  } else {
    second().status()
  }))
}

pub fn cylinder(id: Str, patterns: List<Text>) -> Text {
  json.object().put("id", id).put("profile", "oval").put("patterns", patterns).finish()
}

pub fn lock(id: Str, kind: Str, cylinder_json: Str) -> Text {
  "\{\"id\":\"{id}\",\"kind\":\"{kind}\",\"cylinder\":{cylinder_json}}"
}

pub fn holder(id: Str, role: Str, entitled: List<Text>) -> Text {
  json.object().put("id", id).put("name", id).put("role", role).put("locks", entitled).finish()
}

pub fn add_patterns(ids: [Str]) {
  for id in ids { post("/patterns", json.object().put("id", id).finish()) }
}

// Makes the holder a resident who's entitled to just these locks.
pub fn entitle(id: Str, entitled: List<Text>) {
  details = json.object().put("name", id).put("role", "resident").put("locks", entitled).finish()
  expect caretaker().put("/holders/{id}", details).status() == 200
}

pub fn issue(key: Str, to: Str) -> ignorable Reply {
  caretaker().post("/patterns/{key}/issue", json.object().put("holder", to).finish())
}

// Cuts a new copy, and issues it by hand.
pub fn give(to: Str, pattern: Str) {
  number = post("/patterns/{pattern}/copies", `{"count":1}`).int_at("items.0.number")
  expect issue("{pattern}/copies/{number}", to).status() == 200
}

pub fn install(spare: Str, into: Str) -> Reply {
  caretaker().post("/locks/{into}/install", json.object().put("cylinder", spare).finish())
}

pub fn repin(id: Str, patterns: List<Text>) -> Reply {
  caretaker().post("/cylinders/{id}/repin", json.object().put("patterns", patterns).finish())
}

fn query(prices: Prices) -> Text {
  "key_price={prices.key_price}&cylinder_price={prices.cylinder_price}"
}

pub fn compare(prices: Prices = usual_prices) -> Reply {
  caretaker().get("/options?{query(prices)}")
}

pub fn preview(plan: Int) -> Reply {
  caretaker().get("/plans/{plan}/options?{query(usual_prices)}")
}

fn new_plan(strategy: Str) -> Text {
  json.object()
    .put("strategy", strategy)
    .put("key_price", usual_prices.key_price)
    .put("cylinder_price", usual_prices.cylinder_price)
    .finish()
}

pub fn adopt(strategy: Str = "replace") -> ignorable Reply { post("/plans", new_plan(strategy)) }

pub fn try_adopting() -> Reply { caretaker().post("/plans", new_plan("replace")) }

pub fn revise(plan: Int, strategy: Str = "replace") -> Reply {
  caretaker().post("/plans/{plan}/revise", new_plan(strategy))
}

pub fn step(number: Int, plan: Int = 1) -> Reply {
  caretaker().post("/plans/{plan}/steps/{number}/done", "")
}

pub fn take_steps(plan: Int, numbers: [Int]) {
  for number in numbers { expect step(number, plan).status() == 200 }
}

pub fn take_all_steps(plan: Int) {
  count = caretaker().get("/plans/{plan}").int_at("steps.size")
  take_steps(plan, List.filled_by(count, index => index + 1))
}
