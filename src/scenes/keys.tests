// What can happen to a copy, how copies are counted, and what a lost one opens.
import json
import server/scenarios
import ./answers { counts, refusal }
import ./requests { caretaker, issue, post, race }
import ./setups { with_ann_and_cia, with_building }

with scenarios

// A key of the building's, as the test expects it to be. `holder` has it, or lost it.
data Key { pattern: Text, number: Int, status: Text, holder: Text? }

type Action = issue | take_back | lose | find | destroy | move_out

fn expect_replies_to_show(keys: [Key]) {
  opens = Map.of_pairs([
    ("A1", "entrance flat1 laundry"),
    ("A2", "entrance flat2 laundry"),
    ("SV", "entrance laundry"),
  ])
  for pattern in opens.keys() {
    own = keys.filter(key => key.pattern == pattern)
    reply = caretaker().get("/patterns/{pattern}")
    expect reply.int_at("counts.cut") == own.size
    for status in ["in_stock", "issued", "lost", "destroyed"] {
      expect reply.int_at("counts.{status}") == own.count(key => key.status == status)
    }
  }

  lost = keys.filter(key => key.status == "lost")
  losses = lost.map(key => {
    var loss = json.object().put("pattern", key.pattern).put("number", key.number)
    if key.holder is some(holder) { loss = loss.put("holder", holder) }
    loss.put("opens", opens[key.pattern].words().list()).finish()
  })

  expect caretaker().get("/losses").json_at("items") == "[{losses.join(",")}]"
  for id in ["flat1", "flat2", "laundry", "entrance"] {
    is_exposed = lost.any(key => opens[key.pattern].contains(id))
    expect caretaker().get("/locks/{id}").json_at("is_compromised") == "{is_exposed}"
  }
}

test "each copy is counted once, whatever happens to it" {
  with_building(() => {
    post("/patterns/A1/copies/3/destroy")
    expect post("/patterns/A1/copies", `{"count":2}`).int_at("items.0.number") == 4
    expect post("/patterns/A1/copies/1/lose").text_at("holder") == "ann"
    expect counts("A1") == `{"cut":5,"in_stock":2,"issued":1,"lost":1,"destroyed":1}`
    expect caretaker().get("/holders/ann").json_at("keys") == "[]"
    expect caretaker().get("/holders/bo").json_at("keys") == `[{"pattern":"A1","number":2}]`

    post("/patterns/A1/copies/1/find")
    post("/patterns/A1/copies/2/return")
    expect counts("A1") == `{"cut":5,"in_stock":4,"issued":0,"lost":0,"destroyed":1}`
    expect caretaker().get("/patterns/A1/copies").text_at("items.2.status") == "destroyed"
  })
}

test "only a copy in stock is issued, and a lost one can only be found" {
  with_building(() => {
    expect refusal(issue("A1/copies/1", "cia")) == "409 wrong_status"
    expect refusal(issue("A1/copies/4", "cia")) == "404 unknown_copy"
    expect refusal(issue("A1/copies/3", "dan")) == "404 unknown_holder"

    post("/patterns/A1/copies/3/lose")
    expect refusal(issue("A1/copies/3", "ann")) == "409 wrong_status"
    for action in ["return", "lose", "destroy"] {
      expect refusal(caretaker().post("/patterns/A1/copies/3/{action}", "")) == "409 wrong_status"
    }
  })
}

test "when two caretakers issue the same copy at once, only one person gets it" {
  with_building(() => {
    statuses = race(() => issue("A1/copies/3", "ann"), () => issue("A1/copies/3", "bo"))
    expect statuses.sorted() == [200, 409]
  })
}

test "a lost key compromises just the locks that it opens, until it's found" {
  with_building(() => {
    post("/patterns/A1/copies/1/lose")
    expect caretaker().get("/losses").json_at("items")
      == `[{"pattern":"A1","number":1,"holder":"ann","opens":["entrance","flat1","laundry"]}]`
    expect caretaker().get("/locks/laundry").json_at("is_compromised") == "true"
    expect caretaker().get("/locks/flat2").json_at("is_compromised") == "false"

    post("/patterns/A1/copies/1/find")
    expect caretaker().get("/losses").json_at("items") == "[]"
    expect caretaker().get("/locks/laundry").json_at("is_compromised") == "false"
  })
}

test "a key that isn't returned at a move-out is lost" {
  with_building(() => {
    issue("A1/copies/3", "ann")
    not_hers =
      caretaker().post("/holders/ann/move-out", `{"returned":[{"pattern":"A1","number":2}]}`)
    expect refusal(not_hers) == "409 not_their_key"
    expect caretaker().get("/holders/ann").int_at("locks.size") == 3

    moved = post("/holders/ann/move-out", `{"returned":[{"pattern":"A1","number":1}]}`)
    expect moved.json_at("lost") == `[{"pattern":"A1","number":3}]`
    expect counts("A1") == `{"cut":3,"in_stock":1,"issued":1,"lost":1,"destroyed":0}`
    ann = caretaker().get("/holders/ann")
    expect ann.json_at("locks") == "[]" and ann.json_at("keys") == "[]"
  })
}

test "the replies show every copy's status and every lost key's locks, after any history" (
  history: [(Action, u8); 8],
) {
  with_building(() => {
    var keys: List<Key> = [
      Key { pattern: "A1", number: 1, status: "issued", holder: "ann" },
      Key { pattern: "A1", number: 2, status: "issued", holder: "bo" },
      Key { pattern: "A1", number: 3, status: "in_stock", holder: none },
      Key { pattern: "A2", number: 1, status: "issued", holder: "cia" },
      Key { pattern: "SV", number: 1, status: "issued", holder: "plumber" },
    ]

    for (action, n) in history {
      if action is :move_out {
        post("/holders/ann/move-out", `{"returned":[]}`)
        for edit key in keys {
          if key.status == "issued" and key.holder == "ann" { key.status = "lost" }
        }

        continue
      }

      edit key = keys[Int(n) % keys.size]
      (verb, allowed, status, holder) = match action {
        :issue => ("issue", "in_stock", "issued", some("ann"))
        :take_back => ("return", "issued", "in_stock", none)
        :lose => ("lose", "in_stock issued", "lost", copy key.holder)
        :find => ("find", "lost", "in_stock", none)
        else => ("destroy", "in_stock issued", "destroyed", none)
      }

      path = "{key.pattern}/copies/{key.number}"
      reply = if action is :issue {
        issue(path, "ann")
      } else {
        caretaker().post("/patterns/{path}/{verb}", "")
      }

      if allowed.contains(key.status) {
        expect reply.status() == 200
        key.status = status
        key.holder = holder
      } else {
        expect refusal(reply) == "409 wrong_status"
      }
    }

    expect_replies_to_show(keys)
  })
}

test "up to 1,000 copies are cut at once, and up to 500 are listed" {
  with_ann_and_cia(() => {
    for body in [`{"count":0}`, `{"count":1001}`] {
      expect caretaker().post("/patterns/S/copies", body).status() == 400
    }

    expect caretaker().post("/patterns/S/copies", `{"count":1000}`).status() == 201
    expect counts("S") == `{"cut":1000,"in_stock":1000,"issued":0,"lost":0,"destroyed":0}`
    expect caretaker().get("/patterns/S/copies").int_at("items.size") == 100
    expect caretaker().get("/patterns/S/copies?limit=500").int_at("items.size") == 500
    expect caretaker().get("/patterns/S/copies?limit=501").status() == 400
  })
}
