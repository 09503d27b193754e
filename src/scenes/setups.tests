// The buildings and plans that scenes start from. Each `with_` function starts a server with no
// data, brings it to that point, and then runs the scene.
import ../main { with_server }
import ./requests {
  add_patterns, adopt, cylinder, give, holder, issue, lock, post, repin, revise, take_steps,
}

// Each flat's key also opens the laundry and the entrance. The service key opens just those two.
pub fn add_locks() {
  add_patterns(["A1", "A2", "SV"])
  post("/locks", lock("flat1", "private", cylinder("c1", ["A1"])))
  post("/locks", lock("flat2", "private", cylinder("c2", ["A2"])))
  post("/locks", lock("laundry", "shared", cylinder("c3", ["A1", "A2", "SV"])))
  post("/locks", lock("entrance", "shared", cylinder("c4", ["A1", "A2", "SV"])))
}

pub fn add_holders() {
  post("/holders", holder("ann", "resident", ["flat1", "laundry", "entrance"]))
  post("/holders", holder("bo", "resident", ["flat1", "laundry", "entrance"]))
  post("/holders", holder("cia", "resident", ["flat2", "laundry", "entrance"]))
  post("/holders", holder("plumber", "contractor", ["laundry", "entrance"]))
}

// Everyone gets a key, and the third copy of A1 stays in stock.
pub fn with_building(scene: fn()) {
  with_server(() => {
    add_locks()
    add_holders()
    post("/patterns/A1/copies", `{"count":3}`)
    post("/patterns/A2/copies", `{"count":1}`)
    post("/patterns/SV/copies", `{"count":1}`)
    expect issue("A1/copies/1", "ann").status() == 200
    expect issue("A1/copies/2", "bo").status() == 200
    expect issue("A2/copies/1", "cia").status() == 200
    expect issue("SV/copies/1", "plumber").status() == 200
    scene()
  })
}

// Ann loses her key. Steps 1 and 2 give her and Bo new ones, and 3 to 5 change their flat's lock,
// the entrance's and the laundry's.
pub fn with_plan(scene: fn()) {
  with_building(() => {
    post("/patterns/A1/copies/1/lose")
    adopt()
    scene()
  })
}

// The building is just flat 1, which takes A1. Each of the residents has a copy, in that order.
pub fn with_flat(residents: [Str], scene: fn()) {
  with_server(() => {
    add_patterns(["A1"])
    post("/locks", lock("flat1", "private", cylinder("c1", ["A1"])))
    for id in residents {
      post("/holders", holder(id, "resident", ["flat1"]))
      give(id, "A1")
    }

    scene()
  })
}

// Ann has an A1, for flat 1, and Cia has an A2, for flat 2. The entrance takes both.
fn add_two_flats() {
  add_patterns(["A1", "A2"])
  post("/locks", lock("flat1", "private", cylinder("c-flat1", ["A1"])))
  post("/locks", lock("flat2", "private", cylinder("c-flat2", ["A2"])))
  post("/locks", lock("entrance", "shared", cylinder("c-entrance", ["A1", "A2"])))
  for (id, flat) in [("ann", 1), ("cia", 2)] {
    post("/holders", holder(id, "resident", ["flat{flat}", "entrance"]))
    give(id, "A{flat}")
  }
}

// Ann has a second A1. The patterns M, P and S are in no cylinder yet.
pub fn with_ann_and_cia(scene: fn()) {
  with_server(() => {
    add_two_flats()
    give("ann", "A1")
    add_patterns(["M", "P", "S"])
    scene()
  })
}

// Bo lives with Ann, and has the second A1.
pub fn with_two_flats(scene: fn()) {
  with_server(() => {
    add_two_flats()
    post("/holders", holder("bo", "resident", ["flat1", "entrance"]))
    give("bo", "A1")
    scene()
  })
}

// Ann has lost her key in the building with two flats. Plan 1's steps give Ann and Bo plan1-k1, and
// put plan1-c1 in their flat and plan1-c2 in the entrance.
pub fn with_plan_begun(done: [Int], scene: fn()) {
  with_two_flats(() => {
    post("/patterns/A1/copies/1/lose")
    adopt()
    take_steps(1, done)
    scene()
  })
}

// Ann loses an A1, and plan 1 hands her a plan1-k1. In `with_ann_and_cia`, step 2 then puts
// plan1-c1 into her flat, and step 3 puts plan1-c2 into the entrance.
pub fn begin_anns_plan() {
  post("/patterns/A1/copies/1/lose")
  adopt()
  take_steps(1, [1])
}

// Just two flats, which take these patterns. Ann lives in flat 1, and has an A1.
pub fn add_flats(flat1: List<Text>, flat2: List<Text>) {
  add_patterns(["A1", "A2", "M"])
  post("/locks", lock("flat1", "private", cylinder("c-flat1", flat1)))
  post("/locks", lock("flat2", "private", cylinder("c-flat2", flat2)))
  post("/holders", holder("ann", "resident", ["flat1"]))
  give("ann", "A1")
}

// Plan 1 puts plan1-c1 and plan1-c2 into the flats. A copy of its master, plan1-k1, is in stock.
pub fn with_lost_master(scene: fn()) {
  with_server(() => {
    add_flats(["A1", "M"], ["A2", "M"])
    post("/patterns/M/copies", `{"count":1}`)
    post("/patterns/M/copies/1/lose")
    adopt()
    post("/patterns/plan1-k1/copies", `{"count":1}`)
    scene()
  })
}

// A revision has fitted the new master. It's repinned out of flat 1 during plan 3, which is for
// Ann's key and has handed her a plan3-k1.
pub fn with_master_repinned_out(scene: fn()) {
  with_lost_master(() => {
    expect revise(1).status() == 201
    take_steps(2, [1, 2])
    post("/patterns/A1/copies/1/lose")
    adopt()
    take_steps(3, [1])
    expect repin("plan1-c1", ["A1"]).status() == 200
    scene()
  })
}
