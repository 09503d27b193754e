// What the server says, in forms that are short enough to compare on one line.
import server/scenarios { Reply }
import ./requests { caretaker, compare }

// Returns the status and the code of a refusal, as in "409 id_taken".
pub fn refusal(reply: Reply) -> Text { "{reply.status()} {reply.text_at("error")}" }

pub fn counts(pattern: Str) -> Text { caretaker().get("/patterns/{pattern}").json_at("counts") }

pub fn opened_by(pattern: Str) -> Text { caretaker().get("/patterns/{pattern}").json_at("opens") }

pub fn patterns_of(id: Str) -> Text { caretaker().get("/cylinders/{id}").json_at("patterns") }

pub fn outsiders(id: Str) -> Text { caretaker().get("/locks/{id}").json_at("outsiders") }

pub fn status_of(plan: Int) -> Text { caretaker().get("/plans/{plan}").text_at("status") }

// Returns plan 1's status and whom it has locked out, as in "open []".
pub fn standing() -> Text {
  plan = caretaker().get("/plans/1")
  "{plan.text_at("status")} {plan.json_at("locked_out")}"
}

pub fn step_statuses() -> Text {
  plan = caretaker().get("/plans/1")
  List.filled_by(plan.int_at("steps.size"), at => plan.text_at("steps.{at}.status")).join(" ")
}

pub fn obstacle_to(plan: Int, number: Int) -> Text {
  reply = caretaker().get("/plans/{plan}")
  expect reply.text_at("steps.{number - 1}.status") == "blocked"
  reply.json_at("steps.{number - 1}.obstacle")
}

// Returns a plan's steps and its cost, as in "ann:S1 flat1:s1 for 200".
pub fn work(plan: Reply) -> Text {
  steps = List.filled_by(plan.int_at("steps.size"), index => step_at(plan, "steps.{index}.step"))
  "{steps.join(" ")} for {plan.int_at("estimate.cost")}"
}

// Returns the `spares` option, as in "ann:S1 flat1:s1 for 200".
pub fn spares_option() -> Text {
  reply = compare()
  expect reply.text_at("options.1.strategy") == "spares"
  steps = List.filled_by(reply.int_at("options.1.steps.size"), index => {
    step_at(reply, "options.1.steps.{index}")
  })

  "{steps.join(" ")} for {reply.int_at("options.1.estimate.cost")}"
}

pub fn step_at(reply: Reply, at: Str) -> Text {
  if reply.text_at("{at}.action") == "hand_out" {
    "{reply.text_at("{at}.holder")}:{reply.text_at("{at}.pattern")}"
  } else {
    "{reply.text_at("{at}.lock")}:{reply.text_at("{at}.installs")}"
  }
}
