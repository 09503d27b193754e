import format { Flat }
import ./ids { HolderId, PatternId }

// Every reason that the service gives for refusing a well-formed request. A case's name is the
// error's code.
pub table Refusal     | status: u16 | message: Literal {
  unknown_pattern     | 404         | "There's no such key pattern."
  unknown_cylinder    | 404         | "There's no such cylinder."
  unknown_lock        | 404         | "There's no such lock."
  unknown_holder      | 404         | "There's no such holder."
  unknown_copy        | 404         | "No copy with that number has been cut."
  unknown_plan        | 404         | "There's no such plan."
  unknown_step        | 404         | "The plan has no such step."
  id_taken            | 409         | "That id is already in use."
  wrong_status        | 409         | "That can't be done to the copy in its present status."
  not_their_key       | 409         | "A returned key isn't one that this holder has."
  not_a_spare         | 409         | "The cylinder is in a lock."
  wrong_profile       | 409         | "The cylinder doesn't fit this lock."
  wrong_patterns      | 409         | "The cylinder isn't pinned as the plan expects."
  lost_key_opens_it   | 409         | "A lost key opens the cylinder."
  residents_lack_keys | 409         | "Some entitled residents have no key for the cylinder."
  pattern_is_lost     | 409         | "A copy of this key has been lost since the plan was made."
  lets_others_in      | 409         | "It would let someone through a door that they aren't entitled to."
  repinned_out        | 409         | "The order has a pattern that has been repinned out of the lock."
  nothing_compromised | 409         | "No lost key opens a lock."
  plan_in_progress    | 409         | "Finish or cancel the open plan first."
  plan_has_ended      | 409         | "The plan is finished, canceled or revised."
  step_is_done        | 409         | "The step has already been taken."
  step_not_needed     | 409         | "The step is no longer needed."
}

// A refusal, along with the people or the patterns that it's about.
pub data Obstacle { reason: Refusal, about: Subject = :holders([]) }

pub type Subject = holders(List<HolderId>) | patterns(List<PatternId>)

// Every reply that shows an obstacle has just one of these fields.
pub data SubjectFields { holders: List<HolderId>? = none, patterns: List<PatternId>? = none }

pub fn Subject.fields(self) -> Flat<SubjectFields> {
  match self {
    :holders(holders) => Flat(SubjectFields { holders })
    :patterns(patterns) => Flat(SubjectFields { patterns })
  }
}
