// What the next plan needs to know of those before it.
import ./copies { CopyId, patterns_of }
import ./ids { PatternId }
import ./proposal { LockChange, NewPattern, Proposal, Step }

// `lost` has the patterns of its lost keys. Each of those has at most one successor, unless an
// older plan leaves it unclear which.
pub data EarlierPlan {
  is_revision: Bool,
  lost: Set<PatternId>,
  new_patterns: List<NewPattern>,
  successors: Map<PatternId, List<PatternId>>,
  steps: List<Step>,
  untaken: List<Int>,  // indexes into `steps`
}

pub fn EarlierPlan.new(
  proposal: Proposal,
  lost_keys: [CopyId],
  is_revision: Bool,
  take untaken: List<Int>,
) -> EarlierPlan {
  var successors = Map<PatternId, List<PatternId>>()
  for lost, next in proposal.successors { successors[lost] = [next] }

  EarlierPlan {
    is_revision,
    lost: patterns_of(lost_keys),
    new_patterns: proposal.new_patterns,
    successors,
    steps: proposal.steps,
    untaken,
  }
}

pub fn EarlierPlan.lock_changes(self) -> List<read LockChange> {
  var found = List<read LockChange>()
  for step in @steps {
    if step is :change_lock(change) { found.push(change) }
  }

  found
}

// `number` is the one that the next plan will get. `unfinished` has the plans whose orders may have
// been delivered and not fitted, oldest first. If the next plan is a revision, it descends from the
// last `ancestor_count` of them.
pub data History { number: Int = 1, unfinished: List<EarlierPlan> = [], ancestor_count: Size = 0 }

pub fn History.ancestors(self) -> [EarlierPlan] { @unfinished.last_items(@ancestor_count) }
