// The routes that compare ways of shutting the lost keys out, and follow the chosen one through.
import error
import format { Flat }
import json { Json }
import server/http { Request, Response }
import server/verbs { Verbs }
import ../copies { CopyId }
import ../history { History }
import ../ids { CylinderId, LockId }
import ../plan_book { PlanStatus, Receipt }
import ../planner { Planner, Strategy }
import ../proposal { Estimate, Kronor, NewPattern, Prices, Step }
import ../refusal { Refusal, SubjectFields }
import ../register { Lockout, Register }
import ../state { Caretaker, State, as_error, database, write }
import ./pages { Page, Wanted }

pub fn add_routes(edit router: http.Router<Text>) {
  router.read("GET /options", compare)
  router.read("GET /plans", list)
  router.read("GET /plans/:id", show)
  router.read("GET /plans/:id/options", compare_revisions)
  router.write("POST /plans", adopt)
  router.write("POST /plans/:id/steps/:number/done", take_step)
  router.write("POST /plans/:id/revise", revise)
  router.write("POST /plans/:id/cancel", cancel)
}

data Option {
  strategy: Strategy,
  estimate: Estimate,
  new_patterns: List<NewPattern>,
  dropped_orders: List<CylinderId>,
  steps: List<Step>,
}

data Comparison is Json { cheapest: Strategy, options: List<Option> }

fn compare(_: Caretaker, request: Request, prices: Prices) -> Comparison {
  database.read(request, state => {
    comparison(state.register, state.book.history_for_new_plan(state.register), prices)
  })
}

fn compare_revisions(_: Caretaker, request: Request, id: Int, prices: Prices) -> Comparison {
  database.read(request, state => {
    history = state.book.history_for_revision(state.register, id) catch refusal {
      fail as_error(refusal)
    }

    comparison(state.register, history, prices)
  })
}

fn comparison(register: Register, history: History, prices: Prices) -> Comparison {
  planner = Planner(register, history)
  options = Strategy.all.map(strategy => {
    proposal = planner.propose(strategy, prices)
    Option {
      strategy,
      estimate: proposal.estimate(register, prices),
      new_patterns: proposal.new_patterns,
      dropped_orders: proposal.dropped_orders,
      steps: proposal.steps,
    }
  })

  cheapest = options.min_by(option => option.estimate.cost) else panic("there are strategies")
  Comparison { cheapest: cheapest.strategy, options }
}

data ObstacleView { reason: Refusal, about: Flat<SubjectFields> }

data StepView {
  number: Int,
  step: Step,
  status: Literal,
  obstacle: ObstacleView? = none,
  receipt: Receipt? = none,
}

data PlanView is Json {
  id: Int,
  revises: Int?,
  status: PlanStatus,
  strategy: Strategy,
  started: Moment,
  ended: Moment?,
  lost_keys: List<CopyId>,
  exposed_locks: Set<LockId>,
  locked_out: List<Lockout>,
  estimate: Estimate,
  new_patterns: List<NewPattern>,
  dropped_orders: List<CylinderId>,
  steps: List<StepView>,
}

fn view(state: State, id: Int) -> PlanView {
  if not state.book.plans.has(id) { fail error.not_found() }
  plan = state.book.plan(id)
  progress = plan.progress(state.register)
  steps = List.filled_by(plan.proposal.steps.size, index => {
    number = index + 1
    step = plan.proposal.steps[index]
    if state.book.receipts.get((id, number)) is some(receipt) {
      return StepView { number, step, status: "done", receipt }
    }

    if plan.status is not :open { return StepView { number, step, status: "skipped" } }
    match progress.readiness(step) {
      :ready => StepView { number, step, status: "ready" }
      :blocked(obstacle) => StepView {
        number,
        step,
        status: "blocked",
        obstacle: ObstacleView { reason: obstacle.reason, about: obstacle.about.fields() },
      }
      :not_needed => StepView { number, step, status: "not_needed" }
    }
  })

  PlanView {
    id,
    revises: state.book.revises(id),
    status: plan.status,
    strategy: plan.strategy,
    started: plan.started,
    ended: plan.ended,
    lost_keys: plan.lost_keys,
    exposed_locks: plan.exposed_locks(state.register),
    locked_out: state.book.locked_out(state.register, id, plan),
    estimate: plan.estimate,
    new_patterns: plan.proposal.new_patterns,
    dropped_orders: plan.proposal.dropped_orders,
    steps,
  }
}

data Summary is Json { id: Int, status: PlanStatus, started: Moment, ended: Moment? }

fn list(_: Caretaker, request: Request, wanted: Wanted) -> Page<Summary> {
  database.read(request, state => {
    newest_first = state.book.plans.all().reversed()
    Page(newest_first.page(wanted.from, wanted.limit, (id, plan) => {
      Summary { id, status: plan.status, started: plan.started, ended: plan.ended }
    }))
  })
}

fn show(_: Caretaker, request: Request, id: Int) -> PlanView {
  database.read(request, state => view(state, id))
}

data NewPlan is Json { strategy: Strategy, key_price: Kronor, cylinder_price: Kronor }

fn NewPlan.prices(self) -> Prices {
  Prices { key_price: @key_price, cylinder_price: @cylinder_price }
}

fn adopt(caller: Caretaker, request: Request, new: NewPlan) -> Response {
  write(request, caller, (state, tx) => {
    id = state.book.adopt(edit state.register, new.strategy, new.prices(), tx.now)
    http.json_of(201, view(state, id))
  })
}

fn revise(caller: Caretaker, request: Request, id: Int, new: NewPlan) -> Response {
  write(request, caller, (state, tx) => {
    next = state.book.revise(edit state.register, id, new.strategy, new.prices(), tx.now)
    http.json_of(201, view(state, next))
  })
}

fn take_step(caller: Caretaker, request: Request, id: Int, number: Int) -> Response {
  write(request, caller, (state, tx) => {
    http.json_of(200, state.book.take_step(edit state.register, id, number, tx.user_id, tx.now))
  })
}

fn cancel(caller: Caretaker, request: Request, id: Int) -> Response {
  write(request, caller, (state, tx) => {
    state.book.cancel(id, tx.now)
    http.json_of(200, view(state, id))
  })
}
