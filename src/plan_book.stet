// The plans that the caretaker has adopted, and the steps that have been taken.
import json { Json }
import server/store
import ./copies { CopyId, patterns_of }
import ./history { EarlierPlan, History }
import ./ids { HolderId, LockId, PatternId }
import ./older_plans
import ./planner { Planner, Strategy }
import ./progress { Progress }
import ./proposal { Estimate, Prices, Proposal, Step, changes, is_as_found }
import ./refusal { Refusal }
import ./register { Lockout, Register, has_lockout }

pub type PlanStatus = open | finished | canceled | revised

// `lost_keys` are those that opened something when the plan was made.
pub data Plan {
  strategy: Strategy,
  lost_keys: List<CopyId>,
  proposal: Proposal,
  estimate: Estimate,
  started: Moment,
  status: PlanStatus = :open,
  ended: Moment? = none,
}

// When a step was taken and by which caretaker. For a handout, `key` is the copy that was given.
pub data Receipt is Json { at: Moment, by: Text, key: CopyId? }

// Plans are numbered from 1, and so are each plan's steps. Only the latest plan can be open.
pub type PlanBook {
  pub readonly plans: store.Table<Int, Plan> = store.Table(),
  pub readonly receipts: store.Table<(Int, Int), Receipt> = store.Table(),  // by plan and step
}

pub PlanBook is store.Tables

pub fn PlanBook.new() -> PlanBook { PlanBook {} }

// Returns the plan, ready to be shown or carried out, whichever version saved it.
pub fn PlanBook.plan(self, id: Int) -> Plan {
  var plan = @as_saved(id)
  older_plans.repair_steps(edit plan.proposal.steps, () => @lineage(id))
  plan
}

// This is only for ending a plan, and seeing how far it has come. To judge a step, use `plan`.
fn PlanBook.as_saved(self, id: Int) -> Plan { @plans.get(id) else panic("a plan is never removed") }

fn PlanBook.require_open(self, id: Int) {
  status = @plans.read(id, plan => plan.status) else fail Refusal.unknown_plan
  if status is not :open { fail Refusal.plan_has_ended }
}

fn PlanBook.is_taken(self, id: Int, index: Int) -> Bool { @receipts.has((id, index + 1)) }

// Returns the indexes of the steps that haven't been taken.
fn PlanBook.untaken(self, id: Int, plan: Plan) -> List<Int> {
  List.filled_by(plan.proposal.steps.size, index => index).filter(index => not @is_taken(id, index))
}

// Returns the plan that plan `id` took over from, if it's a revision.
pub fn PlanBook.revises(self, id: Int) -> Int? {
  if @plans.read(id - 1, plan => plan.status) == :revised { id - 1 } else { none }
}

// Returns the first plan that plan `id` descends from, or else `id`.
fn PlanBook.origin(self, id: Int) -> Int {
  claim every earlier: Int { @descends_from(id, earlier) == (result <= earlier < id) }

  var first = id
  while @revises(first) is some(previous) { first = previous }

  first
}

fn PlanBook.lineage(self, id: Int) -> List<EarlierPlan> {
  first = @origin(id)
  List.filled_by(id - first + 1, index => @recall(first + index))
}

fn PlanBook.recall(self, id: Int) -> EarlierPlan {
  recalled = @plans.read(id, plan => {
    EarlierPlan(plan.proposal, plan.lost_keys, @revises(id) is not none, @untaken(id, plan))
  })

  recalled else panic("a plan is never removed")
}

pub fn PlanBook.history_for_new_plan(self, register: Register) -> History { @history(register, 0) }

pub fn PlanBook.history_for_revision(self, register: Register, id: Int) -> History {
  @require_open(id)
  @history(register, id - @origin(id) + 1)
}

fn PlanBook.history(self, register: Register, ancestor_count: Size) -> History {
  ids = @plans.all().keys().filter(id => @plans.read(id, plan => plan.status) != :finished)
  var found = History { number: @next_id(), unfinished: ids.map(id => @recall(id)), ancestor_count }
  older_plans.repair_history(edit found, register)
  found
}

fn PlanBook.next_id(self) -> Int { @plans.size() + 1 }

// Whether the plan is for just the lost keys that open something, and changes just those locks.
spec fn Plan.deals_with_losses_in(self, register: Register) -> Bool {
  (every key: CopyId {
    @lost_keys.has(key) == any lock: LockId { register.exposes(key, lock) }
  }) and every lock: LockId { changes(@proposal.steps, lock) == register.is_exposed(lock) }
}

// A plan deals with every lost key at once, since two plans would fight over the shared locks.
pub fn PlanBook.adopt(
  edit self,
  edit register: Register,
  strategy: Strategy,
  prices: Prices,
  now: Moment,
) -> ignorable Int {
  claim if fails Refusal.nothing_compromised {
    every lock: LockId { not (old register).is_exposed(lock) }
  }

  claim if succeeds {
    @plans.row(result) is some(plan) and plan.deals_with_losses_in(old register)
  }

  id = @next_id()
  if @plans.get(id - 1)?.status == :open { fail Refusal.plan_in_progress }
  plan = @draw_up(register, strategy, prices, @history_for_new_plan(register), now)
  if plan.lost_keys.is_empty() { fail Refusal.nothing_compromised }
  @begin(edit register, id, plan)
  id
}

// Ends the open plan and adopts the next, which takes over from it.
pub fn PlanBook.revise(
  edit self,
  edit register: Register,
  id: Int,
  strategy: Strategy,
  prices: Prices,
  now: Moment,
) -> ignorable Int {
  claim if fails Refusal.nothing_compromised {
    every lock: LockId { not (old register).is_exposed(lock) }
  }

  claim if succeeds {
    @plans.row(result) is some(plan) and plan.deals_with_losses_in(old register)
  }

  // The revision descends from this plan, and from all that this one does.
  claim if succeeds {
    every earlier: Int {
      @descends_from(result, earlier) == (earlier == id or (old self).descends_from(id, earlier))
    }
  }

  // None of the work that's been done is undone.
  claim identical(register.copies, (old register).copies)
  claim identical(register.locks, (old register).locks)
  claim identical(register.cylinders, (old register).cylinders)
  claim identical(@receipts, old @receipts)

  plan = @draw_up(register, strategy, prices, @history_for_revision(register, id), now)
  if plan.proposal.steps.is_empty() { fail Refusal.nothing_compromised }
  @end(id, :revised, now)
  @begin(edit register, id + 1, plan)
  id + 1
}

fn PlanBook.draw_up(
  self,
  register: Register,
  strategy: Strategy,
  prices: Prices,
  history: History,
  now: Moment,
) -> Plan {
  claim result.deals_with_losses_in(register) and result.status is :open
  claim every lock: LockId {
    if register.is_exposed(lock) { not result.lost_keys.is_empty() }
  }

  openings = register.openings()
  lost_keys = register.lost_keys().filter(key => not openings.of(key.pattern).is_empty())

  // These save the prover a long search for the lock that a key exposes, and for the reverse.
  prove every key in lost_keys { register.exposes(key, openings.of(key.pattern)[0]) }
  prove every row: (PatternId, Int) {
    key = CopyId { pattern: row.0, number: row.1 }
    every lock: LockId {
      if register.exposes(key, lock) { lost_keys.has(key) }
    }
  }

  proposal = Planner(register, history).propose(strategy, prices)
  estimate = proposal.estimate(register, prices)
  Plan { strategy, lost_keys, proposal, estimate, started: now }
}

fn PlanBook.begin(edit self, edit register: Register, id: Int, take plan: Plan) {
  for made in plan.proposal.new_patterns { register.add_pattern(made.id, "Made for plan {id}") }

  @plans.insert(id, plan)
}

fn PlanBook.end(edit self, id: Int, status: PlanStatus, now: Moment) {
  @require_open(id)
  @plans.put(id, Plan { ..@as_saved(id), status, ended: now })
}

pub fn PlanBook.cancel(edit self, id: Int, now: Moment) { @end(id, :canceled, now) }

pub spec fn PlanBook.has_taken_step_since(self, earlier: PlanBook) -> Bool {
  any step: (Int, Int) {
    @receipts.row(step) is not none and earlier.receipts.row(step) is none
  }
}

// Steps may be taken in any order, as long as each is ready.
pub fn PlanBook.take_step(
  edit self,
  edit register: Register,
  id: Int,
  number: Int,
  by: Str,
  now: Moment,
) -> ignorable Receipt {
  claim if succeeds { register.lets_no_stranger_in(old register) }

  @require_open(id)
  plan = @plan(id)
  steps = plan.proposal.steps
  if not 1 <= number <= steps.size { fail Refusal.unknown_step }
  if @receipts.has((id, number)) { fail Refusal.step_is_done }
  step = steps[number - 1]
  match plan.progress(register).readiness(step) {
    :ready => {}
    :blocked(obstacle) => fail obstacle
    :not_needed => fail Refusal.step_not_needed
  }

  receipt = Receipt { at: now, by, key: carry_out(edit register, step) }
  @receipts.insert((id, number), receipt)
  receipt
}

// Returns the copy that was handed out, if any.
fn carry_out(edit register: Register, step: Step) -> CopyId? {
  match step {
    :hand_out(handout) => register.hand_out(handout.holder, handout.pattern)
    :change_lock(change) => {
      // An ordered cylinder isn't recorded before now, or a canceled plan would leave a spare that
      // was never bought.
      if change.source() is :order(order) and not register.cylinders.has(change.installs) {
        register.add_spare(change.installs, order.cylinder)
      }

      register.install(change.lock, change.installs)
      none
    }
  }
}

// Finishes the open plan once its lost keys open nothing, and nobody is owed a key or locked out.
pub fn PlanBook.track(edit self, register: Register, now: Moment) {
  // It only changes an open plan whose lost keys open nothing, and that has nobody locked out.
  claim @plans.differs_only_at(old @plans, (old @plans).size())
  claim every each: Int {
    was = (old @plans).row(each)
    identical(@plans.row(each), was)
      or (@plans.row(each) is some(ended)
        and was is some(open)
        and open.status is :open
        and ended.lost_keys == open.lost_keys
        and ended.has_shut_out(register)
        and @locked_out(register, each, ended).is_empty())
  }

  id = @plans.size()
  plan = @plans.get(id) else return
  if plan.status is not :open or not plan.has_shut_out(register) { return }
  if @has_work_left(register, id, plan) { return }
  if not @locked_out(register, id, plan).is_empty() { return }
  @plans.put(id, Plan { ..plan, status: :finished, ended: now })

  // Finishing the plan leaves its ancestors alone, so still nobody is locked out.
  prove every earlier: Int {
    @descends_from(id, earlier) == (old self).descends_from(id, earlier)
  }

  prove every lock: LockId {
    @ancestor_has_changed(register, id, lock) == (old self).ancestor_has_changed(register, id, lock)
  }

  prove @plans.row(id) is some(finished) and every holder: HolderId {
    every lock: LockId { not @leaves_out(register, id, finished, holder, lock) }
  }
}

fn PlanBook.has_work_left(self, register: Register, id: Int, plan: Plan) -> Bool {
  progress = plan.progress(register)
  @untaken(id, plan).any(index => progress.is_needed(plan.proposal.steps[index]))
}

pub fn Plan.progress(self, register: Register) -> Progress {
  Progress(register, @proposal.steps, @lost_keys, @proposal.settled_locks)
}

pub fn Plan.has_shut_out(self, register: Register) -> Bool {
  claim result == every key in @lost_keys {
    every lock: LockId { not register.exposes(key, lock) }
  }

  not register.has_lock_for_any(register.still_lost(@lost_keys))
}

pub fn Plan.exposed_locks(self, register: Register) -> Set<LockId> {
  claim every lock: LockId {
    result.has(lock) == any key in @lost_keys { register.exposes(key, lock) }
  }

  openings = register.openings()
  lost = register.still_lost(@lost_keys)
  var exposed = Set<LockId>()
  for pattern in lost {
    invariant every lock: LockId {
      exposed.has(lock)
        == any done in lost { not _rest.has(done) and register.lock_takes(lock, done) }
    }

    exposed.extend(openings.of(pattern))
  }

  exposed
}

// Returns the residents who have no key to a changed lock of plan `id`, or of one that it descends
// from.
pub fn PlanBook.locked_out(self, register: Register, id: Int, plan: Plan) -> List<Lockout> {
  claim every holder: HolderId {
    every lock: LockId {
      has_lockout(result, holder, lock) == @leaves_out(register, id, plan, holder, lock)
    }
  }

  claim every lockout in result {
    not lockout.locks.is_empty() and has_lockout(result, lockout.holder, lockout.locks[0])
  }

  register.lockouts(@changed_locks(register, id, plan).union(@changed_by_ancestors(register, id)))
}

fn PlanBook.changed_by_ancestors(self, register: Register, id: Int) -> Set<LockId> {
  claim every lock: LockId {
    result.has(lock) == @ancestor_has_changed(register, id, lock)
  }

  var changed = Set<LockId>()
  first = @origin(id)
  for earlier in first..id {
    invariant every lock: LockId {
      changed.has(lock) == any done in first..earlier {
        @plans.row(done) is some(ancestor) and @has_changed(register, done, ancestor, lock)
      }
    }

    changed.add_all(@changed_locks(register, earlier, @as_saved(earlier)))
  }

  changed
}

spec fn PlanBook.leaves_out(
  self,
  register: Register,
  id: Int,
  plan: Plan,
  holder: HolderId,
  lock: LockId,
) -> Bool {
  (@has_changed(register, id, plan, lock) or @ancestor_has_changed(register, id, lock))
    and register.locks_out(holder, lock)
}

spec fn PlanBook.descends_from(self, id: Int, earlier: Int) -> Bool {
  earlier < id and every between in earlier..id { @plans.row(between)?.status == :revised }
}

spec fn PlanBook.ancestor_has_changed(self, register: Register, id: Int, lock: LockId) -> Bool {
  any earlier: Int {
    @descends_from(id, earlier)
      and @plans.row(earlier) is some(ancestor)
      and @has_changed(register, earlier, ancestor, lock)
  }
}

// A step's change still counts if the old cylinder has been put back since.
spec fn PlanBook.has_changed(self, register: Register, id: Int, plan: Plan, lock: LockId) -> Bool {
  any index in 0..plan.proposal.steps.size {
    plan.proposal.steps[index] is :change_lock(change)
      and change.lock == lock
      and (@receipts.row((id, index + 1)) is not none
        or not is_as_found(register, change, patterns_of(plan.lost_keys)))
  }
}

fn PlanBook.changed_locks(self, register: Register, id: Int, plan: Plan) -> Set<LockId> {
  claim every lock: LockId { result.has(lock) == @has_changed(register, id, plan, lock) }

  lost = patterns_of(plan.lost_keys)
  var changed = Set<LockId>()
  for index, step in plan.proposal.steps {
    if step is :change_lock(change)
        and (@is_taken(id, index) or not is_as_found(register, change, lost)) {
      changed.add(change.lock)
    }
  }

  changed
}
