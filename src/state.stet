// The stored data, and the rules that every change to it has to pass.
import error
import format { Flat }
import json { Json }
import server/http { Request, Response, SignedIn }
import server/saved_state { Tx }
import server/store
import ./ids { LockId }
import ./plan_book { PlanBook }
import ./refusal { Obstacle, Refusal, SubjectFields }
import ./register { Cylinder, LockKind, Register }

pub type State { pub register: Register = Register(), pub book: PlanBook = PlanBook() }

pub State is store.Tables

pub State is saved_state.Stored {
  // Any change may be the one that finishes a plan, such as a key that's issued by hand.
  fn add_to_change(_before: State, edit after: State, edit tx: Tx) {
    after.book.track(after.register, tx.now)
  }

  fn rules(before: State, after: State, edit tx: Tx) {
    was = before.register
    now = after.register

    copies_remain = now.copies.all_changes(was.copies, (_, old_status, new_status) => {
      new_status is not none and old_status is not some(:destroyed)
    })

    kept_copies = tx.keeps_rule("no copy vanishes, or returns once it's destroyed", copies_remain)
    proved require kept_copies

    // Writing a lost copy off, or down as issued, would hide the locks that it opens.
    losses_remain = now.copies.all_changes(was.copies, (_, old_status, new_status) => {
      old_status is not some(:lost(_)) or new_status is some(:lost(_) | :in_stock)
    })

    kept_losses = tx.keeps_rule("a lost copy stays lost until it's back in stock", losses_remain)
    proved require kept_losses

    profiles_remain = now.cylinders.all_changes(was.cylinders, (_, old_cylinder, new_cylinder) => {
      old_cylinder is none or new_cylinder is none or new_cylinder?.profile == old_cylinder?.profile
    })

    kept_profiles = tx.keeps_rule("a cylinder keeps its profile", profiles_remain)
    proved require kept_profiles

    repins_wait = now.cylinders.all_changes(was.cylinders, (id, old_cylinder, new_cylinder) => {
      repinned = new_cylinder else return true
      old_cylinder is none or now.awaited_by_repinning(id, repinned).is_empty()
    })

    kept_pins = tx.keeps_rule("repinning a shared lock waits for its residents' keys", repins_wait)
    proved require kept_pins

    // These three leave no way to change what opens a lock but to repin its cylinder or swap it,
    // and no way to pass a shared lock off as private.
    only_spares_go = now.cylinders.all_changes(was.cylinders, (id, _, new_cylinder) => {
      new_cylinder is not none or now.lock_with(id) is none
    })

    kept_fitted = tx.keeps_rule("a cylinder that's in a lock stays in the register", only_spares_go)
    proved require kept_fitted

    locks_remain = now.locks.all_changes(was.locks, (_, old_lock, new_lock) => {
      old_lock is none or new_lock?.kind == old_lock?.kind
    })

    kept_locks = tx.keeps_rule("a lock stays in the register, and keeps its kind", locks_remain)
    proved require kept_locks

    no_spare_used = now.locks.all_changes(was.locks, (_, old_lock, new_lock) => {
      old_lock is not none
        or (new_lock is some(lock)
          and now.cylinders.has(lock.cylinder)
          and not was.cylinders.has(lock.cylinder))
    })

    kept_spares = tx.keeps_rule("a lock is added along with its own cylinder", no_spare_used)
    proved require kept_spares

    is_safe = all_installs(was, now, (_, _, cylinder) => not now.is_compromised(cylinder))
    kept_safe = tx.keeps_rule("no cylinder is installed that a lost key opens", is_safe)
    proved require kept_safe

    residents_get_in = all_installs(was, now, (id, kind, cylinder) => {
      kind is :private or now.would_lock_out(id, cylinder).is_empty()
    })

    kept_access = tx.keeps_rule("a shared lock waits for its residents' keys", residents_get_in)
    proved require kept_access

    ends_safely = after.book.plans.all_changes(before.book.plans, (_, _, new_plan) => {
      new_plan is some(plan) and (plan.status is not :finished or plan.has_shut_out(now))
    })

    kept_end = tx.keeps_rule("a plan only finishes once its lost keys open nothing", ends_safely)
    proved require kept_end

    nobody_is_left = after.book.plans.all_changes(before.book.plans, (id, _, new_plan) => {
      new_plan is some(plan)
        and (plan.status is not :finished or after.book.locked_out(now, id, plan).is_empty())
    })

    kept_homes =
      tx.keeps_rule("a plan only finishes once no resident is locked out", nobody_is_left)
    proved require kept_homes

    // Or a plan could be finished by dropping a key from it.
    keys_remain = after.book.plans.all_changes(before.book.plans, (_, old_plan, new_plan) => {
      earlier = old_plan else return true
      earlier.status is :open and new_plan?.lost_keys == earlier.lost_keys
    })

    kept_keys = tx.keeps_rule("only an open plan changes, and it keeps its lost keys", keys_remain)
    proved require kept_keys

    // Testing this would take a walk of every key and lock, so it's only proved.
    if not tx.skips_proof {
      proved require if after.book.has_taken_step_since(before.book) {
        now.lets_no_stranger_in(was)
      }
    }
  }
}

// Returns whether `rule` is true of every lock that has been given another cylinder.
inline fn all_installs(
  was: Register,
  now: Register,
  rule: fn(LockId, LockKind, Cylinder) -> Bool,
) -> Bool {
  now.locks.all_changes(was.locks, (id, old_lock, new_lock) => {
    kind = old_lock?.kind else return true
    new_lock is some(lock)
      and now.cylinders.get(lock.cylinder) is some(cylinder)
      and rule(id, kind, cylinder)
  })
}

pub const database = saved_state.Database<State>.new()

// Everyone who has a token is a caretaker, and may call every route.
pub type Caretaker = SignedIn<Text>

// Runs a route's change as one transaction. If it's refused, nothing is saved.
pub inline fn write(
  request: Request,
  caller: Caretaker,
  change: fn(edit State, edit Tx) -> Response fails Refusal | Obstacle | error.Error,
) -> Response {
  database.write(request, caller, (state, tx) => {
    change(edit state, edit tx) catch e {
      match e {
        Refusal(refusal) => fail as_error(refusal)
        Obstacle(obstacle) => as_response(obstacle)
        error.Error(other) => fail other
      }
    }
  })
}

pub fn as_error(refusal: Refusal) -> error.Error {
  error.new(refusal.status, "{refusal.message}", code: "{refusal}")
}

// This has the same fields as any other error's response, and the obstacle's subject too.
data ObstacleError is Json { error: Refusal, message: Literal, about: Flat<SubjectFields> }

fn as_response(obstacle: Obstacle) -> Response {
  Obstacle { reason, about } = obstacle
  body = ObstacleError { error: reason, message: reason.message, about: about.fields() }
  http.json(reason.status, json.encode(body))
}
