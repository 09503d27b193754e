# Lost Keys and Cylinders

This is an HTTP service for the caretaker of an apartment building. It keeps a register of the
building's keys, locks and spare cylinders. When a key is lost, it says which locks that key opens,
and compares buying new cylinders with using spares. It then puts the new keys and the lock changes
in order, and tracks them until the lost key opens nothing.

## The words that it uses

- A **pattern** is one way of cutting a key. Each key is a numbered **copy** of a pattern, and all
  of a pattern's copies open the same doors. A **master** is a pattern that opens many flats.
- A **lock** belongs to one door, and is `private`, as a flat's is, or `shared`, as the entrance's
  is. It's **compromised**, or exposed, while a lost key opens it.
- A **cylinder** is the part of a lock that the key goes into. It **takes** the patterns that open
  it, and only fits a lock of its own **profile**, such as oval. **Repinning** a cylinder changes
  which patterns it takes. A **spare** is a cylinder that's in the register and in no lock.
- A **holder** is a `resident` or a `contractor`. They're **entitled** to the locks that they should
  be able to open, whichever keys they have.
- A **plan** is a list of **steps** that shuts the lost keys out. Each step either hands someone a
  key, or puts another cylinder into a lock.
- An **order** is a new cylinder that a plan asks you to buy from the locksmith. If you record it as
  a spare when it comes, it's a **delivery**.
- A **revision** is a plan that takes over from the open one, and keeps the work that's been done.

## Running it

    stet build
    TOKENS=karin:[REDACTED] tmp/main

`TOKENS` has a `name:token` pair for each caretaker, with commas between them. Every route but
`/healthz` needs one of those tokens. The data goes in the folder `DATA` (`data`), and the server
listens on `HOST` (127.0.0.1) and `PORT` (8080). `HOSTS` lists the names that it answers to.

## A lost key, from start to end

Start the server with no data, and run these commands in another terminal. The first defines `api`,
which sends a GET, or a POST if it's given a body.

    api() { curl -s -w '\n' -H 'authorization: Bearer [REDACTED]' "127.0.0.1:8080$1" ${2:+--json} ${2:+"$2"}; }

Record the building. Ann's key opens her flat and the entrance, and there's one spare cylinder.

    api /patterns '{"id":"A1"}'
    api /patterns '{"id":"S1","description":"For the spare"}'
    api /locks '{"id":"flat1","kind":"private","cylinder":{"id":"c1","profile":"oval","patterns":["A1"]}}'
    api /locks '{"id":"entrance","kind":"shared","cylinder":{"id":"c2","profile":"oval","patterns":["A1"]}}'
    api /cylinders '{"id":"spare1","profile":"oval","patterns":["S1"]}'
    api /holders '{"id":"ann","name":"Ann Åberg","role":"resident","locks":["flat1","entrance"]}'
    api /patterns/A1/copies '{"count":2}'
    api /patterns/A1/copies/1/issue '{"holder":"ann"}'

Ann loses her key. The list of losses then says that it opens `entrance` and `flat1`.

    api /patterns/A1/copies/1/lose '{}'
    api /losses

Compare the options at the locksmith's prices. Two new cylinders and a key cost 3,200 kronor. Using
the spare brings that down to 1,900, so adopt that plan.

    api '/options?key_price=200&cylinder_price=1500'
    api /plans '{"strategy":"spares","key_price":200,"cylinder_price":1500}'

The plan has four steps. It hands Ann an S1, puts the spare into her flat, hands her a key of the
new pattern plan1-k1, and puts the order plan1-c1 into the entrance. If you try the entrance first,
that's refused as `residents_lack_keys`, since she couldn't get in.

    api /plans/1/steps/4/done '{}'

Record each step as you do it. The plan's `status` is then `finished`, and the lost key opens `[]`.

    for step in 1 2 3 4; do api /plans/1/steps/$step/done '{}'; done
    api /plans/1
    api /losses

## What a caretaker does

An id is 1 to 40 ASCII letters, digits, hyphens or underscores, and a body is at most 64 KiB. A list
has 100 items to a page, unless you ask for a `limit` of up to 500. For the next page, send this
one's `next` as `from`. An error is `{"error", "message"}`. Send an `idempotency-key` header to make
a write safe to retry. NOTES.md has the finer rules.

### Recording the building

| Route | What it does |
|-|-|
| `POST /patterns`, `GET /patterns[/:id]` | Adds a pattern, or shows patterns with their counts and the locks that they open |
| `POST /locks`, `GET /locks[/:id]` | Adds a lock along with the cylinder that's in it, or shows locks |
| `POST /cylinders`, `GET /cylinders[/:id]`, `DELETE /cylinders/:id` | Adds a spare, shows cylinders, or scraps a spare |
| `POST /holders`, `PUT /holders/:id` | Records a holder, and the `locks` that they're entitled to |
| `GET /holders[/:id]` | Shows holders with their `keys`. `lacks_key_for` has their locks that they can't open |

Wherever a lock is shown, `outsiders` has the sorted ids of everyone who holds an issued key that
opens it and isn't entitled to it. Lost keys show as `is_compromised` instead.

### Keeping track of keys

| Route | What it does |
|-|-|
| `POST`, `GET /patterns/:id/copies` | Cuts `count` copies (1 to 1,000) into stock, or lists the copies |
| `POST /patterns/:id/copies/:number/issue` | Gives a copy from stock to a `holder` |
| `POST …/return`, `…/lose`, `…/find`, `…/destroy` | Records what else happened to that copy |
| `POST /holders/:id/move-out` | Ends their entitlements. Keys in `returned`, such as `[{"pattern":"A1","number":1}]`, go into stock, and the rest are lost |
| `GET /losses` | Lists each lost key, and the locks that it still opens |

### Changing a lock by hand

| Route | What it does |
|-|-|
| `POST /locks/:id/install` | Puts in a spare `cylinder` of the same `profile`, if no lost key opens it |
| `POST /cylinders/:id/repin` | Records all the `patterns` that a spare or a fitted cylinder takes from now on |

With or without a plan, a shared lock waits until each entitled resident has a key that will open
it. Until then the reply is 409 `residents_lack_keys`, with the `holders` who lack one. A private
lock doesn't wait for its residents, and no lock waits for a contractor. A cylinder that comes out
of a lock becomes a spare.

### Choosing a plan

| Route | What it does |
|-|-|
| `GET /options` | Shows the keys, steps and cost of each strategy, and the `cheapest`. It takes a `key_price` and a `cylinder_price`, in whole kronor |
| `POST /plans` | Adopts a `strategy` at those prices |

One plan is open at a time, and it's for all the lost keys that opened something when it was
adopted. The strategy `replace` orders a cylinder for every compromised lock. `spares` uses a spare
wherever one suits, and `mixed` only where the spare's keys cost less than a cylinder. Both order
the rest. An estimate counts the keys to cut and the cylinders to buy. Spares and keys in stock cost
nothing, and fitting is left out, since it's the same in every option.

A spare may take several patterns that open only a person's own doors. A contractor is then handed
one that's in stock, if any is. A resident is handed the one that the fewest cylinders in the
register take, spares included, and stock only breaks a tie. That keeps back the master of a set of
spares, unless the spare has no other key that they may have. Patterns aren't marked as masters, so
a master that only one cylinder takes can't be told from a flat's own key.

### Carrying a plan out

| Route | What it does |
|-|-|
| `GET /plans[/:id]` | Lists the plans, or shows one with its steps, its `exposed_locks` and who is `locked_out` |
| `POST /plans/:id/steps/:number/done` | Records a step. A handout cuts its key if none is in stock, and an order enters the register as it's fitted |

A plan lists each lock's keys before its change, but you may take any step that's `ready`. A step
can also be `done`, `blocked`, or `not_needed`, as when you've changed its lock by hand. Once the
plan has ended, the steps that weren't done are `skipped`.

A blocked step has an `obstacle`, with a `reason` and the `holders` or `patterns` that it's about.
Taking the step is then a 409 that says the same. Two of the reasons come from how cylinders are
pinned. For either, put the pinning right, install the cylinder by hand, or revise the plan.

- `wrong_patterns` means that the step's cylinder is recorded with other patterns than the plan
  expects, as after a repinning or a wrong delivery.
- `repinned_out` means that the step's order has `patterns` that its lock took when the order was
  placed, and no longer takes. Any other obstacle is shown first. A step that fits a spare is never
  blocked for this.

A plan's `locked_out`, such as `[{"holder":"dan","locks":["flat1"]}]`, has each resident who holds
no key to a door of theirs, among the plan's locks that have been changed by a step or by hand. It's
sorted by id, and follows today's register even after the plan has ended.

You don't close a plan yourself. If it stays open, look for an exposed lock, for someone in
`locked_out`, or for a step that's still needed, such as a contractor's key. Someone who moves in
during a plan has no step in it, but its shared locks and its end wait for them all the same. So
revise it, or cut and issue their key by hand.

### Revising or canceling a plan

| Route | What it does |
|-|-|
| `GET /plans/:id/options` | Previews each strategy's revision of the open plan, as `GET /options` does a new plan |
| `POST /plans/:id/revise` | Ends the open plan as `revised` and adopts the next, with the body of `POST /plans` |
| `POST /plans/:id/cancel` | Gives the open plan up. What has been done stays done |

Revise a plan when something gets in its way, such as another loss or a withdrawn entitlement. The
revision shows the plan that it `revises`. It keeps each spare and order that still serves, whatever
the strategy, so its estimate has only the keys still to cut and the new orders. `dropped_orders`
has the previous plan's orders that are neither kept nor fitted, so that you can tell the locksmith.

An order that replaces another leaves out any pattern that has been repinned out of its lock. It
takes the patterns that the old order added, unless a copy is lost or with an outsider, or the
pattern has been fitted in a lock that it wasn't made for.

A revision first hands out the missing keys to its earlier plans' locks that need no change, so it
may have only handouts. Its `locked_out` covers those plans' changed locks too.

Cancel a plan if the key is found and the work isn't wanted. If its orders come anyway, add them as
spares under any ids. The next plan that uses spares tries each delivery first in the lock that it
was ordered for.

## What to watch for

The service doesn't warn you of any of these.

- **A delivery under another id can undo a repinning.** Say that you repin a cleaner's pattern out
  of the entrance after its new cylinder was ordered, and then record the delivery as d1. That's an
  ordinary spare, so a plan may fit it there, and the cleaner's key works again. Record a delivery
  under its order's id, such as plan1-c2, and no plan chooses it for that lock while it takes the
  pattern. A spare that a plan chose before the repinning can put the pattern back too.
- **A spare can take a flat off the master key.** An order takes every pattern of the old cylinder
  that isn't lost, but a spare takes only its own. If the master has to go on working, look at each
  step's `spare` before you adopt `spares` or `mixed`.
- **An order can shut out a contractor who was let in after it was placed.** If you repin the
  entrance for a new contractor during a plan, its order still lacks their pattern. The plan fits it
  and finishes, and `locked_out` lists only residents. Revise the plan after such a repinning, or
  look at the contractor's `lacks_key_for` afterward.
- **A dropped order may still be wanted as a spare.** If an order comes with other patterns and you
  record it under its id, a revision can both list it in `dropped_orders` and fit it as a spare.
  Look at what the steps install before you send anything back.
- **A new plan doesn't list whom a canceled one locked out,** and it can finish while they still
  can't get in. Look at the canceled plan's own `locked_out`, or revise the plan instead of
  canceling it.

## Plans that an earlier version saved

Earlier versions saved less about a plan, and the service works out what it can of the rest. For
example, it tells what a lock took when its order was placed from the plan's new patterns and the
orders before it. That has three limits.

- Suppose that a lock was repinned to take one of its order's new patterns, and a revision then
  replaced that order. If the pattern is repinned out again, the order still puts it back.
- The first version didn't record how a spare was pinned when it was chosen. Its plans install a
  spare that has been repinned since, which can lock a resident out. Revise such a plan first.
- A plan from before there were revisions doesn't say which new pattern took each lost one's place.
  If scrapped or repinned cylinders leave that unclear, a revision may make another for it.

## What's proved and what's tested

The proofs take the server library's word for how its tables and routes work. They cover the calls
that return, so they don't rule out a panic, which answers 500 and saves nothing. Below, a plan's
changed locks are those that a step changed, and those that were changed by hand. Noticing a change
by hand is only tested.

### Proved for every route

All but the last two of these are also checked before each change is saved.

- No copy leaves the register. A destroyed one stays destroyed, and a lost one stays lost until it's
  back in stock.
- No lock's cylinder is swapped for one that a lost key opens. A repinning may let a lost key in.
- A shared lock only gets another cylinder, or has its own repinned, if every entitled resident
  holds a key that then opens it.
- A lock is added with its own cylinder, keeps its kind and stays in the register. A cylinder keeps
  its profile, and can't be scrapped while it's in a lock. So nothing but a swap or a repinning
  changes what opens a lock. It isn't proved that those only happen when the caretaker asks.
- A plan is only marked finished when none of its keys that are still lost opens a lock. Its list of
  lost keys never changes. A plan that has ended keeps its status, its steps and its estimate. That
  no more of its steps can be taken is only tested.
- A plan is only marked finished when every entitled resident holds a key to each of its changed
  locks. For a revision, those include the changed locks of every plan that it descends from.
- A plan's step lets nobody through a door that they aren't entitled to and couldn't open before.
  Nor does it let a lost key through another door. That covers just the keys that are issued or lost
  at the time, so a step may let in a pattern that nobody holds, such as a master that's in stock.
  And it needn't shut out someone who still has a key to a door that's no longer theirs.
- Every route but `/healthz` asks for a token. That only the right one is accepted is tested.

### Proved of the functions that the routes call

That a route passes them what was asked for, and replies with their answer, is only tested.

- A pattern's counts in stock, issued, lost and destroyed are each the number of its copies with
  that status, and add up to all of them.
- Cutting adds the number of copies that was asked for, in stock. Recording what happened to a copy
  changes no other. At a move-out, each of the person's keys goes into stock if it's returned, and
  is lost if it isn't.
- The locks that are worked out for a key are exactly those whose cylinder takes its pattern.
- A lock's `outsiders` are exactly those who hold an issued key that opens it and aren't entitled to
  it. That they're sorted, and each listed once, is only tested.
- A new plan or a revision is for exactly the lost keys that open something, and has a lock change
  for exactly the locks that they open. It's never refused as `nothing_compromised` while there's
  such a lock.
- Revising changes no copy, lock, cylinder or receipt. The revision descends from the revised plan,
  and from all of its ancestors.
- A plan's `locked_out` has exactly the residents who lack a key to a door of theirs among its own
  and its ancestors' changed locks, each with just those locks. Its order is only tested.
- A step that fits an order is only ready while its lock takes every pattern that the order is
  recorded as having from that lock. That the record is right is only tested.
- A spare can be installed by hand whenever it fits, no lost key opens it, and a shared lock's
  residents have keys for it. Any spare can be scrapped, and any copy that's in stock or issued can
  be reported lost.
- Repinning gives the cylinder just the patterns that were asked for. Its lock takes those at once,
  and no other lock, cylinder, copy or holder changes. It shuts no resident out of a shared door
  that they're entitled to. It's only refused for an unknown cylinder or pattern, or a shared lock's
  missing keys. Nothing changes if it's refused, or if the cylinder already has just those patterns.

### Only tested

It isn't proved which cylinders and keys a plan or a revision chooses, what it costs, or that it can
be carried out. These things are tested on generated buildings, while people move, keys and spares
come and go, and cylinders are repinned.

- **Choosing a plan.** A key that's handed out opens only its holder's doors, and a resident gets
  the key to a spare that fits the fewest cylinders. An empty flat's next tenant needs no
  neighbour's key.
- **Carrying it out.** Its steps work in their order, give everyone who's entitled a key, and cost
  what was estimated. A step is accepted just when it's ready, and none locks anyone out by fitting
  a cylinder that isn't pinned as planned. The plan finishes as soon as nothing holds it up.
- **Revising it.** A revision keeps just the orders that serve. Its steps work in their order and
  cost what it said, and everyone gets a key if there's one that they may have. If only a plan's own
  steps have been taken, its revision orders nothing, drops nothing and leaves the same work, apart
  from the two cases in NOTES.md's rule 10.
- **Canceling it.** Its deliveries aren't bought again. Each keeps its place when another lock gains
  a pattern that it doesn't take.
- **Repinning.** An order that would put a pattern back is blocked, dropped and replaced by one
  without it. Its delivery lets no other door's key back into a home.

Only examples test when a revision gives up a spare, which patterns it carries over, that a repinned
lock's step is no longer needed, and the five things to watch for. Other tests cover what the
replies show, including that `GET /losses` lists every lost key and that a stranger can't tell that
a key is lost. They also crash the server, and send it requests at the same time.

## Sizes and times

These are about the slowest replies that were measured, on a machine with four cores. The building
has 1,000 flats, 2,000 residents and ten shared locks that take all 1,001 patterns. A change may
take about 1 s before it's refused as 422 `over_cpu`.

| Locks | Lost keys | Adopting | A step | Revising | Canceling |
|-|-|-|-|-|-|
| 1,010 | 3,000, for a plan of 3,010 steps | 0.12 s | 0.08 s | 0.15 s | 0.05 s |
| 3,010 | One, and 1,500 that open nothing | 0.08 s | 0.06 s | 0.08 s | 0.03 s |
| 3,010 | 5,501, of which 1,000 are masters | 0.17 s | 0.03 s | 0.24 s | 0.05 s |

Their options took at most about 0.2 s. Two other things add to the time. Each revised or canceled
plan of 3,010 steps adds up to 9 ms, so the 40th revision took 0.5 s. And choosing among 1,000 usable
spares for 1,010 locks took 0.4 s.

test/many_losses.py runs the built server at the table's sizes, and prints its times.
`PORT=8090 PROGRAM=$PWD/tmp/main slow/stolen_cabinet.py` takes all 3,010 steps, in about 40 s.

test/large_building.py runs many plans in a row, with 200 flats. With `FLATS=1000`, comparing the
options took at most about 1 s, adopting a plan 0.5 s, a step 0.1 s and a page of 500 locks 10 ms.
Revising a plan for 1,000 locks, or previewing that, took at most about 0.2 s, and a repinning
0.1 s, even with a full body.
