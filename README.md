# Lost Keys and Cylinders

An HTTP service that keeps the register of one apartment building's keys, locks and spare cylinders.
When a key is lost, it says which locks that key opens, compares new cylinders with spares, puts the
handouts and lock changes in order, and tracks them until the key opens nothing.

## Running it

    stet build
    TOKENS=karin:[REDACTED] tmp/main

`TOKENS` has a `name:token` pair for each caretaker, with commas between them. Every route but
`/healthz` needs one of those tokens. The data goes in the folder `DATA` (`data`), and the server
listens on `HOST` (127.0.0.1) and `PORT` (8080). `HOSTS` lists the names that it answers to.

## A lost key, from start to end

    api() { curl -s -w '\n' -H 'authorization: Bearer [REDACTED]' "127.0.0.1:8080$1" ${2:+--json "$2"}; }

    # Ann's key opens her flat and the entrance. There's one spare cylinder.
    api /patterns '{"id":"A1"}'
    api /patterns '{"id":"S1","description":"For the spare"}'
    api /locks '{"id":"flat1","kind":"private","cylinder":{"id":"c1","profile":"oval","patterns":["A1"]}}'
    api /locks '{"id":"entrance","kind":"shared","cylinder":{"id":"c2","profile":"oval","patterns":["A1"]}}'
    api /cylinders '{"id":"spare1","profile":"oval","patterns":["S1"]}'
    api /holders '{"id":"ann","name":"Ann Åberg","role":"resident","locks":["flat1","entrance"]}'
    api /patterns/A1/copies '{"count":2}'
    api /patterns/A1/copies/1/issue '{"holder":"ann"}'

    # She loses it. Compare the options at the locksmith's prices, and adopt one.
    api /patterns/A1/copies/1/lose '{}'
    api /losses
    api '/options?key_price=200&cylinder_price=1500'
    api /plans '{"strategy":"spares","key_price":200,"cylinder_price":1500}'

    # The entrance is step 4, and is refused until she has its key.
    api /plans/1/steps/4/done '{}'
    for step in 1 2 3 4; do api /plans/1/steps/$step/done '{}'; done
    api /plans/1

## Routes

| Route | What it does |
|-|-|
| `POST /patterns`, `GET /patterns[/:id]` | Key patterns, with their counts and the locks that they open |
| `POST`, `GET /patterns/:id/copies` | Cuts `count` copies (up to 1,000) into stock, or lists the copies |
| `POST /patterns/:id/copies/:number/issue` | Gives a copy from stock to a `holder` |
| `POST …/return`, `…/lose`, `…/find`, `…/destroy` | Records what else happened to that copy |
| `POST /locks`, `GET /locks[/:id]` | Locks, `private` or `shared`. Each is added with the cylinder that's in it |
| `POST /cylinders`, `GET /cylinders[/:id]`, `DELETE /cylinders/:id` | Adds a spare, shows cylinders, or scraps a spare |
| `POST /cylinders/:id/repin` | Records all the `patterns` that a spare or a fitted cylinder takes from now on |
| `POST /locks/:id/install` | Puts in a spare `cylinder` of the same `profile`, without a plan |
| `POST /holders`, `GET /holders[/:id]`, `PUT /holders/:id` | Each `resident` or `contractor`, the `locks` that they're entitled to, and the keys that they have and lack |
| `POST /holders/:id/move-out` | Ends their entitlements. Keys in `returned`, such as `[{"pattern":"A1","number":1}]`, go into stock, and the rest are lost |
| `GET /losses` | Each lost key, and the locks that it still opens |
| `GET /options` | The keys, steps and cost of each strategy, and the cheapest. Prices are whole kronor |
| `POST /plans`, `GET /plans[/:id]` | Adopts a strategy, or shows a plan's steps, the locks that are still exposed and who is locked out |
| `POST /plans/:id/steps/:number/done` | Records a handout, cutting the key if none is in stock, or a lock change |
| `GET /plans/:id/options` | Previews each strategy's revision of the open plan, as `GET /options` does a new plan |
| `POST /plans/:id/revise` | Ends the open plan as `revised` and adopts the next, with the body of `POST /plans` |
| `POST /plans/:id/cancel` | Gives a plan up. What has been done stays done |

Wherever a lock is shown, `outsiders` has the sorted ids of everyone who holds an issued key that
opens it and isn't entitled to it. Lost keys show as `is_compromised` instead.

A repinned cylinder keeps its id and its profile, and stays where it is. If that's in a shared lock,
each entitled resident needs a key to the new patterns first. Otherwise the reply is 409
`residents_lack_keys`, with the `holders` who lack one. Once one of a plan's locks takes none of
that plan's lost patterns, it has been changed by hand, and its step is `not_needed`.

A step that fits an order is blocked while the order has a pattern that its lock took when it was
placed, and no longer takes. Its obstacle is then `{"reason":"repinned_out","patterns":["A2"]}`,
unless it has any other, and taking it is 409 `repinned_out`, with those `patterns`. Repin them
back, install the cylinder by hand, or revise the plan. A revision drops such an order, and one that
replaces it leaves those patterns out. A step that fits a spare isn't blocked for this.

The strategy `replace` buys a cylinder for every compromised lock. `spares` uses a spare wherever
one suits, and `mixed` only where the spare's keys cost less than a cylinder. Both buy the rest.

Of a spare's patterns that open only their doors, a resident is handed the one that the fewest
cylinders in the register take, spares included. Stock only breaks a tie. That keeps back the master
of a set, unless the spare has no other key that they may have. Patterns aren't marked as masters,
so a master that only one cylinder takes can't be told from a flat's own key.

A step is `ready`, `blocked` (its `obstacle` says why, and by whom), `not_needed` or `done`. Once
the plan has ended, those that weren't done are `skipped`.

A plan's `locked_out`, such as `[{"holder":"dan","locks":["flat1"]}]`, has each resident who holds
no key to a door of theirs, among the plan's locks that have been changed by a step or otherwise.
It's sorted by id, and follows today's register even after the plan has ended. A plan doesn't finish
while anyone is listed.

A revision shows the plan that it `revises`. It keeps each spare and order that still serves,
whatever the strategy, and its estimate has only the keys still to cut and the new orders. An order
that replaces another takes the patterns that the old one added, unless a copy is lost or with an
outsider, or the pattern has been fitted in a lock that it wasn't made for. `dropped_orders` has the
previous plan's orders that are neither kept nor fitted, to tell the locksmith. A revision first
hands out the missing keys to its earlier plans' locks that need no change, so it may have only
handouts. Its `locked_out` covers those plans' changed locks too.

An id is 1 to 40 ASCII letters, digits, hyphens or underscores, and a body is at most 64 KiB. A list
takes `limit`, and `from`, which is the previous page's `next`. An error is `{"error", "message"}`.
Send an `idempotency-key` header to make a write safe to retry. NOTES.md has the finer rules.

## Plans that an earlier version saved

Those plans don't say what a lock took when its order was placed, so that's worked out from their
new patterns and the orders before them. In two cases a repinning can't be seen, and the step goes
ahead as it did in that version.

- A lock was repinned to take one of its order's new patterns, and a revision then replaced that
  order. If the pattern is repinned out again, the order still puts it back.
- The first version didn't record how a spare was pinned when it was chosen. Its plans install a
  spare that has been repinned since, which can lock a resident out. Revise such a plan first.

## What's proved and what's tested

The proofs take the server library's word for how its tables and routes work. They cover the calls
that return, so they don't rule out a panic, which answers 500 and saves nothing. Below, a plan's
changed locks are those that a step changed, and those that were changed by hand. Noticing a change
by hand is only tested.

**Proved for every route.** All but the last two are also checked before each change is saved.

- No copy leaves the register. A destroyed one stays destroyed, and a lost one stays lost until it's
  back in stock.
- No lock's cylinder is swapped for one that a lost key opens. A repinning may let a lost key in.
- A shared lock only gets another cylinder, or has its own repinned, if every entitled resident
  holds a key that then opens it.
- A lock is added with its own cylinder, keeps its kind and stays in the register. A cylinder keeps
  its profile, and can't be scrapped while it's in a lock. So nothing but a swap or a repinning
  changes what opens a lock. It isn't proved that those only happen when the caretaker asks.
- A plan is only marked finished when none of its keys that are still lost opens a lock. Its list of
  lost keys never changes. A plan that has ended keeps its status, its steps and its estimate. That
  no more of its steps can be taken is only tested.
- A plan is only marked finished when every entitled resident holds a key to each of its changed
  locks. For a revision, those include the changed locks of every plan that it descends from.
- A plan's step lets nobody through a door that they aren't entitled to and couldn't open before.
  Nor does it let a lost key through another door. That covers just the keys that are issued or lost
  at the time, so a step may let in a pattern that nobody holds, such as a master that's in stock.
  And it needn't shut out someone who still has a key to a door that's no longer theirs.
- Every route but `/healthz` asks for a token. That only the right one is accepted is tested.

**Proved of the functions that the routes call.** That a route passes them what was asked for, and
replies with their answer, is only tested.

- A pattern's counts in stock, issued, lost and destroyed are each the number of its copies with
  that status, and add up to all of them.
- Cutting adds the number of copies that was asked for, in stock. Recording what happened to a copy
  changes no other. At a move-out, each of the person's keys goes into stock if it's returned, and
  is lost if it isn't.
- The locks that are worked out for a key are exactly those whose cylinder takes its pattern.
- A lock's `outsiders` are exactly those who hold an issued key that opens it and aren't entitled to
  it. That they're sorted, and each listed once, is only tested.
- A new plan or a revision is for exactly the lost keys that open something, and has a lock change
  for exactly the locks that they open. It's never refused as `nothing_compromised` while there's
  such a lock.
- Revising changes no copy, lock, cylinder or receipt. The revision descends from the revised plan,
  and from all of its ancestors.
- A plan's `locked_out` has exactly the residents who lack a key to a door of theirs among its own
  and its ancestors' changed locks, each with just those locks. Its order is only tested.
- A step that fits an order is only ready while its lock takes every pattern that the order is
  recorded as having from that lock. That the record is right is only tested.
- A spare can be installed by hand whenever it fits, no lost key opens it, and a shared lock's
  residents have keys for it. Any spare can be scrapped, and any copy that's in stock or issued can
  be reported lost.
- Repinning gives the cylinder just the patterns that were asked for. Its lock takes those at once,
  and no other lock, cylinder, copy or holder changes. It shuts no resident out of a shared door
  that they're entitled to. It's only refused for an unknown cylinder or pattern, or a shared lock's
  missing keys. Nothing changes if it's refused, or if the cylinder already has just those patterns.

**Only tested.** Which cylinders and keys a plan chooses isn't proved, nor what it costs or that it
can be carried out. On generated buildings, it's tested that its steps work in their order, give
everyone who's entitled a key, cost what was estimated and finish the plan. It's also tested that a
step is accepted just when it's ready, while people move and keys and spares come and go, and that a
plan finishes as soon as nothing holds it up. Also tested on them: a key that's handed out only
opens its holder's doors, a resident gets the key to a spare that fits the fewest cylinders, an
empty flat's next tenant needs no neighbour's key, no step locks anyone out by fitting a cylinder
that isn't pinned as planned, and a canceled plan's cylinders aren't bought again.

Generated histories repin cylinders too. Whichever pattern is repinned out of a lock, it's tested
that an order which would put it back is blocked, dropped and replaced by one without it, and that
its delivery lets no other door's key back into a home. It's also tested that a delivery keeps its
place when another lock gains a pattern that it doesn't take. That a repinned lock's step is no
longer needed is tested by examples.

What a revision keeps and hands out is only tested too. After generated histories, it keeps just the
orders that serve, its steps work in their order and cost what it said, and everyone gets a key if
there's one that they may have. If only a plan's own steps have been taken, it orders nothing, drops
nothing and leaves the same work, apart from the two cases in NOTES.md's rule 10. When a spare is
given up, and which patterns are carried over, are tested by examples.

Other tests cover what the replies show, including that `GET /losses` lists every lost key, that a
stranger can't tell that a key is lost, and surviving crashes and simultaneous callers.

## Sizes and times

These are about the slowest replies that were measured, on a machine with four cores. The building
has 1,000 flats, 2,000 residents and ten shared locks that take all 1,001 patterns. A change may
take about 1 s before it's refused as 422 `over_cpu`.

| Locks | Lost keys | Adopting | A step | Revising | Canceling |
|-|-|-|-|-|-|
| 1,010 | 3,000, for a plan of 3,010 steps | 0.12 s | 0.08 s | 0.15 s | 0.05 s |
| 3,010 | One, and 1,500 that open nothing | 0.08 s | 0.06 s | 0.08 s | 0.03 s |
| 3,010 | 5,501, of which 1,000 are masters | 0.17 s | 0.03 s | 0.24 s | 0.05 s |

Their options took at most about 0.2 s. Two other things add to the time. Each revised or canceled
plan of 3,010 steps adds up to 9 ms, so the 40th revision took 0.5 s. And choosing among 1,000 usable
spares for 1,010 locks took 0.4 s.

test/many_losses.py runs the built server at the table's sizes, and prints its times.
`PORT=8090 PROGRAM=$PWD/tmp/main slow/stolen_cabinet.py` takes all 3,010 steps, in about 40 s.

test/large_building.py runs many plans in a row, with 200 flats. With `FLATS=1000`, comparing the
options took at most about 1 s, adopting a plan 0.5 s, a step 0.1 s and a page of 500 locks 10 ms.
Revising a plan for 1,000 locks, or previewing that, took at most about 0.2 s, and a repinning
0.1 s, even with a full body.
