# Notes

## Open questions
- The ticket says both that a plan never fits an order that undoes a repinning, and that spares keep
  their rules. So a delivered cylinder counts as the order if it has the order's id, and no plan
  chooses it for that lock while it takes the pattern. Under any other id it's an ordinary spare,
  which may put the pattern back into a shared lock, or into a flat if it's no other door's. So may
  any spare that a plan chose before the repinning. Should those be held back too?

## Rules that must always hold
1. Every copy ever cut is in stock, issued, lost or destroyed, and the counts always agree.
2. A shared lock is never changed before its entitled residents have working keys, in a plan or by
   hand, even for an urgent repair. Repinning its cylinder to other patterns is such a change, even
   if it only adds one.
3. A spare is never installed where a lost key would open it.
4. Every lock that a lost key opens is reported.
5. A plan never lets anyone through a door that they aren't entitled to and couldn't open before.
6. A plan isn't finished while one of its lost keys opens something.
7. A plan never finishes while a resident has no key to one of their doors that was changed by it,
   or by a plan that it descends from.
8. A lock's `outsiders` are exactly the people who can open it and aren't entitled to it.
9. Revising changes no copy, lock or receipt, and a revision's steps can all be taken in their
   order.
10. If nothing has happened since a plan was adopted but its own steps, revising orders nothing,
    drops nothing and leaves the same work, except in two cases where the rules for a revision's
    keys win. If a lock was changed ahead of its turn, its key now comes first, and a handout that
    this key makes needless is left out. And someone who got no step, since the key opened another's
    door, gets one once a step has changed that door.
11. Repinning changes no copy, no holder and no other cylinder, and moves no cylinder into or out of
    a lock. The cylinder keeps its id and its profile.
12. Everything that says what a key opens, or who can open a door, follows a repinning at once.
13. A plan that the options show can be adopted and carried out, even with 1,000 flats and
    thousands of lost keys. README.md gives the sizes.
14. A plan never fits an order, or an order that replaces it, with a pattern that the lock took when
    the first was placed and that has since been repinned out.

## Other rules
- A lost copy can't be written off as destroyed. It has to be found first.
- A key that's found is safe again. It goes back into stock, and compromises nothing.
- The caretaker may issue any copy in stock to anyone, even of a lost pattern, and install or repin
  a cylinder so that others get in. Only a plan's steps are held to rule 5, and `outsiders` shows
  the rest.
- A private lock may be changed before its residents have keys, though a plan lists the keys first.
- No lock change waits for a contractor's key, though a plan stays open until it's handed out.
- The cylinder that comes out of a lock becomes a spare.
- Repinning a cylinder to the patterns that it has, in any order, is never refused and changes
  nothing.
- A fitted cylinder may be repinned to take a lost pattern, and its lock is then compromised.
- A lock can be added even if a lost key opens it, since that records what's already in the door.
- One plan is open at a time, for all the lost keys that opened something when it was adopted. If a
  later loss blocks it, revise it. If the key is found and the work isn't wanted, cancel it.
- A plan is worked out afresh when it's adopted, so it may differ from an earlier comparison.
- Private locks come first in a plan, but any step that's ready may be taken.
- A new cylinder takes the old one's patterns, apart from the lost ones. Each person who is left
  without a key gets one of a new pattern, which opens just the locks that they'd miss. Someone who
  had a key but no entitlement gets none.
- A plan only hands someone a key if they're entitled to every door that it opens, or will open once
  the plan is done. If an entitlement is withdrawn meanwhile, that handout is blocked: revise the
  plan. Keys that they already have aren't taken back.
- A withdrawn entitlement doesn't hold up a lock change, since shutting the lost key out comes
  first. `outsiders` shows whose key to ask for. But if they have the new key and can't open the old
  cylinder, rule 5 blocks the step: take the key back, or install the cylinder by hand.
- A plan passes over a spare that would let another door's pattern into a private lock, even if
  nobody holds that pattern today. So a set of spares that share a master serves just one flat.
- It also passes over a spare unless each of the old cylinder's patterns has one in its place that
  opens no further private lock. So an empty flat's next tenant never needs the master key.
- Of a spare's patterns that they may have, a resident gets the one that the fewest cylinders take,
  and a contractor one that's in stock, if any is.
- Spares are chosen one lock at a time, so the cheapest option may not be the cheapest possible.
- An estimate leaves out fitting, which is the same in every option. Spares and stock cost nothing.
- An ordered cylinder enters the register when it's installed. If its plan is canceled after
  delivery, add it as a spare under any id. The next plan that uses spares tries it first for the
  lock that it was ordered for, even if it shares a new master pattern with other private locks.
  There its new patterns are the keys to hand out, to residents too. Elsewhere it's an ordinary
  spare. So it is there, if the lock has been changed by hand, if one of its own new patterns has
  been fitted in a lock that it wasn't made for, or if it would put back a pattern that a repinning
  took out.
- A lock change is blocked while its cylinder is recorded with other patterns than the plan expects,
  as after a repinning or a wrong delivery. Put that right, install it by hand, or revise the plan.
- Someone who moves in during a plan has no step in it. Shared locks wait for them all the same, and
  so does the plan's end, so revise it, or cut and issue their key by hand.
- One of a plan's locks has been changed by hand if it no longer has the cylinder that the plan
  found there, or if that takes none of the patterns of the plan's lost keys, even those that have
  been found. A change by hand that's undone doesn't count. For `locked_out`, a step's always does.
- A lock that's repinned but still takes one of those patterns keeps its step, and its order stays
  as it was placed. An order that a revision keeps isn't placed again.
- A plan finishes by itself, once its lost keys open nothing, none of its steps is still needed and
  nobody is in `locked_out`. Until then it can be canceled.
- A finished plan never reopens. If one of its keys opens a lock that's recorded or repinned later,
  or is found and lost again, the plan shows those locks as exposed, and a new plan deals with them.
- A revision keeps an order that's been recorded as ordered, under its own id. One that doesn't
  serve is in `dropped_orders` even if it's been delivered, and is then a spare like a canceled
  plan's.
- A revision keeps a spare that's been repinned, if a plan may use it there as it is now.
- If a plan gave one pattern to two locks, that's not held against either when it's revised. It
  neither spoils the pattern nor rules out a spare. That goes for an earlier, canceled plan too.
- If spares can't all be kept, since someone may not have the key that they share, the lock where
  that person would lack a key gives up its spare. Shared locks give theirs up first.
- Only the previous plan's order for a lock passes its patterns on. A lost pattern gets a new
  successor at just the locks where its old one isn't carried over.
- A plan that was saved before revisions existed doesn't name its successors. If scrapped or
  repinned cylinders leave it unclear which they are, a lost pattern may get another.
- Someone with no key or untaken handout for a new order gets a new pattern, not a carried one.
- Among the locks that need no change, private ones get their handouts first.
