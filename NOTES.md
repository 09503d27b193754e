# Notes

README.md explains the words, and gives the rules that aren't here.

## Rules that must always hold

### Keys and locks
1. Every copy ever cut is in stock, issued, lost or destroyed, and the counts always agree.
2. A shared lock is never changed before its entitled residents have working keys, in a plan or by
   hand, even for an urgent repair. Repinning its cylinder to other patterns is such a change, even
   if it only adds one.
3. A spare is never installed where a lost key would open it.
4. Every lock that a lost key opens is reported.
5. A lock's `outsiders` are exactly the people who can open it and aren't entitled to it.

### Plans and revisions
6. A plan never lets anyone through a door that they aren't entitled to and couldn't open before.
7. A plan finishes by itself, just when its lost keys open nothing, none of its steps is still
   needed, and every resident has a key to each of their doors that was changed by it, or by a plan
   that it descends from.
8. A plan that the options show can be adopted and carried out, even with 1,000 flats and thousands
   of lost keys. README.md gives the sizes.
9. Revising changes no copy, lock or receipt, and a revision's steps can all be taken in their
   order.
10. If nothing has happened since a plan was adopted but its own steps, revising orders nothing,
    drops nothing and leaves the same work, except in two cases where the rules for a revision's
    keys win. If a lock was changed ahead of its turn, its key now comes first, and a handout that
    this key makes needless is left out. And someone who got no step, since the key opened another's
    door, gets one once a step has changed that door.

### Repinning
11. Repinning changes no copy, no holder and no other cylinder, and moves no cylinder into or out of
    a lock. The cylinder keeps its id and its profile.
12. Everything that says what a key opens, or who can open a door, follows a repinning at once.
13. A plan never fits an order, or an order that replaces it, with a pattern that the lock took when
    the first was placed and that has since been repinned out. A delivery counts as the order if it
    has the order's id, so no plan chooses it for that lock while it takes the pattern. The rule
    doesn't cover other spares. Under another id the delivery is an ordinary spare there, which may
    put the pattern back into a shared lock, or into a flat if the pattern is no other door's. Nor
    is a spare held back if a plan chose it before the repinning.

## Other rules

### Keys
- A lost copy can only be found, and not written off as destroyed. It then goes back into stock, and
  compromises nothing.

### Work that's done by hand
- The caretaker may issue any copy in stock to anyone, even of a lost pattern, and install or repin
  a cylinder so that others get in. Only a plan's steps are held to rule 6.
- A lock can be added with a lost pattern, or repinned to take one, and is then compromised.
- One of a plan's locks has been changed by hand if it no longer has the cylinder that the plan
  found there, or if that takes none of the patterns of the plan's lost keys, even those that have
  been found. A change by hand that's undone doesn't count. For `locked_out`, a step's always does.

### What a plan orders and hands out
- A plan is worked out afresh when it's adopted, so it may differ from an earlier comparison.
- Private locks come before shared ones, both for a plan's changes and for a revision's handouts to
  the locks that need no change.
- A new cylinder takes the old one's patterns, apart from the lost ones. Each person who is left
  without a key gets one of a new pattern, which opens just the locks that they'd miss. Someone who
  had a key but no entitlement gets none. Each lost pattern also gets a new one in its place, its
  successor, even if nobody needs that yet.
- A plan only hands someone a key if they're entitled to every door that it opens, or will open once
  the plan is done.

### Which spares a plan uses
- A plan passes over a spare that would let another door's pattern into a private lock, even if
  nobody holds that pattern today. So a set of spares that share a master serves just one flat.
- It also passes over a spare unless each of the old cylinder's patterns has one in its place that
  opens no further private lock. So an empty flat's next tenant never needs the master key.
- Spares are chosen one lock at a time, so the cheapest option may not be the cheapest possible.
- In the lock that it was ordered for, a delivery may share a new master pattern with other private
  locks, and its new patterns are the keys to hand out, to residents too. Elsewhere it's an ordinary
  spare. So it is there, if the lock has been changed by hand, if one of its own new patterns has
  been fitted in a lock that it wasn't made for, or if it would put back a pattern that a repinning
  took out.

### While a plan is open, and afterward
- If an entitlement is withdrawn, a handout whose key would open that door is blocked. The lock
  change goes ahead, since shutting the lost key out comes first, and `outsiders` shows whose key to
  ask for. But if they have the new key and can't open the old cylinder, rule 6 blocks that step
  too: take the key back, or install the cylinder by hand.
- A finished plan never reopens. If one of its keys opens a lock that's recorded or repinned later,
  or is found and lost again, the plan shows those locks as exposed, and a new plan deals with them.

### What a revision keeps
- It keeps an order that has been recorded as a spare, if that has the order's id and is just as
  ordered. Keeping an order doesn't count as placing it again. A dropped order's delivery is a spare
  like a canceled plan's.
- It keeps a spare that's been repinned, if a plan may use it there as it is now.
- If a plan gave one pattern to two locks, that's not held against either when it's revised. It
  rules out neither an order nor a spare. That goes for an earlier, canceled plan too.
- If spares can't all be kept, since someone may not have the key that they share, the lock where
  that person would lack a key gives up its spare. Shared locks give theirs up first.
- Only the previous plan's order for a lock passes its patterns on. A lost pattern gets a new
  successor at just the locks where its old one isn't carried over. Someone with no key or untaken
  handout for the new order gets a new pattern, not a carried one.
