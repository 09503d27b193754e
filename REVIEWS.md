# Reviews

## 2027-01-08, of 2683b55

Two bugs. In both, a plan lets a master key back into a flat that it had been repinned out of.

### What was tried
All of it was on the built server, and the rest found nothing.
- 22,000 random histories of losses, moves, repinnings, deliveries, cancellations and revisions.
  The views agreed with each other, previews matched what was adopted, and each history's last plan
  worked in its order, cost what it said and shut every lost key out. Nothing answered 500.
- About 20 histories by hand, mostly where a repinning meets an order or a delivered cylinder.
- A wrong token, odd bodies and numbers, a repeated `idempotency-key`, 16 callers at once, kills and
  restarts, and a second server on the same data, which is refused.
- A data file cut in half. The store logs that, and starts with the changes before the cut.
- 1,000 flats, 1,000 spares and a lost master. The options took 1.1 s, and adopting one 0.6 s.

Data that an older build saved wasn't tried.

### Bugs
Both start here. The private flat1 takes A1 and M, and the private flat2 takes A2 and M. Every
cylinder is oval. The resident ann is entitled to flat1 and has an A1. A key costs 200 and a
cylinder 1,500. An M is lost from stock, and `replace` is adopted. Its new master is plan1-k1, and
its steps put plan1-c1 into flat1 and plan1-c2 into flat2. Cut a plan1-k1 into stock.

**1. A new plan fits a delivered cylinder that puts the master back.**
1. Revise with `replace`, and do plan 2's two steps, which finish it.
2. ann loses her A1. Adopt `replace`, and do plan 3's step 1, which hands her a plan3-k1.
3. Repin plan1-c1 to just A1. Now plan1-k1 opens only flat2.
4. Cancel plan 3, and add its delivered cylinder as the spare d1, which takes plan1-k1 and plan3-k1.
5. Adopt `spares`.

*Right:* d1 is passed over, and flat1's new cylinder doesn't take plan1-k1. NOTES.md says that a
delivered cylinder is an ordinary spare "if it would put back a pattern that a repinning took out",
and that a plan "passes over a spare that would let another door's pattern into a private lock, even
if nobody holds that pattern today". The program does that if plan 1 finishes without a revision.

*Seen:* plan 4 installs d1, for 0, and finishes. plan1-k1 opens flat1 again. Nothing warns of it,
and flat1's `outsiders` is `[]`, since the copy is in stock.

**2. A revision buys a new cylinder that puts the master back.**
1. Do step 1. ann loses her A1.
2. Revise with `replace`, and do plan 2's step 1, which hands her a plan2-k1.
3. Repin plan1-c1 to just A1.
4. ann loses her plan2-k1. Revise with `replace`.

*Right:* flat1's new order takes just plan3-k1. Of a pattern that an order would put back, NOTES.md
says that a revision "never carries it over to a new order".

*Seen:* plan 3 drops plan2-c1, and orders plan3-c1 with plan1-k1 and plan3-k1. Its steps finish it,
and plan1-k1 opens flat1 again, with no warning.

### For the owner to decide
These follow README.md and NOTES.md, but could hurt. "The usual plan" is that of the repinning
ticket's case 5, after steps 1 and 2.

1. **An order that's already placed undoes a repinning.** flat1 takes A1 and, by mistake, the empty
   flat2's A2. ann loses her A1, a plan is adopted, and A2 is repinned out of flat1. The step is
   `ready`, and afterwards A2 opens flat1 again. Revising drops that order, but not every such one:
   after bug 1's step 3, a revision keeps the order with the master. Should the step be blocked?
2. **It also shuts a new cleaner out.** In the usual plan, issue ann another A1, and repin the
   entrance to add the contractor eva's P. The plan finishes without mentioning her, and only her
   `lacks_key_for` shows that she can't get in. Revising first avoids it. Should the plan warn?
3. **A repinning that shuts nobody out is refused.** cia moves out with her A2, while the new
   resident dan has no key yet. Dropping A2 from the entrance is 409 `residents_lack_keys` for dan,
   so her key still opens it. In the usual plan, adding eva's P is refused for ann in the same way.
   This is the first open question in NOTES.md.
4. **A flat can be repinned to take a lost key,** and the reply shows it as compromised. This is the
   second open question. It can also be repinned to `[]`, so that no key opens it.
5. **A revision can both drop and install one cylinder.** In the usual plan, do step 3, record
   plan1-c2 as delivered, repin it to add P, and revise with `mixed`. The only step installs
   plan1-c2, and `dropped_orders` is `["plan1-c2"]`, so the caretaker might send it back.
6. **`locked_out` misses a partial repinning.** flat1 takes A1 and M, and a plan is for both. Hand
   ann her plan1-k1, repin flat1 to that and M, and cancel. bo's A1 no longer opens his flat, but
   `locked_out` is `[]`, as a lock that still takes a lost pattern doesn't count as changed.
7. **A spare can let an empty flat's key into a shared room that isn't for tenants.** The key to the
   janitor's boiler room is lost, and a spare takes S and the empty flat1's A1. `spares` fits it, so
   flat1's next tenant can open the boiler room.
