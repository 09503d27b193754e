# Reviews

## 2027-01-08, of 2683b55

Two bugs. In both, a plan lets a master key back into a flat that it had been repinned out of.

### What was tried
All of it was on the built server, and the rest found nothing.
- 22,000 random histories of losses, moves, repinnings, deliveries, cancellations and revisions.
  The views agreed with each other, previews matched what was adopted, and each history's last plan
  worked in its order, cost what it said and shut every lost key out. Nothing answered 500.
- About 20 histories by hand, mostly where a repinning meets an order or a delivered cylinder.
- A wrong token, odd bodies and numbers, a repeated `idempotency-key`, 16 callers at once, kills and
  restarts, and a second server on the same data, which is refused.
- A data file cut in half. The store logs that, and starts with the changes before the cut.
- 1,000 flats, 1,000 spares and a lost master. The options took 1.1 s, and adopting one 0.6 s.

Data that an older build saved wasn't tried.

### Bugs
Both start here. The private flat1 takes A1 and M, and the private flat2 takes A2 and M. Every
cylinder is oval. The resident ann is entitled to flat1 and has an A1. A key costs 200 and a
cylinder 1,500. An M is lost from stock, and `replace` is adopted. Its new master is plan1-k1, and
its steps put plan1-c1 into flat1 and plan1-c2 into flat2. Cut a plan1-k1 into stock.

**1. A new plan fits a delivered cylinder that puts the master back.**
1. Revise with `replace`, and do plan 2's two steps, which finish it.
2. ann loses her A1. Adopt `replace`, and do plan 3's step 1, which hands her a plan3-k1.
3. Repin plan1-c1 to just A1. Now plan1-k1 opens only flat2.
4. Cancel plan 3, and add its delivered cylinder as the spare d1, which takes plan1-k1 and plan3-k1.
5. Adopt `spares`.

*Right:* d1 is passed over, and flat1's new cylinder doesn't take plan1-k1. NOTES.md says that a
delivered cylinder is an ordinary spare "if it would put back a pattern that a repinning took out",
and that a plan "passes over a spare that would let another door's pattern into a private lock, even
if nobody holds that pattern today". The program does that if plan 1 finishes without a revision.

*Seen:* plan 4 installs d1, for 0, and finishes. plan1-k1 opens flat1 again. Nothing warns of it,
and flat1's `outsiders` is `[]`, since the copy is in stock.

**2. A revision buys a new cylinder that puts the master back.**
1. Do step 1. ann loses her A1.
2. Revise with `replace`, and do plan 2's step 1, which hands her a plan2-k1.
3. Repin plan1-c1 to just A1.
4. ann loses her plan2-k1. Revise with `replace`.

*Right:* flat1's new order takes just plan3-k1. Of a pattern that an order would put back, NOTES.md
says that a revision "never carries it over to a new order".

*Seen:* plan 3 drops plan2-c1, and orders plan3-c1 with plan1-k1 and plan3-k1. Its steps finish it,
and plan1-k1 opens flat1 again, with no warning.

### For the owner to decide
These follow README.md and NOTES.md, but could hurt. "The usual plan" is that of the repinning
ticket's case 5, after steps 1 and 2.

1. **An order that's already placed undoes a repinning.** flat1 takes A1 and, by mistake, the empty
   flat2's A2. ann loses her A1, a plan is adopted, and A2 is repinned out of flat1. The step is
   `ready`, and afterwards A2 opens flat1 again. Revising drops that order, but not every such one:
   after bug 1's step 3, a revision keeps the order with the master. Should the step be blocked?
2. **It also shuts a new cleaner out.** In the usual plan, issue ann another A1, and repin the
   entrance to add the contractor eva's P. The plan finishes without mentioning her, and only her
   `lacks_key_for` shows that she can't get in. Revising first avoids it. Should the plan warn?
3. **A repinning that shuts nobody out is refused.** cia moves out with her A2, while the new
   resident dan has no key yet. Dropping A2 from the entrance is 409 `residents_lack_keys` for dan,
   so her key still opens it. In the usual plan, adding eva's P is refused for ann in the same way.
   This is the first open question in NOTES.md.
4. **A flat can be repinned to take a lost key,** and the reply shows it as compromised. This is the
   second open question. It can also be repinned to `[]`, so that no key opens it.
5. **A revision can both drop and install one cylinder.** In the usual plan, do step 3, record
   plan1-c2 as delivered, repin it to add P, and revise with `mixed`. The only step installs
   plan1-c2, and `dropped_orders` is `["plan1-c2"]`, so the caretaker might send it back.
6. **`locked_out` misses a partial repinning.** flat1 takes A1 and M, and a plan is for both. Hand
   ann her plan1-k1, repin flat1 to that and M, and cancel. bo's A1 no longer opens his flat, but
   `locked_out` is `[]`, as a lock that still takes a lost pattern doesn't count as changed.
7. **A spare can let an empty flat's key into a shared room that isn't for tenants.** The key to the
   janitor's boiler room is lost, and a spare takes S and the empty flat1's A1. `spares` fits it, so
   flat1's next tenant can open the boiler room.

## 2027-01-08, of a732d63

A second review of the same code, looking where the one above didn't. Three more bugs. None of them
loses data or lets a lost key in. The two above are still open.

### What was tried
All of it was on built servers, and the rest found nothing.
- 14,100 random histories without repinnings, a third of each kind below.
  - Data saved by 845daac, d14d75a, 0d2f7da or bb0e1b0, and opened by this build. It read the same,
    but for three handouts that are now rightly blocked. Open plans could be revised and carried out.
  - Revising after only a plan's own steps (rule 10). Nothing was ordered or dropped.
  - Canceling midway, and adding the deliveries as spares. None was bought again.
- A data folder that's linked, replaced or deleted while in use, a changed byte, a file that can't
  grow, and going back to an older build. Each works or is plainly refused. `/healthz` stays 200
  while writes are refused.
- Every list in pages of 1 to 12, stale and foreign cursors, odd `TOKENS`, two caretakers with one
  `idempotency-key`, and repeats of replies up to 1.2 MB.
- A stolen key cabinet, and years of old losses, in buildings of 200 to 1,000 flats.

### Bugs
Every cylinder is oval. A key costs 200 and a cylinder 1,500.

**1. Delivered cylinders are all bought again after a change to an unrelated lock.** The private
flat1, flat2 and flat3 take A1, A2 and A3 in turn, and all take M. The shared bikes takes B. The
resident ann is entitled to flat1 and bikes, and has an A1 and a B.
1. ann loses her A1, and an M is lost from stock. Adopt `replace`. The new master is plan1-k2.
2. Do steps 1 and 2, which hand ann a plan1-k1 and change flat1. Cancel the plan.
3. Add its deliveries as spares: d2 takes A2 and plan1-k2, and d3 takes A3 and plan1-k2.
4. Repin bikes to B and plan1-k1, so that ann's new key opens it.
5. Adopt `spares`.

*Right:* it installs d2 and d3, for 0, as it does without step 4. NOTES.md says that the next plan
tries a delivered cylinder "first for the lock that it was ordered for, even if it shares a new
master pattern". Neither of its exceptions applies: flat2 and flat3 haven't been touched, and nothing
was repinned out. Nor do d2 and d3 take plan1-k1.

*Seen:* it orders two new cylinders with yet another master, for 3,000, and doesn't say why.
`GET /options` has 3,000 for every strategy. With 200 flats, it's 298,500 in place of 0.

**2. No plan can be adopted once a large building has many lost keys.** There are 1,000 private
flats, the size that README.md gives times for. Each takes its own pattern and M, and has two
residents with a key each. Ten shared locks take all of those patterns.
1. The key cabinet is stolen: three copies of each flat's pattern are lost from stock.
2. Adopt any strategy.

*Right:* 201, with the plan that `GET /options` works out for such a loss in about 0.1 s.

*Seen:* after 1 s, 422 `over_cpu`, "nothing was saved, so ask for less at once", in nine tries of
nine after a restart. The caretaker can't ask for less, since a plan is for every lost key.
- Old losses count too, and they stay in the register. Give each flat a storeroom and a letter box
  that take its pattern, and have 1,500 lost keys that open nothing. Then a plan for just one
  resident's lost key is refused in the same way. With 1,000 it sometimes is, and with 500 it wasn't.
- 500 such flats, with two copies of each pattern lost, are at the edge. Adopting and revising were
  each refused at times. The edge will depend on the machine. At 200 flats, adopting took 0.3 s.

**3. A plan saved by the first version installs a spare that has the wrong patterns.** This is the
repinning ticket's case 6, with an upgrade in the middle. Plans saved by d14d75a or later are fine.
1. On a build of 845daac, make the ticket's register, the patterns S and T, and a spare s1 that
   takes S. cia loses her A2. Adopt `spares`, and do step 1, which hands her an S.
2. Start this build on that data, and repin s1 to T.

*Right:* step 2 is `blocked` by `wrong_patterns`. The ticket says that such a spare "still blocks its
step" and that saved data still opens, and NOTES.md makes no exception for older plans.

*Seen:* step 2 is `ready`, and doing it is 200. Only then does `locked_out` show that cia can't open
her flat.

### For the owner to decide
These follow the tickets and NOTES.md, but could hurt. In the first three, the private flat1 takes A1
and M, and the private flat2 takes A2 and M.

1. **A spare silently takes a flat off the master key.** The only M is in stock, as for emergencies.
   ann loses her A1, and `mixed` fits a spare that takes just S. M no longer opens flat1, and the
   plan doesn't say so. Should an option list the patterns that aren't lost but will stop working?
2. **A revision can hand a tenant the new master.** An M is lost, `replace` changes flat1, and
   plan1-c2 is delivered. The M is found, and dan moves into flat1. A revision cuts him a plan1-k1,
   though an A1 is in stock. If plan1-c2 is later fitted by hand, he can open flat2.
3. **Letting the new master into one more room drops every order.** An M is lost, and `replace` is
   adopted. Repin a shared room that never took M to take plan1-k1 too. A revision counts that as
   spoiled, drops both flats' orders and buys them again. Should a shared lock spoil a pattern?
4. **A new plan forgets whom a canceled one locked out.** In the repinning ticket's register, ann
   loses her A1. Adopt `replace`, do steps 1 and 3, cancel, and adopt again. Plan 2 hands bo a key to
   just the entrance, and finishes with `locked_out` `[]`, while he can't open his flat.
