# Notes

## Open questions
- **Is a key safe again once it's found?** It may have been copied meanwhile. For now it goes back
  into stock, and no longer compromises anything.
- **Does the rule about shared locks also hold outside a plan?** SPEC.md only speaks of plans. For
  now it holds for every change of cylinder, even an urgent repair.
- **Should contractors hold up the change of a shared lock?** SPEC.md only names residents. For now
  a plan gives contractors their keys, but doesn't wait for them.

## Rules that must always hold
1. Every copy ever cut is in stock, issued, lost or destroyed, and the counts always agree.
2. A shared lock is never changed before its entitled residents have working keys.
3. A spare is never installed where a lost key would open it.
4. Every lock that a lost key opens is reported.
5. A plan never lets anyone through a door that they aren't entitled to and couldn't open before.
6. A plan isn't finished while one of its lost keys opens something.
