# Reviews

## 2027-01-07, at 43e7edf
Two bugs, both in noticing a change to the roster, and both needing an unusual way of writing it. None
in the rules for cards.

Tried on the built server: odd ids, numbers and texts; withdrawals mixed with claims, rejections,
corrections and paging; 1,000 races of two withdrawals and two claims; 12 kills and shutdowns under 40
writers; full memory, and failed or slow writes; data files cut short, damaged, moved or linked; 1,500
silent strangers; and over 20 ways to change, break or pipe the roster.

### Bugs
Both start with ann 0, lee 1, ida 2 and sue 10, on a server that has run for a few seconds. sue sends
`OPEN A 2 Spar | *Inspect`, ann claims and does step 1, and lee signs it.

**1. A removed inspector can close cards for as long as the roster keeps being rewritten.**
- Input: take ida off the roster, and write that same text over the file every 2 s, as a sync job might
  (`while sleep 2; do cat new > roster; done`). After 60 s, ida signs in and sends `CLOSE A`.
- Right answer: `bad-token`, since README.md says that changes to the roster apply within seconds. If
  the server won't read the file, `bad-roster`, in keeping with rule 10 in NOTES.md.
- What it did: `OK ida`, then `OK`, and the card is closed for good in her name. The log had already said
  `reload: failed, so the last good value is kept: a file keeps changing`. It's the same every 1 s, even
  with a bad line in the file. Writing every 5 s, or renaming a new file over it, works.

**2. A roster change that keeps the file's size and time is missed, with no warning.**
- Input: change `ida 2` to `ida 0` in place, and put back the file's modification time, as `cp -p` does
  between files that were built with a fixed date. After 60 s, ida sends `CLOSE A`.
- Right answer: `not-inspector`, by the same sentence in README.md.
- What it did: `OK`, and `CARD A` shows `closed ida T 2`. Nothing was logged. SIGHUP applies such a change.

### For the owner to decide
Each of these was seen. Most are deliberate, but could hurt someone.
- **A removed person can erase cards while the roster is bad.** One edit removes tom 12 and has a typo.
  His `WITHDRAW` of an untouched card gets `OK`, and nothing records that it existed. His `REJECT` voids
  ida's stamp too.
- **A closed card can reopen if its data file loses its end.** Close A, kill the server, and cut the last
  60 bytes of records from `state.1`, as a partial copy would. It starts with A open, even with
  `DATA_THERE=1`, and only logs that it removed an incomplete line. Half a file is refused after a clean
  stop, but not after a kill. With the folder gone and no `DATA_THERE=1`, it starts with no cards.
- **Looking at the card doesn't always settle `unconfirmed`,** though README.md advises it. While the disk
  fails every sync and truncation, `WITHDRAW A` gets `unconfirmed` and `STEPS A` still lists the card.
  After a kill and a restart, A is gone.
- **A request can land on a card or an attempt that its sender never saw.** ann reads step 1 of W, which
  is then withdrawn and opened with other steps. Her `CLAIM` and `DONE` record the new step as done. A
  repeated `WITHDRAW` removes the replacement, and a repeated `SIGN` or `REJECT` applies to the rework.
- **A card can get stuck without `last-closer`.** With lee 1 and ida 2 as the only inspectors, lee does
  a starred step of a level 2 card. Only ida can sign it and only she can close it, but `BLOCKED` says
  just `unsigned:1`. An inspector whose token is too short to sign in also counts as a closer.
- **A mistaken card with work on it stays,** with `has-work`, and so does a stuck one. The ticket asked for
  any open card to go. This is the first open question in NOTES.md.
- **A withdrawal forgets claims.** tom 12 claims a step, withdraws the card, and closes its replacement.
- **After 1,000 rejections, bad work can't be sent back,** and the card still closes.
- **A waiting `CLOSE` outlives its sender's removal.** Behind a slow write, ida's got `OK` after her
  sign-in was already being refused.
- **`＊Inspect` needs no stamp,** and its card closes without one on that step.
- **A swapped roster line can still load.** With `k7zq-m2xw-p9rt-v4hn 9 christopher.robinson`, anyone
  signs in by `LOGIN christopher.robinson`.
- **Full memory stops work.** With 100 MB, a `CLAIM` got `not-saved` after 359 of the largest cards.
  Listings, a restart and `WITHDRAW` still worked.
