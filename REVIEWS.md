# Reviews

## 2027-01-07, at 43e7edf
Two bugs, both in noticing a change to the roster, and both needing an unusual way of writing it. None
in the rules for cards.

Tried on the built server: odd ids, numbers and texts; withdrawals mixed with claims, rejections,
corrections and paging; 1,000 races of two withdrawals and two claims; 12 kills and shutdowns under 40
writers; full memory, and failed or slow writes; data files cut short, damaged, moved or linked; 1,500
silent strangers; and over 20 ways to change, break or pipe the roster.

### Bugs
Both start with ann 0, lee 1, ida 2 and sue 10, on a server that has run for a few seconds. sue sends
`OPEN A 2 Spar | *Inspect`, ann claims and does step 1, and lee signs it.

**1. A removed inspector can close cards for as long as the roster keeps being rewritten.**
- Input: take ida off the roster, and write that same text over the file every 2 s, as a sync job might
  (`while sleep 2; do cat new > roster; done`). After 60 s, ida signs in and sends `CLOSE A`.
- Right answer: `bad-token`, since README.md says that changes to the roster apply within seconds. If
  the server won't read the file, `bad-roster`, in keeping with rule 10 in NOTES.md.
- What it did: `OK ida`, then `OK`, and the card is closed for good in her name. The log had already said
  `reload: failed, so the last good value is kept: a file keeps changing`. It's the same every 1 s, even
  with a bad line in the file. Writing every 5 s, or renaming a new file over it, works.

**2. A roster change that keeps the file's size and time is missed, with no warning.**
- Input: change `ida 2` to `ida 0` in place, and put back the file's modification time, as `cp -p` does
  between files that were built with a fixed date. After 60 s, ida sends `CLOSE A`.
- Right answer: `not-inspector`, by the same sentence in README.md.
- What it did: `OK`, and `CARD A` shows `closed ida T 2`. Nothing was logged. SIGHUP applies such a change.

### For the owner to decide
Each of these was seen. Most are deliberate, but could hurt someone.
- **A removed person can erase cards while the roster is bad.** One edit removes tom 12 and has a typo.
  His `WITHDRAW` of an untouched card gets `OK`, and nothing records that it existed. His `REJECT` voids
  ida's stamp too.
- **A closed card can reopen if its data file loses its end.** Close A, kill the server, and cut the last
  60 bytes of records from `state.1`, as a partial copy would. It starts with A open, even with
  `DATA_THERE=1`, and only logs that it removed an incomplete line. Half a file is refused after a clean
  stop, but not after a kill. With the folder gone and no `DATA_THERE=1`, it starts with no cards.
- **Looking at the card doesn't always settle `unconfirmed`,** though README.md advises it. While the disk
  fails every sync and truncation, `WITHDRAW A` gets `unconfirmed` and `STEPS A` still lists the card.
  After a kill and a restart, A is gone.
- **A request can land on a card or an attempt that its sender never saw.** ann reads step 1 of W, which
  is then withdrawn and opened with other steps. Her `CLAIM` and `DONE` record the new step as done. A
  repeated `WITHDRAW` removes the replacement, and a repeated `SIGN` or `REJECT` applies to the rework.
- **A card can get stuck without `last-closer`.** With lee 1 and ida 2 as the only inspectors, lee does
  a starred step of a level 2 card. Only ida can sign it and only she can close it, but `BLOCKED` says
  just `unsigned:1`. An inspector whose token is too short to sign in also counts as a closer.
- **A mistaken card with work on it stays,** with `has-work`, and so does a stuck one. The ticket asked for
  any open card to go. This is the first open question in NOTES.md.
- **A withdrawal forgets claims.** tom 12 claims a step, withdraws the card, and closes its replacement.
- **After 1,000 rejections, bad work can't be sent back,** and the card still closes.
- **A waiting `CLOSE` outlives its sender's removal.** Behind a slow write, ida's got `OK` after her
  sign-in was already being refused.
- **`＊Inspect` needs no stamp,** and its card closes without one on that step.
- **A swapped roster line can still load.** With `k7zq-m2xw-p9rt-v4hn 9 christopher.robinson`, anyone
  signs in by `LOGIN christopher.robinson`.
- **Full memory stops work.** With 100 MB, a `CLAIM` got `not-saved` after 359 of the largest cards.
  Listings, a restart and `WITHDRAW` still worked.

## 2027-01-07, at fafb195
One new bug, in reading the roster, which needs a name on two lines and a wrong role on one of them.
None in the rules for cards or in saving them. The code is as the last review saw it, so its two bugs
still stand.

Tried on the built server, where that review didn't look: 40 odd rosters; one that's unreadable, half
written, removed just after the start, or in a folder that's swapped; 840 random runs of roster edits and
SIGHUPs; data from two older releases, and going back to them; two servers on one folder or port; 14 kills
as the log was being rewritten; data files removed or replaced while in use; a file that can't grow; few
file descriptors; 200 tablets that stop reading; 50,500 rejections, 1,000 corrections and 50,000 people;
3,000 requests sent at once; and 30 minutes of silence. Not tried: a real power cut, or a clock set back.

### Bugs
**1. A roster line with an unknown role loads if its name is on another line, and gets that line's
authority.**
- Input: the roster has ann 0, lee 1, sue 10, and these two lines, as when a mechanic who is also called
  ida is added with 20 for 0:

      ida 2 11111111111111111111111111111111
      ida 20 22222222222222222222222222222222

  sue sends `OPEN A 2 Spar | *Inspect`, ann claims and does step 1, and lee signs it. Then somebody signs
  in with the second token, and sends `CLOSE A`.
- Right answer: exit code 2 at startup, or on a reload `bad-token` for that token and `bad-roster` for
  every `CLOSE`. README.md says that a name has one role, from 0 to 19, and NOTES.md that a roster with a
  bad line is ignored as a whole. A second line of `ida 0` or `zed 20` is refused in that way.
- What it did: it loaded the roster with no complaint, at startup and on a reload. The token got `OK ida`
  and then `OK`, and `CARD A` ends with `closed ida T 2` for good. Likewise, if ida gets a line with a new
  token, and her lost one is switched off by giving it role 99, the lost one still closes cards.

### For the owner to decide
Each of these was seen, and none is in the list above.
- **When memory is full, bad work can be closed but not sent back.** With 100 MB and 359 of the largest
  cards, an inspector's `REJECT A 1 Crack missed` got `not-saved`. ida's `CLOSE A` then got `OK`, and the
  `CORRECT` for it got `not-saved`. `DONE` and `SIGN` worked too.
- **A renamed inspector can close her own work.** ida does a step, and her line is changed to `ida.k` with
  the same token. Her `CLOSE` gets `OK`. README.md says to give each person one name, but nothing warns.
- **A half-written roster passes for a good one.** A writer stalled for 8 s, 16 bytes into a token. Those
  16 bytes signed in and closed a card, everyone from there on got `bad-token`, and the log said only
  `reload: done`.
- **With `--roster /dev/stdin < roster`, a new file that's renamed over it never applies.** SIGHUP logs
  `reload: done`, and a removed inspector still closes a card. NOTES.md covers only a pipe.
- **A star that was hidden on an old card stays hidden.** A card opened before 09a6091, with a no-break
  space before `*Inspect`, still shows that star in `STEPS`, and closes with no stamp on the step.
- **A token that an old roster took for a name stays on the card.** After a swapped line was used with the
  first release, `CARD` shows that token to everyone under `workers`. If the line is mended by swapping it
  back, that is still the person's token.
