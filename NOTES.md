# Notes

## Open questions
None.

## Rules that must always hold
1. No card closes until every step is done, and every step that needs a stamp has one.
2. No card closes with one inspector: the one who closes it isn't one who signed its steps, and holds
   the authority level that the card requires.
3. Nobody signs for their own work, on a step or on the card.
4. Nobody takes a step that I hold, until it's released.
5. A step that isn't recorded as done can't be signed, and the inspector is told why.
6. A closed card never reopens or changes. A correction is a new card that's linked to it.
7. What the server has confirmed is never lost, even if the power fails.
8. What's recorded in my name is what I asked for, with the authority that the roster gave me.
9. Signing in, or failing to, never puts my token in a reply, the log or the saved cards.
10. Nothing is signed, closed or withdrawn while the server knows that the roster is bad.
11. A release frees my step only if I sent it, or a supervisor named me in it.
12. No claim or signature takes away a card's last possible closer, unless it says `ANYWAY`.
13. Rejected work never counts. A card closes only if each rejected step was done again, and signed,
    after its latest rejection.
14. No record of work done, a signature or a rejection is ever lost or altered.
15. Nobody closes a card on which they ever held or signed a step.
16. Only a supervisor withdraws a card, and only the card that they named.
17. A withdrawal that got `OK` stays, even if the power fails.
18. Nobody gets authority from a roster that has a bad line.
19. Within 15 seconds of a change to the roster's text, either it applies or the roster counts as bad.
20. A card with a step that's done, signed or rejected is never withdrawn, and gets `has-work`. Even if
    it's a mistake, it keeps its id, and stays in `BLOCKED` until it's closed.
21. A withdrawal never takes a step from its holder. While anyone but the sender holds one, `WITHDRAW`
    gets `held`. The supervisor can release the step by name, and then withdraw the card.

## Other rules
- The "second" inspector is one who signed none of the card's steps, so that every signature is
  checked by somebody else. If all the qualified inspectors have worked on a card or signed its steps,
  it can't close until the roster has another.
- A card on which no step needs a stamp still takes two inspectors. One signs any step that's done,
  and another closes the card.
- Everyone who ever claimed a step "performed the work", even if they released it, since they may have
  done part of it.
- A step's signer doesn't need the card's authority level.
- `last-closer` goes by the card and the last good roster as they are when the command takes its turn.
  It counts the same people as `BLOCKED` does, signed in or not, and even one whose token is too short.
  It doesn't ask whether anyone else is there to sign the steps.
- Anyone on the roster may claim a step, including inspectors and supervisors.
- A claim outlasts its tablet's connection and a restart, and never expires.
- A card doesn't record who released a step.
- A `RELEASE` may name 16 or more hex digits, since an older roster may have let such a name hold a step.
- Each attempt at a step has one signature at most. Any step that's done may be signed, even if it
  needs no stamp.
- Only a step's present stamp decides who may reject it. Any inspector may reject rework that isn't
  signed yet, whoever signed an earlier attempt.
- A repeated `REJECT` is a new one, and rejects whatever is done by then.
- A rejection isn't a signature. It doesn't stop its sender from signing the rework or closing the card.
- Everyone who ever held a rejected step is still one of its workers, and can't sign the rework.
- A card's 1,000 rejections are counted over all its steps. A card that has them all can still be
  finished and closed.
- A claim that never led to `DONE` isn't a record of work done, so it goes with a withdrawn card. Whoever
  made it may sign or close a new card that has the same id.
- Nothing records that a card was withdrawn, or by whom.
- Any request, even a repeated `WITHDRAW`, is about whichever card has the id when it takes its turn.
- A withdrawn correction doesn't count towards its original's 1,000.
- Steps may be done in any order, and one person may hold several.
- A signature stands if its inspector later loses their authority or leaves the roster.
- A command that's waiting its turn keeps the authority that its sender had when it arrived. But a
  `SIGN`, `CLOSE` or `WITHDRAW` is refused if the roster was bad then, or is when its turn comes.
- Spaces of any kind around a title, a step or a reason are dropped, and so are invisible characters
  before it or a step's `*`. A star that comes after anything visible is just text.
- A correction has its own steps and authority level, and may itself be corrected once it's closed.
- A connection belongs to one person. To hand a tablet over, connect again.
- A roster that has a bad line is ignored as a whole, and the last good one stays in use for all but
  `SIGN`, `CLOSE` and `WITHDRAW`. At startup, it stops the server with exit code 2. The complaint leaves
  out a name of 16 bytes or more, which may be a token in the wrong column.
- A roster that came from a pipe or a device can't be read again, so it's bad from the first SIGHUP on.
- The server settles on a text that it reads twice, 2.5 seconds apart, with nothing in between but that
  text, its beginning or no file. So a change that's undone sooner may never apply. A new file's text, as
  after a rename, needn't wait, unless it's just the beginning of the old one. At SIGHUP, no text waits.
- The log reports a bad roster when it's found, and again at each SIGHUP.
- A roster that lists a token under 16 bytes still loads, but that person can't sign in, since nothing
  slows guesses from the hangar's own network.
- A token needn't be hex. A name of 16 or more hex digits makes the roster bad, which catches a line
  with its name and hex token swapped. But a swap goes unnoticed if the token is any other valid name
  and the person's name has 16 bytes or more. The name then works as the token.
- If its cards are missing, the server starts with none and logs a warning, unless `DATA_THERE=1`.
- Closed cards aren't archived. When memory is too full for an `OPEN` or a `CORRECT`, any refusal by the
  rules comes before `not-saved`.
