# Notes

## Rules that must always hold
1. **Finished work.** No card closes until every step is done, and every step that needs a stamp has
   one. Rejected work never counts, so a rejected step has to be done again, and signed, after its latest
   rejection.
2. **Two inspectors.** Nobody signs for their own work, and no card closes with one inspector. Its closer
   holds the authority level that the card requires, and never held or signed any of its steps.
3. **The last closer.** No claim or signature takes away a card's last possible closer, unless it says
   `ANYWAY`.
4. **Early signatures.** A step that isn't recorded as done can't be signed, and the inspector is told why.
5. **Held steps.** Nobody takes a step that I hold until it's released, either by me or by a supervisor
   who names me. A withdrawal doesn't take it either, so while anyone but the sender holds a step,
   `WITHDRAW` gets `held`.
6. **Records.** No record of work done, a signature or a rejection is ever lost or altered. So a card
   that has one is never withdrawn, and gets `has-work`. Even if it's a mistake, it keeps its id, and
   stays in `BLOCKED` until it's closed.
7. **Closed cards.** A closed card never reopens or changes. A correction is a new card that's linked to it.
8. **Withdrawals.** Only a supervisor withdraws a card, and only the card that they named.
9. **My name.** What's recorded in my name is what I asked for, with the authority that the roster gave me.
10. **A bad roster.** Nobody gets authority from a roster that has a bad line, and nothing is signed,
    closed or withdrawn while the server knows that the roster is bad.
11. **Roster changes.** Within 15 seconds of a change to the roster's text, either it applies or the
    roster counts as bad.
12. **Tokens.** Signing in, or failing to, never puts my token in a reply, the log or the saved cards.
13. **Confirmed changes.** A change that got `OK`, including a withdrawal, is never lost, even if the
    power fails.

## Other rules
Steps:
- Steps may be done in any order, and one person may hold several.
- A claim outlasts its tablet's connection and a restart, and never expires.
- A card doesn't record who released a step.
- A `RELEASE` may name 16 or more hex digits, since an older roster may have let such a name hold a step.
- Each attempt at a step has one signature at most.
- A signature stands if its inspector later loses their authority or leaves the roster.
- `last-closer` goes by the card and the last good roster as they are when the command takes its turn.
  It counts the same people as `BLOCKED` does, signed in or not, and even one whose token is too short.

Rejections:
- Only a step's present stamp decides who may reject it, whoever signed an earlier attempt.
- A repeated `REJECT` is a new one, and rejects whatever is done by then.
- A rejection isn't a signature, so it doesn't stop its sender from signing the rework or closing the card.
- A card that has all of its 1,000 rejections can still be finished and closed.

Corrections and withdrawals:
- A correction may itself be corrected once it's closed.
- A claim that never led to `DONE` isn't a record of work done, so it goes with a withdrawn card. Whoever
  made it may sign or close a new card that has the same id.
- Nothing records that a card was withdrawn, or by whom.

Requests:
- A connection belongs to one person. To hand a tablet over, connect again.
- Any request, even a repeated `WITHDRAW`, is about whichever card has the id when it takes its turn.
- Spaces of any kind around a title, a step or a reason are dropped, and so are invisible characters
  before it or a step's `*`.
- When memory is too full for an `OPEN` or a `CORRECT`, any refusal by the rules comes before `not-saved`.

The roster:
- At startup, a bad roster stops the server with exit code 2.
- The log reports a bad roster when it's found, and again at each SIGHUP. It leaves out a name of 16 bytes
  or more, which may be a token in the wrong column.
- A roster that came from a pipe or a device can't be read again, so it's bad from the first SIGHUP on.
- The server settles on a text that it reads twice, 2.5 seconds apart, with nothing in between but that
  text, its beginning or no file. So a change that's undone sooner may never apply. A new file's text, as
  after a rename, needn't wait, unless it's just the beginning of the old one. At SIGHUP, no text waits.
- A roster that lists a token under 16 bytes still loads, though that person can't sign in.
