# Task card signoff server
This server keeps the task cards of an aircraft hangar, and sees that none is closed before its work has
been done and inspected. A supervisor opens a card with numbered steps. A mechanic claims a step and
records it done, and an inspector signs it. The card closes when a second inspector signs too. That
person is the card's closer, and must have the authority that it requires and no part in its work.

Tablets talk to the server over TCP, a line at a time. Every change is on disk before it's confirmed.

## Try it
This takes one card from opening to closing. Run the commands in one bash session, starting in this
project's folder. First build the server, and move to an empty folder:

```sh
stet build
signoff=$PWD/tmp/main
cd "$(mktemp -d)"
```

The roster says who may sign in, with a name, a role and a secret token on each line. Here Sue is a
supervisor, Ann is a mechanic, and Lee and Ida are inspectors at levels 1 and 2. Write it, and start the
server:

```bash
for person in "sue 10" "ann 0" "lee 1" "ida 2"; do
  echo "$person $(od -An -N16 -tx1 /dev/urandom | tr -d ' ')"
done > roster
"$signoff" --listen 127.0.0.1:7000 --roster roster --data data > log 2>&1 &
server=$!
until grep -qs listening log || ! kill -0 $server; do sleep 0.1; done
```

This function stands in for a tablet. It connects, signs in with a person's token, and sends their
requests:

```bash
tablet() (
  name=$1 token=$(grep "^$1 " roster | cut -d ' ' -f 3)
  exec 3<> /dev/tcp/127.0.0.1/7000
  for request in "LOGIN $token" "${@:2}"; do
    echo "$name> ${request/$token/TOKEN}"
    echo "$request" >&3
    read -r reply <&3
    echo "$reply"
    if [[ $reply =~ ^OK\ ([1-9][0-9]*) ]]; then head -n "${BASH_REMATCH[1]}" <&3; fi
  done
)
```

Sue opens a card that takes level 2 to close. The star means that its second step needs an inspector's
stamp. Lee is refused when he signs too early, but then the work is done, he signs, and Ida closes the card:

```bash
tablet sue "OPEN AD-1 2 Wing spar | Remove panel | *Inspect spar"
tablet ann "CLAIM AD-1 1" "DONE AD-1 1" "CLAIM AD-1 2"
tablet lee "SIGN AD-1 2" "STEPS AD-1"
tablet ann "DONE AD-1 2"
tablet lee "SIGN AD-1 2"
tablet sue "BLOCKED"
tablet ida "CLOSE AD-1" "CARD AD-1"
kill $server
```

You'll see this, with your own times:

```text
sue> LOGIN TOKEN
OK sue
sue> OPEN AD-1 2 Wing spar | Remove panel | *Inspect spar
OK
ann> LOGIN TOKEN
OK ann
ann> CLAIM AD-1 1
OK
ann> DONE AD-1 1
OK
ann> CLAIM AD-1 2
OK
lee> LOGIN TOKEN
OK lee
lee> SIGN AD-1 2
ERR not-done the step isn't recorded as done
lee> STEPS AD-1
OK 1
2 held ann *Inspect spar
ann> LOGIN TOKEN
OK ann
ann> DONE AD-1 2
OK
lee> LOGIN TOKEN
OK lee
lee> SIGN AD-1 2
OK
sue> LOGIN TOKEN
OK sue
sue> BLOCKED
OK 1
AD-1 awaiting-second-inspector:2
ida> LOGIN TOKEN
OK ida
ida> CLOSE AD-1
OK
ida> CARD AD-1
OK 11
title Wing spar
level 2
opened sue 2027-01-07T09:00:00.010Z
step 1 Remove panel
workers 1 ann
done 1 ann 2027-01-07T09:00:00.030Z
step 2 *Inspect spar
workers 2 ann
done 2 ann 2027-01-07T09:00:00.060Z
signed 2 lee 2027-01-07T09:00:00.080Z
closed ida 2027-01-07T09:00:00.110Z 2
```

## Running it
The server listens at the address in `--listen`, reads its roster from the file in `--roster`, and keeps
its cards in the folder in `--data`, which is `data` by default. It logs to standard error. If it can't
start, it exits with 2 for a bad setting or roster, 3 if its cards are in use by another server, 4 if
they're damaged, and 1 for anything else. Read [the limits](#limits) before you rely on it.

Each line of the roster has a name, a role and a token, and a line that starts with `#` is a comment.

| Role | Who |
|-|-|
| 0 | a mechanic |
| 1 to 9 | an inspector with that authority level, which includes the lower ones |
| 10 | a supervisor |
| 11 to 19 | a supervisor who is also an inspector, at level 1 to 9 |

A line with any other role is a bad line, so to switch a token off, remove its line.

A name is 1 to 32 of `a-z 0-9 - . _`, and has one role, though it may have several tokens. Signatures
are compared by name, so give each person just one name, and never reuse it. A token needs at least 16
bytes to sign in, and may be listed as `sha256:` and its hash in hex. A name can't be 16 or more hex
digits, which would look like a token.

Any change to the roster's text applies within 15 seconds, and usually 3, or at SIGHUP, even to tablets
that are signed in. Rewriting it with the same text stops nobody. The roster is bad if it has a bad line,
is empty, missing or unreadable, or keeps changing so that for 10 seconds the server can't settle on its
text. Every `SIGN`, `CLOSE` and `WITHDRAW` then gets `bad-roster` until a good one loads. All else goes
on under the last good roster, and the log says what to mend.

## The protocol
A request is one line of UTF-8. The reply is `OK`, or `ERR code reason`, or for a listing `OK n` and
then n lines.

| Request | Who | What it does |
|-|-|-|
| `LOGIN token` | anyone | Must be the first line. Replies `OK name`. |
| `OPEN card level title \| step \| *step …` | a supervisor | Opens a card. Steps are numbered from 1, and `*` marks one that needs a stamp. |
| `CLAIM card step [ANYWAY]` | anyone | Holds a free step. Its holder may repeat this. |
| `RELEASE card step [holder]` | its holder or a supervisor | Frees the step if the named person holds it, whether or not they're still on the roster. With no name, it names its sender, even a supervisor. |
| `DONE card step` | its holder | Records the step as done. |
| `SIGN card step [ANYWAY]` | an inspector who never held the step | Stamps a step that's done. |
| `REJECT card step reason` | an inspector, who needs the card's level if somebody else signed the step | Sends back a step that's done, signed or not. It's free again, any stamp on it is void, and from then on it needs a stamp. |
| `CLOSE card` | an inspector of the card's level, who never held or signed any of its steps | Closes a card whose steps are all done, with every stamp that's needed, and at least one. |
| `CORRECT closed-card card level title \| step …` | a supervisor | Opens a card that's linked to a closed one. |
| `WITHDRAW card` | a supervisor | Takes away an open card, as if it had never been opened, so its id can be used again. It gets `has-work` if any step was ever done, and `held` until every step that somebody else holds is released. |
| `STEPS card` | anyone | Lists the steps that remain, as `number status person description`. The status is `free`, `rejected`, `held`, or `done` if only the stamp is missing. |
| `CARD card` | anyone | Lists the whole record, in lines that begin with `title`, `level`, `opened`, `corrects`, `step`, `workers`, `was-done`, `was-signed`, `rejected`, `held`, `done`, `signed`, `closed` or `corrected-by`. Times are in UTC. |
| `BLOCKED [after-card]` | a supervisor | Lists the open cards by id, each with its reasons. After `OK 100 more`, ask again with the last id. |
| `REWORK [after-card]` | anyone | Lists the open cards that have a rejected step that isn't signed again, each with `BLOCKED`'s reasons for just those steps. It's ordered and paged in the same way. |

Whoever claims or signs a step can't close that card, even if that work is rejected. So a `CLAIM` or
`SIGN` that would otherwise be accepted gets `last-closer` if its sender is the only one on the roster
who still could. `ANYWAY` lifts that refusal and no other, and does no harm where it isn't needed.

`CARD` shows each step as it was opened. Its rejected attempts follow its `workers` line, oldest first,
and each has `was-signed` only if it was signed:

    was-done STEP NAME TIME
    was-signed STEP NAME TIME
    rejected STEP NAME TIME REASON

The reasons in `BLOCKED` are `unclaimed:STEP`, `held:STEP:NAME`, `unsigned:STEP`, `no-first-inspector`
(no step needs a stamp, and none has one), `awaiting-second-inspector:LEVEL`, and
`nobody-can-close:LEVEL` (everyone on the roster lacks the authority, or had a part in the card).

Until a rejected step is signed again, `STEPS` stars it, and adds ` | ` and its latest reason. While
nobody holds it and it isn't done, its status is `rejected`, and `BLOCKED` gives `rejected:STEP:NAME` in
place of `unclaimed:STEP`. Both name the latest inspector to reject it.

A card's id is 1 to 64 of `A-Z a-z 0-9 - . _ /`, and case matters. A card has up to 500 steps, 1,000
rejections and 1,000 corrections. A title, a step or a reason is up to 250 bytes, with no `|` or control
character.

[src/refusal.stet](src/refusal.stet) lists the refusals, which change nothing. A tablet can also
get these errors:
- `not-saved` means that the disk or memory is full or failing, and nothing changed.
- `unconfirmed` means that the change may have been saved. After this, or no reply, look at the card.
- `login-first`, `bad-token`, `too-long` and `busy` close the connection. So do `unknown-command` and
  30 minutes of silence.

## Limits
### The network and the roster
- **Connections aren't encrypted,** so keep the server on a trusted network or behind a TLS tunnel.
- **Change the roster by renaming a new file over the old,** as in `mv roster.new roster`. Nobody can
  tell a finished file from one whose writer has stalled. If a writer stops partway for 2.5 seconds, the
  part that's written may load as a good roster. It may load at once if the writer removed the old file
  first, or the server starts or gets SIGHUP just then. That locks out everyone below the cut, and a token
  that's cut to 16 bytes or more signs in as it stands.
- **Give `--roster` the file's own path.** A roster that's given as `/dev/stdin` doesn't follow a file
  that's renamed over it, so somebody who was removed keeps their authority.
- **Use hex tokens,** as the example does. With any other kind, a line whose name and token are swapped may
  load, and let anyone sign in by the name.
- **Never rename a person.** They then count as somebody new, and so can close their own work.
- **The roster has to fit easily in the free memory.** With 100 MB, a 50 MB file in its place stopped all
  requests until it was mended. So did one of 20 MB, once cards had filled the memory.

### The disk
- **Set `DATA_THERE=1` after the first start.** The server then refuses to start if its cards are
  missing. Otherwise a wrong `--data` starts it with none, and only logs a warning. A closed card's id can
  then be opened again.
- **Copy the data folder in full.** If a data file loses its end after a kill, as in a partial copy, the
  server starts without its last changes. A closed card can then be open again.
- **While the disk keeps failing, looking at the card doesn't settle `unconfirmed`.** A change that isn't
  shown may still be there after a restart, so look again once the disk is mended and the server restarted.

### Memory
- **Closed cards stay in memory** for good. Once that's 70% full, `OPEN` and `CORRECT` get `not-saved`,
  to leave room for rejections. With 100 MB, that takes about 335 of the largest cards, or fewer if they
  have rejections. From 75%, even a `CLAIM` gets `not-saved`, but a `REJECT` still works.
- **The room for rejections runs out too,** at about 77%. With 100 MB, it holds about 15,000 with the
  longest reason, but claims and connected tablets use it as well. From 75%, a card that has hundreds of
  rejections may already be too large to take another. A `REJECT` then gets `not-saved` or `unconfirmed`,
  and **the card may still close,** so tell the other inspectors. Restart with more memory
  (`STET_MEMORY`) as soon as `OPEN` is refused.

### Stars and older releases
- **Only the ASCII `*` asks for a stamp,** at the start of a step. A look-alike such as `＊` is just text.
- **On cards from the first release, a star may ask for no stamp, and a name may be a token.** That release
  missed a star that came after an invisible character, and loaded a roster line whose name and token were
  swapped. `CARD` shows such a token to everyone, so give its owner a new one.
- **A release from before `REJECT` won't start** on cards that have a rejection, as it would lose that.

## What's proved, and what's tested
Stet's prover shows that a rule holds for every input, while a test tries only some. `stet prove` checks
the proofs, and `stet test --scripts` runs the tests.

### What's proved
These rules are proved for every card, and every change that's saved:
- A closed card has every step done, and a stamp on each that needs one.
- Closing it took two inspectors. Its closer had the card's authority level, and never held or
  signed any of its steps, even in a rejected attempt. Somebody else signed at least one.
- A step is signed only after it's done, and never by someone who has held it.
- Rejected work never counts. Each rejected step of a closed card was done again, and signed, after
  its latest rejection.
- No change removes or alters a record of work done, a signature or a rejection.
- A held step stays with its holder until it's released, they record it done, or its card is withdrawn.
- A closed card never changes, and a correction is linked to a closed card. A card is removed only if
  it's open, and none of its steps was ever done.

The store also checks those seven at run time, as it saves.

A command is a request to change a card, so `LOGIN` and the listings aren't commands. These are proved
for every command:
- It comes from a whole line, and reaches the rules as it was parsed.
- Its sender is the person whom the roster has for the token, with a role that's listed for their name.
- While the roster is marked as bad, nothing is signed, closed or withdrawn, whether the mark was there
  when the command arrived or when it took its turn. The mark stops only `SIGN`, `CLOSE` and `WITHDRAW`.
- Apart from that, the rules accept it exactly when the table of requests allows it, a correction or a
  rejection is within its limit, and `last-closer` doesn't apply. One that they refuse changes nothing.
- It does just what was asked, and no other step or card changes. What it records is in its sender's
  name, and a closing has the sender's own authority.
- Only a supervisor opens or withdraws a card, and a withdrawal removes only the card that it names. A
  new card with that id has nothing of the old one.
- A step that someone else holds is freed only by a supervisor who names that holder. Until it's free,
  its card can't be withdrawn by anyone else.
- An inspector who signs a step that isn't done is refused with `not-done`, unless the roster is bad.
- Unless it says `ANYWAY` or withdraws the card, it never takes away the last person on the roster who
  could close a card. The reason is `last-closer` exactly when nothing else is wrong. A card can still
  get stuck, if that person can't sign in or nobody else can sign its steps.
- Its reply is `OK` only if the store said that it was saved.

These are proved too:
- No token under 16 bytes signs in, and no line crashes the parser.
- A reason is found for every open card that `BLOCKED` looks at. It's `awaiting-second-inspector`
  exactly when one of the people that it looks at could close the card now.

In all of these, people are told apart by name, and a sender's authority comes from the last roster that
had loaded when their request arrived. Someone who's taken off the file keeps their authority until that
change loads. So while the roster is bad, they can still open cards, or claim or reject work.

The proofs stop at the libraries. They take on trust that the store saves what it's given, that the
mailbox hands over each command and its own reply, and that a token is matched to the right name and
role in the roster file.

### What's only tested
- A line is parsed into the request that it spells. That includes the token in `LOGIN`, which steps have
  a star, whom a release names, `ANYWAY`, a rejection's reason, and the limits on ids, texts and steps.
- Any other refusal gives the right reason, and each reply and reason reaches the tablet.
- A card's corrections are all found and counted, apart from those that were withdrawn.
- Only a supervisor may ask for `BLOCKED`.
- The listings say what's described above, and none shows a withdrawn card. That includes how `CARD` shows
  rejected attempts, which cards `REWORK` lists, and which cards and people `BLOCKED` looks at.
- A change to the roster is noticed in time, however it's written. A bad one, such as one with an unknown
  role, is marked as bad, and a good one lifts the mark.
- Commands are taken in the order that they arrive.
- Work can be rejected when memory is too full for another card.
- Confirmed changes, including withdrawals, survive a crash, a power failure or a failed write. Each
  command is tried with a fault at each write.
- Tokens stay out of replies, the log and the disk. One that's typed as a card's id or text is saved like
  any other.

The tests include a comparison with a plain model over many cards, rejections, corrections, withdrawals
and roster changes, simulated races, and the built server with 100 tablets, the largest cards and full
memory.
