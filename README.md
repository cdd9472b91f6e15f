# Landholders' Assembly Record

A full-screen form for the secretary of a communal land assembly. It follows arrivals, departures
and proxies, works out who could vote on each motion, checks the tally and drafts the minutes.
It then calls the next meeting for the motions that had to wait.

    stet build                       # builds tmp/main
    tmp/main march.json              # opens that record, or begins it. The default is assembly.json
    tmp/main march.json --minutes    # prints the draft minutes

Each change is saved at once. If it can't be, the screen says NOT SAVED and the program keeps trying.
When you quit after a change, it checks the file again. If that has gone, can't be read or holds
something else, it puts the record in unsaved-assembly-N.json or else prints it, says why and exits
with 1.

## At the meeting

The keys 1 to 6 choose a page, the arrows choose a row, and the last line lists the other keys.

| Page | What to do there |
|-|-|
| 1 Notice | `e` enters the dates. The page says which subjects had the notice that they need. `n` calls the next meeting, and `w` drafts this one's notice in a new text file. |
| 2 Rules | `e` changes the rules for proxies or for a subject, and `a` adds a subject. |
| 3 People | `a` adds members, typed or pasted, and `g` adds guests. **Space** records an arrival or a departure, `p` a proxy and `r` its revocation. `m` admits a guest as a member. `/` finds a name. |
| 4 Motions | `a` adds a motion, `v` enters its tally, and `w` lists who can vote. If it can't be decided, save an empty tally to put the reason in the minutes. |
| 5 Log | `e` corrects a time or a tally. |
| 6 Minutes | `w` writes the draft to a new text file in the working folder. |

`d` deletes a row, `u` undoes a change and `q` quits. Entries take their time from the computer's
clock. To enter something late, or to copy a meeting from paper, set the time with `t`. It's then
held there, and moves up to any entry that you make for a later time.

**The rules in a new record are examples, and not legal advice.** Replace them with the community's.
A threshold is an exact fraction:

| Type | Of 100, it takes | Of 101 |
|-|-|-|
| `at least 2/3`, or `2/3` | 67 | 68 |
| `more than 1/2`, or `>1/2` | 51 | 51 |
| `1/2 plus one`, or `1/2+1` | 51 | 52 |
| `any number`, or `any` | 1 | 1 |

## Admitting a member

`m` on a guest asks when the assembly admitted them. It's an entry in the log like any other, and isn't
an arrival. From then on they count on the roll, vote, and give or hold proxies as a member. Earlier votes
keep the roll that they had. The minutes say who was admitted, and the next meeting's record has them as
an ordinary member.

`e` is for a mistake in the roll, and so applies to the whole meeting. If someone that you admitted was a
member all along, delete the admission on the Log page first.

## The next meeting

The minutes say why each undecided motion waits, and whether a first or a second call is next. A
second call is for a motion that lacked its quorum on a properly noticed first call. The record doesn't
know which motions were in the posted notice, so one from the floor can earn a second call too. The next
notice announces it.

`n` on the Notice page asks for the place and the dates, and says which meeting dates suit every waiting
motion. It writes assembly-DATE-N.json in the working folder, with the members, the rules and the waiting
motions, and leaves this record open. Open the new one, and press `w` for notice-DATE-draft-N.txt.

Each motion has its own call, which sets its notice and quorum. In a record with "First called for",
`e` on the Motions page changes it. A new motion begins on first call.

Older files still open. Once one has been changed, an earlier version of the program may not read it, and
none reads a record that has an admission.

## What's proved

**Which records are accepted.** A changed record, or one from a file, is accepted exactly when it
could have happened: its dates and times are in order, no name is listed twice, all that it refers to
exists, nobody arrives or leaves twice running or leaves without arriving, each proxy was allowed when
it was given, only a proxy in force is revoked, only a guest is admitted and only once, no motion is put
after it's decided, and none is on second call without "First called for".
src/possibility.stet has the exact terms. That check always ends, and never crashes.

**For every record that's accepted:**

- Every vote in the log is judged just once, and no motion is both approved and rejected. The result
  that's looked up for a motion is its last vote, which is the deciding one if there is one.
- A vote's voters are exactly the members whom the entries before it entitle. Its roll is the members
  that the meeting began with and those admitted before it, each counted once.
- Each member counts once, and in person if they're there. A proxy counts exactly when its member is
  away, its holder is there and the subject allows proxies.
- Every proxy that's counted obeys the record's rules on who may hold one, and how many.
- A tally is certified exactly when the notice and the quorum of its motion's call are met, the support
  of everyone entitled would reach its majority, and the tally is neither empty nor larger than the
  eligible attendance. Otherwise the verdict names the first fault, in that order.
- A certified motion is approved exactly when it reaches its majority and has more votes for than
  against. No fraction is rounded. A motion that had the vote of everyone entitled is never rejected.
- The list of waiting motions has exactly those that were neither approved nor rejected, once each
  and in the order of the agenda.

**The next meeting.**

- A waiting motion's reason is its last vote's verdict. If it was never put, it's what would have stopped
  a vote when it came closest to one, by the roll and the attendance of that moment.
- A motion goes to a second call exactly when it was on a properly noticed first call and lacked its
  quorum: at its last vote, or throughout the meeting if it was never put. Each moment goes by its own roll.
- The next record is made exactly when its notice is posted between the two meetings' days. It has just
  the waiting motions, in order and on those calls, the community, the members in order, the rules and
  an empty log. Someone who was admitted is in it once, as a member, in the same place. It's "First
  called for" this meeting's date exactly when a motion is on second call. It's a record that the program accepts.
- Writing it leaves the open record as it was. It and a drafted notice are written only by the call
  that refuses a name that's taken.

**Time.**

- A new entry goes after all those of its minute or earlier, and before the rest. So does one whose
  time is corrected, and any other correction stays in place. Nothing else in the record changes.
- A new entry, even an admission, changes no vote of its own minute or earlier.
- If a vote is entered as it was forecast, and is accepted, it has the voters and the verdict of
  that forecast. Each screen forecasts from the attendance at the minute that it asks about.

**The running form.** Every change to the record, even by an undo, is marked as needing a save. An
attempt to save is given the current record, and clears NOT SAVED only if it reports success. The
draft on the Minutes page is always made from the current record. Once the record has been changed,
the check at exit passes only if it has read exactly that record back from its file.

## Where the proofs stop

The proofs begin with a record and end with its verdicts and the next record. These are only tested:

- **Which spellings are one name.** The proof takes that comparison as given. It's tested with all of
  Unicode's spaces and its control, formatting and ignorable characters, and with eight kinds of
  apostrophe. Letters that only look alike stay different, so "Ana" with a Cyrillic "а" is a second
  member. Nor can the program tell that "M. López" is María López. Motions aren't compared at all, so
  one that's put on the agenda twice is two motions.
- **Getting things into the record:** reading what's typed, the time from the clock, which entry each
  key makes, and what a deletion or an undo leaves. The same goes for asking before a recorded vote is
  changed, which is tested by comparing the minutes before and after random corrections.
- **The words in the minutes and on the screen.** The minutes of 400 random meetings are compared
  with a separate count (src/recount.tests), on both calls, with and without admissions and with each
  kind of majority and verdict, down to the number admitted, each motion's quorum and the names under
  "Who could vote". Forecasts on the screen are compared with it too. Another test checks the results and
  the voters of 10,000 members and 30 votes, and 10,000 admissions, through the built program.
- **Calls and notices:** that a new motion is on first call, that an older file's motions take its
  meeting's call, the dates and the warnings on the next meeting's form, and the drafted notice. So are
  the new files' names, and that a failed write leaves no partial record.
- **Saving:** that a marked change is saved at once, that it reads back with the same minutes, and
  that it survives power cuts, a full disk and a second copy of the program.
- **Quitting:** that the file is checked after `q`, Ctrl-C or a signal, that an intact one passes, where
  an unsaved record goes, and that a run that changed nothing writes nothing.

Outside the check of a record, indexes and sums are checked as the program runs, where the compiler
hasn't shown them to be safe.
