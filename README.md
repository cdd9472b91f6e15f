# Landholders' Assembly Record

A full-screen form for the secretary of a communal land assembly. It follows arrivals, departures
and proxies, works out who could vote on each motion, checks the tally and drafts the minutes.

    stet build                       # builds tmp/main
    tmp/main march.json              # opens that record, or begins it. The default is assembly.json
    tmp/main march.json --minutes    # prints the draft minutes

Each change is saved at once. If it can't be, the screen says NOT SAVED and the program keeps trying.
When you quit after a change, it checks the file again. If that has gone, can't be read or holds
something else, it puts the record in unsaved-assembly-N.json or else prints it, says why and exits
with 1.

## At the meeting

The keys 1 to 6 choose a page, the arrows choose a row, and the last line lists the other keys.

| Page | What to do there |
|-|-|
| 1 Notice | `e` enters the dates. The page says which subjects had the notice that they need. |
| 2 Rules | `e` changes the rules for proxies or for a subject, and `a` adds a subject. |
| 3 People | `a` adds members, typed or pasted, and `g` adds guests. **Space** records an arrival or a departure, `p` a proxy and `r` its revocation. `/` finds a name. |
| 4 Motions | `a` adds a motion, `v` enters its tally, and `w` lists who can vote. If it can't be decided, save an empty tally to put the reason in the minutes. |
| 5 Log | `e` corrects a time or a tally. |
| 6 Minutes | `w` writes the draft to a new text file in the working folder. |

`d` deletes a row, `u` undoes a change and `q` quits. Entries take their time from the computer's
clock. To enter something late, or to copy a meeting from paper, set the time with `t`. It's then
held there, and moves up to any entry that you make for a later time.

**The rules in a new record are examples, and not legal advice.** Replace them with the community's.
A threshold is an exact fraction:

| Type | Of 100, it takes | Of 101 |
|-|-|-|
| `at least 2/3`, or `2/3` | 67 | 68 |
| `more than 1/2`, or `>1/2` | 51 | 51 |
| `1/2 plus one`, or `1/2+1` | 51 | 52 |
| `any number`, or `any` | 1 | 1 |

## What's proved

**Which records are accepted.** A changed record, or one from a file, is accepted exactly when it
could have happened: its dates and times are in order, no name is listed twice, all that it refers to
exists, nobody arrives or leaves twice running or leaves without arriving, each proxy was allowed when
it was given, only a proxy in force is revoked, and no motion is put after it's decided.
src/possibility.stet has the exact terms. That check always ends, and never crashes.

**For every record that's accepted:**

- Every vote in the log is judged just once, and no motion is both approved and rejected. The result
  that's looked up for a motion is its last vote, which is the deciding one if there is one.
- A vote's voters are exactly the members whom the entries before it entitle.
- Each member counts once, and in person if they're there. A proxy counts exactly when its member is
  away, its holder is there and the subject allows proxies.
- Every proxy that's counted obeys the record's rules on who may hold one, and how many.
- A tally is certified exactly when the notice and the quorum are met, enough could vote to reach a
  majority that's a share of the whole roll, and the tally is neither empty nor larger than the
  eligible attendance. Otherwise the verdict names the first fault, in that order.
- A certified motion is approved exactly when it reaches its majority and has more votes for than
  against. No fraction is rounded. A share of the whole roll never rejects a motion that had the vote
  of everyone entitled.
- The list of waiting motions has exactly those that were neither approved nor rejected.

**Time.**

- A new entry goes after all those of its minute or earlier, and before the rest. So does one whose
  time is corrected, and any other correction stays in place. Nothing else in the record changes.
- A new entry changes no vote of its own minute or earlier.
- If a vote is entered as it was forecast, and is accepted, it has the voters and the verdict of
  that forecast. Each screen forecasts from the attendance at the minute that it asks about.

**The running form.** Every change to the record, even by an undo, is marked as needing a save. An
attempt to save is given the current record, and clears NOT SAVED only if it reports success. The
draft on the Minutes page is always made from the current record. Once the record has been changed,
the check at exit passes only if it has read exactly that record back from its file.

## Where the proofs stop

The proofs begin with a record and end with its verdicts. These are only tested:

- **Which spellings are one name.** The proof takes that comparison as given. It's tested with all of
  Unicode's spaces and its control, formatting and ignorable characters, and with eight kinds of
  apostrophe. Letters that only look alike stay different, so "Ana" with a Cyrillic "а" is a second
  member. Nor can the program tell that "M. López" is María López. Motions aren't compared at all, so
  one that's put on the agenda twice is two motions.
- **Getting things into the record:** reading what's typed, the time from the clock, which entry each
  key makes, and what a deletion or an undo leaves. The same goes for asking before a recorded vote is
  changed, which is tested by comparing the minutes before and after random corrections.
- **The words in the minutes and on the screen.** The minutes of 400 random meetings are compared
  with a separate count (src/recount.tests), on both calls and with each kind of majority and verdict,
  down to the names under "Who could vote". Forecasts on the screen are compared with it too. Another
  test checks the results and the voters of 10,000 members and 30 votes, through the built program.
- **Saving:** that a marked change is saved at once, that it reads back with the same minutes, and
  that it survives power cuts, a full disk and a second copy of the program.
- **Quitting:** that the file is checked after `q`, Ctrl-C or a signal, that an intact one passes, where
  an unsaved record goes, and that a run that changed nothing writes nothing.

Outside the check of a record, indexes and sums are checked as the program runs, where the compiler
hasn't shown them to be safe.
