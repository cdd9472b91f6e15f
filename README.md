# Landholders' Assembly Record

This is a full-screen terminal program for the secretary of a communal land assembly. You enter the
notice, the roll and the community's rules, and then each arrival, departure, proxy and tally. It works
out who could vote on each motion, checks the tally and drafts the minutes. It can then call the next
meeting for the motions that had to wait. The screen and the minutes are in English, but names and
motions can be in any language.

    stet build                       # builds tmp/main
    tmp/main march.json              # opens that record, or begins it. The default is assembly.json
    tmp/main march.json --minutes    # prints the draft minutes

Each file holds one meeting, and each change is saved at once. If it can't be, the screen says NOT SAVED
and the program keeps trying. When you quit after a change, it checks the file again. If that has gone,
can't be read or holds something else, it puts the record in unsaved-assembly-N.json or else prints it,
says why and exits with 1.

## A first meeting

Three of five members come, a fourth sends a proxy, and they vote to repair a fence. Run
`tmp/main example.json`, where that file doesn't exist yet. Type what's `marked like this`, and press the
keys that are named. The example sets its own dates and times, so it works on any day.

| To do this | Type |
|-|-|
| Enter the notice, in the form that opens. | `El Sabino` Enter `Casa ejidal` Enter `2027-03-04` Enter Ctrl-U `2027-03-14` Enter Enter |
| Hold the clock at 09:00. | `t` `9:00` Enter |
| Enter the roll. | `3` `a` `Ana` Enter `Beto` Enter `Carla` Enter `David` Enter `Elena` Enter Esc |
| Record that Ana, Beto and Carla arrive. | Space Down Space Down Space |
| Record that David gives his proxy to Ana. | Down `p` `Ana` Enter Enter |
| Add a motion, as ordinary business. | `4` `a` `Repair the fence` Enter Enter |
| Enter 3 votes for and 1 against, at 09:30. | `v` `3` Enter `1` Enter Enter Ctrl-U `9:30` Enter |
| Quit. | `q` |

Now `tmp/main example.json --minutes` prints the minutes:

    DRAFT MINUTES OF THE ASSEMBLY
    El Sabino

    Date: 2027-03-14, on first call
    Place: Casa ejidal
    Notice posted: 2027-03-04, 10 days ahead
    Members on the roll: 5
    Anyone may hold proxies, up to 1 each.

    MOTIONS
    -------

    1. Repair the fence
       Subject: Ordinary business. Proxies count.
       Quorum: 1/2 plus one of the members, which takes 4.
       Majority: more than 1/2 of the eligible attendance.

       Vote at 09:30: 3 for, 1 against, 0 abstaining.
       Entitled to vote: 4 of 5 members (3 in person, 1 by proxy).
       Approved: 3 voted for it, and it needed 3 (more than 1/2 of 4).
       The tally is certified.

    MATTERS THAT MUST WAIT FOR ANOTHER MEETING
    ------------------------------------------

    None.

    ARRIVALS, DEPARTURES AND PROXIES
    --------------------------------

    09:00 Ana arrived
    09:00 Beto arrived
    09:00 Carla arrived
    09:00 David gave a proxy to Ana

    WHO COULD VOTE
    --------------

    1. Repair the fence, at 09:30
       Ana
       Beto
       Carla
       David, represented by Ana

    SIGNATURES
    ----------

    Chair: ________________________ Secretary: ________________________

## At the meeting

The keys 1 to 6 choose a page, the arrows choose a row, and the last line lists the other keys.

| Page | What to do there |
|-|-|
| 1 Notice | `e` enters the dates. The page says which subjects had the notice that they need. `n` calls the next meeting, and `w` drafts this one's notice in a new text file. |
| 2 Rules | `e` changes the rules for proxies or for a subject, and `a` adds a subject. |
| 3 People | `a` adds members and `g` adds guests: type or paste the names, and press Enter. **Space** records an arrival or a departure, `p` a proxy and `r` its revocation. `m` admits a guest as a member. `/` finds a name. |
| 4 Motions | `a` adds a motion, `v` enters its tally, and `w` lists who can vote. If it can't be decided, save an empty tally to put the reason in the minutes. |
| 5 Log | `e` corrects a time or a tally. |
| 6 Minutes | `w` writes the draft to a new text file in the working folder. |

`d` deletes a row, `u` undoes a change and `q` quits. You can't delete what the log or the agenda refers
to, or make a change after which a later entry would be impossible. Undo goes back up to 20 steps, within
one run. It leaves the same row selected, except that undoing a deletion before you choose another row
selects what's restored. The Motions page shortens a wording that would hide its result, and marks the gap
with "…".

Entries take their time from the computer's clock. To enter something late, or to copy a meeting from
paper, set the time with `t`. It's then held there, and moves up to any entry that you make for a later
time.

**The rules in a new record are examples, and not legal advice.** Replace them with the community's.
A threshold is an exact fraction:

| Type | Of 100, it takes | Of 101 |
|-|-|-|
| `at least 2/3`, or `2/3` | 67 | 68 |
| `more than 1/2`, or `>1/2` | 51 | 51 |
| `1/2 plus one`, or `1/2+1` | 51 | 52 |
| `any number`, or `any` | 1 | 1 |

## Admitting a member

`m` on a guest asks when the assembly admitted them. It's an entry in the log like any other, and isn't
an arrival. From then on they count on the roll, vote, and give or hold proxies as a member. Earlier votes
keep the roll that they had. The minutes say who was admitted, and the next meeting's record has them as
an ordinary member.

`e` is for a mistake in the roll, and so applies to the whole meeting. If someone that you admitted was a
member all along, delete the admission on the Log page first.

## The next meeting

The minutes say why each undecided motion waits, and whether a first or a second call is next. A
second call is for a motion that lacked its quorum on a properly noticed first call. The record doesn't
know which motions were in the posted notice, so one from the floor can earn a second call too. The next
notice announces it.

`n` on the Notice page asks for the place and the dates, and says which meeting dates suit every waiting
motion. It writes assembly-DATE-N.json in the working folder, with the members, the rules and the waiting
motions, and leaves this record open. Open the new one, and press `w` for notice-DATE-draft-N.txt.

Each motion has its own call, which sets its notice and quorum. In a record with "First called for",
`e` on the Motions page changes it. A new motion begins on first call.

Older files still open. Once one has been changed, an earlier version of the program may not read it, and
none reads a record that has an admission.

## Known limits

Some of these can change which call a motion goes to:

- A motion that was never put goes to a first call if it had its quorum for even a moment. So if you press
  Space on the wrong person, use `u`, since a second Space leaves them counted for that moment.
- That holds even if admissions then cost the motion its quorum. The minutes give no reason for it, and
  don't say that the quorum they give is of the earlier roll.
- An empty tally that's saved while the quorum is lacking can earn a second call, even for a motion that
  had its quorum earlier. So can a meeting that hasn't been held yet, and `n` doesn't warn of that.

Take care with names and times:

- Part of a name is enough for a proxy's holder, so "Juan Pérez" finds Juana Pérez. Read the form's
  "To be held by" line before you save it.
- After a vote, each new member brings up "Are you sure?". If you type on without looking, a "y" or an
  "n" in the next name answers it.
- If your terminal sends a paste as plain keys, a name that's already listed is joined to the next one.
- Correcting an entry to an earlier time leaves a held clock at the mistake. Set it again with `t`.
- An entry for a time that's ahead of the clock doesn't count yet, and nothing says so.
- If an entry moved the held time and you then set it to that same minute, undo still moves it back.
- A form that's saved unchanged uses one of undo's 20 steps.

The screen and the minutes have these gaps:

- A very long motion can hide its tally on the Log page, where `e` still shows it. A very long subject
  can hide its rules on the Rules page in the same way.
- The minutes don't show where a vote came among the arrivals and departures of its own minute.
- Wording with no spaces, as in Chinese, isn't wrapped in the minutes' file.
- Where the majority is of the votes for and against, one vote in favor can approve a motion, however
  many were entitled. The minutes say how many the tally left out.
- A name with a look-alike letter, or a motion that's entered twice, isn't noticed. See "Where the proofs
  stop".

## What's proved

**Which records are accepted.** The record is checked after each change, and when its file is opened.
That check always ends, never crashes, and passes exactly when all of these hold:

- The dates and times are in order, no name is listed twice, and all that the record refers to exists.
- Nobody arrives while they're present, or leaves while they're away.
- Each proxy was allowed when it was given, and only a proxy in force is revoked.
- Only a guest is admitted, and only once.
- No motion is put after it's decided, and none is on second call without "First called for".

src/possibility.stet has the exact terms.

**For every record that's accepted:**

- Every vote in the log is judged just once, and no motion is both approved and rejected. A motion's
  result is its last vote, which is the deciding one if there is one.
- A vote's voters are exactly the members whom the entries before it entitle. Its roll is the members
  that the meeting began with and those admitted before it, each counted once.
- Each member counts once, and in person if they're there. A proxy counts exactly when its member is
  away, its holder is there and the subject allows proxies.
- Every proxy that's counted obeys the record's rules on who may hold one, and how many.
- A tally is certified exactly when the days of notice and the quorum are right for its motion's call,
  the votes of everyone entitled would be enough for its majority, and the tally is neither empty nor
  larger than the eligible attendance. Otherwise the verdict names the first fault, in that order.
- A certified motion is approved exactly when it reaches its majority and has more votes for than
  against. No fraction is rounded. A motion that had the vote of everyone entitled is never rejected.
- The list of waiting motions has exactly those that were neither approved nor rejected, once each
  and in the order of the agenda.

**The next meeting.**

- A waiting motion's reason is its last vote's verdict. If it was never put, it's what would have stopped
  a vote at the best moment of the meeting. If nothing would have, it has no reason.
- A motion goes to a second call exactly when it was on a properly noticed first call and lacked its
  quorum: at its last vote, or throughout the meeting if it was never put. Each moment goes by its own roll.
- The next meeting's dates are refused exactly when its notice would be posted before this meeting's
  day, or after its own.
- The next record has just the waiting motions, in order and on those calls. It's "First called for"
  this meeting's date exactly when one of them is on second call.
- It has the same community and rules, the members in order, no guests and an empty log. Someone who was
  admitted is in it once, as a member, in the same place in the list. It passes the check above.
- Writing it leaves the open record as it was. Neither it nor a drafted notice replaces an existing file.

**Time.**

- A new entry goes after all those of its minute or earlier, and before the rest. So does one whose
  time is corrected, and any other correction stays in place. Nothing else in the record changes.
- A new entry, even an admission, changes no vote of its own minute or earlier.
- A forecast goes by the attendance at the minute that it's for. If that vote is then entered, with the
  same time and tally, it has the voters and the verdict that were forecast.

**Saving, and the draft.**

- Every change to the record, even by an undo, is marked as needing a save.
- A save is always of the current record, and clears NOT SAVED only if the write reported success.
- Once the record has been changed, the check at exit passes only if it has read exactly that record
  back from its file.
- The draft on the Minutes page is always made from the current record.

## Where the proofs stop

The proofs begin with a record and end with its verdicts and the next record. The following jobs are
only tested.

- **Names.** The proof takes it as given which spellings are one name. That's tested with all of
  Unicode's spaces and its control, formatting and ignorable characters, and with eight kinds of
  apostrophe. Letters that only look alike stay different, so "Ana" with a Cyrillic "а" is a second
  member. Nor can the program tell that "M. López" is María López. Motions aren't compared at all, so
  one that's put on the agenda twice is two motions, which can have opposite results.
- **Getting things into the record.** Tests cover reading what's typed or what's in a file, the time from
  the clock, which entry each key makes, and what a deletion or an undo leaves. Asking before a recorded
  vote is changed is tested by comparing the minutes before and after random corrections.
- **The words in the minutes and on the screen.** The minutes of 400 random meetings are compared
  with a separate count (src/recount.tests), on both calls, with and without admissions and with each
  kind of majority and verdict, down to the number admitted, each motion's quorum and the names under
  "Who could vote". Forecasts on the screen are compared with it too. Scripts in test/ check the results
  and the voters of 10,000 members and 30 votes, and 10,000 admissions, through the built program.
- **Whether proxies are said to count.** The notice, the minutes and the Rules page are compared, under
  random rules, with what comes of giving a proxy and holding a vote.
- **Working the screen.** Tests check who or what stays selected through a search, a question or an undo,
  that Esc drops no name without asking, and that the selected motion's result and forecast are in view.
- **Calls and notices.** Tests check that a new motion is on first call, and that an older file's motions
  take its meeting's call. They also cover the next meeting's form and the drafted notice.
- **New files.** Tests check that the next record has the place and the dates that you typed, and that its
  file holds it. They also check the files' names, that drafted minutes replace no file, and that a failed
  write leaves no partial record.
- **Saving.** Tests check that a marked change is saved at once, that it reads back with the same minutes,
  and that it survives power cuts, a full disk and a second copy of the program.
- **Quitting.** Tests show that the file is checked after `q`, Ctrl-C or a signal, that an intact one
  passes, where an unsaved record goes, and that a run that changed nothing writes nothing.

Only the check of a record is proved never to crash. Elsewhere, a sum that's too large or a row that
doesn't exist would stop the program, and not give a wrong number.
