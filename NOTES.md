# Notes

## Open questions
None.

## Rules that must always hold
1. Each member counts once. I'm on the roll once, in this record and in the next meeting's, whichever
   apostrophe my name is typed with and even if I was admitted. If I come in person, my proxy doesn't
   count as well.
2. My proxy counts only while its holder is there, and only as the community's rules allow.
3. A vote is judged by who was there when it was taken. Coming or going later doesn't change it, and
   nor does a later admission.
4. Thresholds are exact. Two thirds of 100 takes 67, and nothing is decided without the notice,
   the attendance and the majority that its subject needs.
5. A tally larger than the eligible attendance is never certified. Nor is any tally, if the support of
   everyone entitled wouldn't approve the motion, whatever its kind of majority.
6. Every motion that wasn't decided is in the minutes as waiting, and goes to the next meeting exactly
   once. No decided motion does.
7. What the secretary has entered is saved, or the screen says that it isn't. When I quit, what I
   entered is on disk, or the program tells me that it isn't.
8. Unless I choose it myself or it's in an older second-call file, a motion gets a second call's rules
   only after a properly noticed first call lacked its quorum.
9. Calling a meeting never changes this one's record, or overwrites any file.
10. The notice, the minutes and the Rules page say that proxies count on a subject only if one could
    count there.
11. A person or a motion that I chose stays selected through an undo or a question, so long as it's still
    listed. The one exception is a deletion that I undo before choosing another row, which selects what's
    restored.

## Other rules
These are the ones that neither SPEC.md nor README.md gives.

**Notices and calls**
- Notice is the difference between the two dates in calendar days, and both ends of a period count.
  A second call can't be posted before the day of the first meeting.
- Entering "First called for" changes no motion's call, but heads the meeting "on second call" and has the
  Notice page judge each subject on both calls. Clearing it puts every motion on first call, where they
  stay if it's entered again. A motion keeps its call when its wording or its subject is edited.
  The call is on that form, so saving it is the secretary's own choice.
- The next record and a drafted notice take the first free number, and never the open record's name.
  They need this meeting's notice to have been entered, and only warn of a notice that's improper for some
  motions. A drafted notice leaves a blank for a missing place. Once they're written, neither undo nor a
  later change reaches them, and a change to the next record doesn't reach this one.

**People and proxies**
- Two people can't have names that differ only in case, accents, apostrophes, spacing or characters
  that can't be seen. So "De León" and "Deleon" are one name, as are "K’an" and "Kan". A subject's name
  is compared in the same way as it's entered. A name in which nothing can be seen is blank.
- The apostrophes are U+0027, U+0060, U+00B4, U+02BC, U+2018, U+2019, U+A78B and U+A78C. A search leaves
  them out too, and names are shown as they were typed.
- Until their admission a person is a guest, with no vote, no proxy to give and no share in a quorum, and
  the pages show them so for any earlier time. `m` does nothing on someone whose admission is in the log,
  even for a later time.
- A member has one proxy at a time, and its holder can't pass it on. A suspended proxy still counts
  toward its holder's limit.
- While "Most per holder" is 0, every subject reads "Proxies don't count." Its own setting stays on its
  form, and applies again once proxies are accepted.

**Votes and the minutes**
- Apart from admissions, the roll and the rules hold for the whole meeting, so changing them judges
  earlier votes again. Any change that would alter a recorded vote is shown first, and needs `y`. That
  includes its motion's wording and call, its subject's quorum and majority, whether proxies are said to
  count, and its voters' names. Undo doesn't ask.
- A motion can be put again until a tally is certified, and the minutes keep every attempt. The Motions
  page forecasts improper notice, no quorum and a majority out of reach.
- A motion that was never put is judged when it came closest to a vote: with nothing in its way, or else
  with its quorum. Among such moments it's the one with the highest eligible attendance, which is 0 in an
  empty log, and the latest of those. If more could vote later, its reason says "of the N then on the roll".
- A quorum is a share of all the members on the roll at that moment. The minutes give a motion's quorum as
  at its first vote, or at the moment that it's judged by if it was never put, and again at any later vote
  for which it's different. Their head and "Not members" give the roll at the end of the log. A drafted
  notice goes by the roll before any admission.

**Time**
- The computer's clock is used on the day of the meeting and until 06:00 the next morning. On other
  days the first arrival or departure asks for the time, which is then held.
- A held time also moves up to an entry that's moved to a later time, but a refused or declined change
  leaves it alone. Undoing a change puts it back too, unless it has since been set to another minute.
- A forgotten absence has no step of its own. If that person has a later departure, delete it, enter
  the leaving and the return, and enter it again.

**The screen**
- Adding or correcting a person ends a search, as Esc does. The same person stays selected. If the search
  matched nobody, adding people selects the first of them who matches it, or else the first of them.
  Each Enter on that form is an addition of its own, and one that's declined leaves the search alone.
- Undo treats the selected subject or log entry as it does a person or a motion. It ends a search that
  would hide the selected person. Moving the selection on any page or beginning a search is choosing
  another row, and turning to another page isn't.
- Esc on the form for new members or guests asks first if any name is still in its field, and says how
  many. Each line that isn't blank counts, even a name that was refused. Other forms close at once.
- The Motions page shortens a wording only as far as it must for the motion's result and forecast to fit.
  "…" stands for its middle, as it does in a refusal that would take over 5 rows. The minutes, the notice
  and the vote's form have all of it.

**Files**
- A file holds no verdicts, so an older one is judged by today's rules when it's opened. If it lists a name
  twice it's refused, and the message gives the name, which someone has to mend in the file.
- A file that another program has changed isn't overwritten. One that has gone is written again by the
  next change, or by the retry of a save that failed, but not by the check at exit.
- The unsaved record that's written at exit goes in the working folder, and never under the record's own
  name. A run that a signal stopped still ends by that signal, and not with 1.
- In deciding whether a run has anything to save, a form that's saved as it opened isn't a change, and a
  change that's undone still is one.
- A link in the working folder can't be opened if it leads out of that folder. Name the file itself.
