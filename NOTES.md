# Notes

## Open questions
None.

## Rules that must always hold
1. Each member counts once. I'm on the roll once, whichever apostrophe my name is typed with, and if I
   come in person, my proxy doesn't count as well.
2. My proxy counts only while its holder is there, and only as the community's rules allow.
3. A vote is judged by who was there when it was taken. Coming or going later doesn't change it, and
   nor does a later admission.
4. Thresholds are exact. Two thirds of 100 takes 67, and nothing is decided without the notice,
   the attendance and the majority that its subject needs.
5. A tally larger than the eligible attendance is never certified. Nor is any tally, if the support of
   everyone entitled wouldn't approve the motion, whatever its kind of majority.
6. Every motion that wasn't decided is in the minutes as waiting for another meeting.
7. What the secretary has entered is saved, or the screen says that it isn't. When I quit, what I
   entered is on disk, or the program tells me that it isn't.
8. Every waiting motion goes to the next meeting exactly once, and no decided motion does.
9. Unless I choose it myself or it's in an older second-call file, a motion gets a second call's rules
   only after a properly noticed first call lacked its quorum.
10. Calling a meeting never changes this one's record, or overwrites any file.
11. Someone who's admitted is on the roll once, in this record and in the next meeting's.
12. A record with no admission has the minutes that it had before there were admissions, except
    where those broke rule 13.
13. The notice, the minutes and the Rules page say that proxies count on a subject only if one could
    count there.
14. A person or a motion that I chose stays selected through an undo or a question, so long as it's still
    listed. The one exception is a deletion that I undo before choosing another row, which selects what's
    restored.

## Other rules
- A file is one meeting. The next one's record is a copy, so later changes to either don't reach the
  other. It has the community, the members, the rules and the waiting motions, and no guests or entries.
  Whoever was admitted is an ordinary member there, in the same place in the list.
- Each motion has its own call, which sets its notice and quorum. A new motion is on first call, and so
  is every motion in a record without "First called for". Entering that date changes no motion's call.
  Clearing it puts them all on first call, where they stay if it's entered again. A file that has a
  motion on second call without that date is refused.
- A motion keeps its call when its wording or its subject is edited. The call is on that form, so saving
  it is the secretary's own choice.
- In a second-call file from before motions had their own calls, every motion is on second call.
- A meeting that has "First called for" is headed "on second call", whatever its motions' calls. Its
  Notice page judges each subject on both calls.
- A waiting motion's reason is its last vote's, even if it had its quorum at another time. One that was
  never put is judged at the highest eligible attendance that its subject had after any entry, or else
  0. That reason is given in the list of waiting matters.
- If the roll grew, each moment is judged by the roll of that moment. A motion that was never put is then
  judged when it came closest to a vote: with nothing in its way, or else with its quorum. Among such
  moments it's the one with the highest attendance, and the latest of those. If more could vote later,
  its reason says "of the N then on the roll".
- A second call is next for a motion on first call whose reason is "No quorum". For any other, a first
  call is next. The next record is "First called for" this meeting's date if it has a second call.
- The next meeting's notice can't be posted before this meeting's day, or after its own. A notice
  that's improper for some motions can still be saved or drafted, with a warning.
- The next record and a drafted notice take the first free number, and never the open record's name.
  Neither can be made until the notice has been entered, and undo doesn't remove them.
- A drafted notice leaves a blank for the place, if none was entered.
- An admission counts from its place in the log. Before that the person is a guest, with no vote, no
  proxy to give and no share in a quorum, and the pages show them so for any earlier time.
- Only a guest can be admitted, and only once. `m` does nothing on someone whose admission is in the log,
  even for a later time. `e` can't make them a member from the start until that entry is deleted.
- Apart from admissions, the roll and the rules hold for the whole meeting, so changing them judges
  earlier votes again. Any change that would alter a recorded vote is shown first, and needs `y`. That
  includes its motion's wording and call, its subject's quorum and majority, whether proxies are said to
  count, and its voters' names. Undo doesn't ask.
- A quorum is a share of all the members on the roll at that moment. Guests aren't counted.
- The head of the minutes and "Not members" give the roll at the end of the log. A motion's quorum is
  given as at its first vote, and again at any later vote for which it's different. For one that was never
  put, it's as at the moment that it's judged by. A drafted notice goes by the roll before any admission.
- Notice is the difference between the two dates in calendar days, and both ends of a period count.
  A second call can't be posted before the day of the first meeting.
- Two people can't have names that differ only in case, accents, apostrophes, spacing or characters
  that can't be seen. So "De León" and "Deleon" are one name, as are "K’an" and "Kan". A subject's name
  is compared in the same way as it's entered. A name in which nothing can be seen is blank.
- The apostrophes are U+0027, U+0060, U+00B4, U+02BC, U+2018, U+2019, U+A78B and U+A78C. A search leaves
  them out too, and names are shown as they were typed.
- A file that lists a name twice is refused, even if an earlier version saved it. The message gives the
  name, which someone has to mend in the file.
- While "Most per holder" is 0, every subject reads "Proxies don't count." Its own setting stays on its
  form, and applies again once proxies are accepted.
- A proxy resumes when its member leaves, unless it has been revoked.
- A member has one proxy at a time, and its holder can't pass it on. A suspended proxy still counts
  toward its holder's limit.
- Entries for the same minute are in the order in which they were made.
- The computer's clock is used on the day of the meeting and until 06:00 the next morning. On other
  days the first arrival or departure asks for the time, which is then held. A held time moves up to
  any entry that's made for a later time, or moved to one. An earlier time never moves it back, and a
  refused or declined change leaves it alone. Undoing a change puts the held time back too, unless it
  has since been set to another minute.
- A motion can be put again until a tally is certified. The minutes keep every attempt.
- Two motions with one wording are separate, and can have opposite results.
- A motion needs more votes for than against, whatever its fraction, so a tie rejects it.
- A tally that's smaller than the attendance can be certified, unless it's empty. The minutes say how
  many voters it leaves out.
- If a vote has several faults, the one that's named is the first of notice, quorum, a majority out of
  reach and tally. The Motions page forecasts the first three.
- The Motions page shortens a wording only as far as it must for the motion's result and forecast to fit.
  "…" stands for its middle, as it does in a refusal that would take over 5 rows. The minutes, the notice
  and the vote's form have all of it.
- A file holds no verdicts, so an older one is judged by today's rules when it's opened.
- A change is refused if it would make a later entry impossible.
- A forgotten absence has no step of its own. If that person has a later departure, delete it, enter
  the leaving and the return, and enter it again.
- A person, a motion or a subject can't be deleted while the log or the agenda refers to it.
- Esc on the form for new members or guests asks first if any name is still in its field, and says how
  many. Each line that isn't blank counts, even a name that was refused. Other forms close at once.
- Adding or correcting a person ends a search, as Esc does. The same person stays selected. If the search
  matched nobody, adding people selects the first of them who matches it, or else the first of them.
  Each Enter on that form is an addition of its own, and one that's declined leaves the search alone.
- Undo treats the selected subject or log entry as it does a person or a motion. It ends a search that
  would hide the selected person. Moving the selection on any page or beginning a search is choosing
  another row, and turning to another page isn't.
- Undo goes back 20 steps, and only within one run. A form that's saved as it opened uses one.
- A file that another program has changed isn't overwritten. One that has gone is written again by the
  next change, or by the retry of a save that failed, but not by the check at exit.
- A record that this run has changed is unsaved at exit if it can't be saved, or if its file is
  missing, unreadable or not what was last saved. It then goes to unsaved-assembly-N.json in the working
  folder, never under the record's own name, or else is printed. The reason is given, and the exit code
  is 1, except that a run that a signal stopped still ends by that signal.
- A run that changed nothing writes no record. For this, a form that's saved as it opened isn't a
  change, and a change that's undone still is one.
- A link in the working folder can't be opened if it leads out of that folder. Name the file itself.
- The screen and the minutes are in English. Names and motions can be in any language.
