# Reviews

## 2027-01-08, after "Admit a guest as a member"

I found no wrong verdict, voter, roll or call, and no crash. There are three small bugs, none in
admitting a guest.

### What I tried
All of it was on the built program, on an 80 by 24 terminal unless it says otherwise.

- Admitting a guest, moving the admission past a vote, deleting and undoing it, `e` on the new member,
  and the next meeting's record.
- The minutes of 3,000 random meetings with admissions, against a count of my own: each vote's roll,
  attendance and verdict, the waiting motions and their calls. None differed. Nor did 40 runs of 1,000
  random keys crash, or leave a file that wouldn't open.
- Odd tallies, fractions, dates, names, pastes and time zones, and terminals down to 1 by 1.
- A file that's cut short, doubled, piped in, behind a link, in a missing folder, replaced while open,
  or open in two copies. Each was read correctly or refused, and no saved entry was lost.
- Pasting 10,000 names, and a meeting of 10,000 members, 5,000 proxies, 500 admissions and 50 votes.
  No step took a second.

The cases below use a new record's rules. The members are Ana, Beto, Carla, Darío and Elena, and Félix
is a guest. The notice was posted on 2027-03-04 for 2027-03-14, and the agenda is Fence, which is
Ordinary business.

### Bugs, worst first
1. **A form that's saved as it opened uses up a step of undo.**
   - Input: on the People page, Space on Ana at 09:00. Then `e`, Enter, Enter, with nothing typed, and `u`.
   - Right answer: her arrival is undone. NOTES.md says that such a form "isn't a change", and that undo
     goes back 20 changes.
   - It did: said "Undone: Correction to Ana: recorded.", and left her Present. Such saves also push real
     changes out of reach. After deleting Ana and then `e`, Ctrl-S 20 times, `u` never brings her back.
2. **A long last motion hides its forecast and its result on the Motions page.**
   - Input: the only motion has 1,200 characters ("fence" 200 times), as a pasted resolution might. Four
     members arrive. Look at the Motions page, enter 3 for and 1 against, and look again.
   - Right answer: "Ready for a vote" and then "Approved" can be seen, or scrolled to, since that's what
     the page is for.
   - It did: showed only the wording. The arrows, Page Down and End don't reach the lines under it.
     The vote's form and the minutes are right, and 900 characters fit.
3. **Undo moves a held time that was set after the change, if it was set to the same minute.**
   - Input: `t` 09:00, `m` on Félix at 09:10, `t` 09:10, and `u`.
   - Right answer: the clock stays at 09:10. By NOTES.md, undo puts it back "unless it has been set since".
   - It did: showed "Clock held at 09:00", which is then the time of the next arrival.

### For the owner to decide
I saw each of these. They look deliberate, or could fairly be wanted, but could hurt someone.

1. **Admissions can cost a motion its quorum, and the minutes don't say so.** Four members arrive at
   09:00, and two absent guests are admitted at 09:05. The Motions page says "No quorum: 4 could vote, and
   this subject needs 5". If Fence isn't put, the minutes give a roll of 7, a quorum of "1/2 plus one of
   the members, which takes 4", no reason, and "Next: first call". They don't say that the 4 is of the
   earlier roll of 5. Saving an empty tally makes it a second call.
2. **An empty tally can earn a second call for a motion that had its quorum.** All five arrive, and two
   leave at 11:40. Fence goes to a first call if it's left alone, and to a second if an empty tally is
   then saved, as README.md suggests for giving the reason.
3. **Esc drops a pasted list without asking.** The form says "paste a list with a name on each line. Press
   Esc when everyone is entered." Doing just that adds nobody, since it takes Enter first.
4. **On a terminal that sends a paste as plain keys, a repeated name joins the next one.** Pasting Gil,
   Ana, Hugo and Inés adds Gil, "AnaHugo" and Inés, and leaves no error showing. Where the terminal marks
   its pastes, the list is refused with the reason.
5. **Correcting a mistyped time leaves the clock held at the mistake.** With the clock at 09:30, enter a vote
   at 19:35, and correct it to 09:35 on the Log page. The next departure is at 19:35.
6. **Gaps that README.md and NOTES.md already name.** "Ana" with a Cyrillic "а" is a second member. Two
   motions with one wording can be approved and rejected. Where the majority is of the votes for and
   against, a tally of 1 for is certified as approved with 5 entitled.

## 2027-01-08, a second look at the same code

I found no wrong count or verdict, no lost entry and no crash. There are two more small bugs. The three
above are still open, since the code hasn't changed.

### What I tried
I used the built program, and looked where the first review didn't.

- The computer's clock, before and after midnight, at 05:58 and 06:00, and put back during a meeting.
- Rules that meet in the drafted notice and the minutes, the next meeting of an older second-call file,
  and who is selected after a search, a correction or an undo.
- Pastes of several lines into one field, numbers of up to 20 digits, and wording with no spaces.
- 40 runs of 1,200 random clicks, wheel turns, pastes and keys, with resizing. None crashed.
- A record in another folder, a renamed file or folder, a limit on file size, `--minutes` to a full
  device, and files mended by hand (a byte-order mark, Latin-1, repeated ids, missing fields). Each was
  read or saved correctly, or the program said that it wasn't.
- `kill -9` during a run of saves, 40 times. The record always opened afterward.
- 10,000 members with 5,000 proxies in one hand, 1,000 motions with 500 votes, and a motion of 96,000
  characters. No key took a second.

The cases use the same people, dates and rules as those above.

### Bugs, worst first
1. **The notice and the minutes say "Proxies count." where the community accepts none.**
   - Input: on the Rules page, `e` on Proxies, and 0 for "Most per holder", as its hint says to accept no
     proxies. Then `w` on the Notice page, and look at the minutes.
   - Right answer: neither says that proxies count, since the program refuses every one. A member who
     trusts the posted notice would send a proxy, and lose their vote.
   - It did: put "Subject: Ordinary business. Proxies count." under Fence in the notice, which says nothing
     else about proxies. The minutes and the Rules page say both "Proxies aren't accepted." and "Proxies
     count." The counts themselves are right.
2. **Undoing a deletion selects a different person.**
   - Input: `t` 09:00. On the People page, `d` and `y` on Ana, Down twice to Darío, `u`, and Space.
   - Right answer: Darío is still selected, and arrives. No other row was chosen, and he'd stay selected
     if someone were added or corrected.
   - It did: moved the selection to Carla, and recorded "09:00 Carla arrived."

### For the owner to decide
I saw each of these. They follow NOTES.md, or could fairly be wanted, but could hurt someone.

1. **A slip at the door can cost a motion its second call.** Ana, Beto and Carla arrive at 09:00, so Fence
   has "No quorum" and "Next: second call". At 09:05, press Space on Darío by mistake, and again to take it
   back. It now has no reason, and "Next: first call", since it had four for part of a minute.
2. **A meeting that hasn't been held earns a second call.** On 2027-01-08, with an empty log, `n` writes a
   record with Fence on second call. The form gives no warning.
3. **A holder who isn't listed can be taken for someone who is.** With Juana Pérez on the roll, type "Juan
   Pérez" as the holder of Darío's proxy. It goes to her, and counts while she's there. The form does say
   "To be held by Juana Pérez."
4. **A letter of the next name can answer "Are you sure?".** After a vote, each new member brings up that
   question. Press `a`, and type "Gil", Enter, "Reyna López" and Enter without looking up. Her "y" agrees to
   the change to the vote, and the next question is about adding "na López", though it doesn't name her.
5. **Someone who's added after a search is selected only if no vote has been taken.** Search for Zoe, who
   isn't listed, add her with `a`, and press Esc and Space. Before any vote that's "Zoe arrived". After
   one, with `y` to the question, it's "Ana left".
6. **The minutes don't show where a vote came in its minute.** With the clock held at 09:00, four arrive,
   Fence is approved, Elena arrives and Ana leaves. All of it reads 09:00, and the list of arrivals leaves
   out votes. So a reader can't check why Ana could vote and Elena couldn't.
7. **Entries that are ahead of the computer's clock don't count yet, and nothing says so.** At 10:00, revoke
   Darío's proxy for 10:05, as by a watch that's fast. He's still "By proxy", and counts in the vote that's
   entered next. When the clock went back an hour, the two who had just arrived were shown as Absent.
8. **Wording with no spaces isn't wrapped in the minutes' file.** A motion in Chinese is one line of over
   200 columns, where the others stop at 74. The screen wraps it.
