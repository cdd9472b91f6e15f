# Landholders' Assembly Record

A full-screen form for the secretary of a communal land assembly. It follows arrivals, departures
and proxies, works out who could vote on each motion, checks the tally and drafts the minutes.

    stet build                       # builds tmp/main
    tmp/main march.json              # opens that record, or begins it. The default is assembly.json
    tmp/main march.json --minutes    # prints the draft minutes

Each change is saved at once. If it can't be, the screen says NOT SAVED and the program keeps trying.

## At the meeting

The keys 1 to 6 choose a page, the arrows choose a row, and the last line lists the other keys.

| Page | What to do there |
|-|-|
| 1 Notice | `e` enters the dates. The page says which subjects had the notice that they need. |
| 2 Rules | `e` changes the rules for proxies or for a subject, and `a` adds a subject. |
| 3 People | `a` adds members, typed or pasted, and `g` adds guests. **Space** records an arrival or a departure, `p` a proxy and `r` its revocation. `/` finds a name. |
| 4 Motions | `a` adds a motion, `v` enters its tally, and `w` lists who can vote. If it can't be decided, save an empty tally to put the reason in the minutes. |
| 5 Log | `e` corrects a time or a tally. |
| 6 Minutes | `w` writes the draft to a new text file in the working folder. |

`d` deletes a row, `u` undoes a change and `q` quits. Entries take their time from the computer's
clock. To enter something late, or to copy a meeting from paper, set the time with `t`.

**The rules in a new record are examples, and not legal advice.** Replace them with the community's.
A threshold is an exact fraction:

| Type | Of 100, it takes | Of 101 |
|-|-|-|
| `at least 2/3`, or `2/3` | 67 | 68 |
| `more than 1/2`, or `>1/2` | 51 | 51 |
| `1/2 plus one`, or `1/2+1` | 51 | 52 |
| `any number`, or `any` | 1 | 1 |

## What's proved

For every record that the program accepts:

- Every vote in the log is judged. Its voters are exactly the members whom the entries before it
  entitle, so nothing after it in the log changes them.
- Each member counts once, and in person if they're there. A proxy counts exactly when its member is
  away, its holder is there and the subject allows proxies.
- A tally is certified exactly when the notice and the quorum are met, and it's neither empty nor
  larger than the eligible attendance. The motion is then approved exactly when it reaches its
  majority and has more votes for than against. No fraction is rounded.
- The list of waiting motions has exactly those that were neither approved nor rejected.

The part that keeps track of proxies is proved to obey the rules that it's given, on who may hold
one and how many. That it's given the community's rules is only tested.

## What's checked or tested

Each change, and each file that's opened, is checked for what can't have happened, such as leaving
before arriving or deciding a motion twice.

The rest is only tested: that sensible records are accepted, reading what's typed, placing an entry
by its time, the screens and their forecasts, the reason that's given for a wait, the text of the
minutes, and saving through power cuts, a full disk and a second copy of the program. One test checks
the minutes of 10,000 members and 30 votes against a separate count.
