# Notes

## Open questions
- **Does a proxy come back when its member leaves?** The spec says that arriving "suspends" it, so it
  does. The secretary can record that it was revoked.
- **Can the chair break a tie?** Many assemblies allow it, but the spec says that each member counts
  once. So a motion needs more votes for than against, whatever its fraction, and a tie rejects it.
- **Can a tally that's smaller than the attendance be certified?** The spec rules out only a larger
  one, so it can, unless it's empty. The minutes say how many voters it leaves out.
- **Should the screen and the minutes be in Spanish?** They're in English, as the spec is. Names and
  motions can be in any language.

## Rules that must always hold
1. Each member counts once. If I come in person, my proxy doesn't count as well.
2. My proxy counts only while its holder is there, and only as the community's rules allow.
3. A vote is judged by who was there when it was taken. Coming or going later doesn't change it.
4. Thresholds are exact. Two thirds of 100 takes 67, and nothing is decided without the notice,
   the attendance and the majority that its subject needs.
5. A tally larger than the eligible attendance is never certified.
6. Every motion that wasn't decided is in the minutes as waiting for another meeting.
7. What the secretary has entered is saved, or the screen says that it isn't.
