#!/usr/bin/env python3
"""Checks the minutes of a very large meeting against a plain count."""
import re

from large_meeting import LargeMeeting, results_in, save, voters_section, waiting_section
from program import printed_minutes

meeting = LargeMeeting()
assert len({vote.verdict for vote in meeting.votes}) == 4, "the sample should have each verdict"
save("large.json", meeting.record())
minutes = printed_minutes("large.json")

assert results_in(minutes) == meeting.results()

waiting = waiting_section(minutes)
assert [int(n) for n in re.findall(r"Motion (\d+)", waiting)] == meeting.waiting()
assert "Motion 31\n   Not put to a vote.\n   Next: first call." in waiting
assert (f"Motion 32\n   Not put to a vote. No quorum: at most {meeting.most_in_person} could vote"
        in waiting)

lists = re.split(r"\d+\. Motion \d+, at ", voters_section(minutes))[1:]
assert [re.findall(r"^   (.+)", names, re.M) for names in lists] == [
    vote.voters for vote in meeting.votes]
