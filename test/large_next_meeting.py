#!/usr/bin/env python3
"""Calls the meeting that follows a very large one, and drafts its notice."""
import json
import re

from large_meeting import NEXT_MEETING_KEYS, LargeMeeting, save, type_into

meeting = LargeMeeting()
save("large.json", meeting.record())
saved = open("large.json").read()

for path in ["assembly-2027-03-24-1.json", "assembly-2027-03-24-2.json"]:
    type_into("large.json", NEXT_MEETING_KEYS, path)
    assert open("large.json").read() == saved
    following = json.load(open(path))
    assert following["people"] == meeting.record()["people"] and following["log"] == []

type_into("assembly-2027-03-24-1.json", "w", "notice-2027-03-24-draft-1.txt")
agenda = re.findall(r"Motion (\d+)\n   Call: (\w+)", open("notice-2027-03-24-draft-1.txt").read())
short = [vote.motion for vote in meeting.votes if vote.verdict == "No quorum"] + [32]
assert agenda == [(str(n), "second" if n in short else "first") for n in meeting.waiting()]
