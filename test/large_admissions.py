#!/usr/bin/env python3
"""Admits 10,000 guests at the end of a very large meeting, which must change no vote."""
import json

from large_meeting import (NEXT_MEETING_KEYS, LargeMeeting, movement, results_in, save, type_into,
                           voters_section, waiting_section)
from program import printed_minutes

GUESTS = range(10_001, 20_001)

meeting = LargeMeeting()
save("large.json", meeting.record())
before = printed_minutes("large.json")

# Each guest but the last is already admitted in the file, and the last one is admitted with m.
grown = meeting.record()
grown["people"] += [[n, {"name": f"Heir {n}", "is_member": False}] for n in GUESTS]
grown["log"] += [movement(1000, "admission", guest) for guest in GUESTS[:-1]]
save("grown.json", grown)
type_into("grown.json", f"3/{GUESTS[-1]}\rm\r", "admitted")

after = printed_minutes("grown.json")
assert "Members on the roll: 20000 (10000 admitted at this meeting)" in after
assert results_in(after) == meeting.results()
assert voters_section(after) == voters_section(before)
assert waiting_section(after) == waiting_section(before)

type_into("grown.json", NEXT_MEETING_KEYS, "assembly-2027-03-24-1.json")
assert json.load(open("assembly-2027-03-24-1.json"))["people"] == [
    [n, {**person, "is_member": True}] for n, person in grown["people"]]
