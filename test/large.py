#!/usr/bin/env python3
"""Gives the built program a very large assembly, and checks its minutes against a plain count."""
import json
import os
import random
import re
import subprocess
from fractions import Fraction

MEMBERS = range(1, 10_001)
MOTIONS = range(1, 31)

random.seed(1)
log, expected, voters = [], [], []
present, holders = set(), {}


def move(at, kind, what):
    log.append({"at": at, "event": {"movement": {kind: what}}})


def pass_door(at, people):
    for person in people:
        move(at, "departure" if person in present else "arrival", person)
        present.symmetric_difference_update({person})


def name(person):
    return f"Comunero Núñez {person}"


def voter(member):
    return name(member) + ("" if member in present else f", represented by {name(holders[member])}")


def subject(name, allows_proxies):
    call = {"notice": "8 to 15", "quorum": "more than 1/2"}
    return {"name": name, "first_call": call, "second_call": call, "majority": "at least 2/3",
            "base": "attendance", "allows_proxies": allows_proxies}


def verdict(eligible, in_favor, against):
    if Fraction(eligible, len(MEMBERS)) <= Fraction(1, 2):
        return "No quorum"
    if in_favor + against > eligible:
        return "Tally too large"
    return "Approved" if Fraction(in_favor, eligible) >= Fraction(2, 3) else "Rejected"


for member in MEMBERS[:3000]:
    holders[member] = member + 1
    move(0, "proxy", {"member": member, "holder": member + 1})
pass_door(540, random.sample(MEMBERS, 5000))

for motion in MOTIONS:
    at = 600 + 10 * motion
    pass_door(at, random.sample(MEMBERS, 500))
    represented = {member for member, holder in holders.items() if holder in present}
    entitled = present | represented if motion % 2 else present
    voters.append([voter(member) for member in sorted(entitled)])
    eligible = len(entitled)
    in_favor = 2 * eligible // 3 + random.choice([-1, 0, 1])
    against = eligible - in_favor + random.choice([-1, 0, 1])
    tally = {"in_favor": in_favor, "against": against, "abstaining": 0}
    log.append({"at": at, "event": {"vote": [motion, tally]}})
    expected.append((str(eligible), verdict(eligible, in_favor, against)))

with open("large.json", "w") as file:
    json.dump({
        "notice": {"community": "San Miguel", "place": "", "call": "first",
                   "posted_on": "2027-03-04", "meets_on": "2027-03-14"},
        "proxy_rules": {"max_per_holder": 1, "holder_must_be_member": True},
        "subjects": [[0, subject("In person", False)], [1, subject("With proxies", True)]],
        "people": [[n, {"name": name(n), "is_member": True}] for n in MEMBERS],
        "motions": [[n, {"title": f"Motion {n}", "subject": n % 2}] for n in MOTIONS],
        "log": log,
    }, file)

minutes = subprocess.check_output([os.environ["PROGRAM"], "large.json", "--minutes"], timeout=60)
motions, waiting, _ = re.split("MATTERS THAT MUST WAIT|ARRIVALS, DEPARTURES", minutes.decode())
results = r"Entitled to vote: (\d+) .*?(Approved|Rejected|No quorum|Tally too large):"
assert len({result for _, result in expected}) == 4, "the sample should have each of these results"
assert re.findall(results, motions, re.S) == expected
undecided = [n for n, (_, result) in zip(MOTIONS, expected) if result not in ("Approved", "Rejected")]
assert [int(n) for n in re.findall(r"Motion (\d+)", waiting)] == undecided
lists = re.split(r"\d+\. Motion \d+, at ", minutes.decode().split("WHO COULD VOTE")[1])[1:]
assert [re.findall(r"^   (.+)", names, re.M) for names in lists] == voters
