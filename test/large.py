#!/usr/bin/env python3
"""Gives the built program a very large assembly, and checks its minutes against a plain count.
Then it calls the next meeting, and drafts that one's notice. It admits as many guests as
there were members. Last, it tries a very long paste and a very long motion."""
import json
import os
import pty
import random
import re
import signal
import subprocess
import termios
from fractions import Fraction

MEMBERS = range(1, 10_001)
MOTIONS = range(1, 31)
NEVER_PUT = [31, 32]

random.seed(1)
log, expected, voters = [], [], []
present, holders = set(), {}
most_in_person = 0


def move(at, kind, what):
    log.append({"at": at, "event": {"movement": {kind: what}}})


def pass_door(at, people):
    global most_in_person
    for person in people:
        move(at, "departure" if person in present else "arrival", person)
        present.symmetric_difference_update({person})
        most_in_person = max(most_in_person, len(present))


def name(person):
    return f"Comunero Núñez {person}"


def voter(member):
    return name(member) + ("" if member in present else f", represented by {name(holders[member])}")


def subject(name, allows_proxies, quorum="more than 1/2"):
    call = {"notice": "8 to 15", "quorum": quorum}
    return {"name": name, "first_call": call, "second_call": call, "majority": "at least 2/3",
            "base": "attendance", "allows_proxies": allows_proxies}


def verdict(eligible, in_favor, against):
    if Fraction(eligible, len(MEMBERS)) <= Fraction(1, 2):
        return "No quorum"
    if in_favor + against > eligible:
        return "Tally too large"
    return "Approved" if Fraction(in_favor, eligible) >= Fraction(2, 3) else "Rejected"


for member in MEMBERS[:3000]:
    holders[member] = member + 1
    move(0, "proxy", {"member": member, "holder": member + 1})
pass_door(540, random.sample(MEMBERS, 5000))

for motion in MOTIONS:
    at = 600 + 10 * motion
    pass_door(at, random.sample(MEMBERS, 500))
    represented = {member for member, holder in holders.items() if holder in present}
    entitled = present | represented if motion % 2 else present
    voters.append([voter(member) for member in sorted(entitled)])
    eligible = len(entitled)
    in_favor = 2 * eligible // 3 + random.choice([-1, 0, 1])
    against = eligible - in_favor + random.choice([-1, 0, 1])
    tally = {"in_favor": in_favor, "against": against, "abstaining": 0}
    log.append({"at": at, "event": {"vote": [motion, tally]}})
    expected.append((str(eligible), verdict(eligible, in_favor, against)))

with open("large.json", "w") as file:
    json.dump({
        "notice": {"community": "San Miguel", "place": "", "call": "first",
                   "posted_on": "2027-03-04", "meets_on": "2027-03-14"},
        "proxy_rules": {"max_per_holder": 1, "holder_must_be_member": True},
        "subjects": [[0, subject("In person", False)], [1, subject("With proxies", True)],
                     [2, subject("Nearly everyone", False, "at least 9/10")]],
        "people": [[n, {"name": name(n), "is_member": True}] for n in MEMBERS],
        "motions": [[n, {"title": f"Motion {n}", "subject": n % 2}] for n in MOTIONS]
                   + [[n, {"title": f"Motion {n}", "subject": n - 30}] for n in NEVER_PUT],
        "log": log,
    }, file)

minutes = subprocess.check_output([os.environ["PROGRAM"], "large.json", "--minutes"], timeout=60)
motions, waiting, _ = re.split("MATTERS THAT MUST WAIT|ARRIVALS, DEPARTURES", minutes.decode())
results = r"Entitled to vote: (\d+) .*?(Approved|Rejected|No quorum|Tally too large):"
assert len({result for _, result in expected}) == 4, "the sample should have each of these results"
assert re.findall(results, motions, re.S) == expected
undecided = [n for n, (_, result) in zip(MOTIONS, expected) if result not in ("Approved", "Rejected")]
assert [int(n) for n in re.findall(r"Motion (\d+)", waiting)] == undecided + NEVER_PUT
lists = re.split(r"\d+\. Motion \d+, at ", minutes.decode().split("WHO COULD VOTE")[1])[1:]
assert [re.findall(r"^   (.+)", names, re.M) for names in lists] == voters
assert "Motion 31\n   Not put to a vote.\n   Next: first call." in waiting
assert f"Motion 32\n   Not put to a vote. No quorum: at most {most_in_person} could vote" in waiting


def type_into(record, keys, answer, leave="q"):
    child, terminal = pty.fork()
    if child == 0:
        termios.tcsetwinsize(0, (24, 80))
        os.execv(os.environ["PROGRAM"], [os.environ["PROGRAM"], record])

    for text, reply in [("San Miguel", keys), (answer, leave)]:
        shown = b""
        while text.encode() not in shown:
            shown += os.read(terminal, 65536)
        os.write(terminal, reply.encode())
    assert os.waitstatus_to_exitcode(os.waitpid(child, 0)[1]) == 0


signal.alarm(60)
saved = open("large.json").read()
type_into("large.json", "n\r2027-03-14\r2027-03-24\r", "assembly-2027-03-24-1.json")
assert open("large.json").read() == saved
following = json.load(open("assembly-2027-03-24-1.json"))
assert following["people"] == json.loads(saved)["people"] and following["log"] == []

type_into("assembly-2027-03-24-1.json", "w", "notice-2027-03-24-draft-1.txt")
agenda = re.findall(r"Motion (\d+)\n   Call: (\w+)", open("notice-2027-03-24-draft-1.txt").read())
short = [n for n, (_, result) in zip(MOTIONS, expected) if result == "No quorum"] + [32]
assert agenda == [(str(n), "second" if n in short else "first") for n in undecided + NEVER_PUT]

# Each guest but the last was admitted after the votes, and the last one is admitted with m.
GUESTS = range(10_001, 20_001)
for guest in GUESTS[:-1]:
    move(1000, "admission", guest)
grown = json.loads(saved)
grown["people"] += [[n, {"name": f"Heir {n}", "is_member": False}] for n in GUESTS]
with open("grown.json", "w") as file:
    json.dump({**grown, "log": log}, file)

signal.alarm(60)
type_into("grown.json", "3/20000\rm\r", "admitted")
later = subprocess.check_output([os.environ["PROGRAM"], "grown.json", "--minutes"]).decode()
assert "Members on the roll: 20000 (10000 admitted at this meeting)" in later
assert later.split("WHO COULD VOTE")[1] == minutes.decode().split("WHO COULD VOTE")[1]
assert re.findall(results, later.split("MATTERS THAT MUST WAIT")[0], re.S) == expected
assert re.split("MATTERS THAT MUST WAIT|ARRIVALS, DEPARTURES", later)[1] == waiting

type_into("grown.json", "n\r2027-03-14\r2027-03-24\r", "assembly-2027-03-24-2.json")
assert json.load(open("assembly-2027-03-24-2.json"))["people"] == [
    [n, {**person, "is_member": True}] for n, person in grown["people"]]

# Esc counts a pasted list of 10,000 names, and a motion of 96,000 characters shows its forecast.
signal.alarm(60)
heirs = "\n".join(f"Heir {n}" for n in GUESTS)
type_into("large.json", f"3a\x1b[200~{heirs}\x1b[201~\x1b", "10,000 names", leave="yq")
assert open("large.json").read() == saved

wordy = json.loads(saved)
wordy["motions"][-2][1]["title"] = " ".join(["fence"] * 16_000)
with open("wordy.json", "w") as file:
    json.dump({**wordy, "motions": wordy["motions"][-2:], "log": log[:8000]}, file)
type_into("wordy.json", "4", "Ready")
