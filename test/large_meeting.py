"""A meeting of 10,000 members and 30 votes, with a plain count of each vote, for the scripts
beside this file."""
import json
import random
import re
from dataclasses import dataclass
from fractions import Fraction

from program import Terminal

COMMUNITY = "San Miguel"
MEMBERS = range(1, 10_001)
PUT = range(1, 31)
# The first of these had its quorum, and the second never did.
NEVER_PUT = [31, 32]
NEXT_MEETING_KEYS = "n\r2027-03-14\r2027-03-24\r"


@dataclass
class Vote:
    motion: int
    voters: list
    verdict: str


def name(person):
    return f"Comunero Núñez {person}"


def subject(title, allows_proxies, quorum="more than 1/2"):
    call = {"notice": "8 to 15", "quorum": quorum}
    return {"name": title, "first_call": call, "second_call": call, "majority": "at least 2/3",
            "base": "attendance", "allows_proxies": allows_proxies}


def verdict(eligible, in_favor, against):
    if Fraction(eligible, len(MEMBERS)) <= Fraction(1, 2):
        return "No quorum"
    if in_favor + against > eligible:
        return "Tally too large"
    return "Approved" if Fraction(in_favor, eligible) >= Fraction(2, 3) else "Rejected"


def movement(at, kind, what):
    return {"at": at, "event": {"movement": {kind: what}}}


class LargeMeeting:
    """It's the same meeting each time. Proxies count on the motions with odd numbers."""

    def __init__(self):
        self.log, self.votes = [], []
        self.most_in_person = 0
        self._present = set()
        self._holders = {member: member + 1 for member in MEMBERS[:3000]}
        self._random = random.Random(1)

        for member, holder in self._holders.items():
            self.log.append(movement(0, "proxy", {"member": member, "holder": holder}))
        self._pass_door(540, 5000)
        for motion in PUT:
            at = 600 + 10 * motion
            self._pass_door(at, 500)
            self._vote(at, motion)

    def _pass_door(self, at, count):
        for person in self._random.sample(MEMBERS, count):
            kind = "departure" if person in self._present else "arrival"
            self.log.append(movement(at, kind, person))
            self._present ^= {person}
            self.most_in_person = max(self.most_in_person, len(self._present))

    def _vote(self, at, motion):
        present = self._present
        represented = {member for member, holder in self._holders.items() if holder in present}
        entitled = present | represented if motion % 2 else present
        eligible = len(entitled)
        in_favor = 2 * eligible // 3 + self._random.choice([-1, 0, 1])
        against = eligible - in_favor + self._random.choice([-1, 0, 1])
        tally = {"in_favor": in_favor, "against": against, "abstaining": 0}
        self.log.append({"at": at, "event": {"vote": [motion, tally]}})
        voters = [self._voter(member) for member in sorted(entitled)]
        self.votes.append(Vote(motion, voters, verdict(eligible, in_favor, against)))

    def _voter(self, member):
        if member in self._present:
            return name(member)
        return f"{name(member)}, represented by {name(self._holders[member])}"

    def waiting(self):
        decisions = ("Approved", "Rejected")
        return [vote.motion for vote in self.votes if vote.verdict not in decisions] + NEVER_PUT

    def results(self):
        return [(len(vote.voters), vote.verdict) for vote in self.votes]

    def record(self):
        """A new copy, in the older format that had one call for the whole meeting."""
        return {
            "notice": {"community": COMMUNITY, "place": "", "call": "first",
                       "posted_on": "2027-03-04", "meets_on": "2027-03-14"},
            "proxy_rules": {"max_per_holder": 1, "holder_must_be_member": True},
            "subjects": [[0, subject("In person", False)], [1, subject("With proxies", True)],
                         [2, subject("Nearly everyone", False, "at least 9/10")]],
            "people": [[n, {"name": name(n), "is_member": True}] for n in MEMBERS],
            "motions": [[n, {"title": f"Motion {n}", "subject": n % 2}] for n in PUT]
                       + [[n, {"title": f"Motion {n}", "subject": n - 30}] for n in NEVER_PUT],
            "log": list(self.log),
        }


def save(path, record):
    with open(path, "w") as file:
        json.dump(record, file)


def type_into(path, keys, answer, leave="q"):
    """Opens a record of this community, types the keys, waits for the answer and quits."""
    terminal = Terminal(path)
    terminal.wait_for(COMMUNITY)
    terminal.type(keys)
    terminal.wait_for(answer)
    terminal.type(leave)
    assert terminal.exit_code() == 0


def results_in(minutes):
    """How many were entitled at each vote, and its verdict."""
    pattern = r"Entitled to vote: (\d+) .*?(Approved|Rejected|No quorum|Tally too large):"
    found = re.findall(pattern, minutes.split("MATTERS THAT MUST WAIT")[0], re.S)
    return [(int(eligible), result) for eligible, result in found]


def waiting_section(minutes):
    return re.split("MATTERS THAT MUST WAIT|ARRIVALS, DEPARTURES", minutes)[1]


def voters_section(minutes):
    return minutes.split("WHO COULD VOTE")[1]
