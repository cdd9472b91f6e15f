#!/usr/bin/env python3
"""Tries a very long paste and a very long motion at a very large meeting."""
from large_meeting import LargeMeeting, save, type_into


def check_that_esc_counts_a_paste_of_10_000_names():
    save("large.json", LargeMeeting().record())
    saved = open("large.json").read()
    heirs = "\n".join(f"Heir {n}" for n in range(10_001, 20_001))
    type_into("large.json", f"3a\x1b[200~{heirs}\x1b[201~\x1b", "10,000 names", leave="yq")
    assert open("large.json").read() == saved


def check_that_a_motion_of_96_000_characters_shows_its_forecast():
    record = LargeMeeting().record()
    # This leaves the proxies, the first arrivals and the motions that were never put.
    record["log"] = record["log"][:8000]
    record["motions"] = record["motions"][-2:]
    record["motions"][0][1]["title"] = " ".join(["fence"] * 16_000)
    save("wordy.json", record)
    type_into("wordy.json", "4", "Ready")


check_that_esc_counts_a_paste_of_10_000_names()
check_that_a_motion_of_96_000_characters_shows_its_forecast()
