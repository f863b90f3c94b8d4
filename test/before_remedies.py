#!/usr/bin/env python3
"""Corrects and retracts stories in editions that were published before there were any remedies.

before_remedies_data/ has two such editions, of 2 slots with 1 for a topic. The admin entered their
stories in the order below, and voted for the last of each.
"""
from built_server import ADMIN, call, copy_data_of, server_that_adds, signed_in, stories_on, version, visitor

YESTERDAY = "2027-01-08"  # Comet sighted, Budget passes, Mayor arrested
TODAY = "2027-01-09"  # Cup final, Rates rise


def headlines(day):
    return [story["headline"] for story in stories_on(call(visitor, "paper/on_day", day=day))]


def reasons(corrections):
    return [note["notice"]["reason"] for note in corrections["notes"]]


def seen(editor, day, headline):
    stories = call(editor, "board/show", day=day)["stories"]
    story = next(it for it in stories if it["details"]["headline"] == headline)
    return version(day, story, len(story["history"]["remedies"]))


def correct(editor, day, headline, to, reason):
    story = seen(editor, day, headline)
    words = {"headline": to, "summary": "", "source": story["details"]["source"]}
    call(editor, "remedies/correct", seen=story, words=words, reason=reason)


copy_data_of(__file__)
with server_that_adds(ADMIN):
    assert headlines(YESTERDAY) == ["Mayor arrested", "Comet sighted"]
    assert headlines(TODAY) == ["Rates rise", "Cup final"]
    home = call(visitor, "paper/latest")["page"]
    assert home["withheld"] == 0

    admin = signed_in(ADMIN)
    for number in range(1, 21):
        correct(admin, TODAY, "Cup final", f"Cup final {number}", f"Slip {number}")
    correct(admin, YESTERDAY, "Comet sighted", "Plane sighted", "It was a plane")
    assert call(visitor, "paper/latest")["page"]["day"] == home["day"]

    first = call(visitor, "paper/corrections")
    assert reasons(first) == ["It was a plane"] + [f"Slip {number}" for number in range(20, 1, -1)]
    assert reasons(call(visitor, "paper/corrections", before=first["next"])) == ["Slip 1"]
    call(admin, "remedies/retract", seen=seen(admin, YESTERDAY, "Mayor arrested"), reason="Untrue")

with server_that_adds(ADMIN):
    assert headlines(YESTERDAY) == ["Plane sighted"]
    assert headlines(TODAY) == ["Rates rise", "Cup final 20"]
