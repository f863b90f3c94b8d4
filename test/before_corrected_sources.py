#!/usr/bin/env python3
"""Corrects the source of a story that was corrected before a correction had a source.

before_corrected_sources_data/ has the edition of `mayor_day` in src/newsroom.tests, once it was
published and "Rates rise" was corrected to "Rates hold".
"""
from built_server import ADMIN, call, copy_data_of, server_that_adds, signed_in, version, visitor

DAY = "2027-01-08"
MISREAD, WRONG_OUTLET = "We misread the decision", "We credited the wrong outlet"
NEW_HEADLINE = [{"part": "headline", "text": "Rates hold"}]


def as_read():
    story, notes = call(visitor, "paper/on_day", day=DAY)["page"]["places"][1]["story"]
    return story["headline"], story["source"], [note["reason"] for note in notes]


def on_board(editor):
    return call(editor, "board/show", day=DAY)["stories"][2]


def rewordings(story):
    return [remedy["action"]["corrected"][1] for remedy in story["history"]["remedies"]]


copy_data_of(__file__)
with server_that_adds(ADMIN):
    assert as_read() == ("Rates hold", "Wire", [MISREAD])
    admin = signed_in(ADMIN)
    rates = on_board(admin)
    assert rewordings(rates) == [NEW_HEADLINE]

    # The form begins with these.
    words = rates["history"]["corrected_words"]
    assert words["source"] == "Wire"
    words["source"] = "Gazette"
    call(admin, "remedies/correct", seen=version(DAY, rates, 1), words=words, reason=WRONG_OUTLET)

with server_that_adds(ADMIN):
    assert as_read() == ("Rates hold", "Gazette", [MISREAD, WRONG_OUTLET])
    new_source = [{"part": "source", "text": "Gazette"}]
    assert rewordings(on_board(signed_in(ADMIN))) == [NEW_HEADLINE, new_source]
