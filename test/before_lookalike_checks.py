#!/usr/bin/env python3
"""Opens data whose words would now be refused, or count as one.

before_lookalike_checks_data/ was saved before U+FFFC counted as invisible, headlines were tidied and
an invitation's sender was recorded. It has two editions with 1 slot for a source, two accounts that
read as "Edie", and Al's invitation to Zed. That link has expired by now, so src/invitations.tests is
what follows one.
"""
from built_server import ADMIN, call, copy_data_of, server_that_adds, signed_in, stories_on, version, visitor

PUBLISHED, VOTING = "2027-01-09", "2027-01-10"


def account(name):
    return signed_in(ADMIN | {"email": f"{name}@example.com"})


def as_read(day):
    return [(it["headline"], it["source"]) for it in stories_on(call(visitor, "paper/on_day", day=day))]


copy_data_of(__file__)
with server_that_adds(ADMIN):
    admin, edie = signed_in(ADMIN), account("edie")
    assert [call(it, "account/my_name") for it in [edie, account("bo")]] == ["Edie", "Edie\ufffc"]

    for story in call(edie, "board/show", day=PUBLISHED)["stories"]:
        assert "selected" in story["standing"]
        words = {part: story["details"][part] for part in ["headline", "summary", "source"]}
        call(edie, "remedies/correct", seen=version(PUBLISHED, story, 0), words=words, reason="A note")
    assert as_read(PUBLISHED) == [("Rates rise", "Wire"), ("Comet sighted", "Wire\ufffc")]

    al_id = next(it["id"] for it in call(admin, "people/list") if it["name"] == "Al")
    call(admin, "people/set_disabled", id=al_id, is_disabled=True)
    assert [it["name"] for it in call(admin, "people/list") if it["is_invited"]] == ["Zed"]

    preview = call(edie, "publishing/preview", day=VOTING)
    assert [story["headline"] for story in preview["withheld"]] == ["Cup final\u202e"]
    call(edie, "publishing/publish", seen=preview)
    assert as_read(VOTING) == [("Budget passes", "Wire")]
