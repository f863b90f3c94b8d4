#!/usr/bin/env python3
"""Runs the largest edition through the built server: 200 stories, each as long as it may be,
and a page that has every correction that it can take."""
import datetime
import time

from built_server import ADMIN, call, server_that_adds, signed_in, stories_on, version, visitor

LEAVER = {"email": "leaver@example.com", "password": "another-password"}
DAY = datetime.datetime.now(datetime.timezone.utc).date().isoformat()
LIMITS = {"slots": 30, "per_topic": 3, "per_source": 30}
REASON = "語" * 300


def longest_story(number):
    """Each run of ten stories shares a topic."""
    return {
        "headline": f"{number} ".ljust(160, "語"),
        "topic": f"{number // 10} ".ljust(40, "語"),
        "source": f"{number} ".ljust(40, "語"),
        "summary": "語" * 400,
        "link": "https://example.com/".ljust(1000, "a"),
    }


def timed(client, name, **arguments):
    started = time.monotonic()
    reply = call(client, name, **arguments)
    print(f"{name} took {time.monotonic() - started:.3f} s")
    return reply


def run_edition():
    admin, leaver = signed_in(ADMIN), signed_in(LEAVER)
    call(admin, "editions/start", day=DAY, limits=LIMITS)
    call(admin, "editions/open_voting", seen={"day": DAY, "limits": LIMITS})
    for number in range(200):
        details = longest_story(number)
        story_id = call(admin, "stories/add", day=DAY, details=details)
        for voter in [leaver, admin] if number >= 150 else [leaver]:
            call(voter, "votes/cast", seen={"day": DAY, "id": story_id, "details": details})

    leaver_id = next(it["id"] for it in call(admin, "people/list") if it["email"] == LEAVER["email"])
    call(admin, "people/set_disabled", id=leaver_id, is_disabled=True)

    board = timed(admin, "board/show", day=DAY)
    assert [len(story["voters"]) for story in board["stories"]] == [1] * 50 + [0] * 150
    assert [withdrawal["voter"] for withdrawal in board["withdrawals"]] == ["Admin"]

    # Every story is disputed, and that's lifted for those that have a slot.
    selected = [story for story in board["stories"] if "selected" in story["standing"]]
    for story in board["stories"]:
        call(admin, "remedies/dispute", seen=version(DAY, story, 0), reason=REASON)
    assert len(timed(admin, "publishing/preview", day=DAY)["withheld"]) == 30
    for story in selected:
        call(admin, "remedies/lift_dispute", seen=version(DAY, story, 1))
    timed(admin, "publishing/publish", seen=call(admin, "publishing/preview", day=DAY))

    # The first three of each topic that has votes come first, and then of the earliest topics.
    firsts = [150, 160, 170, 180, 190, 0, 10, 20, 30, 40]
    expected = [longest_story(first + offset) for first in firsts for offset in range(3)]
    assert stories_on(call(visitor, "paper/latest")) == expected
    amend_edition(admin, selected)


def amend_edition(admin, selected):
    """Corrects every story 20 times, and then retracts the lead."""
    for turn in range(20):
        for slot, story in enumerate(selected):
            new = longest_story(1000 + turn * 30 + slot)
            words = {part: new[part] for part in ["headline", "source", "link"]} | {"summary": "新" * 400}
            send = timed if (turn, slot) == (19, 29) else call
            send(admin, "remedies/correct", seen=version(DAY, story, 2 + turn), words=words, reason=REASON)
    timed(admin, "remedies/retract", seen=version(DAY, selected[0], 22), reason=REASON)

    expected = [longest_story(1570 + slot) for slot in range(1, 30)]
    shown = stories_on(timed(visitor, "paper/latest"))
    for part in ["headline", "source"]:
        assert [story[part] for story in shown] == [story[part] for story in expected]
    assert timed(admin, "editions/list")[0]["lead"] == expected[0]["headline"]
    [archived] = timed(visitor, "paper/archive")["issues"]
    assert (archived["corrections"], archived["retractions"]) == (29 * 20, 1)
    assert len(timed(admin, "board/show", day=DAY)["stories"][0]["history"]["remedies"]) == 23

    pages = [timed(visitor, "paper/corrections")]
    while pages[-1].get("next"):
        pages.append(call(visitor, "paper/corrections", before=pages[-1]["next"]))
    assert [len(page["notes"]) for page in pages] == [20] * 29 + [1]


# Each start adds an admin, which needs no mail.
with server_that_adds(LEAVER):
    pass
with server_that_adds(ADMIN):
    run_edition()
