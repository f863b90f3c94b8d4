#!/usr/bin/env python3
"""Runs the largest edition through the built server: 200 stories, each as long as it may be."""
import contextlib
import datetime
import http.cookiejar
import json
import os
import subprocess
import time
import urllib.request

URL = os.environ["URL"]
ADMIN = {"email": "admin@example.com", "password": "a-long-password"}
LEAVER = {"email": "leaver@example.com", "password": "another-password"}
DAY = datetime.datetime.now(datetime.timezone.utc).date().isoformat()
LIMITS = {"slots": 30, "per_topic": 3, "per_source": 30}

admin = urllib.request.build_opener(urllib.request.HTTPCookieProcessor(http.cookiejar.CookieJar()))
leaver = urllib.request.build_opener(urllib.request.HTTPCookieProcessor(http.cookiejar.CookieJar()))
visitor = urllib.request.build_opener()


def call(client, name, **arguments):
    headers = {"content-type": "application/json", "origin": URL}
    request = urllib.request.Request(f"{URL}/_calls/{name}", json.dumps(arguments).encode(), headers)
    with client.open(request, timeout=30) as reply:
        return json.loads(reply.read() or "null")


def wait_for_server():
    for _ in range(300):
        try:
            return visitor.open(f"{URL}/healthz", timeout=5).close()
        except OSError:
            time.sleep(0.1)
    raise SystemExit("the server didn't start")


def longest_story(number):
    """Each run of ten stories shares a topic."""
    return {
        "headline": f"{number} ".ljust(160, "語"),
        "topic": f"{number // 10} ".ljust(40, "語"),
        "source": f"{number} ".ljust(40, "語"),
        "summary": "語" * 400,
        "link": "https://example.com/".ljust(1000, "a"),
    }


def run_edition():
    call(admin, "account/sign_in", **ADMIN)
    call(leaver, "account/sign_in", **LEAVER)
    call(admin, "editions/start", day=DAY, limits=LIMITS)
    call(admin, "editions/open_voting", seen={"day": DAY, "limits": LIMITS})
    for number in range(200):
        details = longest_story(number)
        story_id = call(admin, "stories/add", day=DAY, details=details)
        for voter in [leaver, admin] if number >= 150 else [leaver]:
            call(voter, "votes/cast", seen={"day": DAY, "id": story_id, "details": details})

    leaver_id = next(it["id"] for it in call(admin, "people/list") if it["email"] == LEAVER["email"])
    call(admin, "people/set_disabled", id=leaver_id, is_disabled=True)

    started = time.monotonic()
    board = call(admin, "board/show", day=DAY)
    print(f"the board took {time.monotonic() - started:.3f} s")
    assert [len(story["voters"]) for story in board["stories"]] == [1] * 50 + [0] * 150
    assert [withdrawal["voter"] for withdrawal in board["withdrawals"]] == ["Admin"]
    call(admin, "publishing/publish", seen=call(admin, "publishing/preview", day=DAY))

    # The first three of each topic that has votes come first, and then of the earliest topics.
    firsts = [150, 160, 170, 180, 190, 0, 10, 20, 30, 40]
    expected = [longest_story(first + offset) for first in firsts for offset in range(3)]
    assert call(visitor, "paper/latest")["page"]["stories"] == expected


@contextlib.contextmanager
def server_that_adds(account):
    settings = {"ADMIN_EMAIL": account["email"], "ADMIN_PASSWORD": account["password"]}
    server = subprocess.Popen([os.environ["PROGRAM"]], env=os.environ | settings)
    try:
        wait_for_server()
        yield
    finally:
        server.terminate()
        server.wait()


# Each start adds an admin, which needs no mail.
with server_that_adds(LEAVER):
    pass
with server_that_adds(ADMIN):
    run_edition()
