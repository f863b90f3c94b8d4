"""What the scripts share: starting the built server, and calling it."""
import contextlib
import http.cookiejar
import json
import os
import shutil
import subprocess
import time
import urllib.request

URL = os.environ["URL"]
ADMIN = {"email": "admin@example.com", "password": "a-long-password"}

visitor = urllib.request.build_opener()


def signed_in(account):
    client = urllib.request.build_opener(urllib.request.HTTPCookieProcessor(http.cookiejar.CookieJar()))
    call(client, "account/sign_in", **account)
    return client


def call(client, name, /, **arguments):
    headers = {"content-type": "application/json", "origin": URL}
    request = urllib.request.Request(f"{URL}/_calls/{name}", json.dumps(arguments).encode(), headers)
    with client.open(request, timeout=30) as reply:
        return json.loads(reply.read() or "null")


def copy_data_of(script):
    """Has the server open a copy of NAME_data/, which an earlier release saved for NAME.py."""
    shutil.copytree(os.path.splitext(script)[0] + "_data", "data")


def wait_for_server():
    for _ in range(300):
        try:
            return visitor.open(f"{URL}/healthz", timeout=5).close()
        except OSError:
            time.sleep(0.1)
    raise SystemExit("the server didn't start")


@contextlib.contextmanager
def server_that_adds(account):
    settings = {"ADMIN_EMAIL": account["email"], "ADMIN_PASSWORD": account["password"]}
    server = subprocess.Popen([os.environ["PROGRAM"]], env=os.environ | settings)
    try:
        wait_for_server()
        yield
    finally:
        server.terminate()
        server.wait()


def version(day, story, remedy_count):
    """What a remedy takes as `seen`, for a story on a board."""
    return {"day": day, "id": story["id"], "details": story["details"], "remedy_count": remedy_count}


def stories_on(issue):
    return [place["story"][0] for place in issue["page"]["places"] if "story" in place]
