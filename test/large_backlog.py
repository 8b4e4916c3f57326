#!/usr/bin/env python3
"""Gives the built server 1,000 tasks of the largest size, kills it, and reads them back."""
import contextlib, json, os, re, subprocess, time, urllib.request, uuid

URL = os.environ["URL"]
headers = {"Content-Type": "application/json", "Origin": URL}


def call(export, **arguments):
    request = urllib.request.Request(
        f"{URL}/_calls/{export}",
        json.dumps(arguments).encode(),
        {**headers, "Idempotency-Key": str(uuid.uuid4())},
    )
    with urllib.request.urlopen(request, timeout=60) as reply:
        if cookie := reply.headers["Set-Cookie"]:
            headers["Cookie"] = cookie.split(";")[0]
        return json.load(reply)


def wait_for(attempt):
    for _ in range(300):
        with contextlib.suppress(OSError):
            if result := attempt():
                return result
        time.sleep(0.1)
    raise TimeoutError(open("server.log").read())


@contextlib.contextmanager
def server(**settings):
    with open("server.log", "w") as log:
        process = subprocess.Popen(
            [os.environ["PROGRAM"]], env={**os.environ, **settings}, stdout=log, stderr=log
        )
    try:
        wait_for(lambda: urllib.request.urlopen(f"{URL}/healthz", timeout=5))
        yield
    finally:
        process.kill()
        process.wait()


def join():
    account = {"name": "Ann", "email": "ann@example.com", "password": "a-long-password"}
    call("account/join", **account, code=None)
    mail = wait_for(lambda: re.search(r"mail: +(\w+-\w+-\w+)\n", open("server.log").read()))
    call("account/join", **account, code=mail[1])


wording = {"title": "🔥" * 120, "notes": "🔥" * 4000}

with server(SMTP="log"):
    join()
    team_id = call("teams/create", settings={"name": "Web", "grace_days": 90, "limit": 10})
    ids = [call("tasks/add", team_id=team_id, wording=wording) for _ in range(1000)]
    for task_id in ids[-10:]:
        call("sponsoring/sponsor", team_id=team_id, id=task_id, seen=wording)

with server():
    began = time.monotonic()
    cards = call("backlog/live_tasks", team_id=team_id)
    print(f"The backlog took {time.monotonic() - began:.2f} s.")
    assert [card["id"] for card in cards] == ids[-10:] + ids[:-10]
    assert all(card["wording"] == wording for card in cards)
