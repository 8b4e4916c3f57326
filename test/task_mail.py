#!/usr/bin/env python3
"""Ends work with no mail settings, and then with the relay down, and reads what the relay later gets."""
import os, time
from collections import Counter
from relay import relay
from served import new_team, server, wait_for

RELAY_PORT = int(os.environ["PORT"]) + 1
MAIL = {"SMTP": f"127.0.0.1:{RELAY_PORT}", "MAIL_FROM": "app@example.com", "SITE_URL": "https://app.example"}
SIZE, ROUNDS, MAX_WAITING = 42, 200, 50

# The names are as long as they can be. The title has what a mail reader would decode, if it came raw.
team_name = "🔥" * 60
title = "=?utf-8?q?a=0Ab?=\r\nBcc: x@example.com".ljust(120, "🔥")
wording = {"title": title, "notes": "🔥" * 4000}


def act(export, **arguments):
    return worker.call(export, team_id=team_id, id=task_id, **arguments)


def finish():
    act("work/close", seen=act("tasks/one")["work"], outcome="finished")


with server(SMTP="log"):
    team_id, [worker, *sponsors] = new_team(SIZE, name=team_name)
    task_id = worker.call("tasks/add", team_id=team_id, wording=wording)
    for sponsor in sponsors:
        sponsor.call("sponsoring/sponsor", team_id=team_id, id=task_id, seen=wording)

# None of this is mailed, even once there are settings.
with server():
    act("work/start", seen=wording)
    act("work/put_back", seen={"work": act("tasks/one")["work"], "would_lapse": False})
    act("work/start", seen=wording)
    finish()

with server(**MAIL):
    began = time.monotonic()
    for _ in range(ROUNDS):
        act("work/reopen")
        finish()
    print(f"With the relay down, {ROUNDS} rounds took {time.monotonic() - began:.2f} s.")
    skips = (ROUNDS - MAX_WAITING) * len(sponsors)
    wait_for(lambda: open("server.log").read().count("task_mail: skipped") == skips)

# One address is refused, which mustn't hold up the others.
refused, *readers = [f"member{number}@example.com" for number in range(1, SIZE)]
with relay(RELAY_PORT, [refused]) as mails, server(**MAIL):
    began = time.monotonic()
    for count in range(1, len(readers) + 1):
        wait_for(lambda: len(mails) >= count * MAX_WAITING)
    print(f"{len(mails)} mails took {time.monotonic() - began:.2f} s.")
    time.sleep(2)

assert Counter(message["To"] for _, message in mails) == {reader: MAX_WAITING for reader in readers}
assert len({message["Message-ID"] for _, message in mails}) == len(mails)
shown = title.replace("\r\n", " ")
link = f"https://app.example/teams/{team_id}/tasks/{task_id}"
for envelope, message in mails:
    assert envelope == [message["To"]] and "Bcc" not in message
    assert message["Subject"] == f"[{team_name}] Finished: {shown}", message["Subject"]
    assert message.get_content_type() == "text/plain"
    assert message.get_content().splitlines() == [f"member0 finished “{shown}”.", "", link]
