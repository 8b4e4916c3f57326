#!/usr/bin/env python3
"""Ends work with no mail settings, and then with the relay down, and reads what the relay later gets.

Run it with `stet test --thorough --scripts`. Without --thorough it gets a development build, which
prints mail when there are no settings, and so queues some that this doesn't expect.
"""
import time
from collections import Counter
from relay import MAIL, relay
from served import LARGEST_WORDING, Task, new_team, server, wait_for

SIZE, ROUNDS, MAX_WAITING = 42, 200, 50

# The names are as long as they can be. The title has what a mail reader would decode, if it came raw.
team_name = "🔥" * 60
title = "=?utf-8?q?a=0Ab?=\r\nBcc: x@example.com".ljust(120, "🔥")
wording = {**LARGEST_WORDING, "title": title}

with server(SMTP="log"):
    team_id, [worker, *sponsors] = new_team(SIZE, name=team_name)
    task = Task(worker, team_id, wording)
    for sponsor in sponsors:
        task.act(sponsor, "sponsoring/sponsor", seen=wording)

# None of this is mailed, even once there are settings.
with server():
    task.act(worker, "work/start", seen=wording)
    task.put_back(worker)
    task.act(worker, "work/start", seen=wording)
    task.finish(worker)

with server(**MAIL):
    began = time.monotonic()
    for _ in range(ROUNDS):
        task.finish_again(worker)
    print(f"With the relay down, {ROUNDS} rounds took {time.monotonic() - began:.2f} s.")
    skips = (ROUNDS - MAX_WAITING) * len(sponsors)
    wait_for(lambda: open("server.log").read().count("task_mail: skipped") == skips)

# One address is refused, which mustn't hold up the others.
refused, *readers = [f"member{number}@example.com" for number in range(1, SIZE)]
with relay([refused]) as mails, server(**MAIL):
    began = time.monotonic()
    for count in range(1, len(readers) + 1):
        wait_for(lambda: len(mails) >= count * MAX_WAITING)
    print(f"{len(mails)} mails took {time.monotonic() - began:.2f} s.")
    time.sleep(2)

assert Counter(message["To"] for _, message in mails) == {reader: MAX_WAITING for reader in readers}
assert len({message["Message-ID"] for _, message in mails}) == len(mails)
shown = title.replace("\r\n", " ")
link = f"https://app.example/teams/{team_id}/tasks/{task.id}"
for envelope, message in mails:
    assert envelope == [message["To"]] and "Bcc" not in message
    assert message["Subject"] == f"[{team_name}] Finished: {shown}", message["Subject"]
    assert message.get_content_type() == "text/plain"
    assert message.get_content().splitlines() == [f"member0 finished “{shown}”.", "", link]
