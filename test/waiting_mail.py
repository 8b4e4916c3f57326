#!/usr/bin/env python3
"""Fills a small server while the relay is down, and expects finishing to work until it's full."""
import os
from served import Refusal, all_at_once, new_team, server

MAIL = {"SMTP": f"127.0.0.1:{int(os.environ['PORT']) + 1}", "MAIL_FROM": "app@example.com", "SITE_URL": "https://app.example"}
wording = {"title": "Export", "notes": ""}


def act(person, export, **arguments):
    return person.call(export, team_id=team_id, id=task_id, **arguments)


def finish():
    act(cy, "work/close", seen=act(cy, "tasks/one")["work"], outcome="finished")


def has_room_for(change):
    try:
        change()
    except Refusal as refusal:
        assert refusal.args[0] == 507, f"after {saved} comments: {refusal}"
        return False
    return True


def comment(person):
    return has_room_for(lambda: act(person, "history/comment", text="🔥" * 2000))


def finish_again():
    act(cy, "work/reopen")
    finish()


with server(SMTP="log"):
    team_id, [ann, bo, cy, di, *others] = new_team(44)
    task_id = ann.call("tasks/add", team_id=team_id, wording=wording)
    for sponsor in [ann, bo, di]:
        act(sponsor, "sponsoring/sponsor", seen=wording)

with server(**MAIL, STET_MEMORY="256M"):
    act(cy, "work/start", seen=wording)
    finish()
    for _ in range(59):
        finish_again()

    saved = 0
    while has_room_for(finish_again):
        saved += sum(all_at_once(comment, (others * 3)[:100]))

    left = sum(all_at_once(comment, others * 5))
    print(f"Finishing worked for {saved} comments, and {left} more fitted.")
    assert saved > 10_000 and left <= 100
