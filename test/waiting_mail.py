#!/usr/bin/env python3
"""Fills a small server while the relay is down, and expects finishing to work until it's full."""
from relay import MAIL
from served import LARGEST_COMMENT, Refusal, Task, all_at_once, new_team, server

wording = {"title": "Export", "notes": ""}


def has_room_for(change):
    try:
        change()
    except Refusal as refusal:
        assert refusal.args[0] == 507, f"after {saved} comments: {refusal}"
        return False
    return True


def comment(person):
    return has_room_for(lambda: task.act(person, "history/comment", text=LARGEST_COMMENT))


with server(SMTP="log"):
    team_id, [ann, bo, cy, di, *others] = new_team(44)
    task = Task(ann, team_id, wording)
    for sponsor in [ann, bo, di]:
        task.act(sponsor, "sponsoring/sponsor", seen=wording)

with server(**MAIL, STET_MEMORY="256M"):
    task.act(cy, "work/start", seen=wording)
    task.finish(cy)
    for _ in range(59):
        task.finish_again(cy)

    saved = 0
    while has_room_for(lambda: task.finish_again(cy)):
        saved += sum(all_at_once(comment, (others * 3)[:100]))

    left = sum(all_at_once(comment, others * 5))
    print(f"Finishing worked for {saved} comments, and {left} more fitted.")
    assert saved > 10_000 and left <= 100
