#!/usr/bin/env python3
"""Gives the built server 1,000 tasks of the largest size, kills it, and reads them back."""
import time
from served import new_team, server

wording = {"title": "🔥" * 120, "notes": "🔥" * 4000}

with server(SMTP="log"):
    team_id, [ann] = new_team(1)
    ids = [ann.call("tasks/add", team_id=team_id, wording=wording) for _ in range(1000)]
    for task_id in ids[-10:]:
        ann.call("sponsoring/sponsor", team_id=team_id, id=task_id, seen=wording)

with server():
    began = time.monotonic()
    cards = ann.call("backlog/live_tasks", team_id=team_id)
    print(f"The backlog took {time.monotonic() - began:.2f} s.")
    assert [card["id"] for card in cards] == ids[-10:] + ids[:-10]
    assert all(card["wording"] == wording for card in cards)
