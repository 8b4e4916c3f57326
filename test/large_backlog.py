#!/usr/bin/env python3
"""Gives the built server 1,000 tasks of the largest size, kills it, and reads them back."""
import time
from served import LARGEST_WORDING, new_team, server

with server(SMTP="log"):
    team_id, [ann] = new_team(1)
    ids = [ann.call("tasks/add", team_id=team_id, wording=LARGEST_WORDING) for _ in range(1000)]
    for task_id in ids[-10:]:
        ann.call("sponsoring/sponsor", team_id=team_id, id=task_id, seen=LARGEST_WORDING)

with server():
    began = time.monotonic()
    cards = ann.call("backlog/live_tasks", team_id=team_id)
    print(f"The backlog took {time.monotonic() - began:.2f} s.")
    assert [card["id"] for card in cards] == ids[-10:] + ids[:-10]
    assert all(card["wording"] == LARGEST_WORDING for card in cards)
