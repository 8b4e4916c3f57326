#!/usr/bin/env python3
"""Puts back 980 tasks of the largest size, kills the server, and has their sponsor read them all."""
import time
from served import LARGEST_WORDING, Refusal, Task, new_team, server

with server(SMTP="log"):
    team_id, [ann, bo] = new_team(2, work_limit=10)
    tasks = [Task(ann, team_id, LARGEST_WORDING) for _ in range(991)]
    put_back, started, spare = tasks[:980], tasks[980:990], tasks[990]
    for task in put_back:
        task.act(ann, "sponsoring/sponsor", seen=LARGEST_WORDING)
        task.act(bo, "work/start", seen=LARGEST_WORDING)
        task.put_back(bo)
    for task in started:
        task.act(bo, "work/start", seen=LARGEST_WORDING)

with server():
    began = time.monotonic()
    pages = [ann.call("backlog/put_back", team_id=team_id, page=page) for page in range(1, 11)]
    print(f"Ten pages took {time.monotonic() - began:.2f} s.")
    listed = sorted(card["id"] for page in pages for card in page["cards"])
    assert listed == [task.id for task in put_back]
    assert [page["has_earlier"] for page in pages] == [True] * 9 + [False]

    try:
        spare.act(bo, "work/start", seen=LARGEST_WORDING)
        raise AssertionError("An eleventh task was started.")
    except Refusal as refusal:
        assert refusal.args[1]["message"].count(LARGEST_WORDING["title"]) == 10, refusal
