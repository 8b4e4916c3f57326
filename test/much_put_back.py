#!/usr/bin/env python3
"""Puts back 980 tasks of the largest size, kills the server, and has their sponsor read them all."""
import time
from served import Refusal, new_team, server

wording = {"title": "🔥" * 120, "notes": "🔥" * 4000}

with server(SMTP="log"):
    team_id, [ann, bo] = new_team(2, work_limit=10)
    ids = [ann.call("tasks/add", team_id=team_id, wording=wording) for _ in range(991)]
    put_back, started, spare = ids[:980], ids[980:990], ids[990]
    for task_id in put_back:
        ann.call("sponsoring/sponsor", team_id=team_id, id=task_id, seen=wording)
        bo.call("work/start", team_id=team_id, id=task_id, seen=wording)
        work = bo.call("tasks/one", team_id=team_id, id=task_id)["work"]
        seen = {"work": work, "would_lapse": False}
        bo.call("work/put_back", team_id=team_id, id=task_id, seen=seen)
    for task_id in started:
        bo.call("work/start", team_id=team_id, id=task_id, seen=wording)

with server():
    began = time.monotonic()
    pages = [ann.call("backlog/put_back", team_id=team_id, page=page) for page in range(1, 11)]
    print(f"Ten pages took {time.monotonic() - began:.2f} s.")
    assert sorted(card["id"] for page in pages for card in page["cards"]) == put_back
    assert [page["has_earlier"] for page in pages] == [True] * 9 + [False]

    try:
        bo.call("work/start", team_id=team_id, id=spare, seen=wording)
        raise AssertionError("An eleventh task was started.")
    except Refusal as refusal:
        assert refusal.args[1]["message"].count(wording["title"]) == 10, refusal
