#!/usr/bin/env python3
"""Changes a task's largest notes 300 times, kills the server, and reads each version back."""
from served import LARGEST_WORDING, new_team, server

versions = [{**LARGEST_WORDING, "notes": chr(0x1F300 + n) * 4000} for n in range(301)]

with server(SMTP="log"):
    team_id, [ann, bo] = new_team(2)
    task_id = ann.call("tasks/add", team_id=team_id, wording=versions[0])
    for was, now in zip(versions, versions[1:]):
        ann.call("tasks/reword", team_id=team_id, id=task_id, change={"was": was, "now": now})

with server():
    lines, cursor = [], ""
    while cursor is not None:
        excerpt = bo.call("history/of_task", team_id=team_id, id=task_id, cursor=cursor)
        lines, cursor = excerpt["lines"] + lines, excerpt.get("earlier")
    assert [line["old_notes"] for line in lines[1:]] == [it["notes"] for it in versions[:-1]]
