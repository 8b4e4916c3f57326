#!/usr/bin/env python3
"""Gives one task 20,000 comments of the largest size, and then asks for its history."""
from served import LARGEST_COMMENT, all_at_once, new_team, server

with server(SMTP="log"):
    team_id, members = new_team(16)
    lead = members[0]
    task_id = lead.call("tasks/add", team_id=team_id, wording={"title": "Search", "notes": ""})

    def comment(member):
        for _ in range(1250):
            member.call("history/comment", team_id=team_id, id=task_id, text=LARGEST_COMMENT)

    all_at_once(comment, members)
    lead.call("history/comment", team_id=team_id, id=task_id, text="The last word")
    assert "The last word" in str(lead.call("history/of_task", team_id=team_id, id=task_id))
