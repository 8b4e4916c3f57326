#!/usr/bin/env python3
"""Has a team try to add 8,000 tasks at once, and expects its backlog to show all that it could."""
from served import LARGEST_WORDING, Refusal, all_at_once, new_team, server

with server(SMTP="log"):
    team_id, members = new_team(8)
    added = []

    def flood(member):
        try:
            for _ in range(1000):
                added.append(member.call("tasks/add", team_id=team_id, wording=LARGEST_WORDING))
        except Refusal as refusal:
            assert "This team has too many open tasks." in str(refusal), refusal

    all_at_once(flood, members)
    cards = members[0].call("backlog/live_tasks", team_id=team_id)
    assert sorted(card["id"] for card in cards) == sorted(added)
    assert len(added) == 2000
