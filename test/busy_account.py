#!/usr/bin/env python3
"""Has one account try to fill a small server, and expects it to be stopped while there's room."""
from served import LARGEST_WORDING, Person, Refusal, all_at_once, new_team, server

settings = {"name": "Junk", "grace_days": 1, "limit": 1}

with server(SMTP="log", STET_MEMORY="512M"):
    team_id, [ann] = new_team(1)
    stranger = Person("stranger")

    def flood(person):
        try:
            for _ in range(5):
                own_id = person.call("teams/create", settings=settings)
                for _ in range(1000):
                    person.call("tasks/add", team_id=own_id, wording=LARGEST_WORDING)
        except Refusal as refusal:
            return refusal

    for refusal in all_at_once(flood, [stranger] * 8):
        assert "You've made too many changes today." in str(refusal), refusal
    ann.call("tasks/add", team_id=team_id, wording=LARGEST_WORDING)
