// Who is on the team, and what its lead can change.
import avatar { Avatar }
import ../../src/teams
import ./invitation { InvitationCard }
import ./team_layout { TeamLayout }

view TeamScreen(team_id: Text) at "/teams/{team_id}/members" in TeamLayout {
  live team = await Server.teams.one(team_id)

  <title>"Team"</title>
  <h1>"Team"</h1>
  <div class="with-aside">
    <ul class="list">
      for i, name in @team.member_names key i { <li><Avatar name={name}/><div>{name}</div></li> }
    </ul>
    <aside class="stack">
      if @team.is_lead { <InvitationCard team_id={team_id}/> }
    </aside>
  </div>
}
