// Who is on the team, and what its lead can change.
import editing { Draft }
import widgets/toasts
import ../../share/isolating { isolated }
import ../../src/roster
import ../../src/teams { Settings }
import ./invitation { InvitationCard }
import ./member_table { MemberTable }
import ./team_layout { TeamLayout }
import ./team_settings { SettingsFields, work_rules }

view TeamScreen(team_id: Text) at "/teams/{team_id}/members" in TeamLayout {
  live team = await Server.teams.one(team_id)
  live members = await Server.roster.members(team_id)
  live settings = @team.settings

  <title>"Team · {isolated(@settings.name)}"</title>
  <header>
    <hgroup>
      <h1>"Team"</h1>
      <p>
        "Each person has {@settings.limit.with_noun("sponsorship", "sponsorships")}, "
        "and a new task gets {@settings.grace_days.with_noun("day", "days")} of grace. "
        {work_rules(@settings)}
      </p>
    </hgroup>
  </header>
  <div class.with-aside={@team.is_lead}>
    <MemberTable team={@team} members={@members}/>
    if @team.is_lead {
      <aside class="stack">
        <InvitationCard team_id={team_id}/>
        <SettingsForm team_id={team_id} settings={@settings}/>
      </aside>
    }
  </div>
}

view SettingsForm(team_id: Text, settings: Settings) {
  var draft = Draft.of(settings)

  <form
    class="card"
    edits={edit @draft}
    key={team_id}
    on.submit={
      await Server.teams.change_settings(team_id, form)
      toasts.show("The settings are saved.", kind: :success)
    }
  >
    <h2>"Settings"</h2>
    <SettingsFields draft={edit @draft}/>
    <small class="muted">
      "Tasks that are already here keep their deadlines, and people keep the work that they have. "
      "A new quiet period applies to all work at once."
    </small>
    <button>"Save settings"</button>
  </form>
}
