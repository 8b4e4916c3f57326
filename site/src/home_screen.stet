// The first screen: the teams that someone is on, and a form to start one.
import avatar { Avatar }
import editing { Draft }
import router
import ../../src/backlog
import ../../src/teams { Settings, TeamSummary }
import ./layout { HomeLayout }
import ./team_settings { SettingsFields }

view HomeScreen() at "/" in HomeLayout {
  live my_teams = await Server.teams.mine()

  <title>"Your teams"</title>
  <h1>"Your teams"</h1>
  <div class="with-aside">
    <ul class="team-cards">
      for team in @my_teams { <TeamCard team={team}/> }
      if @my_teams.is_empty() {
        <li class="empty">
          "You aren't on a team yet. Start one here, or ask your lead for an invitation link."
        </li>
      }
    </ul>
    <NewTeamForm/>
  </div>
}

view TeamCard(team: TeamSummary) {
  live tasks = Server.backlog.live_tasks(team.id)

  <li class="card stack team-card">
    <div class="row">
      <h2><a href="/teams/{team.id}">{team.settings.name}</a></h2>
      if @tasks is some(tasks) {
        lapsing = tasks.count(card => card.status is :lapsing_soon)
        <span class="badge">"{tasks.size} live"</span>
        if lapsing > 0 { <span class="badge danger">"{lapsing} lapsing soon"</span> }
      }
      if team.is_lead { <span class="badge end">"You lead"</span> }
    </div>
    <p class="muted">
      "{team.settings.grace_days.with_noun("day", "days")} of grace · "
      "{team.settings.limit.with_noun("sponsorship", "sponsorships")} each"
    </p>
    <div class="faces">
      for i, name in team.member_names key i { <Avatar name={name}/> }
    </div>
  </li>
}

view NewTeamForm() {
  var draft = Draft<Settings>.blank().preset((edit new) => {
    new.grace_days.set(14)
    new.limit.set(3)
    new.work_limit.set(3)
    new.quiet_days.set(14)
  })

  <form
    class="card"
    edits={edit @draft}
    key="new"
    on.submit={
      team_id = await Server.teams.create(form)
      router.push("/teams/{team_id}/members")
    }
  >
    <h2>"Start a team"</h2>
    <SettingsFields draft={edit @draft} autocomplete="off"/>
    <button class="primary">"Create team"</button>
  </form>
}
