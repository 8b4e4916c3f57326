// A team's members, with the buttons to leave, remove someone, or pass on or take the lead.
import avatar { Avatar }
import calls
import icons { Icon }
import router
import extra/data_table
import widgets/dialog
import ../../share/isolating { isolated }
import ../../src/roster { Member }
import ../../src/teams { TeamSummary }

pub view MemberTable(team: TeamSummary, members: List<Member>) {
  live columns = [
    data_table.column("name", "Name"),
    data_table.column("sponsorships", "Sponsorships in use", width: 180),
    data_table.column("workload", "In progress", width: 115),
    data_table.actions_column("Actions", width: 190),
  ]
  live table = data_table.table(members, member => member.id, @columns, is_paged: false)

  <data_table.Table table={@table} label="Members" class="in-pane members">
    view cell(member, field) {
      match field {
        "name" => <Name member={member}/>
        "sponsorships" => <Flames used={member.sponsorships} limit={team.settings.limit}/>
        "workload" => <span class="workload">
          "{member.workload} of {team.settings.work_limit}"
        </span>
        else => {
          if team.is_lead and not member.is_me { <LeadButtons team_id={team.id} member={member}/> }
          if member.is_lead and member.is_disabled { <TakeLeadButton team_id={team.id}/> }
          if member.is_me and not team.is_lead { <LeaveButton team={team} member={member}/> }
        }
      }
    }
  </data_table.Table>
}

view Name(member: Member) {
  <div class="person">
    <Avatar name={member.name}/>
    <div class="row">
      <strong>{member.name}</strong>
      if member.is_lead { <span class="badge">"Lead"</span> }
      if member.is_disabled { <span class="badge warning">"Disabled"</span> }
    </div>
  </div>
}

view Flames(used: Int, limit: Int) {
  <div class="flames" role="img" aria-label="{used} of {limit}">
    for slot in 0..limit { <Icon name={icons.flame} class.lit={slot < used}/> }
    <small>"{used} of {limit}"</small>
  </div>
}

view LeadButtons(team_id: Text, member: Member) {
  live decision = calls.deciding_on(member.would_lapse)

  fn pass_lead() {
    detail = "You'll be an ordinary member, and only they can give it back."
    if await dialog.confirm(
      "Make {isolated(member.name)} the lead?",
      detail: detail,
      accept: "Pass it on",
    ) {
      await Server.roster.pass_lead(team_id, member.id)
    }
  }

  fn remove() {
    detail = "Their sponsorships end, {consequence(member)} The invitation link is turned off."
    if await dialog.confirm(
      "Remove {isolated(member.name)}?",
      detail: detail,
      accept: "Remove them",
      is_destructive: true,
    ) {
      await Server.roster.remove(team_id, member.id, @decision.seen)
    }
  }

  <div class="cell-buttons">
    if not member.is_disabled {
      <button
        class="ghost small"
        aria-label="Make {member.name} the lead"
        on.click={await pass_lead()}
      >
        "Make lead"
      </button>
    }
    <button class="ghost small" aria-label="Remove {member.name}" on.click={await remove()}>
      "Remove"
    </button>
  </div>
}

view TakeLeadButton(team_id: Text) {
  fn take_lead() {
    detail = "The former lead stays on the team. The invitation link is turned off."
    if await dialog.confirm("Take the lead?", detail: detail, accept: "Take it") {
      await Server.roster.take_lead(team_id)
    }
  }

  <div class="cell-buttons">
    <button class="small" on.click={await take_lead()}>"Take the lead"</button>
  </div>
}

view LeaveButton(team: TeamSummary, member: Member) {
  live decision = calls.deciding_on(member.would_lapse)

  fn leave() {
    detail = "Your sponsorships end, {consequence(member)} The invitation link is turned off."
    if await dialog.confirm(
      "Leave {isolated(team.settings.name)}?",
      detail: detail,
      accept: "Leave",
      is_destructive: true,
    ) {
      await Server.roster.leave(team.id, @decision.seen)
      router.push("/")
    }
  }

  <div class="cell-buttons">
    <button class="ghost small" on.click={await leave()}>"Leave the team"</button>
  </div>
}

fn consequence(member: Member) -> Text {
  if member.would_lapse == 0 { return "and no task will lapse straight away." }
  "so {member.would_lapse.with_noun("task", "tasks")} will lapse."
}
