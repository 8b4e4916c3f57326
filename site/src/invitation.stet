// The card where a lead gets the invitation link, and the screen that the link opens.
import browser
import icons { Icon }
import router
import widgets/toasts
import ../../share/isolating { isolated }
import ../../src/invitations
import ./layout { HomeLayout }
import ./team_settings { work_rules }

pub view InvitationCard(team_id: Text) {
  live answer = Server.invitations.current_code(team_id)

  <div class="card stack">
    <h2>"Invite people"</h2>
    match @answer {
      none => <p class="skeleton"></p>
      some(some(code)) => <InvitationLink team_id={team_id} code={code}/>
      some(none) => {
        <p class="muted">"Nobody can join until you make a link and send it to them."</p>
        <button class="primary" on.click={await Server.invitations.renew(team_id)}>
          <Icon name={icons.link}/>"Make a link"
        </button>
      }
    }
  </div>
}

view InvitationLink(team_id: Text, code: Text) {
  var origin = ""
  live link: Text = "{@origin}/join/{team_id}/{code}"

  task find_origin { @origin = window.origin }

  <p class="muted">"Anyone who has this link can join."</p>
  <input aria-label="Invitation link" readonly value={@link}/>
  <div class="row">
    <button
      class="primary small"
      on.click={
        if await Clipboard.write(@link) {
          toasts.show("The link is copied.", kind: :success)
        } else {
          toasts.show("Your browser wouldn't copy it. Select the link instead.", kind: :warning)
        }
      }
    >
      "Copy"
    </button>
    <button class="ghost small" on.click={await Server.invitations.renew(team_id)}>
      "Replace"
    </button>
    <button class="ghost small" on.click={await Server.invitations.turn_off(team_id)}>
      "Turn off"
    </button>
  </div>
}

view JoinScreen(team_id: Text, code: Text) at "/join/{team_id}/{code}" in HomeLayout {
  live invitation = await Server.invitations.preview(team_id, code)
  live settings = @invitation.settings

  <title>"Join {isolated(@settings.name)}"</title>
  <div class="card stack lone-card">
    <hgroup>
      <h1>{@settings.name}</h1>
      <p>
        "Led by {isolated(@invitation.lead_name)} · {@invitation.member_count.with_noun("member", "members")}"
      </p>
    </hgroup>
    <p>
      "A new task here has {@settings.grace_days.with_noun("day", "days")} to find a sponsor, "
      "and each person can sponsor {@settings.limit} at a time. "
      {work_rules(@settings)}
    </p>
    if @invitation.is_member {
      <p class="muted">"You're already on this team."</p>
      <a class="button primary" href="/teams/{team_id}">"Open the team"</a>
    } else {
      <button
        class="primary"
        on.click={
          await Server.invitations.accept(team_id, code)
          router.replace("/teams/{team_id}")
        }
      >
        "Join the team"
      </button>
    }
  </div>
}
