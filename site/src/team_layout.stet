// The frame around a team's screens.
import icons { Icon }
import router
import widgets/dialog
import widgets/toasts
import widgets/tooltips
import ../../src/account
import ../../src/teams
import ./layout { AccountLinks, Layout }

pub view TeamLayout(team_id: Text, children: view()) at "/teams/{team_id}" in Layout {
  live team = await Server.teams.one(team_id)
  live name = await Server.account.my_name()

  task live { await Server.follow_changes() }

  <div class="shell side">
    <header>
      <a class="brand" href="/" title="All your teams">
        <Icon name={icons.flame}/><span class="team-name">{@team.settings.name}</span>
      </a>
      <nav>
        <NavLink section="" href="/teams/{team_id}">
          <Icon name={icons.list_todo}/>"Backlog"
        </NavLink>
        <NavLink section="work" href="/teams/{team_id}/work">
          <Icon name={icons.hammer}/>"Work"
        </NavLink>
        <NavLink section="shelf" href="/teams/{team_id}/shelf">
          <Icon name={icons.archive}/>"Shelf"
        </NavLink>
        <NavLink section="members" href="/teams/{team_id}/members">
          <Icon name={icons.users}/>"Team"
        </NavLink>
        <a href="/" class="wide-only"><Icon name={icons.arrow_left_right}/>"Switch team"</a>
      </nav>
      <AccountLinks name={@name}/>
    </header>
    <main class="flow">children()</main>
  </div>
  <dialog.ConfirmDialog/>
  <toasts.ToastList/>
  <tooltips.Tooltips/>
}

// `section` is what follows the team's id in the address.
view NavLink(section: Str, children: view(), ...a) {
  live is_open = (router.segments().get(2) else "") == section

  <a aria-current={if @is_open { "page" }} ...>
    children()
  </a>
}
