// The frame around a team's screens.
import icons { Icon }
import router
import widgets/dialog
import widgets/toasts
import widgets/tooltips
import ../../src/account
import ../../src/teams
import ./layout { AccountLinks, Brand, Layout }

pub view TeamLayout(team_id: Text, children: view()) at "/teams/{team_id}" in Layout {
  live team = await Server.teams.one(team_id)
  live name = await Server.account.my_name()

  task live { await Server.follow_changes() }

  <div class="shell side">
    <header>
      <a class="brand" href="/" title="All your teams">
        <Icon name={icons.flame}/>{@team.settings.name}
      </a>
      <nav>
        <a href="/teams/{team_id}" aria-current={if is_open("") { "page" }}>
          <Icon name={icons.list_todo}/>"Backlog"
        </a>
        <a href="/teams/{team_id}/shelf" aria-current={if is_open("shelf") { "page" }}>
          <Icon name={icons.archive}/>"Shelf"
        </a>
        <a href="/teams/{team_id}/members" aria-current={if is_open("members") { "page" }}>
          <Icon name={icons.users}/>"Team"
        </a>
        <a href="/" class="wide-only"><Icon name={icons.arrow_left_right}/>"Switch team"</a>
      </nav>
      <AccountLinks name={@name}/>
    </header>
    <main class="flow">children()</main>
  </div>
  <dialog.ConfirmDialog/>
  <toasts.ToastList/>
  <tooltips.Tooltips/>
}

// `section` is what follows the team's id in the address.
fn is_open(section: Str) -> Bool { (router.segments().get(2) else "") == section }
