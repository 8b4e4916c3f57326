// The living list, with the tasks that are nearest to lapsing at the top.
import icons { Icon }
import extra/data_table { Query }
import widgets/relative_time { RelativeTime }
import ../../share/isolating { isolated }
import ../../src/archive
import ../../src/backlog { PutBack }
import ../../src/cards { Card, Status }
import ../../src/sponsoring
import ../../src/teams
import ../../src/work
import ./my_sponsorships { MySponsorships }
import ./new_task { NewTaskDialog }
import ./task_group { TaskGroup, TaskList }
import ./task_title { TaskLink }
import ./team_layout { TeamLayout }

view BacklogScreen(team_id: Text, put_back_page: Int = 1) at "/teams/{team_id}" in TeamLayout {
  live team = await Server.teams.one(team_id)
  live tasks = await Server.backlog.live_tasks(team_id)
  live put_back = await Server.backlog.put_back(team_id, put_back_page)
  live sponsored = await Server.sponsoring.mine(team_id)
  live lapsed = await Server.archive.shelf(team_id, Query { page_size: 3 })
  live stalled = await Server.work.stalled_count(team_id)
  live limit = @team.settings.limit
  live grace = @team.settings.grace_days.with_noun("day", "days")
  var is_adding = false

  <title>"Backlog · {isolated(@team.settings.name)}"</title>
  <header>
    <hgroup>
      <h1>"Backlog"</h1>
      <p>"A new task has {@grace}. After that, it stays only while someone sponsors it."</p>
    </hgroup>
    <button class="primary" on.click={@is_adding = true}>
      <Icon name={icons.plus}/>"Add a task"
    </button>
  </header>
  <dl class="stats">
    <div><dt>"Live tasks"</dt><dd>"{@tasks.size}"</dd></div>
    <div><dt>"Lapsing soon"</dt><dd>"{@tasks.count(it => it.status is :lapsing_soon)}"</dd></div>
    <div>
      <dt>"On a single sponsor"</dt><dd>"{@tasks.count(it => it.status is :single_sponsor)}"</dd>
    </div>
    <div><dt>"Yours to spend"</dt><dd>"{@limit - @sponsored.size} of {@limit}"</dd></div>
    <div><dt><a href="/teams/{team_id}/work">"Stalled"</a></dt><dd>"{@stalled}"</dd></div>
  </dl>
  <div class="with-aside">
    <div class="groups">
      if not @put_back.cards.is_empty() {
        <PutBackGroup team_id={team_id} found={@put_back} page={put_back_page}/>
      }
      if @tasks.is_empty() {
        <p class="empty">"Nothing is live right now. Add the first thing that comes to mind."</p>
      }
      <StatusGroup
        tasks={@tasks}
        status={:lapsing_soon}
        title="Lapsing soon"
        note="No sponsor, and three days or less to find one."
      />
      <StatusGroup
        tasks={@tasks}
        status={:single_sponsor}
        title="On a single sponsor"
        note="After its grace period, each lasts only as long as one person wants."
      />
      <StatusGroup
        tasks={@tasks}
        status={:well_backed}
        title="Well backed"
        note="Starting one of these frees several sponsorships."
      />
      <StatusGroup
        tasks={@tasks}
        status={:in_grace}
        title="In their grace period"
        note="No sponsor yet, and no hurry."
      />
    </div>
    <aside>
      <MySponsorships sponsored={@sponsored} limit={@limit}/>
      if @lapsed.total > 0 { <LatestLapses tasks={@lapsed.rows}/> }
    </aside>
  </div>
  if @is_adding {
    <NewTaskDialog team_id={team_id} on.close={@is_adding = false}/>
  }
}

// Lists the tasks that have this status, if there are any.
view StatusGroup(tasks: List<Card>, status: Status, title: Str, note: Str) {
  live members = tasks.filter(card => card.status == status)

  if not @members.is_empty() {
    <TaskGroup id={status.name} class={status.name} title={title} note={note}>
      <TaskList cards={@members}/>
    </TaskGroup>
  }
}

view PutBackGroup(team_id: Text, found: PutBack, page: Int) {
  <TaskGroup
    id="put_back"
    class="put_back"
    title="Put back"
    note="You sponsored these before they were started. Nobody is working on them now."
  >
    <TaskList cards={found.cards}/>
    if page > 1 or found.has_earlier {
      <p class="row">
        if page > 1 { <a href="/teams/{team_id}">"Latest put back"</a> }
        if found.has_earlier {
          <a href="/teams/{team_id}?put_back_page={page + 1}">"Put back earlier"</a>
        }
      </p>
    }
  </TaskGroup>
}

// Without this, a task would leave the screen with no trace.
view LatestLapses(tasks: List<Card>) {
  <div class="latest-lapses">
    <h2>"Last to lapse"</h2>
    <ul class="list">
      for card in tasks {
        <li>
          <div>
            <TaskLink card={card}/><small><RelativeTime at={card.lapses_at} is_past={true}/></small>
          </div>
        </li>
      }
    </ul>
  </div>
}
