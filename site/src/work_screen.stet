// What the team is working on, and what it has closed.
import extra/data_table { Query }
import ../../src/archive
import ../../src/work
import ./archive_table { ArchiveTable }
import ./task_group { TaskGroup, TaskList }
import ./team_layout { TeamLayout }

view WorkScreen(
  team_id: Text,
  edit search: Text = "",
  edit sort: Text = "",
  edit page: Int = 1,
  edit page_size: Int = 10,
) at "/teams/{team_id}/work" in TeamLayout {
  live in_progress = await Server.work.in_progress(team_id)
  live stalled = @in_progress.filter(card => card.is_stalled)
  live active = @in_progress.filter(card => not card.is_stalled)

  // This is written twice, since an awaited query can use the view's parameters but not `@query`.
  live query = Query { search: @search, sort: @sort, page: @page, page_size: @page_size }
  live closed = await Server.archive.closed(team_id, Query {
    search: @search,
    sort: @sort,
    page: @page,
    page_size: @page_size,
  })

  <title>"Work"</title>
  <header>
    <hgroup>
      <h1>"Work"</h1>
      <p>
        "Work in progress needs no sponsor, but stalls if it goes quiet. "
        "A sponsor can bring back a dropped task."
      </p>
    </hgroup>
  </header>
  <div class="groups work">
    if not @stalled.is_empty() {
      <TaskGroup
        id="stalled"
        class="stalled"
        title="Stalled"
        note="Any teammate can take one over, or put it back."
      >
        <TaskList cards={@stalled}/>
      </TaskGroup>
    }
    <TaskGroup id="in_progress" class="in_progress" title="In progress">
      if @in_progress.is_empty() {
        <p class="empty">"Nobody is working on anything. Start a task from the backlog."</p>
      } else if @active.is_empty() {
        <p class="empty">"All of the work has stalled."</p>
      } else {
        <TaskList cards={@active}/>
      }
    </TaskGroup>
    <TaskGroup id="closed" class="finished" title="Closed">
      <ArchiveTable
        found={@closed}
        query={@query}
        label="Finished and dropped tasks"
        person_heading="By"
        date_heading="Closed"
        empty="Nothing has been closed yet."
        on.query={
          (@search, @sort, @page, @page_size) =
            (value.search, value.sort, value.page, value.page_size)
        }
      />
    </TaskGroup>
  </div>
}
