// What the team is working on, and what it has closed.
import extra/data_table { Query }
import ../../src/archive
import ../../src/work
import ./archive_table { ArchiveTable }
import ./task_row { TaskRow }
import ./team_layout { TeamLayout }

view WorkScreen(
  team_id: Text,
  edit search: Text = "",
  edit sort: Text = "",
  edit page: Int = 1,
  edit page_size: Int = 10,
) at "/teams/{team_id}/work" in TeamLayout {
  live in_progress = await Server.work.in_progress(team_id)
  live stalled = @in_progress.filter(card => card.is_stalled)
  live active = @in_progress.filter(card => not card.is_stalled)
  live query = Query { search: @search, sort: @sort, page: @page, page_size: @page_size }
  live closed = await Server.archive.closed(team_id, Query {
    search: @search,
    sort: @sort,
    page: @page,
    page_size: @page_size,
  })

  <title>"Work"</title>
  <header>
    <hgroup>
      <h1>"Work"</h1>
      <p>
        "Work in progress needs no sponsor, but stalls if it goes quiet. "
        "A sponsor can bring back a dropped task."
      </p>
    </hgroup>
  </header>
  <div class="groups work">
    if not @stalled.is_empty() {
      <section class="group stalled" id="stalled">
        <hgroup>
          <h2>"Stalled"</h2>
          <p>"Any teammate can take one over, or put it back."</p>
        </hgroup>
        <ul class="task-list">
          for card in @stalled { <TaskRow card={card}/> }
        </ul>
      </section>
    }
    <section class="group in_progress" id="in_progress">
      <hgroup><h2>"In progress"</h2></hgroup>
      if @in_progress.is_empty() {
        <p class="empty">"Nobody is working on anything. Start a task from the backlog."</p>
      } else if @active.is_empty() {
        <p class="empty">"All of the work has stalled."</p>
      } else {
        <ul class="task-list">
          for card in @active { <TaskRow card={card}/> }
        </ul>
      }
    </section>
    <section class="group finished" id="closed">
      <hgroup><h2>"Closed"</h2></hgroup>
      <ArchiveTable
        found={@closed}
        query={@query}
        label="Finished and dropped tasks"
        person_heading="By"
        date_heading="Closed"
        empty="Nothing has been closed yet."
        on.query={
          (@search, @sort, @page, @page_size) =
            (value.search, value.sort, value.page, value.page_size)
        }
      />
    </section>
  </div>
}
