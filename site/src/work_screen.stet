// What the team is working on, and what it has finished.
import extra/data_table { Query }
import ../../src/archive
import ../../src/work
import ./archive_table { ArchiveTable }
import ./task_row { TaskRow }
import ./team_layout { TeamLayout }

view WorkScreen(
  team_id: Text,
  edit search: Text = "",
  edit sort: Text = "",
  edit page: Int = 1,
  edit page_size: Int = 10,
) at "/teams/{team_id}/work" in TeamLayout {
  live in_progress = await Server.work.in_progress(team_id)
  live query = Query { search: @search, sort: @sort, page: @page, page_size: @page_size }
  live closed = await Server.archive.closed(team_id, Query {
    search: @search,
    sort: @sort,
    page: @page,
    page_size: @page_size,
  })

  <title>"Work"</title>
  <header>
    <hgroup>
      <h1>"Work"</h1>
      <p>
        "Work in progress needs no sponsor and never lapses. A sponsor can bring back a dropped task."
      </p>
    </hgroup>
  </header>
  <div class="groups">
    <section class="group in_progress" id="in_progress">
      <hgroup><h2>"In progress"</h2></hgroup>
      if @in_progress.is_empty() {
        <p class="empty">"Nobody is working on anything. Start a task from the backlog."</p>
      } else {
        <ul class="task-list">
          for card in @in_progress { <TaskRow card={card}/> }
        </ul>
      }
    </section>
    <section class="group finished" id="closed">
      <hgroup><h2>"Done"</h2></hgroup>
      <ArchiveTable
        found={@closed}
        query={@query}
        label="Finished and dropped tasks"
        person_heading="By"
        date_heading="Closed"
        empty="Nothing has been finished yet."
        on.query={
          (@search, @sort, @page, @page_size) =
            (value.search, value.sort, value.page, value.page_size)
        }
      />
    </section>
  </div>
}
