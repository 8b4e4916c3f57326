// The ideas that have lapsed.
import extra/data_table { Query }
import ../../src/archive
import ./archive_table { ArchiveTable }
import ./team_layout { TeamLayout }

view ShelfScreen(
  team_id: Text,
  edit search: Text = "",
  edit sort: Text = "",
  edit page: Int = 1,
  edit page_size: Int = 25,
) at "/teams/{team_id}/shelf" in TeamLayout {
  // This is written twice, since an awaited query can use the view's parameters but not `@query`.
  live query = Query { search: @search, sort: @sort, page: @page, page_size: @page_size }
  live found = await Server.archive.shelf(team_id, Query {
    search: @search,
    sort: @sort,
    page: @page,
    page_size: @page_size,
  })

  <title>"Shelf"</title>
  <header>
    <hgroup>
      <h1>"Shelf"</h1>
      <p>
        "These ideas have lapsed, but they aren't lost. One sponsorship brings any of them back."
      </p>
    </hgroup>
  </header>
  <ArchiveTable
    found={@found}
    query={@query}
    label="Lapsed tasks"
    person_heading="Added by"
    date_heading="Lapsed"
    empty="Nothing has lapsed."
    on.query={
      (@search, @sort, @page, @page_size) = (value.search, value.sort, value.page, value.page_size)
    }
  />
}
