// A searchable table of tasks, which the server sends a page at a time.
import locale
import extra/data_table { Query, ServerPage }
import ../../share/searching { max_search_length }
import ../../src/cards { Card }
import ./task_buttons { TaskButtons }
import ./task_title { TaskLink }

pub view ArchiveTable(
  found: ServerPage<Card>,
  query: Query,
  label: Str,
  person_heading: Str,
  date_heading: Str,
  empty: Str,
  on.query: Query,
) {
  live has_dropped = found.rows.any(card => card.status is :dropped)  // It has two buttons.
  live columns = [
    data_table.column("title", "Task"),
    data_table.column("person", person_heading, width: 170),
    data_table.column("date", date_heading, width: 140),
    data_table.actions_column("Actions", width: if @has_dropped { 240 } else { 140 }),
  ]
  live table = data_table.table(
    found.rows,
    card => card.id,
    @columns,
    query,
    default_sort: "-date",
    server_total: found.total,
    is_loading: found.query != query,
    on.query: on.query(value),
  )

  <div class="stack archive">
    <data_table.Search
      table={@table}
      label="Search titles, notes and names"
      maxlength={max_search_length}
    />
    <data_table.Table table={@table} label={label} empty={empty} class="in-pane">
      view cell(card, field) {
        match field {
          "title" => <Summary card={card}/>
          "person" => "{card.worker_name else card.author_name}"
          "date" => "{locale.moment_date(card.work?.closing?.at else card.lapses_at)}"
          else => <TaskButtons card={card}/>
        }
      }
    </data_table.Table>
    <data_table.Footer table={@table}/>
  </div>
}

view Summary(card: Card) {
  <div class="task-heading">
    <TaskLink card={card}/>
    if card.status is :dropped {
      <span class="badge">"Dropped"</span>
    } else {
      <small class="muted excerpt">{card.wording.notes}</small>
    }
  </div>
}
