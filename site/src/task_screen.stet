// One task, with where it stands and its history.
import avatar { Avatar }
import editing { Draft }
import icons { Icon }
import locale
import ../../share/isolating { isolated }
import ../../src/cards { Card, Status }
import ../../src/history
import ../../src/tasks
import ./layout { Field }
import ./lifeline { Fuse, PaceNote }
import ./task_buttons { TaskButtons }
import ./task_history { TaskHistory }
import ./task_title { title_of }
import ./team_layout { TeamLayout }

view TaskScreen(
  team_id: Text,
  id: Text,
  cursor: Text = "",
) at "/teams/{team_id}/tasks/{id}" in TeamLayout {
  live card = await Server.tasks.one(team_id, id)
  live excerpt = await Server.history.of_task(team_id, id, cursor)
  var is_editing = false

  <title>"{title_of(@card)}"</title>
  <div class="with-aside task-screen">
    if @is_editing {
      <WordingEditor card={@card} on.close={@is_editing = false}/>
    } else {
      <div class="stack">
        <div class="task-title">
          <h1>{title_of(@card)}</h1>
          if @card.offers.has(:reword) {
            <button class="ghost small" on.click={@is_editing = true}>
              <Icon name={icons.pencil}/>"Edit"
            </button>
          }
        </div>
        if not @card.wording.notes.is_blank() { <p class="as-typed">{@card.wording.notes}</p> }
      </div>
    }
    <Standing card={@card}/>
    <TaskHistory team_id={team_id} id={id} excerpt={@excerpt} is_latest={cursor.is_empty()}/>
  </div>
}

view WordingEditor(card: Card, on.close) {
  var draft = Draft.of(card.wording)

  <form
    edits={edit @draft}
    key={card.id}
    on.submit={
      await Server.tasks.reword(card.team_id, card.id, form)
      on.close()
    }
  >
    <Field label="Title" value={edit @draft.title} required autofocus/>
    <div>
      <label>"Why it matters" <textarea rows="4" value={edit @draft.notes}></textarea></label>
    </div>
    <footer>
      <button type="button" on.click={on.close()}>"Cancel"</button>
      <button class="primary">"Save"</button>
    </footer>
  </form>
}

view Standing(card: Card) {
  <aside class="card stack standing {card.status.name}" class.stalled={card.is_stalled}>
    <h2>
      {if card.is_stalled { "Stalled" } else { status_label(card.status) }}
    </h2>
    <p class="muted">{explanation(card)}</p>
    if card.status is :lapsing_soon | :in_grace { <Fuse card={card}/> }
    if card.pace is some(pace) { <PaceNote pace={pace}/> }
    for i, name in card.sponsor_names key i {
      <div class="person"><Avatar name={name}/><strong>{name}</strong></div>
    }
    <TaskButtons card={card}/>
  </aside>
}

table status_label(status: Status) -> Str {
  :lapsing_soon   => "Lapsing soon"
  :in_grace       => "In its grace period"
  :single_sponsor => "On a single sponsor"
  :well_backed    => "Well backed"
  :lapsed         => "On the shelf"
  :in_progress    => "In progress"
  :finished       => "Finished"
  :dropped        => "Dropped"
}

fn explanation(card: Card) -> Text {
  if card.work is some(work) and card.worker_name is some(worker_name) {
    name = isolated(worker_name)
    if card.is_stalled { return "It's still in {name}'s name." }
    closing = work.closing else return "{name} is working on it."
    way_back = if closing.outcome is :dropped { " One sponsorship brings it back." } else { "" }
    return "{name} worked on it until {locale.date_time(closing.at)}.{way_back}"
  }

  deadline = locale.date_time(card.lapses_at)
  if card.status is :lapsed {
    return "It lapsed on {deadline}. One sponsorship brings it back."
  }

  if card.sponsor_names.is_empty() { return "It needs a sponsor by {deadline}." }
  if card.grace_left > 0s {
    return "Its grace period ends on {deadline}. After that, it depends on:"
  }

  "Its grace period is over, so it depends on:"
}
