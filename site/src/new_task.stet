// The dialog for adding a task.
import calls
import extra/data_table { Query }
import widgets/dialog
import widgets/toasts
import ../../share/searching { max_search_length }
import ../../src/archive
import ../../src/tasks
import ./layout { Field }
import ./task_title { title_of }

pub view NewTaskDialog(team_id: Text, on.close) {
  var title = ""
  var notes = ""

  // Escape or a click beside the dialog may be a slip, unlike Cancel.
  fn dismiss() {
    is_empty = @title.is_blank() and @notes.is_blank()
    if is_empty
        or await dialog.confirm(
          "Discard this task?",
          accept: "Discard",
          decline: "Keep writing",
          is_destructive: true,
        ) {
      await on.close()
    }
  }

  <dialog.Dialog aria-label="New task" class="wide-dialog" on.close={await dismiss()}>
    <form
      on.submit={
        _ = await Server.tasks.add(team_id, form)
        form.reset()
        toasts.show("Your task is in the backlog.", kind: :success)
        await on.close()
      }
    >
      <h2>"New task"</h2>
      <Field
        label="Title"
        name="title"
        required
        autofocus
        autocomplete="off"
        on.input={@title = value}
      />
      if @title.trim().char_count() >= 3 and @title.char_count() <= max_search_length {
        <SimilarIdeas team_id={team_id} title={@title}/>
      }
      <div>
        <label>
          "Why it matters"
          <textarea
            name="notes"
            rows="4"
            placeholder="Optional"
            on.input={@notes = value}
          ></textarea>
        </label>
      </div>
      <footer>
        <button type="button" on.click={on.close()}>"Cancel"</button>
        <button class="primary">"Add to the backlog"</button>
      </footer>
    </form>
  </dialog.Dialog>
}

// An idea that comes up again may be better revived than added twice.
view SimilarIdeas(team_id: Text, title: Text) {
  live latest = Server.archive.shelf(team_id, Query { search: title, page_size: 3 })
  live found = calls.keep_previous(@latest)

  if @found.value is some(page) and page.total > 0 {
    <div class="similar" role="status">
      <strong>"Already on the shelf"</strong>
      <div>"Each opens in a new tab."</div>
      <ul>
        for card in page.rows {
          <li>
            <a href="/teams/{team_id}/tasks/{card.id}" target="_blank">{title_of(card)}</a>
          </li>
        }
      </ul>
    </div>
  }
}
