// The dialog for adding a task.
import widgets/dialog
import ../../src/tasks
import ./layout { Field }

pub view NewTaskDialog(team_id: Text, on.close) {
  <dialog.Dialog aria-label="New task" class="wide-dialog" on.close={on.close()}>
    <form
      on.submit={
        _ = await Server.tasks.add(team_id, form)
        form.reset()
        await on.close()
      }
    >
      <h2>"New task"</h2>
      <Field label="Title" name="title" required autofocus autocomplete="off"/>
      <div>
        <label>
          "Why it matters" <textarea name="notes" rows="4" placeholder="Optional"></textarea>
        </label>
      </div>
      <footer>
        <button type="button" on.click={on.close()}>"Cancel"</button>
        <button class="primary">"Add to the backlog"</button>
      </footer>
    </form>
  </dialog.Dialog>
}
