// A task's history, and the form for commenting on it.
import avatar { Avatar }
import router
import widgets/relative_time { RelativeTime }
import ../../share/isolating { isolated }
import ../../src/history { Excerpt }

pub view TaskHistory(team_id: Text, id: Text, excerpt: Excerpt, is_latest: Bool) {
  <div class="stack history">
    <h2>"History"</h2>
    if excerpt.earlier is some(cursor) {
      <a href="/teams/{team_id}/tasks/{id}?cursor={cursor}">"Earlier history"</a>
    }
    <ol>
      for line in excerpt.lines {
        <li>
          <Avatar name={line.actor_name}/>
          <div>
            <span class="deed"><strong>{isolated(line.actor_name)}</strong>" {line.deed}"</span>
            <small class="muted">" · " <RelativeTime at={line.at} is_past={true}/></small>
            if line.comment is some(comment) { <p class="comment as-typed">{comment}</p> }
            if line.old_notes is some(notes) { <OldNotes notes={notes}/> }
          </div>
        </li>
      }
    </ol>
    if not is_latest { <a href="/teams/{team_id}/tasks/{id}">"Latest history"</a> }
    <form
      on.submit={
        await Server.history.comment(team_id, id, form)
        form.reset()
        if not is_latest { router.replace("/teams/{team_id}/tasks/{id}") }
      }
    >
      <div>
        <textarea
          name="text"
          aria-label="Your comment"
          placeholder="Make the case for it, or ask a question"
          required
        ></textarea>
      </div>
      <button>"Comment"</button>
    </form>
  </div>
}

view OldNotes(notes: Str) {
  <details>
    <summary>"Previous notes"</summary>
    if notes.is_empty() {
      <p class="muted">"There were none."</p>
    } else {
      <p class="as-typed">{notes}</p>
    }
  </details>
}
