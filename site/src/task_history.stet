// A task's history, and the form for commenting on it.
import avatar { Avatar }
import widgets/relative_time { RelativeTime }
import ../../src/history { Line }

pub view TaskHistory(team_id: Text, id: Text, lines: List<Line>) {
  <div class="stack history">
    <h2>"History"</h2>
    <ol>
      for line in lines {
        <li>
          <Avatar name={line.actor_name}/>
          <div>
            <span class="deed"><strong>{line.actor_name}</strong>" {line.deed}"</span>
            <small class="muted">" · " <RelativeTime at={line.at} is_past={true}/></small>
            if line.comment is some(comment) { <p class="comment as-typed">{comment}</p> }
          </div>
        </li>
      }
    </ol>
    <form
      on.submit={
        await Server.history.comment(team_id, id, form)
        form.reset()
      }
    >
      <div>
        <textarea
          name="text"
          aria-label="Your comment"
          placeholder="Make the case for it, or ask a question"
          required
        ></textarea>
      </div>
      <button>"Comment"</button>
    </form>
  </div>
}
