// How the page names a task. Every screen goes through these, since an old title may be invisible.
import ../../share/titles { quoted_title, shown_title }
import ../../src/cards { Card }

pub fn title_of(card: Card) -> Text { shown_title(card.wording.title) }

// For a sentence that names the task.
pub fn quoted(card: Card) -> Text { quoted_title(card.wording.title) }

pub view TaskLink(card: Card) {
  <h3 class="task-link">
    <a href="/teams/{card.team_id}/tasks/{card.id}">{title_of(card)}</a>
  </h3>
}
