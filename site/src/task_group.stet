// A group of tasks under a heading, as the backlog and work screens have them.
import widgets/relative_time { RelativeTime }
import ../../share/isolating { isolated }
import ../../src/cards { Card }
import ./lifeline { Lifeline }
import ./task_buttons { TaskButtons }
import ./task_title { TaskLink }

// Give it a class that has a --tone in style.css, which colors the heading's dot.
pub view TaskGroup(title: Str, note: Str? = none, children: view(), ...section) {
  <section class="group" ...>
    <hgroup>
      <h2>{title}</h2>
      if note is some(words) { <p>{words}</p> }
    </hgroup>
    children()
  </section>
}

pub view TaskList(cards: List<Card>) {
  <ul class="task-list">
    for card in cards { <TaskRow card={card}/> }
  </ul>
}

view TaskRow(card: Card) {
  <li tabindex="-1">
    <div class="task-heading">
      <TaskLink card={card}/>
      <small class="muted">
        "Added by {isolated(card.author_name)} · " <RelativeTime at={card.added_at} is_past={true}/>
      </small>
    </div>
    <Lifeline card={card}/>
    <TaskButtons card={card}/>
  </li>
}
