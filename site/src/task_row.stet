// One task in the backlog.
import widgets/relative_time { RelativeTime }
import ../../src/cards { Card }

pub view TaskRow(card: Card) {
  <li tabindex="-1">
    <div class="task-heading">
      <h3>{card.wording.title}</h3>
      <small class="muted">
        "{card.author_name} · " <RelativeTime at={card.added_at} is_past={true}/>
      </small>
    </div>
    <Lifeline card={card}/>
  </li>
}

// Shows what's keeping a live task alive.
pub view Lifeline(card: Card) {
  <div class="lifeline">
    <span>"Lapses in {countdown(card.grace_left)}"</span>
    <div class="fuse" aria-hidden="true">
      <div style.width="{card.grace_left * 100 / card.grace}%"></div>
    </div>
  </div>
}

// This rounds down, so that it doesn't promise hours that aren't there.
fn countdown(left: Duration) -> Text {
  (days, hours, minutes) = (left / 24h, left / 1h % 24, left / 1m % 60)
  if days > 0 {
    "{days}d {hours}h"
  } else if hours > 0 {
    "{hours}h {minutes}m"
  } else {
    "{minutes}m"
  }
}

expect countdown(47h + 59m) == "1d 23h"
expect countdown(23h + 59m) == "23h 59m"
expect countdown(1m) == "1m"
