// What's keeping a task off the shelf: its grace period, its sponsors or its worker.
import avatar { Avatar }
import locale
import widgets/relative_time { RelativeTime }
import ../../share/isolating { isolated }
import ../../src/cards { Card, Pace }

pub view Lifeline(card: Card) {
  if card.work is some(work) and card.worker_name is some(name) {
    <Worker name={name} started_at={work.started_at} pace={card.pace}/>
  } else if card.status is :lapsed {
    <div class="lifeline muted">"On the shelf"</div>
  } else if card.sponsor_names.is_empty() {
    <Fuse card={card}/>
  } else {
    <Sponsors card={card}/>
  }
}

view Worker(name: Str, started_at: Moment, pace: Pace?) {
  <div class="lifeline people">
    <Avatar name={name}/>
    <div class="caption">
      <span>{name}</span>
      <small class="muted">"started " <RelativeTime at={started_at} is_past={true}/></small>
      if pace is some(known) { <PaceNote pace={known}/> }
    </div>
  </div>
}

pub view PaceNote(pace: Pace) {
  match pace {
    :active(stalls_at, left) => <small
      class="pace"
      data-tip="It stalls on {locale.date_time(stalls_at)}"
    >
      "Stalls in {countdown(left)}"
    </small>
    :quiet(length) => <small class="pace warning">"Quiet for {countdown(length)}"</small>
    :worker_gone => <small class="pace warning">"Its worker has left"</small>
  }
}

pub view Fuse(card: Card) {
  <div class="lifeline" data-tip="Its grace ends on {locale.date_time(card.lapses_at)}">
    <span>"Lapses in {countdown(card.grace_left)}"</span>
    <div class="fuse" aria-hidden="true">
      <div style.width="{card.grace_left * 100 / card.grace}%"></div>
    </div>
  </div>
}

view Sponsors(card: Card) {
  live names = card.sponsor_names

  <div
    class="lifeline people"
    data-tip="Sponsored by {locale.list(@names.map(name => isolated(name)))}"
  >
    <div class="faces">
      for i, name in @names if i < 3 key i { <Avatar name={name}/> }
    </div>
    <div class="caption">
      <span>
        if @names is [only] { {only} } else { "{@names.size} sponsors" }
      </span>
      if card.grace_left > 0s {
        <small class="muted">"{countdown(card.grace_left)} grace"</small>
      }
    </div>
  </div>
}

// This rounds down, so that it doesn't promise hours that aren't there.
fn countdown(left: Duration) -> Text {
  (days, hours, minutes) = (left / 24h, left / 1h % 24, left / 1m % 60)
  if days > 0 {
    "{days}d {hours}h"
  } else if hours > 0 {
    "{hours}h {minutes}m"
  } else {
    "{minutes}m"
  }
}

expect countdown(47h + 59m) == "1d 23h"
expect countdown(23h + 59m) == "23h 59m"
expect countdown(1m) == "1m"
