// One task in the backlog, put back or in progress.
import avatar { Avatar }
import locale
import widgets/relative_time { RelativeTime }
import ../../share/isolating { isolated }
import ../../share/titles { shown_title }
import ../../src/cards { Card, Pace }
import ./sponsor_buttons { SponsorButton, WithdrawButton }
import ./work_buttons {
  CheckInButton, PutBackButton, ReopenButton, StartButton, TakeOverButton, WorkerButtons,
}

pub view TaskRow(card: Card) {
  <li tabindex="-1">
    <div class="task-heading">
      <TaskLink card={card}/>
      <small class="muted">
        "Added by {isolated(card.author_name)} · " <RelativeTime at={card.added_at} is_past={true}/>
      </small>
    </div>
    <Lifeline card={card}/>
    <TaskButtons card={card}/>
  </li>
}

pub view TaskLink(card: Card) {
  <h3 class="task-link">
    <a href="/teams/{card.team_id}/tasks/{card.id}">{shown_title(card.wording.title)}</a>
  </h3>
}

pub view TaskButtons(card: Card) {
  <div class="task-buttons">
    if card.offers.has(:sponsor) { <SponsorButton card={card}/> }
    if card.offers.has(:withdraw) { <WithdrawButton card={card}/> }
    if card.offers.has(:start) { <StartButton card={card}/> }
    if card.offers.has(:check_in) { <CheckInButton card={card}/> }
    if card.offers.has(:take_over) and card.work is some(work) {
      <TakeOverButton card={card} assignment={work}/>
    }
    if card.offers.has(:put_back) and card.work is some(work) {
      <PutBackButton card={card} assignment={work}/>
    }
    if card.offers.has(:close) and card.work is some(work) {
      <WorkerButtons card={card} assignment={work}/>
    }
    if card.offers.has(:reopen) { <ReopenButton card={card}/> }
  </div>
}

// Shows what's keeping a task off the shelf.
view Lifeline(card: Card) {
  if card.work is some(work) and card.worker_name is some(name) {
    <Worker name={name} started_at={work.started_at} pace={card.pace}/>
  } else if card.status is :lapsed {
    <div class="lifeline muted">"On the shelf"</div>
  } else if card.sponsor_names.is_empty() {
    <Fuse card={card}/>
  } else {
    <Sponsors card={card}/>
  }
}

view Worker(name: Str, started_at: Moment, pace: Pace?) {
  <div class="lifeline people">
    <Avatar name={name}/>
    <div class="caption">
      <span>{name}</span>
      <small class="muted">"started " <RelativeTime at={started_at} is_past={true}/></small>
      if pace is some(known) { <PaceNote pace={known}/> }
    </div>
  </div>
}

pub view PaceNote(pace: Pace) {
  match pace {
    :active(stalls_at, left) => <small
      class="pace"
      data-tip="It stalls on {locale.date_time(stalls_at)}"
    >
      "Stalls in {countdown(left)}"
    </small>
    :quiet(length) => <small class="pace warning">"Quiet for {countdown(length)}"</small>
    :worker_gone => <small class="pace warning">"Its worker has left"</small>
  }
}

pub view Fuse(card: Card) {
  <div class="lifeline" data-tip="Its grace ends on {locale.date_time(card.lapses_at)}">
    <span>"Lapses in {countdown(card.grace_left)}"</span>
    <div class="fuse" aria-hidden="true">
      <div style.width="{card.grace_left * 100 / card.grace}%"></div>
    </div>
  </div>
}

view Sponsors(card: Card) {
  live names = card.sponsor_names

  <div
    class="lifeline people"
    data-tip="Sponsored by {locale.list(@names.map(name => isolated(name)))}"
  >
    <div class="faces">
      for i, name in @names if i < 3 key i { <Avatar name={name}/> }
    </div>
    <div class="caption">
      <span>
        if @names is [only] { {only} } else { "{@names.size} sponsors" }
      </span>
      if card.grace_left > 0s {
        <small class="muted">"{countdown(card.grace_left)} grace"</small>
      }
    </div>
  </div>
}

// This rounds down, so that it doesn't promise hours that aren't there.
fn countdown(left: Duration) -> Text {
  (days, hours, minutes) = (left / 24h, left / 1h % 24, left / 1m % 60)
  if days > 0 {
    "{days}d {hours}h"
  } else if hours > 0 {
    "{hours}h {minutes}m"
  } else {
    "{minutes}m"
  }
}

expect countdown(47h + 59m) == "1d 23h"
expect countdown(23h + 59m) == "23h 59m"
expect countdown(1m) == "1m"
