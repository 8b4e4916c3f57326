// The buttons that start a task, and those for what follows.
import calls
import icons { Icon }
import locale
import widgets/dialog
import widgets/menus
import widgets/toasts
import ../../share/isolating { isolated }
import ../../src/cards { Card, Work }
import ../../src/roster
import ../../src/work { Outcome, PuttingBack }
import ./task_title { quoted, title_of }

pub view StartButton(card: Card) {
  live decision = calls.deciding_on(card.wording)

  fn start() {
    title = quoted(card)
    if await dialog.confirm(
      "Start {title}?",
      detail: effect_of_starting(card),
      accept: "Start it",
    ) {
      await Server.work.start(card.team_id, card.id, @decision.seen)
      toasts.show("You're working on {title}.", kind: :success)
    }
  }

  <button class="ghost small" aria-label="Start {title_of(card)}" on.click={await start()}>
    <Icon name={icons.play}/>"Start"
  </button>
}

fn effect_of_starting(card: Card) -> Text {
  freed = match card.sponsor_names.size {
    0 => ""
    1 => " Its sponsorship is freed."
    else => " Its {card.sponsor_names.size} sponsorships are freed."
  }

  "It becomes yours, and leaves the backlog.{freed}"
}

// For the task's worker and the lead.
pub view WorkerButtons(card: Card, assignment: Work) {
  live decision = calls.deciding_on(assignment)
  live members = Server.roster.members(card.team_id)

  fn close(outcome: Outcome) {
    await Server.work.close(card.team_id, card.id, @decision.seen, outcome)
  }

  <button class="small" aria-label="Finish {title_of(card)}" on.click={await close(:finished)}>
    <Icon name={icons.check}/>"Finish"
  </button>
  <menus.Menu class="ghost icon small" aria-label="More for {title_of(card)}">
    view label() { <Icon name={icons.ellipsis}/> }
    for member in @members else [] if member.id != assignment.worker_id and not member.is_disabled {
      <menus.MenuItem
        on.click={await Server.work.hand_over(card.team_id, card.id, @decision.seen, member.id)}
      >
        "Hand to {isolated(member.name)}"
      </menus.MenuItem>
    }
    <menus.MenuItem on.click={await close(:dropped)}>"Drop it unfinished"</menus.MenuItem>
  </menus.Menu>
}

pub view CheckInButton(card: Card) {
  <button
    class="small"
    aria-label="Still on it: {title_of(card)}"
    on.click={
      await Server.work.check_in(card.team_id, card.id)
      toasts.show("You've checked in.", kind: :success)
    }
  >
    "Still on it"
  </button>
}

pub view TakeOverButton(card: Card, assignment: Work) {
  live decision = calls.deciding_on(assignment)

  <button
    class="small"
    aria-label="Take over {title_of(card)}"
    on.click={
      title = quoted(card)
      await Server.work.take_over(card.team_id, card.id, @decision.seen)
      toasts.show("You're working on {title}.", kind: :success)
    }
  >
    "Take over"
  </button>
}

pub view PutBackButton(card: Card, assignment: Work) {
  // The server refuses unless it finds the same (see `work.PuttingBack`).
  live would_lapse = card.grace_left == 0s
  live decision = calls.deciding_on(PuttingBack { work: assignment, would_lapse: @would_lapse })

  fn put_back() {
    (title, detail) = (quoted(card), effect_of_putting_back(card, @would_lapse))
    if await dialog.confirm("Put back {title}?", detail: detail, accept: "Put it back") {
      await Server.work.put_back(card.team_id, card.id, @decision.seen)
      toasts.show("{title} has been put back.", kind: :success)
    }
  }

  <button class="ghost small" aria-label="Put back {title_of(card)}" on.click={await put_back()}>
    "Put back"
  </button>
}

fn effect_of_putting_back(card: Card, would_lapse: Bool) -> Text {
  if would_lapse {
    return "Its grace period is over, so it goes to the shelf, with no worker and no sponsors."
  }

  deadline = locale.date_time(card.lapses_at)
  "It stays in the backlog, with no worker and no sponsors. Its grace period ends on {deadline}."
}

pub view ReopenButton(card: Card) {
  <button
    class="ghost small"
    aria-label="Reopen {title_of(card)}"
    on.click={await Server.work.reopen(card.team_id, card.id)}
  >
    <Icon name={icons.rotate_ccw}/>"Reopen"
  </button>
}
