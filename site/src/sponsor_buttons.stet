// The buttons that give and withdraw a sponsorship.
import calls { Seen }
import icons { Icon }
import widgets/dialog
import widgets/toasts
import ../../share/isolating { isolated }
import ../../src/cards { Card }
import ../../src/sponsoring
import ./task_title { quoted, title_of }

// If the person has no sponsorship left, this offers to move one.
pub view SponsorButton(card: Card) {
  live decision = calls.deciding_on(card.wording)
  live verb = if card.status is :lapsed { "Revive" } else { "Sponsor" }
  var is_moving = false

  <button
    class="small sponsor"
    aria-label="{@verb} {title_of(card)}"
    on.click={
      is_returning = card.status is :lapsed | :dropped
      await Server.sponsoring.sponsor(card.team_id, card.id, @decision.seen) catch refusal {
        if refusal.code != "none_left" { fail refusal }
        @is_moving = true
        return
      }

      if is_returning {
        toasts.show("{quoted(card)} is back in the backlog.", kind: :success)
      }
    }
  >
    <Icon name={icons.flame}/>{@verb}
  </button>
  if @is_moving {
    <MoveDialog target={card} on.close={@is_moving = false}/>
  }
}

view MoveDialog(target: Card, on.close) {
  live mine = Server.sponsoring.mine(target.team_id)
  live decision = calls.deciding_on(target.wording)

  <dialog.Dialog aria-label="Move a sponsorship" class="wide-dialog" on.close={on.close()}>
    <div class="stack">
      <hgroup>
        <h2>"You've used all of your sponsorships"</h2>
        <p>"To back {quoted(target)}, take one from another task."</p>
      </hgroup>
      <ul class="list">
        for source in @mine else [] {
          <li>
            <div>{isolated(title_of(source))} <Stake card={source}/></div>
            <button
              class="small"
              aria-label="Take it from {title_of(source)}"
              on.click={
                has_lapsed =
                  await Server.sponsoring.move(target.team_id, source.id, target.id, @decision.seen)
                if has_lapsed { toasts.show(lapse_notice(source)) }
                await on.close()
              }
            >
              "Take this one"
            </button>
          </li>
        }
      </ul>
      <div class="row"><button class="end" autofocus on.click={on.close()}>"Cancel"</button></div>
    </div>
  </dialog.Dialog>
}

pub view WithdrawButton(card: Card) {
  <button
    class="small sponsoring"
    aria-label="Withdraw from {title_of(card)}"
    on.click={if await Server.sponsoring.withdraw(card.team_id, card.id) { offer_undo(card) }}
  >
    <Icon name={icons.flame}/>"Withdraw"
  </button>
}

// This isn't in a view, since the task's row goes when it lapses.
action offer_undo(card: Card) {
  overlap if running

  if await toasts.show_with_button(lapse_notice(card), "Undo") {
    // allow(unchecked-edit): This card is the one that they withdrew from, and no refresh changes it.
    await Server.sponsoring.sponsor(card.team_id, card.id, Seen.of(card.wording))
  }
}

fn lapse_notice(card: Card) -> Text { "{quoted(card)} has lapsed, and is on the shelf." }

// Says how much a task depends on the reader's own sponsorship.
pub view Stake(card: Card) {
  others = card.sponsor_names.size - 1

  if card.hangs_on_me {
    <small class="warning">"It would lapse without you"</small>
  } else if others > 0 {
    <small class="muted">"It has {others.with_noun("other sponsor", "other sponsors")}"</small>
  } else {
    <small class="muted">"It's still in its grace period"</small>
  }
}
