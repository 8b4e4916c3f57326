// Tells people by mail that work on a task has ended. The change that ends it only queues the mail,
// so the two are saved together or not at all, and no change waits for the relay.
import error
import json { Json }
import settings { Given }
import smtp
import server/backend { Tx }
import server/jobs
import server/mail
import ../share/titles { shown_title }
import ./access { Teammate }
import ./account
import ./mail_settings { SetUp }
import ./notice { Ending, Notice }
import ./state { database, State }
import ./task { Status, Task }

data Letter { reader_id: Text, notice: Notice }
Letter is Json { is_saved = true }

data Outbox {}

Outbox is jobs.Queue {
  name = "task_mail"
  Value = Letter
}

// `task` is as the change has left it, and `worker_id` is the person whose work on it has ended.
pub fn announce(db: State, edit tx: Tx, me: Teammate, id: Str, task: Task, worker_id: Str)
    fails nothing {
  // On a site that has mail, one letter is asked for each of the people to tell, and no other.
  spec readers = me.people_to_tell(old tx.members, task, worker_id)
  claim before enqueue(_, reader_id, told) {
    readers.has(reader_id) and told.team_id == me.team_id and told.task_id == id
  }

  claim (any Given<SetUp>.get() returned set_up { not set_up.has_mail })
    or (enqueue.calls.size == readers.size and every one in readers { enqueue(_, one, _) called })

  // Otherwise it would pile up, and all go out on the day that the site got its settings.
  if not Given<SetUp>.get().has_mail { return }

  notice = Notice {
    team_id: me.team_id,
    task_id: id,
    team_name: me.team.settings.name,
    title: shown_title(task.wording.title),
    actor_name: account.name_of(db, me.id),
    ending: ending_of(task.status(tx.now)),
  }

  reader_ids = me.people_to_tell(tx.members, task, worker_id)
  for reader_id in reader_ids {
    invariant every one in readers { _rest.has(one) or enqueue(_, one, _) called }

    enqueue(edit tx, reader_id, notice)
  }
}

fn ending_of(status: Status) -> Ending {
  match status {
    :finished => :finished
    :dropped => :dropped
    :lapsed => :back_on_shelf
    :lapsing_soon | :in_grace | :single_sponsor | :well_backed => :back_in_backlog
    :in_progress => panic("its work has ended")
  }
}

// When memory is short, the queue refuses a change that takes one owner past about 100 jobs.
const max_waiting = 50

// Each reader in each team is an owner, so their mail is counted apart and holds up no other.
fn enqueue(edit tx: Tx, reader_id: Str, notice: Notice) {
  // A letter is queued exactly when fewer than 50 of its team's are waiting for its reader.
  spec pair = "{notice.team_id}/{reader_id}"
  claim before jobs.Queue.add(_, _, added_for, _) {
    added_for == pair
      and last jobs.Queue.count_for(_, _, added_for) returned waiting
      and waiting < 50
  }

  claim any jobs.Queue.count_for(_, _, counted_for) returned waiting {
    counted_for == pair
      and jobs.Queue.add.calls.size == (if waiting < 50 { 1 } else { 0 })
      and (waiting < 50 or Tx.log_after_commit called)
  }

  (team_id, task_id) = (notice.team_id, notice.task_id)
  owner: Text = "{team_id}/{reader_id}"
  if Outbox {}.count_for(tx, owner) < max_waiting {
    Outbox {}.add(edit tx, owner, Letter { reader_id, notice })
  } else {
    tx.log_after_commit(
      "task_mail: skipped a mail about task {task_id}, since {max_waiting} from team {team_id} are waiting for {reader_id}"
    )
  }
}

// Runs until the server stops. Nothing here can resend a mail that's given up, so it isn't kept.
pub fn send_queued() {
  options = jobs.Options { give_up: :after(72h), keep_given_up_for: 0s }
  Outbox {}.run_calls(database, :one_peer, send, options: options)
}

// If this fails, it's called again later.
fn send(job: jobs.Job<Letter>) {
  // A mail goes to one address, which has just been looked up for its reader and its team.
  spec letter = job.value
  claim before mail.try_send_smtp(_, _, sent, _, _) {
    last access.address_to_tell(_, _, letter.notice.team_id, letter.reader_id) returned some(found)
      and sent.to.size == 1
      and smtp.Address.parse_international(found) == some(sent.to[0].address)
      and sent.cc.is_empty()
      and sent.bcc.is_empty()
  }

  Letter { reader_id, notice } = job.value
  email = access.address_to_tell(database.state(), database.members(), notice.team_id, reader_id)
    else return
  address = smtp.Address.parse_international(email)
    else fail jobs.give_up(error.other("the account's address can't be mailed"))
  mailer = mail_settings.mailer()
  message = smtp.Mail {
    sender: smtp.Mailbox { name: "", address: mailer.sender },
    to: [smtp.Mailbox { name: "", address }],
    subject: notice.subject(),
    text: notice.body(mail_settings.site_url()),
  }

  // Mail that was held up goes out in any order, so each is dated when its work ended.
  verdict = mail.try_send_smtp(mailer.relay, job.idempotency_key, message, date: job.added_at)

  // A refusal is tried again too, since a full mailbox or a spent quota can look like a bad
  // address.
  jobs.require_sent(if verdict is :give_up(refusal, _) { :retry(refusal) } else { verdict })
}
