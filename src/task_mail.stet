// Tells people by mail that work on a task has ended. The change that ends it only queues the mail,
// so the two are saved together or not at all, and no change waits for the relay.
import error
import json { Json }
import settings { Given }
import smtp
import server/backend { Tx }
import server/jobs
import server/mail
import ../share/visible { shown_title }
import ./access { Teammate }
import ./account
import ./mail_settings { SetUp }
import ./notice { Ending, Notice }
import ./state { database, State }
import ./task { Task }

data Letter { reader_id: Text, notice: Notice }
Letter is Json { is_saved = true }

data Outbox {}

Outbox is jobs.Queue {
  name = "task_mail"
  Value = Letter
}

// `worker_id` is the person whose work has ended.
pub fn announce(
  db: State,
  edit tx: Tx,
  me: Teammate,
  id: Str,
  task: Task,
  worker_id: Str,
  ending: Ending,
) {
  // Otherwise it would pile up, and all go out on the day that the site got its settings.
  if not Given<SetUp>.get().has_mail { return }

  notice = Notice {
    team_id: me.team_id,
    task_id: id,
    team_name: me.team.settings.name,
    title: shown_title(task.wording.title),
    actor_name: account.name_of(db, me.id),
    ending,
  }

  // The team owns the jobs, so that a busy one doesn't hold up the others' mail.
  for reader_id in me.people_to_tell(tx.members, task, worker_id) {
    Outbox {}.add(edit tx, me.team_id, Letter { reader_id, notice })
  }
}

// Runs until the server stops. Nothing here can resend a mail that's given up, so it isn't kept.
pub fn send_queued() {
  options = jobs.Options { give_up: :after(72h), keep_given_up_for: 0s }
  Outbox {}.run_calls(database, :one_peer, send, options: options)
}

// If this fails, it's called again later.
fn send(job: jobs.Job<Letter>) {
  Letter { reader_id, notice } = job.value
  email = access.address_to_tell(database.state(), database.members(), notice.team_id, reader_id)
    else return
  address = smtp.Address.parse_international(email)
    else fail jobs.give_up(error.other("the account's address can't be mailed"))
  mailer = mail_settings.mailer()
  message = smtp.Mail {
    sender: smtp.Mailbox { name: "", address: mailer.sender },
    to: [smtp.Mailbox { name: "", address }],
    subject: notice.subject(),
    text: notice.body(mail_settings.site_url()),
  }

  // Mail that was held up goes out in any order, so each is dated when its work ended.
  verdict = mail.try_send_smtp(mailer.relay, job.idempotency_key, message, date: job.added_at)

  // A relay may refuse for good in the same words as for a full mailbox or a spent quota.
  jobs.require_sent(if verdict is :give_up(refusal, _) { :retry(refusal) } else { verdict })
}
