// Every few minutes, each volunteer with new notices is sent one mail that has them all.
import json { Json }
import smtp
import server/jobs
import server/mail
import server/saved_state { Tx }
import ../share/wall_time { WallTime }
import ./mail_settings { Mailer }
import ./notices { Notice }
import ./roles { Role }
import ./state { State, Told, database }

data Reminder { volunteer: Text, text: Text }

Reminder is Json { is_saved = true }

data Reminders {}

Reminders is jobs.Queue {
  name = "reminders"
  Value = Reminder
}

// These two run until the server stops. If mail isn't set up, account_mail.stet logs that.
pub fn watch() {
  _ = mail_settings.mailer() catch _ { return }
  jobs.every(database, "reminders", 5m, queue_news)
}

pub fn send_queued() {
  (mailer, site_url) = (mail_settings.mailer(), mail_settings.site_url()) catch _ { return }
  Reminders {}.run_calls(database, :one_peer, job => send(mailer, site_url, job))
}

fn queue_news(edit db: State, edit tx: Tx) {
  accounts = tx.members.list().items.filter(account => not account.disabled)
  secretaries = accounts.filter(it => it.role >= Role.secretary.rank()).map(it => copy it.id)
  current = notices.current(db, tx.now, secretaries)
  for account in accounts {
    // Jobs are retried in any order, so more news waits until their last mail has gone.
    if Reminders {}.count_for(tx, account.id) > 0 { continue }
    theirs = current.filter(notice => notice.to == account.id)
    told = db.told.get(account.id) else []
    lines = news(theirs, told, db.wall_time(tx.now))
    if not lines.is_empty() {
      Reminders {}.add(edit tx, account.id, Reminder {
        volunteer: account.id,
        text: lines.join("\n\n"),
      })
    }

    now_told = theirs.map(notice => copy notice.told)
    if now_told != told { db.told.put(account.id, now_told) }
  }
}

// What has been called off since the last mail, and then what's new.
fn news(current: [Notice], told: [Told], now: WallTime) -> List<Text> {
  claim every notice in current {
    result.has(notice.text) or any earlier in told { earlier.topic == notice.told.topic }
  }

  var lines = List<Text>()
  for earlier in told {
    if current.any(notice => notice.told.topic.continues(earlier.topic)) { continue }
    if earlier.retraction is some((until, text)) and now < until { lines.push(text) }
  }

  for notice in current {
    // A trip's first notice and its reminder say the same, and may be news together.
    if lines.has(notice.text) { continue }
    if not told.any(earlier => earlier.topic == notice.told.topic) { lines.push(notice.text) }
  }

  lines
}

fn send(mailer: Mailer, site_url: Href, job: jobs.Job<Reminder>) {
  account = database.members().get(job.value.volunteer) else return
  if account.disabled { return }
  address = smtp.Address.parse_international(account.name) else return
  message = smtp.Mail {
    sender: smtp.Mailbox { name: "", address: mailer.sender },
    to: [smtp.Mailbox { name: "", address }],
    subject: "The museum's key",
    text: "{job.value.text}\n\n{site_url}\n",
  }

  jobs.require_sent(mail.try_send_smtp(mailer.relay, job.idempotency_key, message))
}
