// Who holds the key. That changes only when the receiver confirms, so the most that anyone else can
// do is to announce a handover for them to confirm.
import calls
import server/backend { Now, Tx, User }
import ../share/wall_time { WallTime }
import ./access
import ./directory { Person }
import ./forecast { Forecast }
import ./journey { ShownVisit }
import ./mail_record
import ./state { Key, Receipt, State }
import ./topics { ExtraHandover }

pub data Whereabouts {
  holder: Person?,
  since: WallTime?,
  announced_to: Person?,
  is_missed: Bool,    // The handover to `announced_to` is.
  is_in_doubt: Bool,  // Some handover is missed, planned or extra.
  is_mine: Bool,
  is_announced_to_me: Bool,
  may_announce: Bool,
}

export query whereabouts(user: User, db: State, now: Now) -> Whereabouts {
  (is_missed, wall_now) = (db.key.overdue_receiver(now) is not none, db.wall_time(now))
  Whereabouts {
    holder: db.key.holder.map(id => directory.person(db, id)),
    since: db.key_log.get(db.key_log.size())?.at,
    announced_to: db.key.announced_to.map(id => directory.person(db, id)),
    is_missed,
    is_in_doubt: is_missed or db.plan.any(it => it.span.is_over(wall_now)),
    is_mine: db.key.holder == user.id,
    is_announced_to_me: db.key.announced_to == user.id,
    may_announce: access.may_announce(db, user),
  }
}

// Announces a handover that isn't in the plan. This also names the key's first holder.
export mutation announce(user: User, edit db: State, edit tx: Tx, receiver: Text) {
  if not access.may_announce(db, user) {
    fail calls.forbidden("Only the key's holder or the secretary can say who is getting it.")
  }

  name = access.volunteer(db, receiver).name
  if db.key.holder == receiver { fail calls.invalid("{name} already has the key.") }
  if db.key.announced_to is none { db.key.announced_at = tx.now }
  db.key.announced_to = receiver
}

// The visits that the plan reaches now, and that no chain would reach if this volunteer had the
// key.
export query stranded_by(_user: User, db: State, now: Now, receiver: Text) -> List<ShownVisit> {
  if not db.volunteers.has(receiver) { return [] }
  current = Forecast(db, now)
  still_reached = current.with_holder(receiver).repaired().on_track()
  stranded = current.on_track().filter(stop => not still_reached.has(stop))
  stranded.map(stop => journey.show_visit(db, current, stop.visit, access.visit(db, stop.visit)))
}

// The receiver may say no to an announced handover, and those who may announce one may withdraw it.
export mutation withdraw(user: User, edit db: State, receiver: Text) {
  if not access.may_withdraw(db, user, receiver) {
    fail calls.forbidden("Only the two of them or the secretary can call that off.")
  }

  if db.key.announced_to != receiver { fail calls.invalid("That handover is no longer expected.") }
  db.key.call_off()
}

export mutation confirm_announced(edit db: State, edit tx: Tx) {
  check_is_not_holder(db, tx.user_id)
  if db.key.announced_to != tx.user_id {
    fail calls.forbidden("Nobody is handing the key to you. If you do have it, tell the secretary.")
  }

  receive(edit db, tx)

  // The old plan began with someone who no longer has the key.
  repaired = Forecast(db, tx.now).repaired()
  proof forecast.plan_holds_good(repaired.situation, db, repaired.plan)
  db.plan = repaired.plan
}

// Every plan starts from the holder, so none is made while the key may be with someone else.
pub fn why_cannot_plan(db: State, now: Moment) -> Text? {
  name = db.name_of(try db.key.overdue_receiver(now))
  "An extra handover to {name} has been missed, so ask {name} first. If they have the key, they should confirm. If not, call the handover off on the Key page."
}

pub fn check_is_not_holder(db: State, volunteer: Str) {
  if db.key.holder == volunteer { fail calls.invalid("You already have the key.") }
}

// Makes whoever is calling the holder, and logs that.
pub fn receive(edit db: State, tx: Tx, occasion: Text? = none) {
  // An extra handover may be the planned one too.
  if db.plan.first() is some(next) and db.key.holder == next.giver and next.receiver == tx.user_id {
    mail_record.mark_done(edit db, copy next)
  }

  if ExtraHandover.announced(db.key) is some(extra) and extra.receiver == tx.user_id {
    mail_record.mark_extra_done(edit db, extra)
  }

  receipt = Receipt {
    giver: db.key.holder,
    receiver: tx.user_id,
    at: db.wall_time(tx.now),
    occasion,
  }

  db.key_log.insert(db.key_log.size() + 1, receipt)
  db.key = Key { holder: tx.user_id }
}

pub data LogLine { number: Int, at: WallTime, giver: Text, receiver: Text, occasion: Text }

const log_lines_shown = 1000

export query log(_user: User, db: State) -> List<LogLine> {
  db.key_log.all().reversed().limit(log_lines_shown).map(row => {
    Receipt { giver, receiver, at, occasion } = row.value()
    LogLine {
      number: row.key(),
      at,
      giver: db.name_of(giver else ""),
      receiver: db.name_of(receiver),
      occasion: occasion else "",
    }
  })
}
