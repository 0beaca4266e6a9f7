// What volunteers should hear about without opening the app, and in what words. topics.stet lists
// the kinds of news, and reminders.stet mails each notice once.
import ../share/wall_time { WallTime }
import ../share/words
import ./forecast { Forecast }
import ./handovers
import ./journey { ShownVisit }
import ./mail_record { MailedFlag }
import ./planning/chain { Handover }
import ./planning/situation { Stop }
import ./promises
import ./state { State, Told, Trip }
import ./topics { ExtraHandover, Topic }

const hours_of_warning = 48

pub data Notice { to: Text, text: Text, told: Told }

// Every notice that applies now, whether or not it has been sent.
pub fn current(db: State, moment: Moment, secretaries: [Text]) -> List<Notice> {
  claim every stop: Stop {
    if promises.is_booked(db, db.wall_time(moment), stop)
        and not promises.is_safe(db, db.wall_time(moment), moment, stop) {
      warns_of(result, stop, secretaries)
    }
  }

  ahead = Forecast(db, moment)
  found = db.plan.flat_map(handover => about_handover(db, ahead, handover))
    + about_visits(db, ahead, secretaries)
    + about_extra_handover(db, moment)
  found.sorted_by(notice => notice.told.topic.starts())
}

// ## Planned handovers

fn about_handover(db: State, ahead: Forecast, handover: Handover) -> List<Notice> {
  now = ahead.situation.now
  match journey.handover_status(ahead, handover) {
    :planned if db.trips.get(handover.occasion) is some(trip) => about_trip(db, now, handover, trip)
    :planned => about_meeting(db, now, handover)
    :missed => about_missed(db, now, handover)
    :called_off => []
  }
}

fn about_meeting(db: State, now: WallTime, handover: Handover) -> List<Notice> {
  if not is_due(db, now, handover, :planned(handover)) { return [] }
  first_requests(db, handover)
}

// A special trip is told at once, so only one that was further off needs a reminder as well.
fn about_trip(db: State, now: WallTime, handover: Handover, trip: Trip) -> List<Notice> {
  reminder = Told { topic: :trip_reminder(handover) }
  was_far_off = handover.span.starts.minutes - trip.arranged_at.minutes > hours_of_warning * 60
  first = first_requests(db, handover)
  if not was_far_off or not is_due(db, now, handover, reminder.topic) { return first }
  first + requests(db, handover, reminder)
}

// A reminder that has been sent still stands if the museum's clock is put back.
fn is_due(db: State, now: WallTime, handover: Handover, topic: Topic) -> Bool {
  now.hours_until(handover.span.starts) < hours_of_warning
    or mail_record.has_heard(db, handover.giver, topic)
    or mail_record.has_heard(db, handover.receiver, topic)
}

// These are taken back if the handover is dropped before it ends.
fn first_requests(db: State, handover: Handover) -> List<Notice> {
  Wording { giver, receiver, when } = in_words(db, handover)
  retraction = (handover.span.ends, "The handover from {giver} to {receiver} {when} is off.")
  requests(db, handover, Told { topic: :planned(handover), retraction })
}

fn requests(db: State, handover: Handover, told: Told) -> List<Notice> {
  Wording { giver, receiver, when } = in_words(db, handover)
  [
    Notice { to: handover.giver, text: "Please give the key to {receiver} {when}.", told },
    Notice {
      to: handover.receiver,
      text: "{giver} will give you the key {when}. Please confirm when you have it.",
      told,
    },
  ]
}

fn about_missed(db: State, now: WallTime, handover: Handover) -> List<Notice> {
  Wording { giver, receiver, when } = in_words(db, handover)
  told = Told { topic: :missed(handover) }
  to_giver = Notice {
    to: handover.giver,
    text: "{receiver} hasn't confirmed getting the key {when}.",
    told,
  }

  to_receiver = match handovers.why_not_yet(db, now, handover) {
    none => Notice {
      to: handover.receiver,
      text: "Did {giver} give you the key {when}? If so, please confirm.",
      told,
    }
    some(obstacle) => Notice {
      to: handover.receiver,
      text: "The handover from {giver} {when} can't be confirmed yet. {obstacle.advice(db, handover)}",
      told: Told { topic: :cannot_confirm_yet(handover) },
    }
  }

  [to_giver, to_receiver]
}

// `when` is as in "at Choir on Tue 2 Mar, 19:30–21:00".
data Wording { giver: Text, receiver: Text, when: Text }

fn in_words(db: State, handover: Handover) -> Wording {
  Wording {
    giver: db.name_of(handover.giver),
    receiver: db.name_of(handover.receiver),
    when: "{journey.where_they_meet(db, handover.occasion)} on {words.day_and_hours(handover.span)}",
  }
}

// ## The extra handover

fn about_extra_handover(db: State, now: Moment) -> List<Notice> {
  extra = ExtraHandover.announced(db.key) else return []
  is_missed = db.key.overdue_receiver(now) is not none
  told = told_of_extra(db, extra, is_missed)
  extra.people().map(to => {
    text = if to == extra.receiver {
      extra_for_receiver(db, extra, is_missed)
    } else {
      extra_for_giver(db.name_of(extra.receiver), is_missed)
    }

    Notice { to, text, told }
  })
}

fn extra_for_giver(receiver: Str, is_missed: Bool) -> Text {
  if is_missed {
    return "{receiver} hasn't confirmed getting the key by an extra handover."
  }

  "An extra handover of the key from you to {receiver} has been announced."
}

fn extra_for_receiver(db: State, extra: ExtraHandover, is_missed: Bool) -> Text {
  if not is_missed { return "Please confirm when you have the museum's key." }
  giver = extra.giver else return "Do you have the key? If so, please confirm."
  "Did {db.name_of(giver)} give you the key? If so, please confirm."
}

// It can be confirmed however late, so it's never too late to hear that it's off.
pub fn told_of_extra(db: State, extra: ExtraHandover, is_missed: Bool) -> Told {
  receiver = db.name_of(extra.receiver)
  is_off: Text = if extra.giver is some(giver) {
    "The extra handover from {db.name_of(giver)} to {receiver} is off."
  } else {
    "The handover to {receiver}, as the key's first holder, is off."
  }

  Told {
    topic: if is_missed { :missed_extra(extra) } else { :extra(extra) },
    retraction: (wall_time.latest, is_off),
  }
}

// ## Visits

fn about_visits(db: State, ahead: Forecast, secretaries: [Text]) -> List<Notice> {
  proved require ahead.describes(db) and ahead.plan == db.plan

  spec now = ahead.situation.now
  claim every stop: Stop {
    if promises.is_booked(db, now, stop) and not promises.is_safe(db, now, ahead.moment, stop) {
      warns_of(result, stop, secretaries)
    }
  }

  (visits, flags) = (db.visits_to_come(ahead.situation.now), mail_record.flags(db))
  var found = List<Notice>()
  for done, (id, visit) in visits {
    invariant every i in 0..done {
      stop = forecast.stop_of(visits[i].0, visits[i].1)
      promises.is_safe(db, now, ahead.moment, stop) or warns_of(found, stop, secretaries)
    }

    found.append(about_visit(journey.show_visit(db, ahead, id, visit), secretaries, flags))
  }

  found
}

fn about_visit(visit: ShownVisit, secretaries: [Text], flags: [MailedFlag]) -> List<Notice> {
  claim if visit.status is :flagged(_) { warns_of(result, stop_of(visit), secretaries) }

  ShownVisit { id, span, .. } = visit
  (guide, what) = (visit.guide.id, "{visit.party} on {words.day_and_hours(span)}")
  retraction = (span.ends, "You're no longer guiding {what}.")
  guiding = Notice {
    to: guide,
    text: "You're guiding {what}.",
    told: Told { topic: :guiding(id, span), retraction },
  }

  stop = Stop { visit: id, guide, span }
  warned = flags.filter(flag => flag.is_for(stop)).map(flag => copy flag.to)
  about_flag = if visit.status is :flagged(reason) {
    // Someone who is no longer a secretary keeps their notice, so as to hear when it clears.
    flag = Told { topic: :flagged(id, span), guide }
    to_each(secretaries + [guide] + warned, "The visit by {what} is flagged. {reason}", flag)
  } else {
    all_clear = Told { topic: :on_track_again(id, span) }
    to_each(warned, "The visit by {what} is on track again.", all_clear)
  }

  [guiding] + about_flag
}

// Someone who is listed twice gets one notice.
fn to_each(volunteers: [Text], text: Str, told: Told) -> List<Notice> {
  claim every to in volunteers {
    any notice in result { notice.to == to and notice.told == told }
  }

  var found = List<Notice>()
  for to in volunteers {
    if not found.any(notice => notice.to == to) { found.push(Notice { to, text, told }) }
  }

  found
}

// ## What's claimed of it

// The guide and each secretary have a notice that this visit is flagged.
spec fn warns_of(found: [Notice], stop: Stop, secretaries: [Text]) -> Bool {
  has_warning(found, stop, stop.guide)
    and (every secretary in secretaries { has_warning(found, stop, secretary) })
}

spec fn has_warning(found: [Notice], stop: Stop, to: Str) -> Bool {
  any notice in found {
    notice.to == to and notice.told.topic == :flagged(stop.visit, stop.span)
  }
}

spec fn stop_of(visit: ShownVisit) -> Stop {
  Stop { visit: visit.id, guide: visit.guide.id, span: visit.span }
}
