// What volunteers should hear about without opening the app. reminders.stet mails each notice once.
import ../share/wall_time { WallTime }
import ../share/words
import ./forecast { Forecast }
import ./handovers
import ./journey { ShownHandover, ShownVisit }
import ./planning/chain { Handover }
import ./planning/situation { Stop }
import ./promises
import ./state { State, Told }

const hours_of_warning = 48

// If it `replaces` a topic, that one lapses without being taken back.
pub data Notice { to: Text, text: Text, told: Told, replaces: Text? = none }

// Every notice that applies now, whether or not it has been sent.
pub fn current(db: State, moment: Moment, secretaries: [Text]) -> List<Notice> {
  claim every stop: Stop {
    if promises.is_booked(db, db.wall_time(moment), stop)
        and not promises.is_safe(db, db.wall_time(moment), moment, stop) {
      warns_of(result, stop, secretaries)
    }
  }

  ahead = Forecast(db, moment)
  var found = List<Notice>()
  steps = journey.steps(db, ahead)
  flags = mailed_flags(db)
  for done, step in steps {
    invariant every i in 0..done {
      if steps[i] is :visit(visit) and visit.status is :flagged(_) {
        warns_of(found, stop_of(visit), secretaries)
      }
    }

    found.append(match step {
      :handover(handover) => about_handover(db, handover, ahead.situation.now)
      :visit(visit) => about_visit(visit, secretaries, flags)
    })
  }

  found + about_extra_handover(db, moment)
}

// A reminder that stops applying is taken back. This drops one whose handover has taken place, even
// if that was given another end in the meantime.
pub fn mark_done(edit db: State, handover: Handover) {
  prefix = "{topic_without_end(handover)} "
  _ = db.told.update(handover.giver, told => told.retain(it => not it.topic.starts_with(prefix)))
  _ = db.told.update(handover.receiver, told => told.retain(it => not it.topic.starts_with(prefix)))
}

// The same for the extra handover, just before this receiver of it becomes the holder.
pub fn mark_extra_done(edit db: State, receiver: Str) {
  (announced, missed) = told_of_extra(db, receiver)
  for id in [Text(receiver), db.key.holder else ""] {
    _ = db.told.update(id, told => {
      told.retain(it => it.topic != announced.topic and it.topic != missed.topic)
    })
  }
}

fn topic_of(handover: Handover) -> Text {
  "{topic_without_end(handover)} {handover.span.ends.minutes}"
}

fn topic_without_end(handover: Handover) -> Text {
  "{handover.giver} {handover.receiver} {handover.occasion} {handover.span.starts.minutes}"
}

fn about_handover(db: State, handover: ShownHandover, now: WallTime) -> List<Notice> {
  ShownHandover { giver, receiver, span, .. } = handover
  when = "{journey.where_they_meet(db, handover.occasion_id)} on {words.day_and_hours(span)}"
  planned = Handover {
    giver: giver.id,
    receiver: receiver.id,
    occasion: handover.occasion_id,
    span,
  }

  topic = topic_of(planned)

  if handover.status is :missed {
    told = Told { topic: "missed {topic}" }
    to_receiver = if handovers.why_not_yet(db, now, planned) is some(obstacle) {
      Notice {
        to: receiver.id,
        text: "The handover from {giver.name} {when} can't be confirmed yet. {obstacle.advice(db, planned)}",
        told: Told { topic: "held up {topic}" },
      }
    } else {
      Notice {
        to: receiver.id,
        text: "Did {giver.name} give you the key {when}? If so, please confirm.",
        told,
      }
    }

    return [
      Notice {
        to: giver.id,
        text: "{receiver.name} hasn't confirmed getting the key {when}.",
        told,
      },
      to_receiver,
    ]
  }

  if handover.status is :called_off { return [] }
  if not handover.is_trip and not is_due(db, handover, topic, now) { return [] }

  retraction = "The handover from {giver.name} to {receiver.name} {when} is off."
  first = requests(handover, when, Told { topic, retraction: (span.ends, retraction) })

  // A special trip is told at once, so only one that was further off needs a reminder as well.
  trip = db.trips.get(handover.occasion_id) else return first
  reminder = Told { topic: "reminder {topic}" }
  was_far_off = span.starts.minutes - trip.arranged_at.minutes > hours_of_warning * 60
  if not was_far_off or not is_due(db, handover, reminder.topic, now) { return first }
  first + requests(handover, when, reminder)
}

// A reminder that has been sent still stands if the museum's clock is put back.
fn is_due(db: State, handover: ShownHandover, topic: Str, now: WallTime) -> Bool {
  ShownHandover { giver, receiver, span, .. } = handover
  now.hours_until(span.starts) < hours_of_warning
    or [giver.id, receiver.id].any(id => (db.told.get(id) else []).any(it => it.topic == topic))
}

fn requests(handover: ShownHandover, when: Str, told: Told) -> List<Notice> {
  ShownHandover { giver, receiver, .. } = handover
  [
    Notice { to: giver.id, text: "Please give the key to {receiver.name} {when}.", told },
    Notice {
      to: receiver.id,
      text: "{giver.name} will give you the key {when}. Please confirm when you have it.",
      told,
    },
  ]
}

fn about_extra_handover(db: State, now: Moment) -> List<Notice> {
  receiver = db.key.announced_to else return []
  (announced, missed) = told_of_extra(db, receiver)
  name = db.name_of(receiver)
  if db.key.overdue_receiver(now) is none {
    text = "Please confirm when you have the museum's key."
    request = Notice { to: receiver, text, told: announced }
    giver = db.key.holder else return [request]
    news = "An extra handover of the key from you to {name} has been announced."
    return [Notice { to: giver, text: news, told: announced }, request]
  }

  text = "Do you have the key? If so, please confirm."
  request = Notice { to: receiver, text, told: missed, replaces: announced.topic }
  giver = db.key.holder else return [request]
  [
    Notice {
      ..request,
      to: giver,
      text: "{name} hasn't confirmed getting the key by an extra handover.",
    },
    Notice { ..request, text: "Did {db.name_of(giver)} give you the key? If so, please confirm." },
  ]
}

// That the extra handover is announced, and that it's missed. It can be confirmed however late, so
// it's never too late to hear that it's off.
fn told_of_extra(db: State, receiver: Str) -> (Told, Told) {
  text: Text = if db.key.holder is some(giver) {
    "The extra handover from {db.name_of(giver)} to {db.name_of(receiver)} is off."
  } else {
    "The handover to {db.name_of(receiver)}, as the key's first holder, is off."
  }

  told = Told {
    topic: "extra {db.key.holder else ""} {receiver}",
    retraction: (wall_time.latest, text),
  }

  (copy told, Told { ..told, topic: "missed {told.topic}" })
}

// Each flag that's the last that someone has heard of its visit, after their id.
fn mailed_flags(db: State) -> List<(Text, Told)> {
  var flags = List<(Text, Told)>()
  for row in db.told.all() {
    for told in row.value() {
      if told.topic.starts_with("flagged ") { flags.push((row.key(), told)) }
    }
  }

  flags
}

fn about_visit(visit: ShownVisit, secretaries: [Text], flags: [(Text, Told)]) -> List<Notice> {
  claim if visit.status is :flagged(_) { warns_of(result, stop_of(visit), secretaries) }

  what = "{visit.party} on {words.day_and_hours(visit.span)}"
  topic = "{visit.id} {visit.span.starts.minutes} {visit.span.ends.minutes}"
  told = Told { topic, retraction: (visit.span.ends, "You're no longer guiding {what}.") }
  var found: List<Notice> = [Notice { to: visit.guide.id, text: "You're guiding {what}.", told }]

  // A visit that has been moved has another topic or another guide, so its old flag lapses.
  flag = Told { topic: "flagged {topic}", guide: visit.guide.id }
  mailed = flags
    .filter(((_, it)) => it.topic == flag.topic and (it.guide is none or it.guide == flag.guide))
    .map(it => copy it.0)
  :flagged(reason) = visit.status else {
    (all_clear, cleared) =
      ("The visit by {what} is on track again.", Told { topic: "cleared {topic}" })
    return found + mailed.map(to => Notice { to, text: all_clear, told: cleared })
  }

  // Someone who is no longer a secretary keeps their notice, so as to hear when it clears.
  text = "The visit by {what} is flagged. {reason}"
  warned = Set.of(secretaries + [visit.guide.id] + mailed)
  for to in warned {
    invariant every other in warned {
      _rest.has(other) or has_warning(found, stop_of(visit), other)
    }

    found.push(Notice { to, text, told: flag })
  }

  found
}

// ## What an earlier release mailed

// Converts its topics, so that nothing is news again, and all can be taken back. The server does
// this as it starts, while the handovers are still as that release left them.
pub fn adopt_earlier_topics(edit db: State) {
  for handover in copy db.plan { adopt_planned(edit db, handover) }
  if copy db.key.announced_to is some(receiver) { adopt_extra(edit db, receiver) }
}

// Its topics left out a handover's end.
fn adopt_planned(edit db: State, handover: Handover) {
  (earlier, ends) = (topic_without_end(handover), handover.span.ends)
  for id in [copy handover.giver, copy handover.receiver] {
    _ = db.told.update(
      id,
      told => for edit it in told {
        if it.topic.ends_with(earlier) { it.topic.add(" {(it.retraction?.0 else ends).minutes}") }
      },
    )
  }
}

// It saved no way to take back an extra handover.
fn adopt_extra(edit db: State, receiver: Str) {
  (announced, missed) = told_of_extra(db, receiver)
  for id in [Text(receiver), db.key.holder else ""] {
    _ = db.told.update(
      id,
      told => for edit it in told {
        if it.topic == "announced" and id == receiver { it = copy announced }
        if it.topic == "missed extra {receiver}" { it = copy missed }
      },
    )
  }
}

// ## What's claimed of it

// The guide and each secretary have a notice that this visit is flagged.
spec fn warns_of(found: [Notice], stop: Stop, secretaries: [Text]) -> Bool {
  has_warning(found, stop, stop.guide)
    and (every secretary in secretaries { has_warning(found, stop, secretary) })
}

spec fn has_warning(found: [Notice], stop: Stop, to: Str) -> Bool {
  topic = "{stop.visit} {stop.span.starts.minutes} {stop.span.ends.minutes}"
  any notice in found { notice.to == to and notice.told.topic == "flagged {topic}" }
}

spec fn stop_of(visit: ShownVisit) -> Stop {
  Stop { visit: visit.id, guide: visit.guide.id, span: visit.span }
}
