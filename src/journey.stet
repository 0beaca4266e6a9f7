// The key's journey as people see it: the handovers and visits to come, with names for ids.
import server/backend { Now, User }
import ../share/wall_time { Span, WallTime }
import ../share/words
import ./diary
import ./directory { Person }
import ./forecast { Forecast, stop_of }
import ./planning/chain { Handover }
import ./planning/search
import ./planning/situation { Stop }
import ./promises
import ./schedule
import ./state { State, Visit }

pub type HandoverStatus = planned | missed | called_off

// For a special trip, `occasion_id` is the trip's id, and `occasion` says that it's one, and where.
pub data ShownHandover {
  giver: Person,
  receiver: Person,
  occasion_id: Text,
  occasion: Text,
  place: Text,
  span: Span,
  status: HandoverStatus,
  is_short_notice: Bool,
  is_trip: Bool,
}

pub type VisitStatus = key_in_hand | on_track | flagged(reason: Text) | over | cancelled

pub data ShownVisit {
  key id: Text,
  party: Text,
  size: Int,
  guide: Person,
  span: Span,
  status: VisitStatus,
}

pub type Step = handover(ShownHandover) | visit(ShownVisit)

pub fn Step.span(self) -> Span {
  match self {
    :handover(handover) => handover.span
    :visit(visit) => visit.span
  }
}

export query to_come(_user: User, db: State, now: Now) -> List<Step> {
  claim if succeeds { shows_every_visit(db, db.wall_time(now), now, result) }

  steps(db, Forecast(db, now))
}

pub fn steps(db: State, ahead: Forecast) -> List<Step> {
  proved require ahead.describes(db) and ahead.plan == db.plan
  claim shows_every_visit(db, ahead.situation.now, ahead.moment, result)

  handovers = ahead.plan.map(it => Step.handover(show_handover(db, ahead, it)))
  visits = db.visits_to_come(ahead.situation.now)
    .map(((id, it)) => Step.visit(show_visit(db, ahead, id, it)))
  (handovers + visits).sorted_by(step => step.span().starts)
}

// How a proposed plan differs from the saved one. `ask_first` may have been given the key by one of
// the dropped handovers.
pub data Changes { added: List<ShownHandover>, dropped: List<ShownHandover>, ask_first: Person? }

pub fn changes(db: State, ahead: Forecast, proposed: [Handover]) -> Changes {
  claim promises.forgets_no_handover(db.plan, proposed, ahead.situation.now, result.ask_first?.id)

  in_doubt = chain.dropped_in_doubt(db.plan, proposed, ahead.situation.now)
  Changes {
    added: proposed.filter(it => not db.plan.has(it)).map(it => show_handover(db, ahead, it)),
    dropped: db.plan.filter(it => not proposed.has(it)).map(it => show_handover(db, ahead, it)),
    ask_first: in_doubt.map(it => directory.person(db, it.receiver)),
  }
}

pub fn show_handover(db: State, ahead: Forecast, handover: Handover) -> ShownHandover {
  ShownHandover {
    giver: directory.person(db, handover.giver),
    receiver: directory.person(db, handover.receiver),
    occasion_id: handover.occasion,
    occasion: title_of(db, handover),
    place: db.occasions.get(handover.occasion)?.place else "",
    span: handover.span,
    status: handover_status(ahead, handover),
    is_short_notice: search.is_short_notice(handover, ahead.situation.now),
    is_trip: db.trips.has(handover.occasion),
  }
}

pub fn title_of(db: State, handover: Handover) -> Text {
  if db.trips.get(handover.occasion) is some(trip) {
    return if trip.place.is_blank() { "Special trip" } else { "Special trip, {trip.place}" }
  }

  db.occasions.get(handover.occasion)?.title else panic("an occasion's row is never removed")
}

pub fn handover_status(ahead: Forecast, handover: Handover) -> HandoverStatus {
  if handover.span.is_over(ahead.situation.now) { return :missed }
  if handover.is_possible(ahead.situation.meetings) { :planned } else { :called_off }
}

pub fn show_visit(db: State, ahead: Forecast, id: Str, visit: Visit) -> ShownVisit {
  claim result.id == id
  claim if ahead.describes(db) and ahead.plan == db.plan and db.visits.row(id) == visit {
    is_shown_truly(db, ahead.situation.now, ahead.moment, result)
  }

  ShownVisit {
    id,
    party: visit.party,
    size: visit.size,
    guide: directory.person(db, visit.guide),
    span: visit.span,
    status: visit_status(db, ahead, id, visit),
  }
}

fn visit_status(db: State, ahead: Forecast, id: Str, visit: Visit) -> VisitStatus {
  claim if ahead.describes(db) and ahead.plan == db.plan and db.visits.row(id) == visit {
    is_true_status(db, ahead.situation.now, ahead.moment, id, visit, result)
  }

  if visit.is_cancelled { return :cancelled }
  if visit.span.is_over(ahead.situation.now) { return :over }
  if db.key.overdue_receiver(ahead.moment) is some(receiver) {
    return :flagged("{db.name_of(receiver)} hasn't confirmed getting the key by an extra handover.")
  }

  if schedule.why_cannot_guide(db, visit.guide, visit.span.date()) is some(reason) {
    return :flagged(reason)
  }

  stop = stop_of(id, visit)
  proof if ahead.describes(db) {
    forecast.agrees_with_rows(ahead.situation, diary.of(db), ahead.plan, stop)
  }

  match ahead.outlook(stop) {
    :on_track => if situation.needed_for(ahead.plan, stop).is_empty() {
      :key_in_hand
    } else {
      :on_track
    }
    :missed(it) => :flagged(
      "{db.name_of(it.receiver)} hasn't confirmed getting the key from {db.name_of(it.giver)} {at_occasion(db, it)}."
    )
    :called_off(it) if db.trips.has(it.occasion) => :flagged(
      "The special trip from {db.name_of(it.giver)} to {db.name_of(it.receiver)} on {words.day(it.span.date())} can no longer happen."
    )
    :called_off(it) => :flagged(
      "{db.name_of(it.giver)} and {db.name_of(it.receiver)} will no longer meet {at_occasion(db, it)}."
    )
    :no_chain => :flagged("No handovers are planned that get the key to {db.name_of(visit.guide)}.")
  }
}

pub fn at_occasion(db: State, handover: Handover) -> Text {
  "{where_they_meet(db, handover.occasion)} on {words.day(handover.span.date())}"
}

// As in "at Choir", or "by special trip (Cy's house)".
pub fn where_they_meet(db: State, id: Str) -> Text {
  trip = db.trips.get(id) else return "at {db.occasions.get(id)?.title else ""}"
  if trip.place.is_blank() { "by special trip" } else { "by special trip ({trip.place})" }
}

// ## What's claimed of it

// It has each visit to come, and tells the truth about every visit that it has.
pub spec fn shows_every_visit(db: State, now: WallTime, moment: Moment, shown: [Step]) -> Bool {
  (every step in shown {
    if step is :visit(visit) { is_shown_truly(db, now, moment, visit) }
  })
    and (every id: Text {
      if db.visits.row(id) is some(visit) and promises.is_to_come(visit, now) {
        any step in shown { step is :visit(it) and it.id == id }
      }
    })
}

pub spec fn is_shown_truly(db: State, now: WallTime, moment: Moment, shown: ShownVisit) -> Bool {
  db.visits.row(shown.id) is some(visit)
    and shown.guide.id == visit.guide
    and shown.span == visit.span
    and is_true_status(db, now, moment, shown.id, visit, shown.status)
}

spec fn is_true_status(
  db: State,
  now: WallTime,
  moment: Moment,
  id: Str,
  visit: Visit,
  status: VisitStatus,
) -> Bool {
  stop = Stop { visit: id, guide: visit.guide, span: visit.span }
  is_to_come = promises.is_to_come(visit, now)
  is_safe = promises.is_safe(db, now, moment, stop)
  keeps_key = every handover in db.plan { visit.span.ends <= handover.span.starts }
  match status {
    :cancelled => visit.is_cancelled
    :over => not visit.is_cancelled and not is_to_come
    :flagged(_) => is_to_come and not is_safe
    :on_track => is_to_come and is_safe and not keeps_key
    :key_in_hand => is_to_come and is_safe and keeps_key and (db.key.holder else "") == visit.guide
  }
}

// While any handover is missed, planned or extra, no visit that's still to come is shown as safe.
pub proof fn missed_handover_flags_every_visit(
  db: State,
  now: WallTime,
  moment: Moment,
  shown: ShownVisit,
) {
  require is_shown_truly(db, now, moment, shown)
  require promises.has_missed_extra(db, moment)
    or (any handover in db.plan { handover.span.ends <= now })

  claim if shown.status is not :cancelled and now < shown.span.ends { shown.status is :flagged(_) }
}
