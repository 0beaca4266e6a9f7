// The key's journey as people see it: the handovers and visits to come, with names for ids.
import server/backend { Now, User }
import ../share/wall_time { Span }
import ../share/words
import ./directory { Person }
import ./forecast { Forecast, stop_of }
import ./planning/chain { Handover }
import ./planning/search
import ./planning/situation
import ./schedule
import ./state { State, Visit }

pub type HandoverStatus = planned | missed | called_off

pub data ShownHandover {
  giver: Person,
  receiver: Person,
  occasion_id: Text,
  occasion: Text,
  place: Text,
  span: Span,
  status: HandoverStatus,
  is_short_notice: Bool,
}

pub type VisitStatus = key_in_hand | on_track | flagged(reason: Text) | over | cancelled

pub data ShownVisit {
  key id: Text,
  party: Text,
  size: Int,
  guide: Person,
  span: Span,
  status: VisitStatus,
}

pub type Step = handover(ShownHandover) | visit(ShownVisit)

pub fn Step.span(self) -> Span {
  match self {
    :handover(handover) => handover.span
    :visit(visit) => visit.span
  }
}

export query to_come(_user: User, db: State, now: Now) -> List<Step> {
  steps(db, Forecast(db, now))
}

pub fn steps(db: State, ahead: Forecast) -> List<Step> {
  handovers = ahead.plan.map(it => Step.handover(show_handover(db, ahead, it)))
  visits = db.visits_to_come(ahead.situation.now)
    .map(((id, it)) => Step.visit(show_visit(db, ahead, id, it)))
  (handovers + visits).sorted_by(step => step.span().starts)
}

// How a proposed plan differs from the saved one.
pub data Changes { added: List<ShownHandover>, dropped: List<ShownHandover> }

pub fn changes(db: State, ahead: Forecast, proposed: [Handover]) -> Changes {
  Changes {
    added: proposed.filter(it => not db.plan.has(it)).map(it => show_handover(db, ahead, it)),
    dropped: db.plan.filter(it => not proposed.has(it)).map(it => show_handover(db, ahead, it)),
  }
}

pub fn show_handover(db: State, ahead: Forecast, handover: Handover) -> ShownHandover {
  occasion = db.occasions.get(handover.occasion) else panic("an occasion's row is never removed")
  ShownHandover {
    giver: directory.person(db, handover.giver),
    receiver: directory.person(db, handover.receiver),
    occasion_id: handover.occasion,
    occasion: occasion.title,
    place: occasion.place,
    span: handover.span,
    status: handover_status(ahead, handover),
    is_short_notice: search.is_short_notice(handover, ahead.situation.now),
  }
}

fn handover_status(ahead: Forecast, handover: Handover) -> HandoverStatus {
  if handover.span.is_over(ahead.situation.now) { return :missed }
  if handover.is_possible(ahead.situation.meetings) { :planned } else { :called_off }
}

pub fn show_visit(db: State, ahead: Forecast, id: Str, visit: Visit) -> ShownVisit {
  ShownVisit {
    id,
    party: visit.party,
    size: visit.size,
    guide: directory.person(db, visit.guide),
    span: visit.span,
    status: visit_status(db, ahead, id, visit),
  }
}

fn visit_status(db: State, ahead: Forecast, id: Str, visit: Visit) -> VisitStatus {
  if visit.is_cancelled { return :cancelled }
  if visit.span.is_over(ahead.situation.now) { return :over }
  if schedule.why_cannot_guide(db, visit.guide, visit.span.date()) is some(reason) {
    return :flagged(reason)
  }

  stop = stop_of(id, visit)
  match ahead.outlook(stop) {
    :on_track => if situation.needed_for(ahead.plan, stop).is_empty() {
      :key_in_hand
    } else {
      :on_track
    }
    :missed(it) => :flagged(
      "{db.name_of(it.receiver)} hasn't confirmed getting the key from {db.name_of(it.giver)} {at_occasion(db, it)}."
    )
    :called_off(it) => :flagged(
      "{db.name_of(it.giver)} and {db.name_of(it.receiver)} will no longer meet {at_occasion(db, it)}."
    )
    :no_chain => :flagged("No handovers are planned that get the key to {db.name_of(visit.guide)}.")
  }
}

pub fn at_occasion(db: State, handover: Handover) -> Text {
  "at {db.occasions.get(handover.occasion)?.title else ""} on {words.day(handover.span.date())}"
}
