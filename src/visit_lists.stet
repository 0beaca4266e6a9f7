// What the screens about visits show.
import server/backend { Now, User }
import ./access
import ./booking { Slot }
import ./forecast { Forecast }
import ./journey { ShownVisit, Step }
import ./state { State }
import ./visits { Party }

// `party` is none for someone who may not see the contact details. `way` is the key's journey from
// now to this visit.
pub data VisitPage {
  visit: ShownVisit,
  slot: Slot,
  party: Party?,
  way: List<Step>,
  may_edit: Bool,
  may_move: Bool,
  may_undo: Bool,
}

export query one(user: User, db: State, now: Now, id: Text) -> VisitPage {
  claim if succeeds {
    result.visit.id == id and journey.is_shown_truly(db, db.wall_time(now), now, result.visit)
  }

  saved = access.visit(db, id)
  ahead = Forecast(db, now)
  is_to_come = not saved.is_cancelled and not saved.span.is_over(ahead.situation.now)
  VisitPage {
    visit: journey.show_visit(db, ahead, id, saved),
    slot: visits.slot_of(saved),
    party: access.contact(db, user, id).map(contact => visits.party_of(saved, contact)),
    way: journey.steps(db, ahead)
      .filter(step => is_to_come and step.span().starts < saved.span.ends),
    may_edit: access.is_secretary(user),
    may_move: is_to_come and access.is_secretary(user),
    may_undo: saved.is_cancelled
      and ahead.situation.now < saved.span.starts
      and access.is_secretary(user),
  }
}

// Every visit there has been. Those to come are first, soonest first, and then the latest.
export query all(_user: User, db: State, now: Now) -> List<ShownVisit> {
  claim if succeeds {
    every visit in result { journey.is_shown_truly(db, db.wall_time(now), now, visit) }
  }

  ahead = Forecast(db, now)
  shown = db.visits.all().to_list().map(((id, visit)) => journey.show_visit(db, ahead, id, visit))
  shown.sorted_by(visit => {
    is_past = visit.span.is_over(ahead.situation.now)
    (is_past, if is_past { -visit.span.starts.minutes } else { Int(visit.span.starts.minutes) })
  })
}
