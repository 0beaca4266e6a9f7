// What the secretary does to visits.
import calls { Edit, Seen }
import server/backend { Staff, Tx, User }
import server/private_rows { Private }
import ../share/wall_time { WallTime }
import ./access
import ./booking { Hours, Opening, Slot }
import ./forecast { Forecast }
import ./former_plans
import ./planning/chain { Handover }
import ./planning/planner
import ./planning/situation { Stop }
import ./promises
import ./state { Contact, ContactLine, Notes, PartySize, State, Title, Visit }
import ./diary
import ./trips { NewTrip, NewTrips }

pub data Party { name: Title, size: PartySize, contact: ContactLine = "", notes: Notes = "" }

pub fn party_of(visit: Visit, contact: Contact) -> Party {
  Party { name: visit.party, size: visit.size, contact: contact.line, notes: contact.notes }
}

pub fn slot_of(visit: Visit) -> Slot { Slot { hours: Hours(visit.span), guide: visit.guide } }

// `asked` is whom the form told the secretary to ask first, since they may have the key.
export mutation book(
  _: Staff,
  edit db: State,
  edit tx: Tx,
  slot: Slot,
  party: Party,
  asked: Text? = none,
  new_trips: NewTrips = [],
) -> Text {
  claim if promises.has_missed_extra(old db, (old tx).now) { fails }

  id = tx.new_id()
  opening = booking.opening_for(db, tx.now, id, slot)
  make_room(edit db, opening, asked, new_trips)
  span = opening.stop.span
  db.visits.insert(id, Visit { party: party.name, size: party.size, guide: slot.guide, span })
  db.contacts.insert(id, Private(slot.guide, Contact { line: party.contact, notes: party.notes }))
  id
}

// Gives a visit another time or guide, on the same terms as a new booking.
export mutation move(
  staff: Staff,
  edit db: State,
  edit tx: Tx,
  id: Text,
  seen: Seen<Slot>,
  slot: Slot,
  asked: Text? = none,
  new_trips: NewTrips = [],
) {
  claim if promises.has_missed_extra(old db, (old tx).now) { fails }

  saved = visit_to_come(db, tx.now, id, seen)
  opening = booking.opening_for(db, tx.now, id, slot)
  make_room(edit db, opening, asked, new_trips)
  db.visits.put(id, Visit { ..saved, guide: slot.guide, span: opening.stop.span })
  db.contacts.put(id, Private(slot.guide, contact_for(staff, db, id)))
}

export mutation cancel(_: Staff, edit db: State, edit tx: Tx, id: Text, seen: Seen<Slot>) {
  spec now = (old db).wall_time((old tx).now)
  claim promises.forgets_no_handover(old db.plan, db.plan, now, none)
  claim promises.breaks_no_chain(old db, db, now)

  db.visits.put(id, Visit { ..visit_to_come(db, tx.now, id, seen), is_cancelled: true })
  former_plans.save(edit db, id)

  // This drops the handovers that only this visit needed. A visit whose guide can't be there still
  // counts, since they may come back. If the chain to another is broken, or a handover that would
  // go may have happened, the plan waits for the secretary to look at a repair.
  situation = Forecast(db, tx.now).situation
  others = forecast.stops(db, situation.now)
  if not others.all(stop => situation.is_on_track(db.plan, stop)) { return }
  tidied = planner.repair(situation, others, db.plan)
  if chain.dropped_in_doubt(db.plan, tidied, situation.now) is not none { return }
  proof forecast.plan_holds_good(situation, db, tidied)
  db.plan = tidied
}

// Brings back a cancelled visit with the handovers that it had, or else on the terms of a booking.
export mutation undo_cancel(
  _: Staff,
  edit db: State,
  edit tx: Tx,
  id: Text,
  seen: Seen<Slot>,
  asked: Text? = none,
  new_trips: NewTrips = [],
) {
  spec now = (old db).wall_time((old tx).now)
  claim if succeeds { promises.brings_back_only(old db, db, id) }
  claim promises.forgets_no_handover(old db.plan, db.plan, now, asked)
  claim if promises.has_missed_extra(old db, (old tx).now) { fails }

  saved = visit_to_bring_back(db, tx.now, id)
  seen.check_unchanged(slot_of(saved))
  match former_plans.way_back(db, tx.now, id, saved, new_trips: new_trips) {
    :restore(plan) => replace_plan(edit db, db.wall_time(tx.now), plan, asked)
    :book(opening) => make_room(edit db, opening, asked, new_trips)
  }

  db.visits.put(id, Visit { ..saved, is_cancelled: false })
  former_plans.pass_on(edit db, id)
}

export mutation change_party(staff: Staff, edit db: State, id: Text, change: Edit<Party>) -> Party {
  saved = access.visit(db, id)
  party = change.over(party_of(saved, contact_for(staff, db, id)))
  db.visits.put(id, Visit { ..saved, party: party.name, size: party.size })
  db.contacts.put(id, Private(saved.guide, Contact { line: party.contact, notes: party.notes }))
  party
}

fn contact_for(staff: Staff, db: State, id: Str) -> Contact {
  access.contact(db, User.of_staff(staff), id)
    else panic("the secretary sees every visit's contact")
}

fn visit_to_come(db: State, now: Moment, id: Str, seen: Seen<Slot>) -> Visit {
  saved = access.visit(db, id)
  if saved.is_cancelled { fail calls.invalid("That visit has been cancelled.") }
  if saved.span.is_over(db.wall_time(now)) { fail calls.invalid("That visit is over.") }
  seen.check_unchanged(slot_of(saved))
  saved
}

pub fn visit_to_bring_back(db: State, now: Moment, id: Str) -> Visit {
  saved = access.visit(db, id)
  if not saved.is_cancelled { fail calls.invalid("That visit isn't cancelled.") }
  if saved.span.starts <= db.wall_time(now) {
    fail calls.invalid("It's too late to undo that, since the visit was to have started.")
  }

  if not saved.span.is_within_a_day() { panic("a visit ends on the day that it starts") }
  saved
}

// Saves the new trips, and a plan that gets the key to the visit in this opening.
fn make_room(edit db: State, opening: Opening, asked: Text?, new_trips: [NewTrip]) {
  proved require opening.is_true_of(db)

  spec at = opening.room.situation.now
  spec new = opening.stop
  claim identical(db, State { ..old db, plan: db.plan, trips: db.trips })
  claim promises.alters_no_trip(old db, db) and promises.revives_no_trip(old db, db.plan)
  claim promises.forgets_no_handover(old db.plan, db.plan, at, asked)
  claim if succeeds {
    db.key.holder is not none
      and promises.is_workable(diary.of(db), db.plan, at)
      and promises.is_free(db, new.visit, new.span)
      and promises.is_on_track(db, at, new)
      and (every stop: Stop {
        if stop.visit != new.visit
            and promises.is_booked(db, at, stop)
            and promises.is_on_track(old db, at, stop) {
          promises.is_on_track(db, at, stop)
        }
      })
  }

  plan = booking.plan_with_trips(edit db, opening.room, opening.stop, new_trips)
  replace_plan(edit db, opening.room.situation.now, plan, asked)
}

// Refuses to drop a handover that may have happened, unless its receiver has been asked.
fn replace_plan(edit db: State, now: WallTime, plan: List<Handover>, asked: Text?) {
  if chain.dropped_in_doubt(db.plan, plan, now) is some(it) and asked != it.receiver {
    fail calls.invalid(
      "{db.name_of(it.receiver)} may have been given the key by now. Ask them first."
    )
  }

  db.plan = plan
}
