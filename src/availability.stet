// What the booking form shows as it's filled in, and the offer to undo a cancellation. It tries the
// very checks that those make.
import time { Date }
import server/backend { Now, Staff }
import ../share/wall_time { days_after }
import ./booking { Hours, Opening, Slot }
import ./directory { Person }
import ./forecast { Forecast }
import ./former_plans
import ./journey { Changes }
import ./planning/situation { Stop }
import ./state { State }
import ./suggestions { Suggestion }
import ./trips { NewTrips }
import ./visits

pub type Verdict =
  | possible(Changes)
  | needs_trips(reason: Text, suggested: List<Suggestion>)
  | refused(reason: Text)

fn Verdict.rank(self) -> Int {
  match self {
    :possible(_) => 0
    :needs_trips(_, suggested) => suggested.size
    :refused(_) => Int.max_value()
  }
}

pub data GuideOption { guide: Person, verdict: Verdict }

// If there's a problem with the hours themselves, no guides are listed.
pub data Availability { problem: Text? = none, guides: List<GuideOption> = [] }

// `visit` is the id of the one that's being moved, or "" for a new one.
export query guides(_: Staff, db: State, now: Now, visit: Text, wanted: Hours?) -> Availability {
  hours = wanted
    else return Availability { problem: "Choose a day and a time to see who can guide." }
  room = booking.without_lost(booking.room_for(db, now, visit, hours.date))
  span = booking.free_span(db, room, visit, hours) catch refusal {
    return Availability { problem: refusal.message }
  }

  options = directory.everyone(db).map(guide => {
    GuideOption { guide, verdict: verdict(db, room, Stop { visit, guide: guide.id, span }) }
  })

  Availability { guides: options.sorted_by(option => option.verdict.rank()) }
}

fn verdict(db: State, room: Forecast, stop: Stop) -> Verdict {
  plan = booking.plan_with(db, room, stop) catch refusal {
    suggested = suggestions.trips_for(db, room.situation, room.on_track(), stop) catch obstacle {
      return :refused(obstacle.message)
    }

    return :needs_trips(refusal.message, suggested)
  }

  :possible(journey.changes(db, room, plan))
}

// What undoing this visit's cancellation would do.
export query undoing(_: Staff, db: State, now: Now, visit: Text) -> Verdict {
  undo_verdict(db, now, visit) catch refusal { :refused(refusal.message) }
}

fn undo_verdict(db: State, now: Moment, id: Str) -> Verdict {
  match former_plans.way_back(db, now, id, visits.visit_to_bring_back(db, now, id)) {
    :restore(plan) =>
      :possible(journey.changes(db, Forecast(db, now, through: plan.last()?.span.date()), plan))
    :book(opening) => verdict(db, opening.room, opening.stop)
  }
}

pub data Proposal { slot: Slot, new_trips: NewTrips }

pub type Trial = incomplete | possible(Changes) | refused(reason: Text)

// What a booking or a move with these trips would do. They're tried on a copy of the rows.
export query with_trips(_: Staff, db: State, now: Now, visit: Text, wanted: Proposal?) -> Trial {
  proposal = wanted else return :incomplete
  :possible(changes_by(copy db, now, visit, proposal) catch refusal {
    return :refused(refusal.message)
  })
}

fn changes_by(take db: State, now: Moment, visit: Str, proposal: Proposal) -> Changes {
  Opening { room, stop } = booking.opening_for(db, now, visit, proposal.slot)

  // allow(lost-edit): A preview saves no trips.
  plan = booking.plan_with_trips(edit db, room, stop, proposal.new_trips)
  journey.changes(db, room.with_trips(db, plan), plan)
}

const days_searched = 21
const days_suggested = 4

// The nearest other days on which this guide could have the key at the same hours, with no new
// trip.
export query other_days(_: Staff, db: State, now: Now, visit: Text, slot: Slot) -> List<Date> {
  wanted = slot.hours.date
  (first, last) = (days_after(wanted, -days_searched), days_after(wanted, days_searched))
  room = booking.without_lost(booking.room_for(db, now, visit, last))
  var found = List<Date>()
  for date in first.through(last).sorted_by(it => time.days_between(wanted, it).abs()) {
    if date == wanted { continue }
    span = booking.free_span(db, room, visit, Hours { ..slot.hours, date }) catch _ { continue }
    _ = booking.plan_with(db, room, Stop { visit, guide: slot.guide, span }) catch _ { continue }
    found.push(date)
    if found.size == days_suggested { break }
  }

  found.sorted()
}
