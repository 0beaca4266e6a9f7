// Special trips, which are planned handovers outside any occasion.
import calls
import server/backend { Now, User }
import ../share/wall_time { Span, WallTime }
import ../share/words
import ./access
import ./booking { Hours }
import ./planning/chain { Handover }
import ./promises
import ./schedule
import ./state { Place, State, Trip }

pub data NewTrip { giver: Text, receiver: Text, hours: Hours, place: Place = "" }

pub type NewTrips = List<NewTrip> where it.size <= 2, "A visit can have two new trips at most."

// Saves the trips, and returns their handovers for the caller to plan.
pub fn add_all(edit db: State, now: WallTime, wanted: [NewTrip]) -> List<Handover> {
  claim only_adds_trips(old db, db)
  claim if succeeds {
    every it in result { (old db).trips.row(it.occasion) is none }
  }

  var arranged = List<Handover>()
  for trip in wanted {
    invariant only_adds_trips(old db, db)
    invariant every it in arranged { (old db).trips.row(it.occasion) is none }

    arranged.push(add(edit db, now, trip))
  }

  arranged
}

pub spec fn only_adds_trips(before: State, after: State) -> Bool {
  identical(after, State { ..before, trips: after.trips })
    and promises.alters_no_trip(before, after)
}

fn add(edit db: State, now: WallTime, wanted: NewTrip) -> Handover {
  NewTrip { giver, receiver, hours, place } = wanted
  if giver == receiver { fail calls.invalid("A trip needs two different people.") }
  span = Span.on(hours.date, hours.from, hours.until)
    else fail calls.invalid("A trip has to end after it starts, on the same day.")
  if span.starts < now { fail calls.invalid("A trip can't start in the past.") }
  check_can_go(db, giver, span)
  check_can_go(db, receiver, span)

  id = "trip {db.trips.size() + 1}"
  trip = Trip { giver, receiver, span, place, arranged_at: now }
  db.trips.insert(id, trip)
  trip.handover(id)
}

fn check_can_go(db: State, volunteer: Str, span: Span) {
  name = access.volunteer(db, volunteer).name
  if schedule.is_away(db, volunteer, span.date()) {
    fail calls.invalid("{name} is away on {words.day(span.date())}, so can't make that trip.")
  }
}

// The trip stays in the plan until the secretary changes that, since it may have happened anyway.
export mutation call_off(user: User, edit db: State, id: Text) {
  trip = db.trips.get(id) else fail calls.not_found()
  if not access.may_call_off(user, trip) {
    fail calls.forbidden("Only the two of them or the secretary can call that off.")
  }

  if not db.plan.has(trip.handover(id)) { fail calls.invalid("That trip is no longer planned.") }
  db.trips.put(id, Trip { ..trip, is_called_off: true })
}

// The ids of the trips to come that this user may call off.
export query to_call_off(user: User, db: State, now: Now) -> List<Text> {
  wall_now = db.wall_time(now)
  db.plan.map(it => copy it.occasion).filter(id => {
    db.trips.get(id) is some(trip)
      and not trip.is_called_off
      and not trip.span.is_over(wall_now)
      and access.may_call_off(user, trip)
  })
}
