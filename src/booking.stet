// Decides whether a visit can be booked, and says why if it can't.
import calls
import time { Date, TimeOfDay }
import ../share/wall_time { Span, days_after }
import ../share/words
import ./access
import ./custody
import ./diary
import ./forecast { Forecast }
import ./planning/chain { Handover }
import ./planning/planner
import ./planning/situation { Stop }
import ./promises
import ./schedule
import ./state { State }
import ./trips { NewTrip }

pub data Hours { date: Date, from: TimeOfDay, until: TimeOfDay }
pub data Slot { hours: Hours, guide: Text }

pub fn Hours.new(span: Span) -> Hours {
  Hours { date: span.date(), from: span.starts.time_of_day(), until: span.ends.time_of_day() }
}

// The calendar that a visit has to fit into. It leaves out the visit itself, which may be moving.
// The plan is repaired first, so a visit can't take the last chance of one that's flagged, and
// isn't held back by one that has none.
pub fn room_for(db: State, now: Moment, visit: Str, through: Date) -> Forecast {
  claim result.moment == now
  claim result.situation.now == db.wall_time(now) and forecast.is_true_of(result.situation, db)
  claim forecast.has_no_spent_trip(result.situation, db)
  claim every stop: Stop {
    if stop.visit != visit
        and promises.is_booked(db, result.situation.now, stop)
        and promises.is_on_track(db, result.situation.now, stop) {
      result.booked.has(stop) and result.situation.reaches(result.plan, stop)
    }
  }

  last = min(through, days_after(db.today(now), schedule.days_ahead))
  current = Forecast(db, now, through: last)
  proof forecast.knows_what_is_on_track(current, db)
  current.repaired().without(visit)
}

// Leaves out the flagged visits if none of them gains by this one's moving, to save trying to
// rescue them again for each guide. That won't do for a booking with new trips, which they may gain
// by.
pub fn without_lost(room: Forecast) -> Forecast {
  safe = room.on_track()
  if room.repaired().on_track() == safe { Forecast { ..room, booked: safe } } else { room }
}

// A visit at hours that are free, and the calendar that it has to fit into.
pub data Opening { room: Forecast, stop: Stop }

// Refuses hours that wouldn't do. Whether the key can get there is for `plan_with` to say.
pub fn opening_for(db: State, now: Moment, visit: Str, slot: Slot) -> Opening {
  claim if succeeds {
    result.is_true_of(db) and result.room.situation.now == db.wall_time(now)
  }

  claim if succeeds {
    result.stop.visit == visit
      and result.stop.guide == slot.guide
      and Span.on(slot.hours.date, slot.hours.from, slot.hours.until) == result.stop.span
  }

  claim if promises.has_missed_extra(db, now) { fails }

  room = room_for(db, now, visit, slot.hours.date)
  span = free_span(db, room, visit, slot.hours)
  Opening { room, stop: Stop { visit, guide: slot.guide, span } }
}

// Refuses hours that wouldn't do for any guide.
pub fn free_span(db: State, room: Forecast, visit: Str, hours: Hours) -> Span {
  claim if succeeds {
    db.key.holder is not none and room.situation.now <= result.starts
  }

  claim if succeeds { Span.on(hours.date, hours.from, hours.until) == result }
  claim if succeeds { promises.is_free(db, visit, result) }
  claim if promises.has_missed_extra(db, room.moment) { fails }

  now = room.situation.now
  if custody.why_cannot_plan(db, room.moment) is some(reason) { fail calls.invalid(reason) }
  if db.key.holder is none {
    fail calls.invalid("Nobody has signed for the key yet. Say who has it on the Key page first.")
  }

  span = Span.on(hours.date, hours.from, hours.until)
    else fail calls.invalid("A visit has to end after it starts.")
  if span.starts < now { fail calls.invalid("That time has already passed.") }
  if hours.date > days_after(now.date(), schedule.days_ahead) {
    fail calls.invalid("Visits can be booked up to a year ahead.")
  }

  for (id, other) in db.visits_to_come(now) {
    if id != visit and other.span.overlaps(span) {
      fail calls.invalid("That overlaps the visit by {other.party}, {words.hours(other.span)}.")
    }
  }

  span
}

// Saves the new trips, and returns the whole plan with them and this visit in it. The room was made
// without them, so a visit that only they would rescue doesn't hold this one back.
pub fn plan_with_trips(
  edit db: State,
  room: Forecast,
  new: Stop,
  wanted: [NewTrip],
) -> List<Handover> {
  proved require forecast.is_true_of(room.situation, db)
  proved require forecast.has_no_spent_trip(room.situation, db)

  spec now = room.situation.now
  spec holder = room.situation.start.holder
  claim trips.only_adds_trips(old db, db)
  claim if succeeds { promises.revives_no_trip(old db, result) }
  claim if succeeds {
    diary.of(db).is_available(new.guide, new.span.date())
      and promises.is_workable(diary.of(db), result, now)
      and promises.key_gets_to(diary.of(db), holder, result, now, new)
      and (every stop in room.booked {
        if room.situation.reaches(room.plan, stop) {
          promises.key_gets_to(diary.of(db), holder, result, now, stop)
        }
      })
  }

  arranged = trips.add_all(edit db, room.situation.now, wanted)
  wider = room.with_trips(db, arranged)
  plan = plan_with(db, wider, new)
  prove forecast.has_no_spent_trip(wider.situation, old db)
  prove every stop in room.booked {
    if room.situation.reaches(room.plan, stop) { wider.situation.reaches(room.plan, stop) }
  }

  proof forecast.plan_holds_good(wider.situation, db, plan)
  for trip in arranged {
    without_it = room.with_trips(db, arranged.filter(other => other != trip))
    _ = planner.add_visit(without_it.situation, room.booked, room.plan, new) catch _ { continue }
    fail calls.invalid(
      "The trip from {db.name_of(trip.giver)} to {db.name_of(trip.receiver)} isn't needed, since the key can get there without it."
    )
  }

  plan
}

// Returns the whole plan with this visit in it, or refuses if the key can't serve them all.
pub fn plan_with(db: State, room: Forecast, new: Stop) -> List<Handover> {
  claim if succeeds {
    diary.of(db).is_available(new.guide, new.span.date())
      and room.situation.allows(result)
      and room.situation.reaches(result, new)
      and (every stop in room.booked {
        if room.situation.reaches(room.plan, stop) { room.situation.reaches(result, stop) }
      })
  }

  guide = access.volunteer(db, new.guide).name
  if schedule.why_cannot_guide(db, new.guide, new.span.date()) is some(reason) {
    fail calls.invalid(reason)
  }

  plan = planner.add_visit(
    room.situation,
    room.booked,
    room.plan,
    new,
    agreed: db.plan,
  ) catch stranded {
    later = stranded.stop
    if later == new {
      fail calls.invalid("No chain of handovers gets the key to {guide} in time.")
    }

    party = db.visits.get(later.visit)?.party else ""
    fail calls.invalid(
      "That would strand {party} on {words.day(later.span.date())}: the key couldn't get from {guide} to {db.name_of(later.guide)} in time."
    )
  }

  // A visit that moves may make way for one that it had left with no chance, and its new trips may
  // serve others too. Those keep the handovers that were agreed for them, where they can.
  if room.on_track() == room.booked { return plan }
  rescuing = planner.repair(room.situation, room.booked + [new], plan)
  planner.add_visit(room.situation, room.booked, rescuing, new, agreed: db.plan) catch _ {
    panic("the repaired plan already serves all these visits")
  }
}

// ## What's claimed of it

// The key has a holder, the hours are free, and the room protects every other visit that's on
// track.
pub spec fn Opening.is_true_of(self, db: State) -> Bool {
  situation = @room.situation
  db.key.holder is not none
    and promises.is_free(db, @stop.visit, @stop.span)
    and forecast.is_true_of(situation, db)
    and forecast.has_no_spent_trip(situation, db)
    and (every stop: Stop {
      if stop.visit != @stop.visit
          and promises.is_booked(db, situation.now, stop)
          and promises.is_on_track(db, situation.now, stop) {
        @room.booked.has(stop) and situation.reaches(@room.plan, stop)
      }
    })
}
