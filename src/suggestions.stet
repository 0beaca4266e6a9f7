// The special trips that the secretary is offered for a visit that no chain will do for.
import calls
import time { Date }
import ../share/wall_time { WallTime }
import ./directory { Person }
import ./planning/gaps { Stretch }
import ./planning/situation { Situation, Stop }
import ./schedule
import ./state { State }

pub data Suggestion {
  giver: Person,
  receiver: Person,
  after: WallTime?,  // This is none if it may start now.
  by: WallTime,
  share_a_day: Bool,  // If not, the secretary has to change one of the two.
}

// Refuses with the reason if no trips would do. The `served` visits have to keep the key.
pub fn trips_for(db: State, situation: Situation, served: [Stop], new: Stop) -> List<Suggestion> {
  if schedule.why_cannot_guide(db, new.guide, new.span.date()) is some(reason) {
    fail calls.invalid(reason)
  }

  gaps.around(situation, served, new).map(stretch => trip_for(db, situation.now, stretch))
}

fn trip_for(db: State, now: WallTime, stretch: Stretch) -> Suggestion {
  Stretch { from, guide, deadline } = stretch
  (giver, receiver) = (directory.person(db, from.holder), directory.person(db, guide))
  dates = dates_with_time(max(from.since, now), deadline)
  if dates.is_empty() {
    fail calls.invalid("There's no time to get the key from {giver.name} to {receiver.name}.")
  }

  for person in [giver, receiver] {
    if schedule.has_left(db, person.id) {
      fail calls.invalid("{person.name} is no longer a volunteer, so can't bring the key.")
    }

    if dates.all(date => schedule.is_away(db, person.id, date)) {
      fail calls.invalid("{person.name} is away whenever the key could be handed over.")
    }
  }

  share_a_day = dates.any(
    date => not schedule.is_away(db, giver.id, date) and not schedule.is_away(db, receiver.id, date)
  )

  after = if from.since > now { some(from.since) } else { none }
  Suggestion { giver, receiver, after, by: deadline, share_a_day }
}

// The dates with a minute between these times. A trip ends within its day, so 23:59 doesn't count.
fn dates_with_time(from: WallTime, until: WallTime) -> List<Date> {
  from.date().through(until.date()).filter(date => {
    midnight = WallTime.start_of(date).minutes
    max(from.minutes, midnight) < min(until.minutes, midnight + 23 * 60 + 59)
  })
}
