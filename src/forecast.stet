// Gathers what the planner needs to know from the saved rows.
import time { Date }
import ../share/wall_time { WallTime }
import ./planning/chain { Handover }
import ./planning/planner
import ./planning/situation { Outlook, Situation, Stop }
import ./schedule
import ./state { State, Visit }

// `booked` has the visits to come, in order, apart from any whose guide can't be there.
pub data Forecast { situation: Situation, booked: List<Stop>, plan: List<Handover> }

// It has the meetings up to the last visit or handover, or to `through` if that's later.
pub fn Forecast.new(db: State, moment: Moment, through: Date? = none) -> Forecast {
  now = db.wall_time(moment)
  booked = stops(db, now)
    .filter(stop => schedule.why_cannot_guide(db, stop.guide, stop.span.date()) is none)
  last_needed = max(booked.last()?.span.ends else now, db.plan.last()?.span.ends else now).date()
  meetings = schedule.meetings(db, now.date(), max(last_needed, through else last_needed))
  Forecast { situation: Situation(now, db.key.holder else "", meetings), booked, plan: db.plan }
}

pub fn stops(db: State, now: WallTime) -> List<Stop> {
  db.visits_to_come(now).map(((id, visit)) => stop_of(id, visit))
}

pub fn stop_of(id: Str, visit: Visit) -> Stop {
  Stop { visit: id, guide: visit.guide, span: visit.span }
}

pub fn Forecast.outlook(self, stop: Stop) -> Outlook { @situation.outlook(@plan, stop) }
pub fn Forecast.on_track(self) -> List<Stop> { planner.on_track(@situation, @booked, @plan) }

pub fn Forecast.repaired(self) -> Forecast {
  Forecast { ..self, plan: planner.repair(@situation, @booked, @plan) }
}

pub fn Forecast.with_holder(self, holder: Str) -> Forecast {
  Forecast { ..self, situation: Situation(@situation.now, holder, @situation.meetings) }
}

pub fn Forecast.without(self, visit: Str) -> Forecast {
  Forecast { ..self, booked: @booked.filter(stop => stop.visit != visit) }
}
