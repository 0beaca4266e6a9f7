// Gathers what the planner needs to know from the saved rows.
import time { Date }
import ../share/wall_time { Span, WallTime }
import ./diary { Diary }
import ./planning/chain { Handover, Meeting }
import ./planning/planner
import ./planning/situation { Outlook, Situation, Stop }
import ./promises
import ./schedule
import ./state { State, Visit }

// `booked` has the visits to come, in order, apart from any whose guide can't be there.
pub data Forecast { moment: Moment, situation: Situation, booked: List<Stop>, plan: List<Handover> }

// It has the meetings up to the last visit or handover, or to `through` if that's later. Its only
// special trips are those in the plan, so one that has left the plan is never planned again.
pub fn Forecast.new(db: State, moment: Moment, through: Date? = none) -> Forecast {
  claim result.situation.now == db.wall_time(moment) and result.plan == db.plan
  claim result.moment == moment
  claim result.describes(db)

  now = db.wall_time(moment)
  booked = stops(db, now)
    .filter(stop => schedule.why_cannot_guide(db, stop.guide, stop.span.date()) is none)
  last_needed = max(booked.last()?.span.ends else now, db.plan.last()?.span.ends else now).date()
  last = max(last_needed, through else last_needed)
  meetings = schedule.meetings(db, now.date(), last)
  away = schedule.time_away(db, now.date(), last)
  situation = Situation(now, db.key.holder else "", meetings, away: away)
  prove every stop in booked { stop.span.ends.date() <= last_needed }
  prove every it: Handover {
    if it.is_possible(situation.meetings) { diary.of(db).is_at_occasion(it) }
  }

  prove every stop in booked { has_all_until(situation, diary.of(db), stop.span.ends) } by {
    looks_far_enough(diary.of(db), meetings, situation, last, stop.span.ends)
  }

  Forecast { moment, situation, booked, plan: db.plan }.with_trips(db, db.plan)
}

pub fn stops(db: State, now: WallTime) -> List<Stop> {
  claim every stop: Stop { result.has(stop) == promises.is_booked(db, now, stop) }
  claim every later in 0..result.size {
    every earlier in 0..later { result[earlier].span.ends <= result[later].span.ends }
  }

  db.visits_to_come(now).map(((id, visit)) => stop_of(id, visit))
}

pub fn stop_of(id: Str, visit: Visit) -> Stop {
  Stop { visit: id, guide: visit.guide, span: visit.span }
}

pub fn Forecast.outlook(self, stop: Stop) -> Outlook { @situation.outlook(@plan, stop) }
pub fn Forecast.on_track(self) -> List<Stop> { planner.on_track(@situation, @booked, @plan) }

pub fn Forecast.repaired(self) -> Forecast {
  claim identical(result, Forecast { ..self, plan: result.plan })
  claim result.plan == @plan or @situation.allows(result.plan)
  claim every stop in @booked {
    if @situation.reaches(@plan, stop) { @situation.reaches(result.plan, stop) }
  }

  Forecast { ..self, plan: planner.repair(@situation, @booked, @plan) }
}

pub fn Forecast.with_holder(self, holder: Str) -> Forecast {
  Forecast {
    ..self,
    situation: Situation(@situation.now, holder, @situation.meetings, away: @situation.away),
  }
}

// Lets plans use these special trips too.
pub fn Forecast.with_trips(self, db: State, trips: [Handover]) -> Forecast {
  claim identical(result, Forecast { ..self, situation: result.situation })
  claim result.situation.now == @situation.now and result.situation.start == @situation.start
  claim every it: Handover {
    it.is_possible(result.situation.meetings)
      == (it.is_possible(@situation.meetings)
        or (trips.has(it)
          and it.giver != it.receiver
          and diary.of(db).is_by_trip(it)
          and @situation.now < it.span.ends))
  }

  Forecast { ..self, situation: @situation.with_meetings(schedule.trip_meetings(db, trips)) }
}

pub fn Forecast.without(self, visit: Str) -> Forecast {
  Forecast { ..self, booked: @booked.filter(stop => stop.visit != visit) }
}

// ## Why it's right

// It has the saved rows' holder and visits, and the meetings that those visits could depend on.
pub spec fn Forecast.describes(self, db: State) -> Bool {
  is_true_of(@situation, db)
    and has_trips_of(@situation, diary.of(db), db.plan)
    and has_no_spent_trip(@situation, db)
    and (every stop in @booked { has_all_until(@situation, diary.of(db), stop.span.ends) })
    and (every stop: Stop {
      @booked.has(stop)
        == (promises.is_booked(db, @situation.now, stop)
          and diary.of(db).is_available(stop.guide, stop.span.date()))
    })
}

pub spec fn is_true_of(situation: Situation, db: State) -> Bool {
  situation.start.holder == (db.key.holder else "")
    and situation.start.since == wall_time.earliest
    and has_only_real(situation, diary.of(db))
}

pub spec fn has_only_real(situation: Situation, facts: Diary) -> Bool {
  every handover: Handover {
    if handover.is_possible(situation.meetings) { facts.brings_together(handover) }
  }
}

pub spec fn has_no_spent_trip(situation: Situation, db: State) -> Bool {
  every handover: Handover {
    if handover.is_possible(situation.meetings) { not promises.is_spent_trip(db, handover) }
  }
}

pub spec fn has_trips_of(situation: Situation, facts: Diary, plan: [Handover]) -> Bool {
  every handover in plan {
    if handover.giver != handover.receiver
        and facts.is_by_trip(handover)
        and situation.now < handover.span.ends {
      handover.is_possible(situation.meetings)
    }
  }
}

pub spec fn has_all_until(situation: Situation, facts: Diary, until: WallTime) -> Bool {
  every handover: Handover {
    if handover.giver != handover.receiver
        and facts.is_at_occasion(handover)
        and situation.now < handover.span.ends
        and handover.span.starts < until {
      handover.is_possible(situation.meetings)
    }
  }
}

proof fn looks_far_enough(
  facts: Diary,
  meetings: [Meeting],
  situation: Situation,
  last: Date,
  until: WallTime,
) {
  require until.date() <= last
  require every meeting in meetings { schedule.is_real(facts, meeting) }
  require every meeting in meetings {
    if situation.now < meeting.span.ends { situation.meetings.has(meeting) }
  }

  require every id: Text {
    every span: Span {
      if facts.is_held(id, span) and situation.now.date() <= span.date() <= last {
        schedule.lists(meetings, id, span)
      }
    }
  }

  claim has_all_until(situation, facts, until)

  prove every handover: Handover {
    if handover.giver != handover.receiver
        and facts.is_at_occasion(handover)
        and situation.now < handover.span.ends
        and handover.span.starts < until {
      handover.is_possible(situation.meetings)
    }
  } by {
    prove situation.now.date() <= handover.span.date()
    prove handover.span.date() <= last
    prove schedule.lists(meetings, handover.occasion, handover.span)
  }
}

// What the planner says of a visit is true of the saved rows.
pub proof fn agrees_with_rows(situation: Situation, facts: Diary, plan: [Handover], stop: Stop) {
  require has_only_real(situation, facts) and situation.start.since == wall_time.earliest

  spec gets_there = promises.key_gets_to(facts, situation.start.holder, plan, situation.now, stop)
  claim if situation.reaches(plan, stop) { gets_there }
  claim if gets_there
      and has_all_until(situation, facts, stop.span.ends)
      and has_trips_of(situation, facts, plan) {
    situation.reaches(plan, stop)
  }
}

// A visit that's on track by the saved rows is on track by their forecast.
pub proof fn knows_what_is_on_track(ahead: Forecast, db: State) {
  require ahead.describes(db)

  spec now = ahead.situation.now
  claim every stop: Stop {
    if promises.is_booked(db, now, stop) and promises.is_on_track(db, now, stop) {
      ahead.booked.has(stop) and ahead.situation.reaches(db.plan, stop)
    }
  } by {
    agrees_with_rows(ahead.situation, diary.of(db), db.plan, stop)
  }
}

// Any plan that the planner makes does as well by the saved rows.
pub proof fn plan_holds_good(situation: Situation, db: State, plan: [Handover]) {
  require is_true_of(situation, db)

  claim if situation.allows(plan) { promises.is_workable(diary.of(db), plan, situation.now) }
  claim every stop: Stop {
    if situation.reaches(plan, stop) {
      promises.key_gets_to(diary.of(db), db.key.holder else "", plan, situation.now, stop)
    }
  } by {
    agrees_with_rows(situation, diary.of(db), plan, stop)
  }
}
