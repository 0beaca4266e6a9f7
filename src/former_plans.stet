// Puts a cancelled visit's handovers back as they were. A new booking might get others, since it
// avoids short notice, repairs the rest of the plan, and drops the chain to a guide who is away.
import ./booking { Hours }
import ./forecast { Forecast }
import ./planning/chain { Handover }
import ./planning/planner
import ./schedule
import ./state { State, Visit }

// The whole plan with this visit back in it, or none if it has to be planned as a booking is.
pub fn restored(db: State, now: Moment, id: Str, visit: Visit) -> List<Handover>? {
  (stop, date) = (forecast.stop_of(id, visit), visit.span.date())
  others = forecast.stops(db, db.wall_time(now))
  current = Forecast(db, now, through: max(date, others.last()?.span.date() else date))
  _ = booking.free_span(db, current, id, Hours(visit.span)) catch _ { return none }
  if schedule.why_cannot_guide(db, visit.guide, date) is not none { return none }

  // Nothing has been planned since, so a flagged visit is no worse off than it was before.
  (situation, former) = (current.situation, db.former_plans.get(id) else [])
  if db.plan.all(it => former.has(it)) and situation.is_on_track(db.plan, stop) {
    return copy db.plan
  }

  // A visit whose guide can't be there keeps its chain, as it did through the cancellation.
  plan = planner.add_visit(situation, others, db.plan, stop, agreed: db.plan + former) catch _ {
    return none
  }

  drops_none = db.plan.all(it => plan.has(it))
  leaves_none_to_rescue = current.repaired().on_track().all(it => situation.is_on_track(plan, it))
  if drops_none and leaves_none_to_rescue { plan } else { none }
}
