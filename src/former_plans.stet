// Puts a cancelled visit's handovers back as they were. A new booking might get others, since it
// avoids short notice, repairs the rest of the plan, and drops the chain to a guide who is away.
import ../share/wall_time { WallTime }
import ./booking { Hours, Opening }
import ./diary
import ./forecast { Forecast }
import ./planning/chain { Handover }
import ./planning/planner
import ./planning/situation { Situation, Stop }
import ./promises
import ./schedule
import ./state { Cancellation, State, Visit }
import ./trips { NewTrip }
import ./visits

// Saves the plan as this visit is cancelled.
pub fn save(edit db: State, id: Str) {
  latest = db.cancellations.all_by(it => it.number).reversed().limit(1).values().first()?.number
  number = (latest else state.unnumbered) + 1
  db.cancellations.put(id, Cancellation { number, former_plan: db.plan })
}

// This visit is back. Those that were cancelled after it saved only what it had left of the plan,
// which needn't fit with it. So they take over its plan, unless more had been planned in between.
pub fn pass_on(edit db: State, id: Str) {
  claim identical(db, State { ..old db, cancellations: db.cancellations })

  undone = db.cancellations.get(id) else return
  db.cancellations.remove(id)

  // Only unnumbered ones share a number. Either of those may be the later, so each counts as that.
  for (other, later) in db.cancellations.all_by(it => it.number).from(undone.number).to_list() {
    if are_all_old(later.former_plan, undone.former_plan) {
      db.cancellations.put(other, Cancellation { ..later, former_plan: undone.former_plan })
    }
  }
}

// An undo either puts this whole plan in place, or plans the visit just as a booking would.
pub type WayBack = restore(plan: List<Handover>) | book(Opening)

// The undo and its preview both go by this. Only a booking can use new trips.
pub fn way_back(
  db: State,
  now: Moment,
  id: Str,
  visit: Visit,
  new_trips: [NewTrip] = [],
) -> WayBack {
  proved require visit.span.is_within_a_day()

  if new_trips.is_empty() and restored(db, now, id, visit) is some(plan) { return :restore(plan) }
  :book(booking.opening_for(db, now, id, visits.slot_of(visit)))
}

// The whole plan with this visit back in it, or none if it has to be planned as a booking is.
fn restored(db: State, now: Moment, id: Str, visit: Visit) -> List<Handover>? {
  proved require visit.span.is_within_a_day()

  spec at = db.wall_time(now)
  claim if result is some(plan) {
    db.key.holder is not none
      and not promises.has_missed_extra(db, now)
      and promises.is_free(db, id, visit.span)
      and diary.of(db).is_available(visit.guide, visit.span.date())
      and (every handover in db.plan {
        plan.has(handover)
          or (db.trips.row(handover.occasion) is none
            and db.cancellations.row(id)?.former_plan is some(saved)
            and saved.has(handover)
            and (every other in plan { saved.has(other) })
            and has_no_broken_chain(db, at))
      })
      and promises.revives_no_trip(db, plan)
      and (plan == db.plan or promises.is_workable(diary.of(db), plan, at))
      and (every stop: Stop {
        if stop == forecast.stop_of(id, visit)
            or (promises.is_booked(db, at, stop) and promises.is_on_track(db, at, stop)) {
          promises.key_gets_to(diary.of(db), db.key.holder else "", plan, at, stop)
        }
      })
  }

  (stop, date) = (forecast.stop_of(id, visit), visit.span.date())
  others = forecast.stops(db, db.wall_time(now))
  current = Forecast(db, now, through: max(date, others.last()?.span.date() else date))
  if not has_its_hours_and_guide(db, current, stop) { return none }

  // Nothing has been planned since, so a flagged visit is no worse off than it was before.
  (situation, former) = (current.situation, db.cancellations.get(id)?.former_plan else [])
  if are_all_old(db.plan, former) and situation.is_on_track(db.plan, stop) { return copy db.plan }

  // A visit whose guide can't be there keeps its chain, as it did through the cancellation.
  plan = planner.add_visit(situation, others, db.plan, stop, agreed: db.plan + former) catch _ {
    return none
  }

  proof forecast.knows_what_is_on_track(current, db)
  proof forecast.plan_holds_good(situation, db, plan)
  proof forecast.plan_holds_good(situation, db, db.plan)
  if not keeps_what_was_agreed(db, situation, others, former, plan) { return none }
  if leaves_a_visit_to_rescue(current, plan) { return none }
  plan
}

// If not, planning it as a booking gives the reason.
fn has_its_hours_and_guide(db: State, current: Forecast, stop: Stop) -> Bool {
  _ = booking.free_span(db, current, stop.visit, Hours(stop.span)) catch _ { return false }
  schedule.why_cannot_guide(db, stop.guide, stop.span.date()) is none
}

fn are_all_old(handovers: [Handover], former: [Handover]) -> Bool {
  handovers.all(it => former.has(it))
}

// While other visits are still cancelled, some old handovers may have to give way to other old
// ones. That loses nothing, since undoing those visits brings them back. But a special trip never
// comes back, and a broken chain is for the secretary to repair.
fn keeps_what_was_agreed(
  db: State,
  situation: Situation,
  others: [Stop],
  former: [Handover],
  plan: [Handover],
) -> Bool {
  dropped = db.plan.filter(it => not plan.has(it))
  if dropped.is_empty() { return true }
  are_all_old(dropped + plan, former)
    and not dropped.any(it => db.trips.has(it.occasion))
    and others.all(it => situation.is_on_track(db.plan, it))
}

// A booking repairs the plan first, so that it can't take a flagged visit's last chance.
fn leaves_a_visit_to_rescue(current: Forecast, plan: [Handover]) -> Bool {
  current.repaired().on_track().any(it => not current.situation.is_on_track(plan, it))
}

// ## What's claimed of it

// The key gets to every visit to come, even one whose guide can't be there.
spec fn has_no_broken_chain(db: State, now: WallTime) -> Bool {
  every stop: Stop {
    if promises.is_booked(db, now, stop) {
      promises.key_gets_to(diary.of(db), db.key.holder else "", db.plan, now, stop)
    }
  }
}
