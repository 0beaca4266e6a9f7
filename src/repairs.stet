// Replacing a broken chain. The secretary sees what would change, and then agrees to it.
import calls { Seen }
import server/backend { Now, Staff, Tx }
import ./booking { Hours, Slot }
import ./custody
import ./forecast { Forecast }
import ./journey { Changes, ShownVisit }
import ./planning/situation { Stop }
import ./promises
import ./state { State }
import ./suggestions { Suggestion }

// The secretary takes up this offer by moving the visit to its own slot, with those trips.
pub data TripOffer { visit: ShownVisit, slot: Slot, suggested: List<Suggestion> }

// `rescued` and `lost` are the flagged visits that it would and wouldn't save, and `by_trip` has
// those of the lost that special trips would. If there's a `refusal`, nothing is offered.
pub data Repair {
  changes: Changes,
  rescued: List<ShownVisit> = [],
  lost: List<ShownVisit> = [],
  by_trip: List<TripOffer> = [],
  refusal: Text? = none,
}

export query preview(_: Staff, db: State, now: Now) -> Repair {
  if custody.why_cannot_plan(db, now) is some(refusal) {
    return Repair { changes: Changes { added: [], dropped: [], ask_first: none }, refusal }
  }

  current = Forecast(db, now)
  describe(db, current, current.repaired())
}

export mutation apply(_: Staff, edit db: State, edit tx: Tx, seen: Seen<Repair>) {
  spec now = (old db).wall_time((old tx).now)
  claim promises.forgets_no_handover(old db.plan, db.plan, now, seen.value.changes.ask_first?.id)
  claim if promises.has_missed_extra(old db, (old tx).now) { fails }

  if custody.why_cannot_plan(db, tx.now) is some(reason) { fail calls.invalid(reason) }
  current = Forecast(db, tx.now)
  repaired = current.repaired()
  seen.check_unchanged(describe(db, current, repaired))
  proof forecast.knows_what_is_on_track(current, db)
  proof forecast.plan_holds_good(current.situation, db, repaired.plan)
  db.plan = repaired.plan
}

fn describe(db: State, current: Forecast, repaired: Forecast) -> Repair {
  var repair = Repair { changes: journey.changes(db, repaired, repaired.plan) }
  for (id, visit) in db.visits_to_come(current.situation.now) {
    shown = journey.show_visit(db, current, id, visit)
    if shown.status is not :flagged(_) { continue }
    is_lost = journey.show_visit(db, repaired, id, visit).status is :flagged(_)
    if is_lost { repair.lost.push(shown) } else { repair.rescued.push(shown) }
  }

  repair.by_trip = trip_offers(db, repaired, repair.lost)
  repair
}

fn trip_offers(db: State, repaired: Forecast, lost: [ShownVisit]) -> List<TripOffer> {
  served = repaired.on_track()
  lost.filter(visit => repaired.situation.now <= visit.span.starts).filter_map(visit => {
    stop = Stop { visit: visit.id, guide: visit.guide.id, span: visit.span }
    suggested = suggestions.trips_for(db, repaired.situation, served, stop) catch _ { return none }
    some(TripOffer { visit, slot: Slot { hours: Hours(visit.span), guide: stop.guide }, suggested })
  })
}
