// What the app promises about visits, in terms of the saved rows alone. These are only for claims.
// They mustn't call the planner or forecast.stet, which they're there to judge.
import ../share/wall_time { Span, WallTime }
import ./diary { Diary }
import ./planning/chain { Handover }
import ./planning/situation { Stop }
import ./state { State, Visit }

pub spec fn is_to_come(visit: Visit, now: WallTime) -> Bool {
  not visit.is_cancelled and now < visit.span.ends
}

// This is a saved visit that's still to come.
pub spec fn is_booked(db: State, now: WallTime, stop: Stop) -> Bool {
  db.visits.row(stop.visit) is some(visit)
    and is_to_come(visit, now)
    and visit.guide == stop.guide
    and visit.span == stop.span
}

// Its guide can be there, and will have the key throughout if everyone keeps to the plan.
pub spec fn is_on_track(db: State, now: WallTime, stop: Stop) -> Bool {
  diary.of(db).is_available(stop.guide, stop.span.date())
    and key_gets_to(diary.of(db), db.key.holder else "", db.plan, now, stop)
}

// An extra handover has gone unconfirmed for 24 hours, or for nobody knows how long.
pub spec fn has_missed_extra(db: State, moment: Moment) -> Bool {
  db.key.announced_to is not none
    and (if db.key.announced_at is some(since) {
      moment.micros() - since.micros() >= 24 * 3_600_000_000
    })
}

// It's on track, and there's no doubt that the key is with the holder whom the plan starts from.
// `now` is what the museum's clock shows at that moment.
pub spec fn is_safe(db: State, now: WallTime, moment: Moment, stop: Stop) -> Bool {
  is_on_track(db, now, stop) and not has_missed_extra(db, moment)
}

// Each handover before the visit ends is still to come, where both people will be. They
// lead from the holder to the guide, one after another, and the last is over when the visit starts.
pub spec fn key_gets_to(
  facts: Diary,
  holder: Str,
  plan: [Handover],
  now: WallTime,
  stop: Stop,
) -> Bool {
  way = plan.filter(handover => handover.span.starts < stop.span.ends)
  if way.size == 0 { return holder == stop.guide }
  (first, last) = (way[0], way[way.size - 1])
  (every i in 0..way.size { facts.brings_together(way[i]) and now < way[i].span.ends })
    and first.giver == holder
    and (every i in 1..way.size {
      way[i - 1].receiver == way[i].giver and way[i - 1].span.ends <= way[i].span.starts
    })
    and last.receiver == stop.guide
    and last.span.ends <= stop.span.starts
}

// Its handovers come one after another, and each is still to come, where both people will be.
pub spec fn is_workable(facts: Diary, plan: [Handover], now: WallTime) -> Bool {
  chain.is_in_sequence(plan)
    and (every handover in plan { facts.brings_together(handover) and now < handover.span.ends })
}

// The holder has no visit to guide before this handover.
pub spec fn holder_can_spare_key(db: State, now: WallTime, handover: Handover) -> Bool {
  every stop: Stop {
    if is_booked(db, now, stop) and db.key.holder == stop.guide {
      handover.span.starts <= stop.span.starts
    }
  }
}

// No other visit that stands has any of this time.
pub spec fn is_free(db: State, id: Str, span: Span) -> Bool {
  every other_id: Text {
    if other_id != id and db.visits.row(other_id) is some(other) and not other.is_cancelled {
      other.span.ends <= span.starts or span.ends <= other.span.starts
    }
  }
}

// Each visit's contact details are saved under its guide, who is then the one volunteer to see
// them.
pub spec fn contacts_are_with_guides(db: State) -> Bool {
  every id: Text { db.contacts.row(id)?.owner == db.visits.row(id)?.guide }
}

// ## What a change may do

// Every visit that it books, or gives another time or guide, is safe afterward.
pub spec fn books_only_safe(before: State, after: State, now: WallTime, moment: Moment) -> Bool {
  every stop: Stop {
    if is_booked(after, now, stop) and not is_booked(before, now, stop) {
      after.key.holder is not none and is_safe(after, now, moment, stop)
    }
  }
}

// Every visit that was on track still is, unless it's the one that was moved or cancelled.
pub spec fn strands_none(before: State, after: State, now: WallTime) -> Bool {
  every stop: Stop {
    if is_booked(before, now, stop)
        and is_booked(after, now, stop)
        and is_on_track(before, now, stop) {
      is_on_track(after, now, stop)
    }
  }
}

// The key still gets to each visit that it did, even one whose guide can't be there for now.
pub spec fn breaks_no_chain(before: State, after: State, now: WallTime) -> Bool {
  holder = before.key.holder else ""
  every stop: Stop {
    if is_booked(after, now, stop)
        and key_gets_to(diary.of(before), holder, before.plan, now, stop) {
      key_gets_to(diary.of(after), holder, after.plan, now, stop)
    }
  }
}

// Each handover that it adds to the plan is still to come, where both people will be.
pub spec fn plans_only_possible(before: State, after: State, now: WallTime) -> Bool {
  every handover in after.plan {
    before.plan.has(handover)
      or (diary.of(after).brings_together(handover) and now < handover.span.ends)
  }
}

// No special trip that had left the plan is in the new one. With the promise above, a trip is only
// planned as its row says, and only from the change that saves that row until it first leaves.
pub spec fn revives_no_trip(before: State, plan: [Handover]) -> Bool {
  every handover in plan { not is_spent_trip(before, handover) }
}

pub spec fn is_spent_trip(db: State, handover: Handover) -> Bool {
  db.trips.row(handover.occasion) is not none
    and not db.plan.has(handover)
    and not diary.of(db).is_at_occasion(handover)
}

pub spec fn alters_no_trip(before: State, after: State) -> Bool {
  every id: Text {
    before.trips.row(id) is none or after.trips.row(id) == before.trips.row(id)
  }
}

// A handover whose occasion has begun may have happened, though nobody has confirmed it. So the new
// plan keeps each of those, unless the secretary was told to ask one's receiver.
pub spec fn forgets_no_handover(
  before: [Handover],
  after: [Handover],
  now: WallTime,
  asked: Text?,
) -> Bool {
  (every handover in before { now < handover.span.starts or after.has(handover) })
    or (any handover in before { handover.span.starts <= now and asked == handover.receiver })
}

// This visit was cancelled, and stands again just as it was. No other is added, changed or removed,
// and nor are anyone's contact details.
pub spec fn brings_back_only(before: State, after: State, id: Str) -> Bool {
  before.visits.row(id) is some(visit)
    and visit.is_cancelled
    and after.visits.row(id) == Visit { ..visit, is_cancelled: false }
    and (every other: Text {
      other == id or after.visits.row(other) == before.visits.row(other)
    })
    and identical(after.contacts, before.contacts)
}

pub spec fn makes_none_overlap(before: State, after: State) -> Bool {
  every id: Text {
    every other_id: Text {
      if overlap(after, id, other_id) { overlap(before, id, other_id) }
    }
  }
}

spec fn overlap(db: State, id: Str, other_id: Str) -> Bool {
  id != other_id
    and db.visits.row(id) is some(visit)
    and db.visits.row(other_id) is some(other)
    and not visit.is_cancelled
    and not other.is_cancelled
    and max(visit.span.starts.minutes, other.span.starts.minutes)
      < min(visit.span.ends.minutes, other.span.ends.minutes)
}

// Two rules are proved of any change to rows that already keep them, and a new server's rows do.
pub proof fn new_server_keeps_the_rules() {
  claim contacts_are_with_guides(State {}) and chain.is_in_sequence(State {}.plan)
}
