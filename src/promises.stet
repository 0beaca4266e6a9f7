// What it means for a visit to be on track, in terms of the saved rows alone. These are only for
// claims. They mustn't call the planner or forecast.stet, which they're there to judge.
import ../share/wall_time { WallTime }
import ./diary { Diary }
import ./planning/chain { Handover }
import ./planning/situation { Stop }
import ./state { State, Visit }

pub spec fn is_to_come(visit: Visit, now: WallTime) -> Bool {
  not visit.is_cancelled and now < visit.span.ends
}

// This is a saved visit that's still to come.
pub spec fn is_booked(db: State, now: WallTime, stop: Stop) -> Bool {
  db.visits.row(stop.visit) is some(visit)
    and is_to_come(visit, now)
    and visit.guide == stop.guide
    and visit.span == stop.span
}

// Its guide can be there, and will have the key throughout if everyone keeps to the plan.
pub spec fn is_on_track(db: State, now: WallTime, stop: Stop) -> Bool {
  diary.of(db).is_available(stop.guide, stop.span.date())
    and key_gets_to(diary.of(db), db.key.holder else "", db.plan, now, stop)
}

// Each handover before the visit ends is still to come, at an occasion that both people go to. They
// lead from the holder to the guide, one after another, and the last is over when the visit starts.
pub spec fn key_gets_to(
  facts: Diary,
  holder: Str,
  plan: [Handover],
  now: WallTime,
  stop: Stop,
) -> Bool {
  way = plan.filter(handover => handover.span.starts < stop.span.ends)
  if way.size == 0 { return holder == stop.guide }
  (first, last) = (way[0], way[way.size - 1])
  (every i in 0..way.size { facts.brings_together(way[i]) and now < way[i].span.ends })
    and first.giver == holder
    and (every i in 1..way.size {
      way[i - 1].receiver == way[i].giver and way[i - 1].span.ends <= way[i].span.starts
    })
    and last.receiver == stop.guide
    and last.span.ends <= stop.span.starts
}
