// Finds where a special trip would have to carry the key, for a visit that no plan can take in.
import /share/wall_time { WallTime }
import ./chain { Handover, Position }
import ./planner
import ./search { Preferences, find_chain }
import ./situation { Situation, Stop }

// The key has to get from one place to this guide by the deadline.
pub data Stretch { from: Position, guide: Text, deadline: WallTime }

// Of the stretch to the new visit and the one on from it, returns those that no chain serves. The
// `served` visits have to keep the key, and none of them overlaps the new one.
pub fn around(situation: Situation, served: [Stop], new: Stop) -> List<Stretch> {
  // There's only a gap if no plan at all would do.
  claim if result.size > 0 and (every stop in served { not stop.span.overlaps(new.span) }) {
    every plan: List<Handover> {
      not situation.reaches(plan, new) or (any stop in served { not situation.reaches(plan, stop) })
    }
  }

  previous = served.filter(it => it.span.starts < new.span.starts).max_by(it => it.span.starts)
  next = served.filter(it => it.span.starts > new.span.starts).min_by(it => it.span.starts)
  var found = List<Stretch>()
  if between(situation, copy previous, new) is some(gap) { found.push(gap) }
  if next is some(later) and between(situation, copy new, later) is some(gap) { found.push(gap) }
  found
}

// The stretch starts from the holder if there's no previous visit.
fn between(situation: Situation, previous: Stop?, stop: Stop) -> Stretch? {
  claim if result is not none and previous is none {
    every plan: List<Handover> { not situation.reaches(plan, stop) }
  }

  claim if result is not none and previous is some(first) and first.span.ends <= stop.span.starts {
    every plan: List<Handover> {
      not (situation.reaches(plan, first) and situation.reaches(plan, stop))
    }
  }

  from = previous.map(it => Position { holder: it.guide, since: it.span.ends }) else situation.start
  preferences = Preferences { agreed: [], now: situation.now }
  if find_chain(situation.meetings, from, stop.guide, stop.span.starts, preferences) is not none {
    return none
  }

  proof if previous is some(first) and first.span.ends <= stop.span.starts {
    planner.needs_a_leg_between(situation, first, stop)
  }

  Stretch { from, guide: stop.guide, deadline: stop.span.starts }
}
