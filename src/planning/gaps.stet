// Finds where a special trip would have to carry the key, for a visit that no plan can take in.
import /share/wall_time { WallTime }
import ./chain { Position }
import ./search { Preferences, find_chain }
import ./situation { Situation, Stop }

// The key has to get from one place to this guide by the deadline.
pub data Stretch { from: Position, guide: Text, deadline: WallTime }

// Of the stretch to the new visit and the one on from it, returns those that no chain serves. The
// `served` visits have to keep the key, and none of them overlaps the new one.
pub fn around(situation: Situation, served: [Stop], new: Stop) -> List<Stretch> {
  previous = served.filter(it => it.span.starts < new.span.starts).max_by(it => it.span.starts)
  next = served.filter(it => it.span.starts > new.span.starts).min_by(it => it.span.starts)
  var stretches: List<Stretch> = [
    stretch_to(new, previous.map(it => after(it)) else situation.start),
  ]
  if next is some(later) { stretches.push(stretch_to(later, after(new))) }

  preferences = Preferences { agreed: [], now: situation.now }
  stretches.filter(
    it => find_chain(situation.meetings, it.from, it.guide, it.deadline, preferences) is none
  )
}

fn after(stop: Stop) -> Position { Position { holder: stop.guide, since: stop.span.ends } }

fn stretch_to(stop: Stop, from: Position) -> Stretch {
  Stretch { from, guide: stop.guide, deadline: stop.span.starts }
}
