// Makes plans for the whole calendar. The key has to be with each guide in turn, so a plan is a
// chain from the holder to the first guide, then one from that guide to the next, and so on.
part planner_proofs

import ./chain { Handover, Meeting, Position, delivers, is_sound, position_after }
import ./gaps
import ./search { Preferences, find_chain }
import ./situation { Situation, Stop, needed_for }

// The first visit that the key couldn't reach.
pub data Stranded { stop: Stop }

// Returns a plan that gets the key to a new visit, and to each one that `plan` gets it to. Where
// it can, it uses the handovers in `agreed`, which are those that people already know of.
pub fn add_visit(
  situation: Situation,
  booked: [Stop],
  plan: [Handover],
  new: Stop,
  agreed: [Handover] = [],
) -> List<Handover> {
  claim if succeeds { situation.allows(result) and situation.reaches(result, new) }
  claim if succeeds { strands_none(situation, booked, plan, result) }

  // It's refused only if no plan at all would do.
  claim if fails
      and are_apart(booked)
      and (every stop in booked { not stop.span.overlaps(new.span) }) {
    every other: List<Handover> {
      not (situation.reaches(other, new) and strands_none(situation, booked, plan, other))
    }
  }

  route(situation, on_track(situation, booked, plan) + [new], agreed: agreed)
}

// Returns a plan without needless handovers, which rescues as many flagged visits as it can. If it
// has to choose between two, it takes the sooner.
pub fn repair(situation: Situation, booked: [Stop], plan: [Handover]) -> List<Handover> {
  claim strands_none(situation, booked, plan, result)
  claim result == plan or situation.allows(result)

  // A visit stays flagged only if every plan that reaches it would lose one that was on track, or a
  // sooner one that's rescued.
  claim if are_apart(booked) { rescues_all_it_can(situation, booked, plan, result) }

  var served = on_track(situation, booked, plan)
  flagged = booked.filter(stop => not served.has(stop)).sorted_by(stop => stop.span.starts)

  // Planning the whole calendar again for each visit is slow. So it's planned once, for all that
  // fit between their neighbors, and the loop checks that guess.
  var best =
    try_route(situation, with_those_that_fit(situation, served, flagged), plan) else copy plan
  for done, stop in flagged {
    invariant every kept in on_track(situation, booked, plan) { served.has(kept) }
    invariant best == plan or situation.allows(best)
    invariant every kept in served { booked.has(kept) and situation.reaches(best, kept) }
    invariant if are_apart(booked) { are_apart(served) and are_apart(flagged) }
    invariant if are_apart(booked) {
      every i in done..flagged.size {
        every kept in served {
          not kept.span.overlaps(flagged[i].span)
            and (situation.reaches(plan, kept) or kept.span.starts < flagged[i].span.starts)
        }
      }
    }

    invariant if are_apart(booked) {
      every i in 0..done {
        served.has(flagged[i]) or is_beyond_rescue(situation, plan, served, flagged[i])
      }
    }

    if not situation.is_on_track(best, stop) {
      if not gaps.around(situation, served, stop).is_empty() { continue }
      best = try_route(situation, copy served + [stop], plan) else continue
    }

    served.push(stop)
  }

  proof if are_apart(booked) { has_done_its_best(situation, booked, plan, served, best) }
  best
}

fn with_those_that_fit(situation: Situation, served: [Stop], flagged: [Stop]) -> List<Stop> {
  claim every stop in served { result.has(stop) }

  var stops: List<Stop> = copy served
  for stop in flagged {
    if gaps.around(situation, stops, stop).is_empty() { stops.push(stop) }
  }

  stops
}

fn try_route(situation: Situation, stops: [Stop], agreed: [Handover]) -> List<Handover>? {
  claim if result is some(plan) {
    situation.allows(plan) and reaches_all(situation, plan, stops)
  }

  claim if result is none and are_apart(stops) { cannot_serve(situation, stops) }

  route(situation, stops, agreed: agreed) catch _ { return none }
}

// The key still reaches every visit that it was going to.
spec fn strands_none(
  situation: Situation,
  booked: [Stop],
  before: [Handover],
  after: [Handover],
) -> Bool {
  every stop in booked {
    if situation.reaches(before, stop) { situation.reaches(after, stop) }
  }
}

// No two of them overlap.
spec fn are_apart(stops: [Stop]) -> Bool {
  every later in 0..stops.size {
    every earlier in 0..later { not stops[earlier].span.overlaps(stops[later].span) }
  }
}

spec fn rescues_all_it_can(
  situation: Situation,
  booked: [Stop],
  before: [Handover],
  after: [Handover],
) -> Bool {
  served = booked.filter(stop => situation.reaches(after, stop))
  every stop in booked {
    situation.reaches(after, stop) or is_beyond_rescue(situation, before, served, stop)
  }
}

// No plan reaches `lost` along with those of the `served` visits that have the better right to the
// key. Those are the ones that the old plan reached, and the ones that are sooner.
spec fn is_beyond_rescue(
  situation: Situation,
  old_plan: [Handover],
  served: [Stop],
  lost: Stop,
) -> Bool {
  every other: List<Handover> {
    not situation.reaches(other, lost)
      or (any kept in served {
        (situation.reaches(old_plan, kept) or kept.span.starts < lost.span.starts)
          and not situation.reaches(other, kept)
      })
  }
}

spec fn reaches_all(situation: Situation, plan: [Handover], stops: [Stop]) -> Bool {
  every stop in stops { situation.reaches(plan, stop) }
}

spec fn cannot_serve(situation: Situation, stops: [Stop]) -> Bool {
  every plan: List<Handover> { not reaches_all(situation, plan, stops) }
}

pub fn on_track(situation: Situation, booked: [Stop], plan: [Handover]) -> List<Stop> {
  booked.filter(stop => situation.is_on_track(plan, stop))
}

// Returns a plan that gets the key to all of these visits, or fails with the first that it can't.
fn route(situation: Situation, stops: [Stop], agreed: [Handover] = []) -> List<Handover> {
  claim if succeeds {
    situation.allows(result) and reaches_all(situation, result, stops)
  }

  claim if fails and are_apart(stops) { cannot_serve(situation, stops) }

  preferences = Preferences { agreed: copy agreed, now: situation.now, away: situation.away }
  in_order = stops.sorted_by(stop => stop.span.starts)
  var plan = List<Handover>(), free = situation.start
  for done, stop in in_order {
    invariant leads_to(situation, plan, free)
    invariant every i in 0..done {
      situation.reaches(plan, in_order[i]) and in_order[i].span.ends <= free.since
    }

    invariant free == (if done == 0 { situation.start } else { free_after(in_order[done - 1]) })

    leg = find_chain(situation.meetings, free, stop.guide, stop.span.starts, preferences) else {
      prove if are_apart(stops) { are_apart(in_order) }
      proof if are_apart(stops) { needs_every_leg(situation, in_order, done, free) }
      fail Stranded { stop }
    }

    spec shorter = plan
    plan.extend(leg)
    proof reaches_next(situation, shorter, free, leg, plan, stop)
    prove every i in 0..done { situation.reaches(plan, in_order[i]) } by {
      still_reaches(situation, shorter, free, leg, plan, in_order[i])
    }

    free = Position { holder: stop.guide, since: stop.span.ends }
  }

  plan
}
