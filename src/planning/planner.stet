// Makes plans for the whole calendar. The key has to be with each guide in turn, so a plan is a
// chain from the holder to the first guide, then one from that guide to the next, and so on.
part planner_proofs

import ./chain { Handover, Meeting, Position, delivers, is_sound, position_after }
import ./search { Preferences, find_chain }
import ./situation { Situation, Stop, needed_for }

// The first visit that the key couldn't reach.
pub data Stranded { stop: Stop }

// Returns a plan that gets the key to a new visit, and to each one that `plan` gets it to. Where
// it can, it uses the handovers in `plan` and `agreed`.
pub fn add_visit(
  situation: Situation,
  booked: [Stop],
  plan: [Handover],
  new: Stop,
  agreed: [Handover] = [],
) -> List<Handover> {
  claim if succeeds { situation.allows(result) and situation.reaches(result, new) }
  claim if succeeds { strands_none(situation, booked, plan, result) }

  route(situation, on_track(situation, booked, plan) + [new], agreed: plan + agreed)
}

// Returns a plan without needless handovers, which rescues as many flagged visits as it can. If it
// has to choose between two, it takes the sooner.
pub fn repair(situation: Situation, booked: [Stop], plan: [Handover]) -> List<Handover> {
  claim strands_none(situation, booked, plan, result)
  claim result == plan or situation.allows(result)

  var served = on_track(situation, booked, plan)
  var best = try_route(situation, served, plan) else copy plan
  flagged = booked.filter(stop => not served.has(stop)).sorted_by(stop => stop.span.starts)
  for done, stop in flagged {
    invariant every kept in on_track(situation, booked, plan) { served.has(kept) }
    invariant best == plan or situation.allows(best)
    invariant every kept in served { situation.reaches(best, kept) }

    // Usually just the first few are lost, so taking all the rest at once saves many searches.
    if try_route(situation, copy served + flagged[done..], plan) is some(whole) { return whole }
    best = try_route(situation, copy served + [stop], plan) else continue
    served.push(stop)
  }

  best
}

fn try_route(situation: Situation, stops: [Stop], agreed: [Handover]) -> List<Handover>? {
  route(situation, stops, agreed: agreed) catch _ { return none }
}

// The key still reaches every visit that it was going to.
spec fn strands_none(
  situation: Situation,
  booked: [Stop],
  before: [Handover],
  after: [Handover],
) -> Bool {
  every stop in booked {
    if situation.reaches(before, stop) { situation.reaches(after, stop) }
  }
}

pub fn on_track(situation: Situation, booked: [Stop], plan: [Handover]) -> List<Stop> {
  booked.filter(stop => situation.is_on_track(plan, stop))
}

// Returns a plan that gets the key to all of these visits, or fails with the first that it can't.
fn route(situation: Situation, stops: [Stop], agreed: [Handover] = []) -> List<Handover> {
  claim if succeeds { situation.allows(result) }
  claim if succeeds {
    every stop in stops { situation.reaches(result, stop) }
  }

  preferences = Preferences { agreed: copy agreed, now: situation.now }
  in_order = stops.sorted_by(stop => stop.span.starts)
  var plan = List<Handover>(), free = situation.start
  for done, stop in in_order {
    invariant leads_to(situation, plan, free)
    invariant every i in 0..done {
      situation.reaches(plan, in_order[i]) and in_order[i].span.ends <= free.since
    }

    leg = find_chain(situation.meetings, free, stop.guide, stop.span.starts, preferences)
      else fail Stranded { stop }

    spec shorter = plan
    plan.extend(leg)
    proof reaches_next(situation, shorter, free, leg, plan, stop)
    prove every i in 0..done { situation.reaches(plan, in_order[i]) } by {
      still_reaches(situation, shorter, free, leg, plan, in_order[i])
    }

    free = Position { holder: stop.guide, since: stop.span.ends }
  }

  plan
}
