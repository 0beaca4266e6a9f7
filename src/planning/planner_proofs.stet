// Why the planner's claims hold.
part of planner

// ## Its plans reach their visits

// The plan is sound, and is over by the time that the key is free to go on.
spec fn leads_to(situation: Situation, plan: [Handover], free: Position) -> Bool {
  delivers(situation.meetings, situation.start, plan, free.holder, free.since)
}

// Time only moves forward along a sound chain.
proof fn runs_forward(meetings: [Meeting], start: Position, links: [Handover], count: Int) {
  require is_sound(meetings, start, links) and 0 <= count <= links.size

  spec end = position_after(start, links, count)
  claim start.since <= end.since
  claim every i in 0..count {
    start.since <= links[i].span.starts and links[i].span.ends <= end.since
  }

  if count > 0 { runs_forward(meetings, start, links, count - 1) }
}

proof fn reaches_next(
  situation: Situation,
  plan: [Handover],
  free: Position,
  leg: [Handover],
  longer: [Handover],
  stop: Stop,
) {
  require longer == plan + leg and leads_to(situation, plan, free)
  require delivers(situation.meetings, free, leg, stop.guide, stop.span.starts)
  claim situation.reaches(longer, stop) and free.since <= stop.span.starts
  claim leads_to(situation, longer, Position { holder: stop.guide, since: stop.span.ends })

  runs_forward(situation.meetings, free, leg, leg.size)
  prove delivers(situation.meetings, situation.start, longer, stop.guide, stop.span.starts)
  runs_forward(situation.meetings, situation.start, longer, longer.size)
}

// Handovers that come after a visit make no difference to it.
proof fn still_reaches(
  situation: Situation,
  plan: [Handover],
  free: Position,
  leg: [Handover],
  longer: [Handover],
  stop: Stop,
) {
  require situation.reaches(plan, stop) and stop.span.ends <= free.since
  require longer == plan + leg and is_sound(situation.meetings, free, leg)
  claim situation.reaches(longer, stop)

  runs_forward(situation.meetings, free, leg, leg.size)
}

// ## It gives up only if it has to

spec fn free_after(stop: Stop) -> Position {
  Position { holder: stop.guide, since: stop.span.ends }
}

// If no chain leads from one visit to the next, no plan serves them all.
proof fn needs_every_leg(situation: Situation, stops: [Stop], at: Int, free: Position) {
  require 0 <= at < stops.size and are_apart(stops)
  require free == (if at == 0 { situation.start } else { free_after(stops[at - 1]) })
  require at == 0 or stops[at - 1].span.starts <= stops[at].span.starts
  require every leg: List<Handover> {
    not delivers(situation.meetings, free, leg, stops[at].guide, stops[at].span.starts)
  }

  claim cannot_serve(situation, stops)

  prove every plan: List<Handover> {
    if at > 0 and situation.reaches(plan, stops[at - 1]) and situation.reaches(plan, stops[at]) {
      any leg: List<Handover> {
        delivers(situation.meetings, free, leg, stops[at].guide, stops[at].span.starts)
      }
    }
  } by {
    has_leg_between(situation, plan, stops[at - 1], stops[at])
  }
}

pub proof fn needs_a_leg_between(situation: Situation, first: Stop, next: Stop) {
  require first.span.ends <= next.span.starts
  require every leg: List<Handover> {
    not delivers(situation.meetings, free_after(first), leg, next.guide, next.span.starts)
  }

  claim every plan: List<Handover> {
    not (situation.reaches(plan, first) and situation.reaches(plan, next))
  }

  needs_every_leg(situation, [first, next], 1, free_after(first))
}

// In a plan that reaches two visits, the handovers between them lead from one guide to the other.
proof fn has_leg_between(situation: Situation, plan: [Handover], first: Stop, next: Stop) {
  require situation.reaches(plan, first) and situation.reaches(plan, next)
  require first.span.ends <= next.span.starts and plan.size <= Size.max_items()
  claim any leg: List<Handover> {
    delivers(situation.meetings, free_after(first), leg, next.guide, next.span.starts)
  }

  spec (done, way) = (needed_for(plan, first), needed_for(plan, next))
  sooner_needs_less(plan, first, next)
  needs_the_start(situation.meetings, situation.start, way, first)
  prove position_after(situation.start, way, done.size).holder == first.guide
  spec between = way[done.size..]
  prove delivers(situation.meetings, free_after(first), between, next.guide, next.span.starts)
}

proof fn sooner_needs_less(plan: [Handover], first: Stop, next: Stop) {
  require first.span.ends <= next.span.ends
  claim needed_for(needed_for(plan, next), first) == needed_for(plan, first)

  if plan.size > 0 {
    spec (rest, last) = (plan[..plan.size - 1], plan[plan.size - 1..])
    sooner_needs_less(rest, first, next)
    filter_join(rest, last, it => it.span.starts < first.span.ends)
    filter_join(rest, last, it => it.span.starts < next.span.ends)
    filter_join(
      needed_for(rest, next),
      needed_for(last, next),
      it => it.span.starts < first.span.ends,
    )
  }
}

// A visit depends on the start of a sound chain, and the rest of it comes afterward.
proof fn needs_the_start(meetings: [Meeting], start: Position, links: [Handover], stop: Stop) {
  require is_sound(meetings, start, links)

  spec needed = needed_for(links, stop)
  claim needed.size <= links.size and needed == links[..needed.size]
  claim every i in needed.size..links.size { stop.span.ends <= links[i].span.starts }

  if links.size > 0 {
    spec rest = links[..links.size - 1]
    needs_the_start(meetings, start, rest, stop)
    runs_forward(meetings, start, links, links.size - 1)
  }
}

proof fn has_done_its_best(
  situation: Situation,
  booked: [Stop],
  before: [Handover],
  served: [Stop],
  after: [Handover],
) {
  require every kept in served { booked.has(kept) and situation.reaches(after, kept) }
  require every stop in booked {
    situation.reaches(after, stop) or is_beyond_rescue(situation, before, served, stop)
  }

  claim rescues_all_it_can(situation, booked, before, after)

  prove every kept in served {
    booked.filter(stop => situation.reaches(after, stop)).has(kept)
  }
}
