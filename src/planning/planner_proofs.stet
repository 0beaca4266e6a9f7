// Why the planner's claims hold.
part of planner

// ## Its plans reach their visits

// The plan is sound, and is over by the time that the key is free to go on.
spec fn leads_to(situation: Situation, plan: [Handover], free: Position) -> Bool {
  delivers(situation.meetings, situation.start, plan, free.holder, free.since)
}

// Time only moves forward along a sound chain.
proof fn runs_forward(meetings: [Meeting], start: Position, links: [Handover], count: Int) {
  require is_sound(meetings, start, links) and 0 <= count <= links.size

  spec end = position_after(start, links, count)
  claim start.since <= end.since
  claim every i in 0..count {
    start.since <= links[i].span.starts and links[i].span.ends <= end.since
  }

  if count > 0 { runs_forward(meetings, start, links, count - 1) }
}

proof fn reaches_next(
  situation: Situation,
  plan: [Handover],
  free: Position,
  leg: [Handover],
  longer: [Handover],
  stop: Stop,
) {
  require longer == plan + leg and leads_to(situation, plan, free)
  require delivers(situation.meetings, free, leg, stop.guide, stop.span.starts)
  claim situation.reaches(longer, stop) and free.since <= stop.span.starts
  claim leads_to(situation, longer, Position { holder: stop.guide, since: stop.span.ends })

  runs_forward(situation.meetings, free, leg, leg.size)
  prove delivers(situation.meetings, situation.start, longer, stop.guide, stop.span.starts)
  runs_forward(situation.meetings, situation.start, longer, longer.size)
}

// Handovers that come after a visit make no difference to it.
proof fn still_reaches(
  situation: Situation,
  plan: [Handover],
  free: Position,
  leg: [Handover],
  longer: [Handover],
  stop: Stop,
) {
  require situation.reaches(plan, stop) and stop.span.ends <= free.since
  require longer == plan + leg and is_sound(situation.meetings, free, leg)
  claim situation.reaches(longer, stop)

  runs_forward(situation.meetings, free, leg, leg.size)
}
