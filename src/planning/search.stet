// Finds a chain of handovers from one volunteer to another. It goes through the meetings in order,
// and keeps each route that's the best or the earliest way of getting the key to someone.
import /share/wall_time { WallTime }
import ./chain { Handover, Meeting, Position, are_in_order, delivers, is_sound, position_after }
import ./time_away { TimeAway }

// What makes one sound chain better than another.
pub data Preferences { agreed: List<Handover>, now: WallTime, away: TimeAway = TimeAway([]) }

// People may have arranged their week around an agreed handover, so several of those beat a new
// one. One at short notice is a last resort, since the giver may not hear of it in time.
fn Preferences.cost(self, handover: Handover) -> Int {
  if @agreed.has(handover) { return 1 }
  if is_short_notice(handover, @now) { 1000 } else { 10 }
}

pub fn is_short_notice(handover: Handover, now: WallTime) -> Bool {
  now.hours_until(handover.span.starts) < 24
}

// `days_away` is how long the key has been with someone who was away, before it got to `end`.
data Route { handovers: List<Handover>, end: Position, cost: Int, days_away: Int }

// The route's days away, if the key then stays where it is until this time.
fn Route.days_away_by(self, until: WallTime, away: TimeAway) -> Int {
  @days_away + away.days_between(@end.holder, @end.since, until)
}

// Returns the cheapest chain. Of equals it takes the one that leaves the key for the fewest days
// with someone who is away, and then the earliest, which leaves time for a second try.
pub fn find_chain(
  meetings: [Meeting],
  start: Position,
  guide: Str,
  deadline: WallTime,
  preferences: Preferences,
) -> List<Handover>? {
  proved require are_in_order(meetings)

  claim if result is some(found) { delivers(meetings, start, found, guide, deadline) }

  // It gives up only if there's no chain at all.
  claim if result is none {
    every other: List<Handover> { not delivers(meetings, start, other, guide, deadline) }
  }

  // Every handover that's tried is looked up among the agreed, so leave out the rest of the year's.
  agreed =
    preferences.agreed.filter(it => start.since <= it.span.starts and it.span.ends <= deadline)
  routes = explore(meetings, start, deadline, Preferences {
    agreed,
    now: preferences.now,
    away: preferences.away,
  })

  prove every other: List<Handover> {
    if delivers(meetings, start, other, guide, deadline) { can_reach(routes, guide, deadline) }
  } by {
    no_chain_is_overlooked(meetings, start, deadline, routes, other, other.size)
  }

  in_time = routes.filter(route => route.end.is_with(guide, deadline))
  in_time.min_by(
    it => (it.cost, it.days_away_by(deadline, preferences.away), it.end.since)
  )?.handovers
}

fn explore(
  meetings: [Meeting],
  start: Position,
  deadline: WallTime,
  preferences: Preferences,
) -> List<Route> {
  proved require are_in_order(meetings)
  claim are_sound(meetings, start, result) and can_reach(result, start.holder, start.since)
  claim every meeting in meetings {
    if meeting.span.ends <= deadline { is_explored(result, meeting) }
  }

  var routes: List<Route> = [Route { handovers: [], end: start, cost: 0, days_away: 0 }]
  for done, meeting in meetings {
    invariant are_sound(meetings, start, routes) and can_reach(routes, start.holder, start.since)
    invariant every i in 0..done {
      if meetings[i].span.ends <= deadline { is_explored(routes, meetings[i]) }
    }

    if meeting.span.starts < start.since or meeting.span.ends > deadline { continue }
    onward = routes_through(routes, meeting, preferences)
    prove every route in onward { is_sound_route(meetings, start, route) } by {
      stays_sound(meetings, start, routes, meeting, route)
    }

    routes.append(onward)
  }

  routes
}

// The routes that end with a handover at this meeting, leaving out any that an older one beats.
fn routes_through(routes: [Route], meeting: Meeting, preferences: Preferences) -> List<Route> {
  claim every route in result { goes_on_from(routes, meeting, route) }
  claim if any route in routes { route.can_bring_key_to(meeting) } {
    every person in meeting.people {
      can_reach(routes, person, meeting.span.ends) or can_reach(result, person, meeting.span.ends)
    }
  }

  var onward = List<Route>()
  for receiver in meeting.people {
    best = cheapest_to(routes, meeting, receiver, preferences) else continue
    is_beaten = routes.any(it => {
      it.end.is_with(receiver, best.end.since)
        and (it.cost, it.days_away_by(best.end.since, preferences.away))
          <= (best.cost, best.days_away)
    })

    if not is_beaten { onward.push(best) }
  }

  onward
}

fn cheapest_to(
  routes: [Route],
  meeting: Meeting,
  receiver: Str,
  preferences: Preferences,
) -> Route? {
  claim if result is some(found) {
    found.end.holder == receiver
      and found.end.since == meeting.span.ends
      and (if meeting.people.has(receiver) { goes_on_from(routes, meeting, found) })
  } else {
    every route in routes {
      if route.can_bring_key_to(meeting) { route.end.holder == receiver }
    }
  }

  var best: Route? = none
  for route in routes {
    if not route.can_bring_key_to(meeting) or route.end.holder == receiver { continue }
    handover = route.handover_to(receiver, meeting)
    cost = route.cost + preferences.cost(handover)
    days_away = route.days_away_by(meeting.span.ends, preferences.away)
    if best is some(other) and (other.cost, other.days_away) <= (cost, days_away) { continue }
    end = Position { holder: receiver, since: meeting.span.ends }
    best = Route { handovers: route.handovers + [handover], end, cost, days_away }
  }

  best
}

fn Route.can_bring_key_to(self, meeting: Meeting) -> Bool {
  @end.since <= meeting.span.starts and meeting.lets_give(@end.holder)
}

fn Route.handover_to(self, receiver: Str, meeting: Meeting) -> Handover {
  Handover { giver: @end.holder, receiver, occasion: meeting.occasion, span: meeting.span }
}

// ## Why it's right

spec fn is_sound_route(meetings: [Meeting], start: Position, route: Route) -> Bool {
  is_sound(meetings, start, route.handovers)
    and route.end == position_after(start, route.handovers, route.handovers.size)
    and start.since <= route.end.since
}

spec fn are_sound(meetings: [Meeting], start: Position, routes: [Route]) -> Bool {
  every route in routes { is_sound_route(meetings, start, route) }
}

// The route is one of the older ones, with a handover at this meeting added.
spec fn goes_on_from(older: [Route], meeting: Meeting, route: Route) -> Bool {
  route.end.since == meeting.span.ends
    and meeting.people.has(route.end.holder)
    and (any base in older {
      base.can_bring_key_to(meeting)
        and base.end.holder != route.end.holder
        and route.handovers == base.handovers + [base.handover_to(route.end.holder, meeting)]
    })
}

proof fn stays_sound(
  meetings: [Meeting],
  start: Position,
  older: [Route],
  meeting: Meeting,
  route: Route,
) {
  require are_sound(meetings, start, older) and meetings.has(meeting)
  require goes_on_from(older, meeting, route)
  claim is_sound_route(meetings, start, route)
}

spec fn can_reach(routes: [Route], volunteer: Str, by: WallTime) -> Bool {
  any route in routes { route.end.is_with(volunteer, by) }
}

// If some route brings the key to this meeting, there's a route to everyone who is there.
spec fn is_explored(routes: [Route], meeting: Meeting) -> Bool {
  if (any route in routes { route.can_bring_key_to(meeting) }) {
    every person in meeting.people { can_reach(routes, person, meeting.span.ends) }
  }
}

// Once every meeting is explored, the routes keep up with any sound chain, handover by handover.
proof fn no_chain_is_overlooked(
  meetings: [Meeting],
  start: Position,
  deadline: WallTime,
  routes: [Route],
  other: [Handover],
  count: Int,
) {
  require 0 <= count <= other.size and is_sound(meetings, start, other)
  require can_reach(routes, start.holder, start.since)
  require every meeting in meetings {
    if meeting.span.ends <= deadline { is_explored(routes, meeting) }
  }

  spec end = position_after(start, other, count)
  claim if end.since <= deadline { can_reach(routes, end.holder, end.since) }

  if count > 0 {
    no_chain_is_overlooked(meetings, start, deadline, routes, other, count - 1)
  }
}
