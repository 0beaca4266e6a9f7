// Chains of handovers, which carry the key from one volunteer to another. This says what makes a
// chain sound, and search.stet finds one.
import /share/wall_time { Span, WallTime }

// One date of an occasion, with the volunteers who expect to be there. A special trip is a meeting
// too, whose `occasion` is the trip's id, and at which only its `giver` can pass the key on.
pub data Meeting { occasion: Text, span: Span, people: List<Text>, giver: Text? = none }

// The key changes hands at some time during the meeting.
pub data Handover { giver: Text, receiver: Text, occasion: Text, span: Span }

// Who has the key, and from when they can be relied on to use it or pass it on.
pub data Position { holder: Text, since: WallTime }

pub fn Meeting.lets_give(self, volunteer: Text) -> Bool {
  @people.has(volunteer) and (@giver is none or @giver == volunteer)
}

pub fn Meeting.allows(self, handover: Handover) -> Bool {
  @span == handover.span
    and @occasion == handover.occasion
    and @lets_give(handover.giver)
    and @people.has(handover.receiver)
}

pub fn Handover.is_possible(self, meetings: [Meeting]) -> Bool {
  @giver != @receiver and meetings.any(meeting => meeting.allows(self))
}

// Whether this volunteer has the key by that time.
pub fn Position.is_with(self, volunteer: Str, by: WallTime) -> Bool {
  @holder == volunteer and @since <= by
}

// Where the key is after the first `count` handovers of a chain.
pub fn position_after(start: Position, chain: [Handover], count: Int) -> Position {
  require 0 <= count <= chain.size

  if count == 0 { return start }
  Position { holder: chain[count - 1].receiver, since: chain[count - 1].span.ends }
}

// Each handover is at a meeting that both people go to, and its giver has the key beforehand.
pub spec fn is_sound(meetings: [Meeting], start: Position, chain: [Handover]) -> Bool {
  every i in 0..chain.size {
    chain[i].is_possible(meetings)
      and position_after(start, chain, i).is_with(chain[i].giver, chain[i].span.starts)
  }
}

// Each handover's meeting is over before the next one's starts.
pub fn is_in_sequence(chain: [Handover]) -> Bool {
  every i in 1..chain.size { chain[i - 1].span.ends <= chain[i].span.starts }
}

// The first handover that a new plan would drop although it may have happened, since its meeting
// has begun. Only its receiver can tell where the key is.
pub fn dropped_in_doubt(plan: [Handover], new_plan: [Handover], now: WallTime) -> Handover? {
  copy plan.first_where(it => it.span.starts <= now and not new_plan.has(it))
}

// The chain is sound, and gets the key to the guide by the deadline.
pub spec fn delivers(
  meetings: [Meeting],
  start: Position,
  chain: [Handover],
  guide: Str,
  deadline: WallTime,
) -> Bool {
  is_sound(meetings, start, chain)
    and position_after(start, chain, chain.size).is_with(guide, deadline)
}

pub spec fn are_in_order(meetings: [Meeting]) -> Bool {
  every later in 0..meetings.size {
    every earlier in 0..later { meetings[earlier].span.starts <= meetings[later].span.starts }
  }
}
