// Says whether a plan will get the key to a visit. A plan is the list of all the handovers to come,
// in order. Nothing here is saved, so a visit is flagged from the minute that a handover is missed.
import /share/wall_time { Span, WallTime }
import ./chain { Handover, Meeting, Position, are_in_order, delivers, is_sound, position_after }
import ./time_away { TimeAway }

// A visit, as far as the key is concerned.
pub data Stop { visit: Text, guide: Text, span: Span }

// The facts that a plan has to fit.
pub type Situation {
  pub readonly now: WallTime,
  pub readonly start: Position,
  pub readonly meetings: List<Meeting>,
  pub readonly away: TimeAway,
}
  claim are_in_order(@meetings)
  claim every meeting in @meetings { @now < meeting.span.ends }

pub fn Situation.new(
  now: WallTime,
  holder: Str,
  meetings: [Meeting],
  away: TimeAway = TimeAway([]),
) -> Situation {
  claim result.now == now and result.start == Position { holder, since: wall_time.earliest }
  claim every meeting in result.meetings { meetings.has(meeting) }
  claim every meeting in meetings {
    if now < meeting.span.ends { result.meetings.has(meeting) }
  }

  var to_come = meetings.filter(meeting => not meeting.span.is_over(now))
  to_come.sort_by(meeting => meeting.span.starts.minutes)

  // The holder has the key already, so it's never too early for them to pass it on.
  Situation { now, start: Position { holder, since: wall_time.earliest }, meetings: to_come, away }
}

pub fn Situation.with_meetings(self, more: [Meeting]) -> Situation {
  claim result.now == @now and result.start == @start
  claim every it: Handover {
    it.is_possible(result.meetings)
      == (it.is_possible(@meetings) or (it.is_possible(more) and @now < it.span.ends))
  }

  Situation { ..self, meetings: Situation(@now, @start.holder, @meetings + more).meetings }
}

pub type Outlook =
  | on_track
  | missed(Handover)      // Its meeting is over, and the receiver hasn't confirmed.
  | called_off(Handover)  // Its meeting is off or has moved, or one of the two won't be there.
  | no_chain              // The plan doesn't lead to the guide.

// The handovers that a visit depends on, which is all of them up to its end.
pub fn needed_for(plan: [Handover], stop: Stop) -> List<Handover> {
  plan.filter(handover => handover.span.starts < stop.span.ends)
}

// The whole plan could be carried out, starting from the holder.
pub spec fn Situation.allows(self, plan: [Handover]) -> Bool { is_sound(@meetings, @start, plan) }

pub spec fn Situation.reaches(self, plan: [Handover], stop: Stop) -> Bool {
  delivers(@meetings, @start, needed_for(plan, stop), stop.guide, stop.span.starts)
}

pub fn Situation.outlook(self, plan: [Handover], stop: Stop) -> Outlook {
  claim (result is :on_track) == @reaches(plan, stop)

  // A missed handover flags every visit that comes after it.
  claim every handover in plan {
    if handover.span.ends <= @now < stop.span.ends { result is not :on_track }
  }

  // Unless a visit is flagged, nobody is asked to hand the key over while it's going on.
  claim if result is :on_track {
    every handover in plan { not handover.span.overlaps(stop.span) }
  }

  needed = needed_for(plan, stop)
  for done, handover in needed {
    if handover.span.is_over(@now) { return :missed(handover) }
    if not @has_meeting_for(handover) { return :called_off(handover) }
    if not position_after(@start, needed, done).is_with(handover.giver, handover.span.starts) {
      return :no_chain
    }
  }

  is_with_guide = position_after(@start, needed, needed.size).is_with(stop.guide, stop.span.starts)
  if is_with_guide { :on_track } else { :no_chain }
}

fn Situation.has_meeting_for(self, handover: Handover) -> Bool {
  claim result == handover.is_possible(@meetings)

  first = @meetings.partition_point(it => it.span.starts < handover.span.starts)
  handover.is_possible(@meetings[first..])
}

pub fn Situation.is_on_track(self, plan: [Handover], stop: Stop) -> Bool {
  claim result == @reaches(plan, stop)

  @outlook(plan, stop) is :on_track
}
