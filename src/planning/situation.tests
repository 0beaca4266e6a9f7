import /share/wall_time { at, span }
import ./search { meeting }

pub fn stop(guide: Str, when: Str) -> Stop {
  Stop { visit: "{guide} {when[..5]}", guide, span: span(when) }
}

fn handover(giver: Str, receiver: Str, at_meeting: Meeting) -> Handover {
  Handover { giver, receiver, occasion: at_meeting.occasion, span: at_meeting.span }
}

const choir = meeting("choir", "03-02 19:30-21:00", "AB")
const bells = meeting("bells", "03-04 19:00-20:00", "BC")
const plan = [handover("A", "B", choir), handover("B", "C", bells)]

// A guides before either handover, B between them, and C after both.
fn outlooks(now: Str, holder: Str, meetings: [Meeting]) -> List<Outlook> {
  stops = [
    stop("A", "03-02 10:00-11:00"), stop("B", "03-03 10:00-11:00"), stop("C", "03-05 10:00-11:00"),
  ]
  stops.map(it => Situation(at(now), holder, meetings).outlook(plan, it))
}

test "visits are on track until the minute that a handover's meeting ends" {
  expect outlooks("03-02 20:59", "A", [choir, bells]) == [:on_track, :on_track, :on_track]
  expect outlooks("03-02 21:00", "A", [choir, bells])
    == [:on_track, :missed(plan[0]), :missed(plan[0])]
}

test "a handover that can't happen flags only the visits after it" {
  without_c = meeting("bells", "03-04 19:00-20:00", "AB")
  moved = meeting("bells", "03-04 18:00-19:00", "BC")
  expect outlooks("03-01 09:00", "A", [choir, each(without_c, moved)])
    == [:on_track, :on_track, :called_off(plan[1])]
}

test "a plan is no use if the key is with someone else" {
  expect outlooks("03-01 09:00", "D", [choir, bells]) == [:no_chain, :no_chain, :no_chain]
}

test "a guide can't give the key away during their visit, or get it once that has begun" {
  situation = Situation(at("03-01 09:00"), "A", [bells, choir])
  expect situation.outlook(plan, stop(each("A", "B"), "03-02 19:00-20:00")) is :no_chain
  expect situation.outlook(plan, stop("A", "03-02 18:30-19:30")) is :on_track
  expect situation.outlook(plan, stop("B", "03-02 21:00-22:00")) is :on_track
}
