import random
import /share/wall_time { Span, WallTime, at }
import ./search { described, meeting }
import ./situation { stop }

const week = [
  meeting("choir", "03-02 19:30-21:00", "AB"),
  meeting("bells", "03-04 19:00-20:00", "BC"),
  meeting("market", "03-06 09:00-12:00", "AC"),
  meeting("choir", "03-09 19:30-21:00", "AB"),
]

fn monday() -> Situation { Situation(at("03-01 09:00"), "A", week) }

test "a new visit is fitted in before a booked one, whose chain changes" {
  (friday, sunday) = (stop("C", "03-05 10:00-11:00"), stop("A", "03-07 10:00-11:00"))
  expect add_visit(monday(), [], [], sunday).is_empty()
  expect described(add_visit(monday(), [sunday], [], friday)) == "A>B choir, B>C bells, C>A market"
}

test "a visit that the key can reach is refused if that would strand a later one" {
  (wednesday, friday) = (stop("B", "03-03 10:00-11:00"), stop("A", "03-05 10:00-11:00"))
  expect described(add_visit(monday(), [], [], wednesday)) == "A>B choir"
  expect add_visit(monday(), [friday], [], wednesday) fails e and e.stop == friday
}

test "a repair passes over a visit that's lost, and rescues the one after it" {
  booked = [stop("B", "03-03 10:00-11:00"), stop("C", "03-07 10:00-11:00")]
  plan = route(monday(), booked)
  after_choir = Situation(at("03-02 21:00"), "A", week)
  expect on_track(after_choir, booked, plan).is_empty()
  expect described(repair(after_choir, booked, plan)) == "A>C market"
}

test "a repair doesn't rescue a flagged visit at the cost of one that's on track" {
  expect repair(monday(), [stop("B", "03-03 10:00-11:00"), stop("A", "03-05 10:00-11:00")], [])
    .is_empty()
}

test "of two flagged visits that can't both have the key, the sooner gets it" {
  booked = [stop("C", "03-05 14:00-15:00"), stop("B", "03-05 10:00-11:00")]
  expect described(repair(monday(), booked, [])) == "A>B choir"
}

// ## Against a plain model

// There are few people and hours, so that drawn meetings and visits often touch or overlap.
type Who = a | b | c | d
type Hour = Int where 0 <= it <= 11
data Drawn { hour: Hour, is_long: Bool, first: Who, second: Who, third: Who?, is_one_way: Bool }

fn Drawn.span(self) -> Span {
  ends = @hour + if @is_long { 2 } else { 1 }
  Span { starts: WallTime { minutes: @hour * 60 }, ends: WallTime { minutes: ends * 60 } }
}

fn Drawn.meeting(self) -> Meeting {
  people: List<Text> = [@first.name, @second.name, (@third else @first).name]
  giver: Text? = if @is_one_way { Text(@first.name) } else { none }
  Meeting { occasion: "any", span: @span(), people, giver }
}

// Tries every way of moving the key, without any of the planner's code.
pub fn can_serve(meetings: [Meeting], stops: [Stop], holder: Str, minute: Int) -> Bool {
  next = stops.min_by(it => it.span.starts.minutes) else return true
  if minute > next.span.starts.minutes { return false }
  rest = stops.filter(it => it.visit != next.visit)
  if holder == next.guide and can_serve(meetings, rest, holder, next.span.ends.minutes) {
    return true
  }

  meetings.any(it => {
    it.span.starts.minutes >= minute
      and it.people.has(holder)
      and (it.giver else holder) == holder
      and it.people.any(
        person => person != holder and can_serve(meetings, stops, person, it.span.ends.minutes)
      )
  })
}

test "a visit is refused only if no plan could serve it and those already booked" (
  drawn: List<Drawn>,
  wanted: List<Drawn>,
) {
  meetings = drawn[..min(drawn.size, 10)].map(it => it.meeting())
  situation = Situation(WallTime { minutes: 0 }, "a", meetings)
  var booked = List<Stop>(), plan = List<Handover>()
  for i, visit in wanted {
    new = Stop { visit: "{i}", guide: visit.first.name, span: visit.span() }
    is_possible = can_serve(meetings, booked + [new], "a", 0)
    plan = add_visit(situation, booked, plan, new, agreed: copy plan) catch _ {
      expect not is_possible
      continue
    }

    expect is_possible
    booked.push(new)
  }

  expect repair(situation, booked, plan) == plan
  expect on_track(situation, booked, repair(situation, booked, [])) == booked
}

// Keeps the visits that are on track, and then takes the rest in order, each if there's any way to.
fn best_rescue(meetings: [Meeting], booked: [Stop], safe: [Stop]) -> List<Stop> {
  var kept = List<Stop>()
  kept.extend(safe)
  for visit in booked.sorted_by(it => it.span.starts) {
    if not kept.has(visit) and can_serve(meetings, kept + [visit], "a", 0) { kept.push(visit) }
  }

  booked.filter(visit => kept.has(visit))
}

test "a repair rescues just the visits that trying every plan would, the sooner first" (seed: u64) {
  var dice = random.new(seed), mixed_cases = 0
  for _ in 0..60 {
    meetings = List.filled_by(7, _ => draw(edit dice).meeting())
    var booked = List<Stop>()
    for i in 0..7 {
      drawn = draw(edit dice)
      if booked.any(other => other.span.overlaps(drawn.span())) { continue }
      booked.push(Stop { visit: "{i}", guide: drawn.first.name, span: drawn.span() })
    }

    // The old plan was made for one of the visits, which may not be the soonest.
    situation = Situation(WallTime { minutes: 0 }, "a", meetings)
    plan = try_route(situation, booked[..1], []) else []
    safe = on_track(situation, booked, plan)
    rescued = on_track(situation, booked, repair(situation, booked, plan))
    expect rescued == best_rescue(meetings, booked, safe)
    if safe.size < rescued.size < booked.size { mixed_cases += 1 }
  }

  expect mixed_cases > 0
}

fn draw(edit dice: random.Rng) -> Drawn {
  Drawn {
    hour: dice.below(12),
    is_long: dice.below(3) == 0,
    first: Who.all[dice.below(4)],
    second: Who.all[dice.below(4)],
    third: Who.all.get(dice.below(6)),
    is_one_way: dice.below(5) == 0,
  }
}
