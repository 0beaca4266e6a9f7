// These tests break each rule in `State.rules` on purpose. The mutations never do, so nothing else
// would notice if a rule were weakened or removed.
import ../share/wall_time { at, clock, day, span }

// Ann has the key, and sings with Bo each week from these hours on. Sue is the secretary.
pub fn rows_with_choir(hours: Str = "03-02 19:30-21:00") -> State {
  var db = State {}
  for name in ["Ann", "Bo", "Cy", "Sue"] {
    db.volunteers.insert(name.lower_ascii(), Volunteer { name })
  }

  choir = Occasion {
    title: "Choir",
    place: "",
    first: span(hours),
    repeat: :weekly,
    added_by: "ann",
  }

  db.occasions.insert("choir", choir)
  for id in ["ann", "bo"] { db.attendance.insert(("choir", id), Attendance {}) }
  hand_over(edit db, "ann")
  db
}

// Ann has said that she is giving the key to Bo. She guides a visit on Friday.
fn sample_state() -> State {
  var sample = rows_with_choir()
  sample.visits.insert("scouts", visit("ann", "03-05 10:00-11:00"))
  sample.key.announced_to = "bo"
  sample.key.announced_at = day("02-28").at(clock("12:00"))
  sample
}

fn visit(guide: Str, when: Str) -> Visit {
  Visit { party: "A party", size: 2, guide, span: span(when) }
}

fn book(edit db: State, new: Visit) {
  db.visits.put("new", new)
  db.contacts.put("new", Private(new.guide, Contact { line: "", notes: "" }))
}

pub fn to_bo_at_choir(when: Str) -> Handover {
  Handover { giver: "ann", receiver: "bo", occasion: "choir", span: span(when) }
}

fn hand_over(edit db: State, receiver: Str) {
  receipt = Receipt { giver: db.key.holder, receiver, at: at("03-01 09:00"), occasion: none }
  db.key_log.insert(db.key_log.size() + 1, receipt)
  db.key = Key { holder: receiver }
}

// Returns the rule that this person would break by making this edit to the sample.
fn broken_rule(user_id: Str, make_edit: fn(edit State)) -> Text? {
  broken_from(sample_state(), user_id, make_edit)
}

fn broken_from(before: State, user_id: Str, make_edit: fn(edit State)) -> Text? {
  role = if user_id == "sue" { Role.secretary } else { Role.volunteer }
  var after = copy before
  var tx = saved_state.fake_tx(user_id, day("03-01").start_of_day(), role.rank())
  make_edit(edit after)
  saved_state.run_rules(before, after, edit tx)
  tx.broken_rule.map(rule => "{rule.text()}")
}

test "only the secretary changes someone else's profile" {
  renamed = Volunteer { name: "Annie" }
  expect broken_rule(each("ann", "sue"), db => db.volunteers.put("ann", renamed)) is none
  expect broken_rule("bo", db => db.volunteers.put("ann", renamed))
    == "only the secretary changes someone else's profile"
}

test "only the secretary changes the museum" {
  expect broken_rule("sue", db => db.museum.name = "The Old Forge") is none
  expect broken_rule("ann", db => db.museum.name = "The Old Forge")
    == "only the secretary changes the museum"
}

test "the museum's clock follows its time zone into summer time" {
  london = State { museum: Museum { zone: "Europe/London" } }
  expect london.wall_time(day("03-27").at(clock("23:30"))) == at("03-27 23:30")
  expect london.wall_time(day("03-28").at(clock("23:30"))) == at("03-29 00:30")
}

test "only whoever added an occasion, or the secretary, changes it" {
  expect broken_rule(each("ann", "sue"), db => db.occasions.remove("choir")) is none
  expect broken_rule("bo", db => db.occasions.remove("choir"))
    == "only whoever added an occasion, or the secretary, changes it"
}

test "only you or the secretary say where you'll be" {
  holiday = Absence { first: day("03-08"), last: day("03-14") }
  expect broken_rule("bo", db => db.absences.put(("bo", "1"), holiday)) is none
  expect broken_rule("ann", db => db.absences.put(("bo", "1"), holiday))
    == "only you or the secretary say where you'll be"
  expect broken_rule(each("bo", "sue"), db => db.attendance.remove(("choir", "bo"))) is none
  expect broken_rule("ann", db => db.attendance.remove(("choir", "bo")))
    == "only you or the secretary say where you'll be"
}

test "the holder changes only when the receiver confirms" {
  rule = "the holder changes only when the receiver confirms"
  expect broken_rule("bo", db => hand_over(edit db, "bo")) is none
  expect broken_rule(each("ann", "sue"), db => hand_over(edit db, "bo")) == rule
  expect broken_rule("sue", db => hand_over(edit db, "sue")) == rule
  expect broken_rule("bo", db => db.key = Key {}) == rule
}

test "only the holder or the secretary announces a handover" {
  expect broken_rule(each("ann", "sue"), db => db.key.announced_to = "sue") is none
  expect broken_rule("bo", db => db.key.announced_to = "sue")
    == "only the holder or the secretary announces a handover"
}

test "an extra handover's hours run from the first announcement" {
  (rule, now) =
    ("an extra handover's hours run from the first announcement", day("03-01").start_of_day())
  expect broken_rule("ann", db => db.key.announced_at = now) == rule

  var quiet = sample_state()
  quiet.key.call_off()
  announced = Key { holder: "ann", announced_to: "bo", announced_at: now }
  expect broken_from(quiet, "ann", db => db.key = announced) is none
  expect broken_from(quiet, "ann", db => db.key = Key { ..announced, announced_at: now + 1h })
    == rule
}

test "the log has each change of holder, and is never altered" {
  rule = "the log has each change of holder, and is never altered"
  forged = Receipt { giver: none, receiver: "bo", at: at("03-01 09:00"), occasion: none }
  expect broken_rule("bo", db => db.key.holder = "bo") == rule
  expect broken_rule("sue", db => db.key_log.put(each(1, 2), forged)) == rule
}

test "only the secretary changes visits" {
  contact = Private("ann", Contact { line: "01632 960123", notes: "" })
  expect broken_rule("sue", db => db.visits.remove("scouts")) is none
  expect broken_rule("ann", db => db.visits.remove("scouts")) == "only the secretary changes visits"
  expect broken_rule("ann", db => db.contacts.put("scouts", contact))
    == "only the secretary changes visits"
}

test "a cancelled visit only comes back as it was, before it starts" {
  rule = "a cancelled visit only comes back as it was, before it starts"
  (later, begun) = (visit("ann", "03-03 10:00-11:00"), visit("ann", "03-01 00:00-01:00"))
  var before = sample_state()
  book(edit before, Visit { ..later, is_cancelled: true })
  expect broken_from(before, "sue", db => db.visits.put("new", later)) is none
  expect broken_from(before, "ann", db => db.visits.put("new", later))
    == "only the secretary changes visits"
  altered = each(Visit { ..later, size: 3 }, visit("ann", "03-03 10:00-11:30"))
  expect broken_from(before, "sue", db => db.visits.put("new", altered)) == rule

  book(edit before, Visit { ..begun, is_cancelled: true })
  expect broken_from(before, "sue", db => db.visits.put("new", begun)) == rule
}

test "only the secretary or a new holder changes the plan" {
  plan: List<Handover> = [to_bo_at_choir("03-09 19:30-21:00")]
  expect broken_rule("sue", db => db.plan = plan) is none
  expect broken_rule("bo", db => db.plan = plan)
    == "only the secretary or a new holder changes the plan"
}

test "a visit is booked only if the key can reach its guide" {
  rule = "a visit is booked only if the key can reach its guide"
  later = visit("bo", "03-10 10:00-11:00")
  expect broken_rule("sue", db => db.visits.put(each("new", "scouts"), later)) == rule
  expect broken_rule("sue", db => {
    book(edit db, later)
    db.plan = [to_bo_at_choir("03-09 19:30-21:00")]
  }) is none
}

test "no visit is stranded by a change to the calendar" {
  expect broken_rule("sue", db => {
    db.visits.put("new", visit("bo", "03-03 10:00-11:00"))
    db.plan = [to_bo_at_choir("03-02 19:30-21:00")]
  }) == "no visit is stranded by a change to the calendar"
}

test "no two visits overlap" {
  expect broken_rule("sue", db => book(edit db, visit("ann", "03-05 11:00-12:00"))) is none
  expect broken_rule("sue", db => db.visits.put("new", visit("ann", "03-05 10:30-12:00")))
    == "no two visits overlap"
}

test "a visit's contact details belong to its guide" {
  contact = Contact { line: "01632 960123", notes: "" }
  expect broken_rule("sue", db => db.contacts.put("scouts", Private("ann", contact))) is none
  expect broken_rule("sue", db => db.contacts.put("scouts", Private("bo", contact)))
    == "a visit's contact details belong to its guide"
}

test "a visit isn't booked with a guide who is away, even one who has the key" {
  expect broken_rule("sue", db => {
    db.absences.put(("ann", "1"), Absence { first: day("03-08"), last: day("03-14") })
    book(edit db, visit("ann", "03-10 10:00-11:00"))
  }) == "a visit is booked only if the key can reach its guide"
}

// Returns the rule that Bo would break by confirming a planned handover from Ann, which is all
// that the plan has.
fn broken_by_confirming(when: Str, announced_to: Text? = none) -> Text? {
  var before = sample_state()
  before.key.announced_to = announced_to
  before.plan = [to_bo_at_choir(when)]
  book(edit before, visit("bo", "03-10 10:00-11:00"))
  broken_from(before, "bo", db => {
    hand_over(edit db, "bo")
    db.plan = []
  })
}

test "confirming a planned handover can't take the key from a guide, though an extra one can" {
  expect broken_by_confirming("03-09 19:30-21:00")
    == "no visit is stranded by a change to the calendar"
  expect broken_by_confirming("03-09 19:30-21:00", announced_to: "bo") is none

  // Ann's visit on Friday is flagged already, since this one comes before it.
  expect broken_by_confirming("03-02 19:30-21:00") is none
}

test "the planned handovers come one after another" {
  (sooner, later) = (to_bo_at_choir("03-09 19:30-21:00"), to_bo_at_choir("03-16 19:30-21:00"))
  expect broken_rule("sue", db => db.plan = [sooner, later]) is none
  expect broken_rule("sue", db => db.plan = [later, each(later, sooner)])
    == "the planned handovers come one after another"
}

test "an extra handover is missed from its 24th hour, or at once if its time wasn't saved" {
  noon = day("03-01").at(clock("12:00"))
  key = Key { holder: "ann", announced_to: "cy", announced_at: noon }
  expect key.overdue_receiver(noon + 24h - 1ms) is none
  expect key.overdue_receiver(noon + 24h) == "cy"
  expect Key { ..key, announced_at: none }.overdue_receiver(noon) == "cy"
  expect Key { holder: "ann" }.overdue_receiver(noon) is none
}

const trip_to_bo = Trip {
  giver: "ann",
  receiver: "bo",
  span: span("03-08 17:00-17:30"),
  place: "",
  arranged_at: at("03-01 00:00"),
}

test "the secretary arranges a trip, which they or its two people can only call off" {
  rule = "the secretary arranges a trip, which they or its two people can only call off"
  expect broken_rule("sue", db => db.trips.put("trip", trip_to_bo)) is none
  expect broken_rule("ann", db => db.trips.put("trip", trip_to_bo)) == rule

  var before = sample_state()
  before.trips.put("trip", trip_to_bo)
  off = Trip { ..trip_to_bo, is_called_off: true }
  expect broken_from(before, each("ann", "bo", "sue"), db => db.trips.put("trip", off)) is none
  expect broken_from(before, "cy", db => db.trips.put("trip", off)) == rule
  expect broken_from(before, "sue", db => db.trips.put("trip", Trip {
    ..trip_to_bo,
    receiver: "sue",
  })) == rule

  expect broken_from(before, "sue", db => db.trips.remove("trip")) == rule
  before.trips.put("trip", off)
  expect broken_from(before, "sue", db => db.trips.put("trip", trip_to_bo)) == rule
}

test "a trip enters the plan only as it's arranged" {
  (rule, planned) = ("a trip enters the plan only as it's arranged", trip_to_bo.handover("trip"))
  handover = each(
    copy planned,
    Handover { ..planned, giver: "bo", receiver: "ann" },
    Handover { ..planned, span: span("03-08 17:00-17:31") },
  )

  broken = broken_rule("sue", db => {
    db.trips.put("trip", trip_to_bo)
    db.plan = [handover]
  })

  expect if handover == planned { broken is none } else { broken == rule }

  var dropped = sample_state()
  dropped.trips.put("trip", trip_to_bo)
  expect broken_from(dropped, "sue", db => db.plan = [planned]) == rule
}
