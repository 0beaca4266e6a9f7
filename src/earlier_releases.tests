// These start from rows as an earlier release saved them.
import ../share/wall_time { at, day, span }
import ./former_plans
import ./mail_record
import ./reminders { next_mail }
import ./state {
  Attendance, Cancellation, Occasion, ToldV1, Visit, rows_with_choir, to_bo_at_choir,
}

// ## Cancellations

test "a visit that was cancelled with no former plan is put back too" {
  var db = rows_with_choir()
  (guide, handovers) = each(("ann", 0), ("bo", 1))
  school = Visit {
    party: "School",
    size: 12,
    guide,
    span: span("03-20 10:00-11:00"),
    is_cancelled: true,
  }

  db.visits.insert("v", school)
  expect former_plans.way_back(db, day("03-01").start_of_day(), "v", school) is :restore(plan)
    and plan.size == handovers
}

// Rotary's cancellation saved one handover, and School's saved none.
fn rows_with_cancellations() -> State {
  var db = rows_with_choir()
  db.cancellations.insert("rotary", Cancellation.upgrade([to_bo_at_choir("03-02 19:30-21:00")]))
  db.cancellations.insert("school", Cancellation.upgrade([]))
  db
}

test "cancellations keep their order, and one with no number may be later than another like it" {
  var db = rows_with_cancellations()
  (rotary, school) = (each(none, some(1), some(3)), each(none, some(2)))
  if rotary is some(number) { db.earlier_cancellation_numbers.insert("rotary", number) }
  if school is some(number) { db.earlier_cancellation_numbers.insert("school", number) }
  for _ in 0..each(1, 2) { convert_rows(edit db) }
  expect db.earlier_cancellation_numbers.size() == 0
  former_plans.pass_on(edit db, "rotary")
  has_taken_over = db.cancellations.get("school")?.former_plan.size == 1
  expect has_taken_over == (rotary is none or (rotary == 1 and school == 2))
}

test "a new cancellation is later than all of those" {
  var db = rows_with_cancellations()
  is_numbered = each(false, true)
  if is_numbered { db.earlier_cancellation_numbers.insert("rotary", 7) }
  convert_rows(edit db)
  former_plans.save(edit db, "scouts")
  expect db.cancellations.get("scouts")?.number == (if is_numbered { 8 } else { 1 })
}

// ## Topics

const monday = at("03-01 00:00")

fn save_told(edit db: State, to: Str, topic: Str, retraction: (WallTime, Text)? = none) {
  db.told.put(to, (db.told.get(to) else []) + [Told.upgrade(ToldV1 { topic, retraction })])
}

// A topic's text had its hours in minutes.
fn minutes(hours: Span) -> Text { "{hours.starts.minutes} {hours.ends.minutes}" }

test "each kind of topic is read from its text, even if what it's about has gone" {
  hours = span("03-02 19:30-21:00")
  handover = Handover {
    giver: "ann",
    receiver: "bo",
    occasion: each("choir", "trip 12"),
    span: hours,
  }

  (of_visit, of_handover) = ("v {minutes(hours)}", "ann bo {handover.occasion} {minutes(hours)}")
  extra = ExtraHandover { giver: each(some(Text("ann")), none), receiver: "cy" }
  of_extra = "extra {extra.giver else ""} cy"
  expected: List<(Text, Topic)> = [
    (of_visit, :guiding("v", hours)),
    ("flagged {of_visit}", :flagged("v", hours)),
    ("cleared {of_visit}", :on_track_again("v", hours)),
    (of_handover, :planned(handover)),
    ("reminder {of_handover}", :trip_reminder(handover)),
    ("missed {of_handover}", :missed(handover)),
    ("held up {of_handover}", :cannot_confirm_yet(handover)),
    (of_extra, :extra(extra)),
    ("missed {of_extra}", :missed_extra(extra)),
    ("announced", :as_text("announced")),
  ]

  var db = rows_with_choir()
  for (text, _) in expected {
    save_told(edit db, "ann", text, retraction: (monday, "It's off."))
  }

  for _ in 0..each(1, 2) { convert_rows(edit db) }
  expect db.told.get("ann")
    == expected.map(it => Told { topic: it.1, retraction: (monday, "It's off.") })
}

// Sue has been mailed that Ann's visit is flagged.
fn rows_with_flag() -> State {
  var db = rows_with_choir()
  hours = span("03-20 10:00-11:00")
  db.visits.insert("v", Visit { party: "School", size: 2, guide: "ann", span: hours })
  save_told(edit db, "sue", "flagged v {minutes(hours)}")
  db
}

test "a flag that was mailed with no guide is cleared too" {
  var db = rows_with_flag()
  convert_rows(edit db)
  expect next_mail(db, "sue", monday)
    == ["The visit by School on Sat 20 Mar, 10:00–11:00 is on track again."]
}

test "an extra handover that was left open with no time is missed, and the flag isn't news again" {
  var db = rows_with_flag()
  db.key.announced_to = "cy"
  convert_rows(edit db)
  expect next_mail(db, "cy", monday) == ["Did Ann give you the key? If so, please confirm."]
  expect mail_record.flags(db).size == 1 and next_mail(db, "sue", monday).is_empty()
}

test "what was mailed about an open extra handover isn't news again, and can be taken back" {
  var db = rows_with_choir()
  is_missed = each(false, true)
  db.key.announced_to = "cy"
  if not is_missed { db.key.announced_at = day("03-01").start_of_day() }
  save_told(edit db, "cy", if is_missed { "missed extra cy" } else { "announced" })
  convert_rows(edit db)
  expect next_mail(db, "cy", monday).is_empty()
  db.key.call_off()
  expect next_mail(db, "cy", monday) == ["The extra handover from Ann to Cy is off."]
}

// Ann is to give Bo the key at these hours. He was mailed that it's missed if it has no `until`.
fn rows_with_topic_that_has_no_end(hours: Str, until: WallTime?) -> State {
  var db = rows_with_choir(hours)
  db.plan = [to_bo_at_choir(hours)]
  topic = "ann bo choir {span(hours).starts.minutes}"
  if until is some(ends) {
    save_told(edit db, "bo", topic, retraction: (ends, "It's off."))
  } else {
    save_told(edit db, "bo", "missed {topic}")
  }

  db
}

test "a handover that was mailed isn't news again, unless its hours have changed since" {
  (hours, until, lines) = each(
    ("03-02 19:30-21:00", some(at("03-02 21:00")), 0),
    ("03-02 19:30-20:00", some(at("03-02 21:00")), 2),
    ("02-23 19:30-21:00", none, 0),
  )

  var db = rows_with_topic_that_has_no_end(hours, until)
  for _ in 0..each(1, 2) { convert_rows(edit db) }
  expect next_mail(db, "bo", monday).size == lines
}

test "it's said to be off once it's dropped, but not if it's done" {
  var db =
    rows_with_topic_that_has_no_end("03-02 19:30-21:00", at(each("03-02 21:00", "03-02 19:30")))
  for _ in 0..each(1, 2) { convert_rows(edit db) }
  (handover, is_done) = (db.plan.remove(0), each(false, true))
  if is_done { mail_record.mark_done(edit db, handover) }
  expect next_mail(db, "bo", monday).join("") == (if is_done { "" } else { "It's off." })
}

// ## Both at once

// Rotary and then School were cancelled, and an extra handover to Cy was announced and mailed.
test "nothing is mailed again, an extra handover is called off, and both visits come back" {
  var db = rows_with_choir()
  (now, lunch) = (day("03-02").at(wall_time.clock("14:30")), span("03-03 12:30-13:30"))
  db.occasions.insert("lunch", Occasion { ..db.occasions.get("choir") else never, first: lunch })
  for id in ["ann", "bo"] { db.attendance.insert(("lunch", id), Attendance {}) }
  plan: List<Handover> = [
    to_bo_at_choir("03-02 19:30-21:00"),
    Handover { giver: "bo", receiver: "ann", occasion: "lunch", span: lunch },
  ]

  rotary = Visit { party: "Rotary", size: 2, guide: "bo", span: span("03-03 10:00-11:00") }
  school = Visit { party: "School", size: 2, guide: "ann", span: span("03-12 10:00-11:00") }
  for i, visit in [copy rotary, copy school] {
    db.visits.insert(visit.party, Visit { ..visit, is_cancelled: true })
    db.cancellations.insert(visit.party, Cancellation.upgrade(if i == 0 { copy plan } else { [] }))
    db.earlier_cancellation_numbers.insert(visit.party, i + 1)
  }

  db.key.announced_to = "cy"
  db.key.announced_at = now
  off: Text = "The extra handover from Ann to Cy is off."
  for to in ["ann", "cy"] {
    save_told(edit db, to, "extra ann cy", retraction: (wall_time.latest, off))
  }

  convert_rows(edit db)
  everyone = ["ann", "bo", "cy", "sue"]
  expect everyone.all(to => next_mail(db, to, db.wall_time(now)).is_empty())
  db.key.call_off()
  expect everyone.map(to => next_mail(db, to, db.wall_time(now)).join("")) == [off, "", off, ""]

  for visit in [rotary, school] {
    :restore(restored) =
      former_plans.way_back(db, now, visit.party, visit) else panic("it's booked")
    db.plan = restored
    db.visits.put(visit.party, visit)
    former_plans.pass_on(edit db, visit.party)
  }

  expect db.plan == plan
}
