// These start from rows as an earlier release saved them. The notices_of_*.tests files have the
// rest.
import ../share/wall_time { at, day, span }
import ./state { Attendance, Key, Occasion, Visit, Volunteer }

// Ann has the key, and Sue has been mailed that Ann's visit is flagged.
fn earlier_rows() -> State {
  var db = State { key: Key { holder: "ann" } }
  for name in ["Ann", "Cy", "Sue"] { db.volunteers.insert(name.lower_ascii(), Volunteer { name }) }
  hours = span("03-20 10:00-11:00")
  db.visits.insert("v", Visit { party: "School", size: 2, guide: "ann", span: hours })
  db.told.insert("sue", [Told { topic: "flagged v {hours.starts.minutes} {hours.ends.minutes}" }])
  db
}

fn notices_for(db: State, to: Str) -> List<Notice> {
  current(db, day("03-01").start_of_day(), ["sue"]).filter(notice => notice.to == to)
}

test "a flag that an earlier release mailed is cleared too" {
  expect notices_for(earlier_rows(), "sue").map(it => copy it.text)
    == ["The visit by School on Sat 20 Mar, 10:00–11:00 is on track again."]
}

test "an extra handover that it left open is missed, and the flag isn't news again" {
  var db = earlier_rows()
  db.key.announced_to = "cy"
  expect notices_for(db, "cy").map(it => copy it.text)
    == ["Did Ann give you the key? If so, please confirm."]
  expect notices_for(db, "sue").map(it => copy it.told.topic)
    == (db.told.get("sue") else []).map(it => copy it.topic)
}

test "what it mailed about an open extra handover isn't news again, and can be taken back" {
  var db = earlier_rows()
  is_missed = each(false, true)
  db.key.announced_to = "cy"
  if not is_missed { db.key.announced_at = day("03-01").start_of_day() }
  db.told.insert("cy", [Told { topic: if is_missed { "missed extra cy" } else { "announced" } }])
  adopt_earlier_topics(edit db)
  told = db.told.get("cy") else []
  expect notices_for(db, "cy").map(it => copy it.told) == told
  expect told[0].retraction?.1 == "The extra handover from Ann to Cy is off."
}

// Ann is to give Cy the key at these hours, and he has been told this about it.
pub fn rows_with_handover(hours: Str, told: Told) -> State {
  var db = earlier_rows()
  first = span(hours)
  db.occasions.insert("choir", Occasion {
    title: "Choir",
    place: "",
    first,
    repeat: :once,
    added_by: "ann",
  })

  for id in ["ann", "cy"] { db.attendance.insert(("choir", id), Attendance {}) }
  db.plan = [Handover { giver: "ann", receiver: "cy", occasion: "choir", span: first }]
  db.told.insert("cy", [Told { ..told, topic: "{told.topic}ann cy choir {first.starts.minutes}" }])
  for _ in 0..each(1, 2) { adopt_earlier_topics(edit db) }
  db
}

fn has_news_for_cy(db: State) -> Bool {
  notices_for(db, "cy").map(it => copy it.told.topic)
    != (db.told.get("cy") else []).map(it => copy it.topic)
}

test "a handover that it mailed isn't news again, unless its hours have changed since" {
  reminder = Told { topic: "", retraction: (at("03-02 21:00"), "It's off.") }
  expect not has_news_for_cy(rows_with_handover("03-02 19:30-21:00", reminder))
  expect has_news_for_cy(rows_with_handover("03-02 19:30-20:00", reminder))
  expect not has_news_for_cy(rows_with_handover("02-23 19:30-21:00", Told { topic: "missed " }))
}
