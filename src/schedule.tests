import ../share/recurrence { Repeat }
import ../share/wall_time { day, span }
import ./state { Absence, Attendance, Volunteer }

fn occasion(first: Str, repeat: Repeat) -> Occasion {
  Occasion { title: "An occasion", place: "", first: span(first), repeat, added_by: "ann" }
}

// Ann and Bo sing on Tuesday evenings, and Bo goes to a fair on the second of those days.
fn sample_state() -> State {
  var db = State {}
  db.occasions.put("choir", occasion("03-02 19:30-21:00", :weekly))
  db.occasions.put("fair", occasion("03-09 10:00-16:00", :once))
  for (id, volunteer) in [("choir", "ann"), ("choir", "bo"), ("fair", "bo")] {
    db.attendance.put((id, volunteer), Attendance {})
  }

  db
}

fn listed(db: State) -> List<Text> {
  meetings(db, day("03-02"), day("03-16"))
    .map(it => "{it.span.date().day} {it.occasion}: {it.people.join(" ")}")
}

test "meetings are listed in the order that they start" {
  expect listed(sample_state())
    == ["2 choir: ann bo", "9 fair: bo", "9 choir: ann bo", "16 choir: ann bo"]
  expect meetings(sample_state(), day("03-30"), day("03-30"))[0].span == span("03-30 19:30-21:00")
}

test "someone who skips a date is left out of just that meeting" {
  var db = sample_state()
  db.attendance.put(("choir", "bo"), Attendance { skipped: [day("03-09")] })
  expect listed(db) == ["2 choir: ann bo", "9 fair: bo", "9 choir: ann", "16 choir: ann bo"]
}

test "there's no meeting that's called off, past its last date or removed" {
  var db = sample_state()
  expect db.occasions.update("fair", fair => { fair.is_removed = true })
  expect db.occasions.update("choir", choir => {
    choir.called_off = [day("03-02")]
    choir.last_date = day("03-09")
  })

  expect listed(db) == ["9 choir: ann bo"]
}

test "time away includes its first day and its last, and is only that volunteer's" {
  var db = sample_state()
  db.absences.put(("bo", "1"), Absence { first: day("03-03"), last: day("03-08") })
  db.absences.put(("anna", "1"), Absence { first: day("03-01"), last: day("03-31") })
  expect listed(db) == listed(sample_state())
  db.absences.put(("bo", "2"), Absence { first: day("03-09"), last: day("03-16") })
  expect listed(db) == ["2 choir: ann bo", "9 fair: ", "9 choir: ann", "16 choir: ann"]
}

test "someone who has left is at no meeting" {
  var db = sample_state()
  db.volunteers.put("ann", Volunteer { name: "Ann", has_left: true })
  expect listed(db) == ["2 choir: bo", "9 fair: bo", "9 choir: bo", "16 choir: bo"]
}
