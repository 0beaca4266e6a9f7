// These start from rows as an earlier release saved them.
import ../share/wall_time { day, span }
import ./former_plans
import ./state { Cancellation, Visit, to_bo_at_choir, rows_with_choir }

// ## Cancellations

test "a visit that was cancelled with no former plan is put back too" {
  var db = rows_with_choir()
  (guide, handovers) = each(("ann", 0), ("bo", 1))
  school = Visit {
    party: "School",
    size: 12,
    guide,
    span: span("03-20 10:00-11:00"),
    is_cancelled: true,
  }

  db.visits.insert("v", school)
  expect former_plans.way_back(db, day("03-01").start_of_day(), "v", school) is :restore(plan)
    and plan.size == handovers
}

// Rotary's cancellation saved one handover, and School's saved none.
fn rows_with_cancellations() -> State {
  var db = rows_with_choir()
  db.cancellations.insert("rotary", Cancellation.upgrade([to_bo_at_choir("03-02 19:30-21:00")]))
  db.cancellations.insert("school", Cancellation.upgrade([]))
  db
}

test "cancellations keep their order, and one with no number may be later than another like it" {
  var db = rows_with_cancellations()
  (rotary, school) = (each(none, some(1), some(3)), each(none, some(2)))
  if rotary is some(number) { db.earlier_cancellation_numbers.insert("rotary", number) }
  if school is some(number) { db.earlier_cancellation_numbers.insert("school", number) }
  for _ in 0..each(1, 2) { convert_rows(edit db) }
  expect db.earlier_cancellation_numbers.size() == 0
  former_plans.pass_on(edit db, "rotary")
  has_taken_over = db.cancellations.get("school")?.former_plan.size == 1
  expect has_taken_over == (rotary is none or (rotary == 1 and school == 2))
}

test "a new cancellation is later than all of those" {
  var db = rows_with_cancellations()
  is_numbered = each(false, true)
  if is_numbered { db.earlier_cancellation_numbers.insert("rotary", 7) }
  convert_rows(edit db)
  former_plans.save(edit db, "scouts")
  expect db.cancellations.get("scouts")?.number == (if is_numbered { 8 } else { 1 })
}
