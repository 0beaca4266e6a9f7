import random
import server/scenarios { kill, start }
import ../share/wall_time { day }
import ./absences
import ./availability
import ./journey { ShownHandover }
import ./main { play }
import ./occasions
import ./village { Village, Villager, add_occasion, handovers_seen_by, occasion_details, skip_to }

with scenarios

test "a handover comes back even at short notice, where a booking would get next week's" {
  play(() => {
    village = Village()
    id = village.book("Rotary", village.bo, "03-10 10:00-11:00")
    village.cancel(id)
    skip_to("03-02 12:00")
    kill()
    start([])
    village.undo(id)
    expect village.journey() == ["2 Ann>Bo: planned", "10 Rotary: on_track"]
  })
}

test "it comes back though it was another visit's cancellation that dropped it" {
  play(() => {
    village = Village()
    rotary = village.book("Rotary", village.bo, "03-10 10:00-11:00")
    school = village.book("School", village.bo, "03-11 10:00-11:00")
    village.cancel(rotary)
    village.cancel(school)
    skip_to("03-02 12:00")
    village.undo(rotary)
    expect village.journey() == ["2 Ann>Bo: planned", "10 Rotary: on_track"]
  })
}

test "one that can no longer happen is replaced" {
  play(() => {
    village = Village()
    id = village.book("Rotary", village.bo, "03-10 10:00-11:00")
    village.cancel(id)
    if each(true, false) {
      village.sue.client.send(Server.occasions.set_called_off(village.choir, day("03-02"), true))
    } else {
      skip_to("03-02 21:00")
    }

    village.undo(id)
    expect village.journey() == ["9 Ann>Bo: planned", "10 Rotary: on_track"]
  })
}

test "one that has been agreed since isn't dropped for an old one" {
  play(() => {
    village = Village()
    id = village.book("Rotary", village.bo, "03-10 10:00-11:00")
    village.cancel(id)
    skip_to("03-02 12:00")
    _ = village.book("School", village.bo, "03-11 10:00-11:00")
    village.undo(id)
    expect village.journey() == ["9 Ann>Bo: planned", "10 Rotary: on_track", "11 School: on_track"]
  })
}

test "one that only a visit that's still cancelled needed stays off" {
  play(() => {
    village = Village()
    scouts = village.book("Scouts", village.cy, "03-05 10:00-11:00")
    school = village.book("School", village.ann, "03-08 10:00-11:00")
    village.cancel(scouts)
    village.cancel(school)
    village.undo(scouts)
    expect village.journey() == ["2 Ann>Bo: planned", "4 Bo>Cy: planned", "5 Scouts: on_track"]
  })
}

test "the chain to a guide who is away outlasts the undo, as it did the cancellation" {
  play(() => {
    village = Village()
    id = village.book("Rotary", village.bo, "03-03 10:00-11:00")
    _ = village.book("School", village.ann, "03-08 10:00-11:00")
    village.ann.client.send(Server.absences.add(day("03-08"), day("03-08")))
    before = village.journey()
    village.cancel(id)
    expect village.journey() == ["8 School: flagged"]
    village.undo(id)
    expect village.journey() == before and before.has("6 Cy>Ann: planned")
  })
}

// Ann guides School on Wednesday, and Bo guides Rotary a week later. Next week's choir is off, so
// Rotary is flagged, and its one chance is for the key to leave Ann before School.
fn leave_rotary_one_chance(village: Village) {
  skip_to("03-02 12:00")
  _ = village.book("Rotary", village.bo, "03-10 10:00-11:00")
  village.sue.client.send(Server.occasions.set_called_off(village.choir, day("03-09"), true))
  village.sue.client.send(Server.occasions.set_called_off(village.bells, day("03-04"), true))
}

test "cancelling the wrong visit is undone, though that had given a flagged one a chance" {
  play(() => {
    village = Village()
    id = village.book("School", village.ann, "03-03 10:00-11:00")
    leave_rotary_one_chance(village)
    village.cancel(id)
    village.undo(id)
    expect village.journey()
      == ["3 School: key_in_hand", "9 Ann>Bo: called_off", "10 Rotary: flagged"]
  })
}

test "an undo can't take the last chance of a visit that was planned since" {
  play(() => {
    village = Village()
    id = village.book("School", village.ann, "03-03 10:00-11:00")
    slip = village.book("Scouts", village.ann, "03-02 14:00-15:00")
    village.cancel(id)
    leave_rotary_one_chance(village)

    // Another visit's undo doesn't make Rotary's handover one of School's old ones.
    if each(false, true) {
      village.cancel(slip)
      village.undo(slip)
    }

    expect village.undo(id) fails e and e.message.starts_with("That would strand Rotary")
  })
}

test "a trip that outlasted the cancellation is still used" {
  play(() => {
    village = Village()
    id = village.book_scouts_by_trip()
    _ = village.book("School", village.cy, "03-04 10:00-11:00")
    village.cancel(id)
    village.undo(id)
    expect village.journey() == ["2 Ann>Cy: planned", "3 Scouts: on_track", "4 School: on_track"]
  })
}

test "a trip that was dropped gives way to a chain, if there's one by now" {
  play(() => {
    village = Village()
    id = village.book_scouts_by_trip()
    village.cancel(id)
    _ = add_occasion(occasion_details("Breakfast", "03-03 08:00-09:00"), [
      copy village.ann,
      copy village.cy,
    ])
    village.undo(id)
    expect village.journey() == ["3 Ann>Cy: planned", "3 Scouts: on_track"]
  })
}

// ## In any order

test "an old handover gives way to another, but its receiver is asked first if it has begun" {
  play(() => {
    village = Village()
    Village { ann, bo, .. } = village
    rotary = village.book("Rotary", bo, "03-03 10:00-11:00")
    school = village.book("School", ann, "03-10 10:00-11:00")
    _ = village.book("Scouts", bo, "03-17 10:00-11:00")
    _ = add_occasion(occasion_details("Lunch", "03-11 12:30-13:30"), [copy ann, copy bo])
    skip_to("03-02 20:00")
    before = village.journey()
    village.cancel(school)
    village.cancel(rotary)
    expect village.undo(school) fails e and e.message.ends_with("Ask them first.")
    village.undo(school, asked: bo.id)
    expect village.journey()
      == ["10 School: key_in_hand", "16 Ann>Bo: planned", "17 Scouts: on_track"]
    village.undo(rotary)
    expect village.journey() == before
  })
}

// Books what it can of a fortnight. Then time passes and more occasions are added, so that a new
// booking would often get other handovers. Returns the visits' ids.
fn book_at_random(village: Village, edit dice: random.Rng) -> List<Text> {
  people = [copy village.ann, copy village.bo, copy village.cy]
  var booked = List<Text>()
  for date in 3..=16 {
    if date % 4 == 0 { add_any_occasion(people, edit dice) }
    guide = people[dice.below(3)]
    booked.push(village.book("Visitors", guide, "03-{date.zero_pad(2)} 10:00-11:00") catch _ {
      continue
    })
  }

  add_any_occasion(people, edit dice)
  skip_to(["03-01 10:00", "03-02 11:00", "03-02 12:30"][dice.below(3)])
  booked
}

fn add_any_occasion(people: [Villager], edit dice: random.Rng) {
  (date, absent) = (2 + dice.below(7), dice.below(3))
  pair = [copy people[(absent + 1) % 3], copy people[(absent + 2) % 3]]
  _ = add_occasion(occasion_details("Lunch", "03-0{date} 12:00-13:00"), pair)
}

// How things stood. It holds until a visit that was already cancelled then is brought back.
data Before { cancelled: List<Text>, plan: List<ShownHandover> }

test "visits that are all brought back, in any order, end with the plan as it was" {
  set_time_limit(5m)
  var dice = random.new(each(1..=24))
  play(() => {
    village = Village()
    booked = book_at_random(village, edit dice)
    var cancelled = List<Text>(), history = List<Before>()
    for _ in 0..4 {
      // A few are cancelled, and then more are undone than cancelled, until none is left.
      var steps = 0
      while steps == 0 or not cancelled.is_empty() {
        steps += 1
        history.push(Before { cancelled, plan: handovers_seen_by(village.sue) })
        standing = booked.filter(it => not cancelled.has(it))
        if not standing.is_empty() and (steps <= 4 or dice.below(3) == 0) {
          cancelled.push(standing[dice.below(standing.size)])
          village.cancel(cancelled[cancelled.size - 1])
        } else {
          id = cancelled.remove(dice.below(cancelled.size))
          :possible(changes) =
            village.sue.client.send(Server.availability.undoing(id)) else panic("refused")
          village.undo(id, asked: changes.ask_first?.id)
          history.retain(it => not it.cancelled.has(id))
        }

        plan = handovers_seen_by(village.sue)
        expect plan.all(it => history[0].plan.has(it))
        expect history.all(it => it.cancelled != cancelled or it.plan == plan)
      }
    }
  })
}
