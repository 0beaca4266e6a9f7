import server/scenarios
import ../share/wall_time { day }
import ../share/words
import ./absences
import ./availability
import ./main { play }
import ./people
import ./village { Village, Villager, slot, trip, villager }

with scenarios

pub fn described(suggestion: Suggestion) -> Text {
  Suggestion { giver, receiver, after, by, .. } = suggestion
  from = after.map(it => words.day_and_time(it)) else "now"
  "{giver.name}>{receiver.name} {from} to {words.day_and_time(by)}"
}

// The trips that this guide needs, or else why they can't guide.
fn needs(village: Village, guide: Villager, when: Str, moving: Str = "") -> List<Text> {
  found = village.sue.client.send(Server.availability.guides(moving, slot(guide, when).hours))
  match (found.guides.first_where(it => it.guide.id == guide.id) else never).verdict {
    :possible(_) => []
    :needs_trips(_, suggested) => suggested.map(it => described(it))
    :refused(reason) => [reason]
  }
}

test "a trip is suggested for each stretch that no chain serves" {
  play(() => {
    (village, di) = (Village(), villager("Di"))
    expect needs(village, village.cy, "03-03 10:00-11:00") == ["Ann>Cy now to Wed 3 Mar, 10:00"]
    school = village.book("School", village.ann, "03-05 10:00-11:00")
    expect needs(village, di, "03-03 10:00-11:00")
      == ["Ann>Di now to Wed 3 Mar, 10:00", "Di>Ann Wed 3 Mar, 11:00 to Fri 5 Mar, 10:00"]
    expect needs(village, village.bo, "03-03 10:00-11:00")
      == ["Bo>Ann Wed 3 Mar, 11:00 to Fri 5 Mar, 10:00"]
    expect needs(village, village.bo, "03-03 10:00-11:00", moving: school).is_empty()
  })
}

test "the stretches run from the visit before to the one after, and may use an earlier trip" {
  play(() => {
    village = Village()
    _ = village.book_scouts_by_trip()
    _ = village.book("School", village.ann, "03-02 10:00-11:00")
    expect needs(village, village.bo, "03-02 14:00-15:00") == [
      "Ann>Bo Tue 2 Mar, 11:00 to Tue 2 Mar, 14:00",
      "Bo>Cy Tue 2 Mar, 15:00 to Wed 3 Mar, 10:00",
    ]

    expect needs(village, village.cy, "03-02 18:00-19:00").is_empty()
  })
}

test "a visit that only a new trip would rescue doesn't count" {
  play(() => {
    (village, di) = (Village(), villager("Di"))
    _ = village.book_scouts_by_trip()
    village.cy.client.send(village.calling_off_next_trip())
    expect needs(village, di, "03-02 10:00-11:00") == ["Ann>Di now to Tue 2 Mar, 10:00"]
    _ = village.book("School", di, "03-02 10:00-11:00", [
      trip(village.ann, di, "03-01 12:00-12:30"),
    ])
    expect village.journey() == ["1 Ann>Di: planned", "2 School: on_track", "3 Scouts: flagged"]
  })
}

test "there's no trip without time for it, or someone to make it" {
  play(() => {
    village = Village()
    Village { sue, ann, cy, .. } = village
    _ = village.book("School", ann, "03-02 22:00-23:59")
    expect needs(village, cy, "03-02 21:00-21:59").size == 2
    expect needs(village, cy, "03-02 21:00-22:00")
      == ["There's no time to get the key from Cy to Ann."]
    expect needs(village, cy, "03-03 00:01-01:00").size == 1
    expect needs(village, cy, "03-03 00:00-01:00")
      == ["There's no time to get the key from Ann to Cy."]

    ann.client.send(Server.absences.add(day("03-01"), day("03-01")))
    expect needs(village, ann, "03-01 14:00-15:00") == ["Ann is away that day."]
    expect needs(village, cy, "03-01 14:00-15:00")
      == ["Ann is away whenever the key could be handed over."]
    sue.client.send(Server.people.set_disabled(ann.id, true))
    expect needs(village, cy, "03-10 14:00-15:00")
      == ["Ann is no longer a volunteer, so can't bring the key."]
  })
}
