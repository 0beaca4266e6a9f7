import tasks
import test_tabs { css }
import server/scenarios { kill, start }
import ../share/wall_time { day }
import ./absences
import ./custody
import ./main { play }
import ./people
import ./village { Village, confirming, give_key, holder_seen_by, skip_to, trip, villager }
import ./occasion_lists

with scenarios

test "a visit is booked with a trip, which outlasts a restart and is confirmed" {
  play(() => {
    village = Village()
    _ = village.book_scouts_by_trip()
    kill()
    start([])
    expect village.journey() == ["2 Ann>Cy: planned", "3 Scouts: on_track"]
    expect village.sue.client.send(Server.occasion_lists.all()).size == 3

    skip_to("03-02 17:10")
    village.cy.client.send(confirming(village.ann, "03-02 17:00"))
    expect holder_seen_by(village.sue) == "Cy" and village.journey() == ["3 Scouts: key_in_hand"]
    expect village.sue.client.send(Server.custody.log())[0].occasion == "Special trip, Cy's house"
  })
}

test "a visit may need a trip each way, and both go when it's cancelled" {
  play(() => {
    (village, di) = (Village(), villager("Di"))
    _ = village.book("School", village.ann, "03-05 10:00-11:00")
    there = trip(village.ann, di, "03-02 17:00-17:30")
    back = trip(di, village.ann, "03-04 12:00-12:30")
    expect village.book("Rotary", di, "03-03 10:00-11:00", [there]) fails e
      and e.message.starts_with("That would strand School")
    expect village.journey() == ["5 School: key_in_hand"]

    id = village.book("Rotary", di, "03-03 10:00-11:00", each([there, back], [back, there]))
    expect village.journey()
      == ["2 Ann>Di: planned", "3 Rotary: on_track", "4 Di>Ann: planned", "5 School: on_track"]
    village.cancel(id)
    expect village.journey() == ["5 School: key_in_hand"]
    expect village.book("Rotary", di, "03-03 10:00-11:00") fails e
      and e.message == "No chain of handovers gets the key to Di in time."
  })
}

test "a trip that won't do is refused with the reason, and nothing is saved" {
  play(() => {
    (village, di) = (Village(), villager("Di"))
    Village { sue, ann, bo, cy, .. } = village
    ann.client.send(Server.absences.add(day("03-02"), day("03-02")))
    sue.client.send(Server.people.set_disabled(di.id, true))
    good = trip(ann, cy, "03-01 09:00-09:30")
    backward = NewTrip { ..good, hours: Hours { ..good.hours, until: good.hours.from } }
    no_chain = "No chain of handovers gets the key to Cy in time."
    refusals: List<(List<NewTrip>, Text)> = [
      ([trip(ann, cy, "03-03 09:30-10:30")], no_chain),
      ([trip(bo, cy, "03-02 17:00-17:30")], no_chain),
      ([trip(cy, ann, "03-01 17:00-17:30")], no_chain),
      ([trip(ann, cy, "03-02 17:00-17:30")], "Ann is away on Tue 2 Mar, so can't make that trip."),
      ([trip(cy, ann, "03-02 17:00-17:30")], "Ann is away on Tue 2 Mar, so can't make that trip."),
      ([trip(ann, cy, "03-01 08:59-09:30")], "A trip can't start in the past."),
      ([trip(ann, di, "03-01 17:00-17:30")], "Di is no longer a volunteer."),
      ([trip(ann, ann, "03-01 17:00-17:30")], "A trip needs two different people."),
      ([backward], "A trip has to end after it starts, on the same day."),
      (
        [good, good],
        "The trip from Ann to Cy isn't needed, since the key can get there without it.",
      ),
    ]

    for (wanted, reason) in refusals {
      expect village.book("Scouts", cy, "03-03 10:00-11:00", wanted) fails e and e.message == reason
    }

    expect village.journey().is_empty()
    _ = village.book("Scouts", cy, "03-03 10:00-11:00", [good])
  })
}

test "a trip is refused where a chain will do, but may finish one that falls short" {
  play(() => {
    village = Village()
    Village { ann, bo, cy, .. } = village
    expect village.book("Rotary", bo, "03-03 10:00-11:00", [
      trip(ann, bo, "03-02 17:00-17:30"),
    ]) fails e and e.message.starts_with("The trip from Ann to Bo isn't needed")
    expect village.book("Scouts", cy, "03-03 10:00-11:00", [
      trip(bo, cy, "03-02 17:00-17:30"),
    ]) fails e and e.message.starts_with("No chain")
    _ = village.book("Scouts", cy, "03-03 10:00-11:00", [trip(bo, cy, "03-03 08:00-08:30")])
    expect village.journey() == ["2 Ann>Bo: planned", "3 Bo>Cy: planned", "3 Scouts: on_track"]
  })
}

test "a trip that was confirmed early isn't planned again" {
  play(() => {
    village = Village()
    _ = village.book_scouts_by_trip()
    skip_to("03-01 10:00")
    village.cy.client.send(confirming(village.ann, "03-02 17:00"))
    skip_to("03-01 11:00")
    give_key(village.cy, village.ann)
    expect village.journey() == ["3 Scouts: flagged"]
  })
}

test "later bookings keep a trip until they need the key elsewhere, and then it's gone for good" {
  play(() => {
    village = Village()
    Village { ann, bo, cy, .. } = village
    _ = village.book_scouts_by_trip()
    _ = village.book("School", ann, "03-02 10:00-11:00")
    expect village.journey() == ["2 School: key_in_hand", "2 Ann>Cy: planned", "3 Scouts: on_track"]
    wanted = [trip(ann, bo, "03-02 12:00-12:30"), trip(bo, cy, "03-02 16:00-16:30")]
    rotary = village.book("Rotary", bo, "03-02 14:00-15:00", wanted)
    expect village.journey() == [
      "2 School: key_in_hand",
      "2 Ann>Bo: planned",
      "2 Rotary: on_track",
      "2 Bo>Cy: planned",
      "3 Scouts: on_track",
    ]

    village.cancel(rotary)
    expect village.journey()
      == ["2 School: key_in_hand", "2 Ann>Bo: planned", "2 Bo>Cy: planned", "3 Scouts: on_track"]
  })
}

test "a move keeps a trip though a chain would now do, and drops one that's no use" {
  play(() => {
    (village, di) = (Village(), villager("Di"))
    Village { ann, bo, cy, .. } = village
    id = village.book_scouts_by_trip()
    village.move(id, cy, "03-05 10:00-11:00")
    expect village.journey() == ["2 Ann>Cy: planned", "5 Scouts: on_track"]
    village.move(id, ann, "03-05 10:00-11:00")
    expect village.journey() == ["5 Scouts: key_in_hand"]

    // No trip gets round a missed extra handover.
    ann.client.send(Server.custody.announce(bo.id))
    skip_to("03-02 10:00")
    expect village.book("Rotary", di, "03-10 10:00-11:00", [
      trip(ann, di, "03-09 17:00-17:30"),
    ]) fails e and e.message.starts_with("An extra handover to Bo has been missed")
  })
}

test "time away stops a trip only while it lasts, but calling it off is for good" {
  play(() => {
    village = Village()
    Village { sue, ann, bo, cy, .. } = village
    _ = village.book_scouts_by_trip()
    cy.client.send(Server.absences.add(day("03-02"), day("03-02")))
    expect village.journey() == ["2 Ann>Cy: called_off", "3 Scouts: flagged"]
    cy.client.send(Server.absences.remove(cy.client.send(Server.absences.mine())[0].id))
    expect village.journey() == ["2 Ann>Cy: planned", "3 Scouts: on_track"]

    calling_off = village.calling_off_next_trip()
    expect bo.client.send(calling_off) fails e and e.kind is :forbidden
    each(copy ann, copy cy, copy sue).client.send(calling_off)
    expect village.journey() == ["2 Ann>Cy: called_off", "3 Scouts: flagged"]
    village.repair()
    expect village.journey() == ["3 Scouts: flagged"]
    expect sue.client.send(calling_off) fails e and e.message == "That trip is no longer planned."
  })
}

test "a trip that's called off just as it's confirmed still leaves the key with its receiver" {
  play(() => {
    village = Village()
    _ = village.book_scouts_by_trip()
    callers = [copy village.ann, copy village.cy]
    requests = [village.calling_off_next_trip(), confirming(village.ann, "03-02 17:00")]
    simulate(only: [], () => {
      _ = tasks.map_index(2, i => callers[i].client.post_call(requests[i]))
      expect holder_seen_by(village.sue) == "Cy" and village.journey() == ["3 Scouts: key_in_hand"]
    })
  })
}

test "the pages show a trip with its place, and let those who may call it off" with test_tabs {
  play(() => {
    village = Village()
    _ = village.book_scouts_by_trip()
    button = "Call off the trip from Ann to Cy on Tue 2 Mar"
    bo = village.bo.client.open_tab("/key")
    expect bo.texts(css(".journey small"))[0] == "Tue 2 Mar, 17:00–17:30 · Special trip, Cy's house"
    expect not bo.is_visible(button) and village.sue.client.open_tab("/key").is_visible(button)
    bo.visit("/calendar")
    expect bo.texts(css(".handover > *")) == ["Ann → Cy", "17:00 · Special trip, Cy's house"]

    tab = each(copy village.ann, copy village.cy).client.open_tab("/")
    expect tab.texts(css(".duties .muted"))[0]
      == "Special trip, Cy's house · 17:00–17:30 · tomorrow"
    expect not tab.is_visible("I can't make it on Tue 2 Mar")
    tab.click(css(".duties button", text: "Call off the trip"))
    tab.click("Call it off")
    expect tab.texts(css(".flags p"))
      == ["The special trip from Ann to Cy on Tue 2 Mar can no longer happen."]
    expect not tab.is_visible(button)
  })
}
