import tasks
import server/scenarios { kill, start }
import ../share/wall_time
import ./absences
import ./custody
import ./duties
import ./main { play }
import ./people
import ./village { Village, Villager, confirming, give_key, skip_to, slot, trip, villager }
import ./visit_lists

with scenarios

test "a booking plans the handovers that bring the key to its guide" {
  play(() => {
    village = Village()
    _ = village.book("Scouts", village.cy, "03-05 10:00-11:00")
    _ = village.book("The Smiths", village.ann, "03-07 14:00-15:00")
    _ = village.book("Rotary", village.ann, "03-02 14:00-15:00")
    expect village.journey() == [
      "2 Rotary: key_in_hand",
      "2 Ann>Bo: planned",
      "4 Bo>Cy: planned",
      "5 Scouts: on_track",
      "6 Cy>Ann: planned",
      "7 The Smiths: on_track",
    ]
  })
}

test "a booking that can't work is refused with the reason, and changes nothing" {
  play(() => {
    village = Village()
    _ = village.book("Scouts", village.ann, "03-05 10:00-11:00")
    for (guide, when, reason) in [
      (copy village.cy, "03-04 10:00-11:00", "No chain of handovers gets the key to Cy in time."),
      (
        copy village.bo,
        "03-03 10:00-11:00",
        "That would strand Scouts on Fri 5 Mar: the key couldn't get from Bo to Ann in time.",
      ),
      (copy village.ann, "03-05 10:59-12:00", "That overlaps the visit by Scouts, 10:00–11:00."),
      (copy village.ann, "03-01 08:59-10:00", "That time has already passed."),
    ] {
      expect village.book("Rotary", guide, when) fails e and e.message == reason
    }

    expect village.journey() == ["5 Scouts: key_in_hand"]
  })
}

test "a visit can be booked up to a year ahead" {
  play(() => {
    village = Village()
    var wanted = slot(village.cy, "03-01 10:00-11:00")
    wanted.hours.date = wall_time.days_after(wanted.hours.date, 366)
    party = Party { name: "Scouts", size: 12 }
    expect village.sue.client.send(Server.visits.book(wanted, party)) fails e
      and e.message == "Visits can be booked up to a year ahead."
    wanted.hours.date = wall_time.days_after(wanted.hours.date, -1)
    _ = village.sue.client.send(Server.visits.book(wanted, party))
  })
}

test "only the secretary books, and only once the key has a holder" {
  play(() => {
    (sue, ann) = (villager("Sue", :secretary), villager("Ann"))
    call = Server.visits.book(slot(ann, "03-05 10:00-11:00"), Party { name: "Scouts", size: 12 })
    expect ann.client.send(call) fails e and e.kind is :forbidden
    expect sue.client.send(call) fails e and e.message.starts_with("Nobody has signed for the key")
  })
}

test "of two secretaries who book visits that can't both have the key, just one succeeds" {
  play(() => {
    village = Village()
    secretaries = [copy village.sue, villager("Tom", :secretary)]
    slots = [slot(village.bo, "03-03 10:00-11:00"), slot(village.ann, "03-05 10:00-11:00")]
    simulate(only: [], () => {
      replies = tasks.map_index(2, i => {
        secretaries[i].client.post_call(Server.visits.book(slots[i], Party {
          name: "Scouts",
          size: 12,
        }))
      })

      expect replies.count(reply => reply.status() == 200) == 1
      journey = village.journey()
      expect journey == ["2 Ann>Bo: planned", "3 Scouts: on_track"]
        or journey == ["5 Scouts: key_in_hand"]
    })
  })
}

test "a booking and its handovers are saved together and once, whatever happens to the server" {
  play(() => {
    village = Village()
    sue = village.sue.client.with_header("idempotency-key", "scouts")
    call =
      Server.visits.book(slot(village.bo, "03-03 10:00-11:00"), Party { name: "Scouts", size: 12 })
    _ = simulate(() => sue.post_call(call))
    _ = sue.send(call)
    kill()
    start([])
    expect village.journey() == ["2 Ann>Bo: planned", "3 Scouts: on_track"]
  })
}

// ## Moving and cancelling

test "a visit moves on the same terms as a new one, and isn't in its own way" {
  play(() => {
    village = Village()
    rotary = village.book("Rotary", village.ann, "03-03 10:00-11:00")
    _ = village.book("Scouts", village.ann, "03-05 10:00-11:00")
    expect village.move(rotary, village.bo, "03-03 10:00-11:00") fails e
      and e.message.starts_with("That would strand Scouts")
    village.move(rotary, village.ann, "03-03 10:30-11:30")
    village.move(rotary, village.cy, "03-07 10:00-11:00")
    expect village.journey() == ["5 Scouts: key_in_hand", "6 Ann>Cy: planned", "7 Rotary: on_track"]
  })
}

test "cancelling drops the handovers that nobody else needs, and keeps the rest" {
  play(() => {
    village = Village()
    rotary = village.book("Rotary", village.bo, "03-03 10:00-11:00")
    _ = village.book("Scouts", village.cy, "03-05 10:00-11:00")
    smiths = village.book("The Smiths", village.ann, "03-07 14:00-15:00")
    for id in [rotary, smiths] { village.cancel(id) }

    expect village.journey() == ["2 Ann>Bo: planned", "4 Bo>Cy: planned", "5 Scouts: on_track"]
  })
}

test "cancelling one flagged visit doesn't clear the flag on another" {
  play(() => {
    village = Village()
    rotary = village.book("Rotary", village.bo, "03-03 10:00-11:00")
    _ = village.book("Scouts", village.cy, "03-07 10:00-11:00")
    skip_to("03-02 22:00")
    village.cancel(rotary)
    expect village.journey() == ["2 Ann>Bo: missed", "4 Bo>Cy: planned", "7 Scouts: flagged"]
  })
}

test "a handover that may have happened can still be confirmed once its visit is cancelled" {
  play(() => {
    village = Village()
    rotary = village.book("Rotary", village.bo, "03-03 10:00-11:00")
    (when, status) = each(("03-02 19:30", "planned"), ("03-02 22:00", "missed"))
    skip_to(when)
    village.cancel(rotary)
    expect village.journey() == ["2 Ann>Bo: {status}"]
    village.bo.client.send(confirming(village.ann, "03-02 19:30"))
  })
}

test "a visit isn't cancelled by a volunteer, from a screen that's behind, or once it's over" {
  play(() => {
    village = Village()
    id = village.book("Rotary", village.ann, "03-03 10:00-11:00")
    cancelling = Server.visits.cancel(id, village.seen_slot(id))
    expect village.ann.client.send(cancelling) fails e and e.kind is :forbidden
    village.move(id, village.ann, "03-02 10:00-11:00")
    expect village.sue.client.send(cancelling) fails e and e.code == "changed_elsewhere"
    skip_to("03-02 11:00")
    expect village.sue.client.send(cancelling) fails e and e.message == "That visit is over."
  })
}

test "the contact details go to the new guide, and no longer to the old one" {
  play(() => {
    village = Village()
    party = Party { name: "Scouts", size: 12, contact: "Akela, 01632 960123" }
    id = village.sue.client.send(Server.visits.book(slot(village.ann, "03-03 10:00-11:00"), party))
    reading = Server.visit_lists.one(id)
    expect village.ann.client.send(reading).party == party
      and village.bo.client.send(reading).party is none
    village.move(id, village.bo, "03-03 10:00-11:00")
    expect village.bo.client.send(reading).party == party
      and village.ann.client.send(reading).party is none
  })
}

test "a visit that moves by an hour keeps its handovers, even one that's now at short notice" {
  play(() => {
    village = Village()
    id = village.book("Rotary", village.bo, "03-10 10:00-11:00")
    skip_to("03-02 12:00")
    village.move(id, village.bo, "03-10 11:00-12:00")
    expect village.journey() == ["2 Ann>Bo: planned", "10 Rotary: on_track"]
  })
}

// ## Undoing a cancellation

test "a visit that's brought back is the same one, with its handover, and outlasts a restart" {
  play(() => {
    village = Village()
    party = Party { name: "Rotary", size: 12, contact: "01632 960123", notes: "One wheelchair" }
    id = village.sue.client.send(Server.visits.book(slot(village.bo, "03-03 10:00-11:00"), party))
    (page, duties) = (Server.visit_lists.one(id), Server.duties.mine())
    (page_before, duties_before) = (village.bo.client.send(page), village.bo.client.send(duties))
    village.cancel(id)
    expect village.journey().is_empty()
    village.undo(id)
    if each(false, true) {
      kill()
      start([])
    }

    expect village.journey() == ["2 Ann>Bo: planned", "3 Rotary: on_track"]
    expect village.bo.client.send(page) == page_before and page_before.party == party
    expect village.bo.client.send(duties) == duties_before
    expect village.cy.client.send(page).party is none
    expect village.sue.client.send(Server.visit_lists.all()).map(it => copy it.id) == [id]
  })
}

test "the handovers on to the next visit come back too" {
  play(() => {
    village = Village()
    scouts = village.book("Scouts", village.cy, "03-05 10:00-11:00")
    _ = village.book("School", village.ann, "03-08 10:00-11:00")
    village.cancel(scouts)
    expect village.journey() == ["8 School: key_in_hand"]
    village.undo(scouts)
    expect village.journey() == [
      "2 Ann>Bo: planned",
      "4 Bo>Cy: planned",
      "5 Scouts: on_track",
      "6 Cy>Ann: planned",
      "8 School: on_track",
    ]
  })
}

test "only a secretary undoes, and two undos at once bring back one visit, time after time" {
  play(() => {
    village = Village()
    id = village.book("Rotary", village.bo, "03-03 10:00-11:00")
    undoing = Server.visits.undo_cancel(id, village.seen_slot(id))
    simulate(only: [], () => {
      for _ in 0..2 {
        village.cancel(id)
        expect village.bo.client.send(undoing) fails e and e.kind is :forbidden
        statuses = tasks.map_index(2, _ => village.sue.client.post_call(undoing).status())
        expect statuses.sorted() == [200, 400]
        expect village.journey() == ["2 Ann>Bo: planned", "3 Rotary: on_track"]
      }
    })
  })
}

test "a cancellation isn't undone from a screen that's behind, or from the visit's first minute" {
  play(() => {
    village = Village()
    id = village.book("School", village.ann, "03-02 10:00-11:00")
    behind = Server.visits.undo_cancel(id, village.seen_slot(id))
    expect village.undo(id) fails e and e.message == "That visit isn't cancelled."
    village.move(id, village.ann, "03-03 10:00-11:00")
    village.cancel(id)
    expect village.sue.client.send(behind) fails e and e.code == "changed_elsewhere"
    skip_to("03-03 09:59")
    village.undo(id)
    village.cancel(id)
    skip_to(each("03-03 10:00", "03-03 10:05", "03-04 10:00"))
    expect village.undo(id) fails e and e.message.starts_with("It's too late")
    expect village.sue.client.send(Server.visit_lists.one(id)).visit.status is :cancelled
  })
}

// What may stand in the way of a visit that Bo was to guide on 3 March.
table Obstacle | reason: Str {
  hours_taken  | "That overlaps the visit by School, 10:30–11:30."
  key_needed   | "That would strand School on Fri 5 Mar: the key couldn't get from Bo to Ann in time."
  key_gone     | "No chain of handovers gets the key to Bo in time."
  guide_away   | "Bo is away that day."
  guide_left   | "Bo is no longer a volunteer."
  key_in_doubt | "An extra handover to Cy has been missed, so ask Cy first."
}

fn Obstacle.arise(self, village: Village) {
  Village { sue, ann, bo, cy, .. } = village
  wednesday = wall_time.day("03-03")
  match self {
    :hours_taken => _ = village.book("School", bo, "03-03 10:30-11:30")
    :key_needed => _ = village.book("School", ann, "03-05 10:00-11:00")
    :key_gone => give_key(ann, cy)
    :guide_away => bo.client.send(Server.absences.add(wednesday, wednesday))
    :guide_left => sue.client.send(Server.people.set_disabled(bo.id, true))
    :key_in_doubt => {
      ann.client.send(Server.custody.announce(cy.id))
      skip_to("03-02 12:00")
    }
  }
}

test "an undo that would break a rule is refused with the reason, and changes nothing" {
  play(() => {
    village = Village()
    id = village.book("Rotary", village.bo, "03-03 10:00-11:00")
    village.cancel(id)
    obstacle = each(Obstacle.all)
    obstacle.arise(village)
    before = village.journey()
    expect village.undo(id) fails e and e.message.starts_with(obstacle.reason)
    expect village.journey() == before
  })
}

test "of an undo and a booking that can't both have the key, just one succeeds" {
  play(() => {
    (village, tom) = (Village(), villager("Tom", :secretary))
    id = village.book("Rotary", village.bo, "03-03 10:00-11:00")
    village.cancel(id)
    undoing = Server.visits.undo_cancel(id, village.seen_slot(id))
    booking =
      Server.visits.book(slot(village.ann, "03-05 10:00-11:00"), Party { name: "School", size: 2 })
    simulate(only: [], () => {
      statuses = tasks.map_index(2, i => {
        (if i == 0 {
          village.sue.client.post_call(undoing)
        } else {
          tom.client.post_call(booking)
        }).status()
      })

      expect (statuses == [200, 400]
          and village.journey() == ["2 Ann>Bo: planned", "3 Rotary: on_track"])
        or (statuses == [400, 200] and village.journey() == ["5 School: key_in_hand"])
    })
  })
}

test "an undo replaces a missed handover only once its receiver has been asked" {
  play(() => {
    village = Village()
    id = village.book("Rotary", village.bo, "03-10 10:00-11:00")
    skip_to("03-02 22:00")
    village.cancel(id)
    expect village.undo(id) fails e and e.message.starts_with("Bo may have been given the key")
    village.undo(id, asked: village.bo.id)
    expect village.journey() == ["9 Ann>Bo: planned", "10 Rotary: on_track"]
  })
}

test "a trip that the cancellation dropped stays dropped, so the undo needs a new one" {
  play(() => {
    village = Village()
    id = village.book_scouts_by_trip()
    village.cancel(id)
    expect village.undo(id) fails e
      and e.message == "No chain of handovers gets the key to Cy in time."
    village.undo(id, wanted: [trip(village.ann, village.cy, "03-03 08:00-08:30")])
    expect village.journey() == ["3 Ann>Cy: planned", "3 Scouts: on_track"]
  })
}
