import tasks
import server/scenarios { kill, start }
import ../share/wall_time
import ./main { play }
import ./village { Village, Villager, confirming, skip_to, slot, villager }
import ./visit_lists

with scenarios

test "a booking plans the handovers that bring the key to its guide" {
  play(() => {
    village = Village()
    _ = village.book("Scouts", village.cy, "03-05 10:00-11:00")
    _ = village.book("The Smiths", village.ann, "03-07 14:00-15:00")
    _ = village.book("Rotary", village.ann, "03-02 14:00-15:00")
    expect village.journey() == [
      "2 Rotary: key_in_hand",
      "2 Ann>Bo: planned",
      "4 Bo>Cy: planned",
      "5 Scouts: on_track",
      "6 Cy>Ann: planned",
      "7 The Smiths: on_track",
    ]
  })
}

test "a booking that can't work is refused with the reason, and changes nothing" {
  play(() => {
    village = Village()
    _ = village.book("Scouts", village.ann, "03-05 10:00-11:00")
    for (guide, when, reason) in [
      (copy village.cy, "03-04 10:00-11:00", "No chain of handovers gets the key to Cy in time."),
      (
        copy village.bo,
        "03-03 10:00-11:00",
        "That would strand Scouts on Fri 5 Mar: the key couldn't get from Bo to Ann in time.",
      ),
      (copy village.ann, "03-05 10:59-12:00", "That overlaps the visit by Scouts, 10:00–11:00."),
      (copy village.ann, "03-01 08:59-10:00", "That time has already passed."),
    ] {
      expect village.book("Rotary", guide, when) fails e and e.message == reason
    }

    expect village.journey() == ["5 Scouts: key_in_hand"]
  })
}

test "a visit can be booked up to a year ahead" {
  play(() => {
    village = Village()
    var wanted = slot(village.cy, "03-01 10:00-11:00")
    wanted.hours.date = wall_time.days_after(wanted.hours.date, 366)
    party = Party { name: "Scouts", size: 12 }
    expect village.sue.client.send(Server.visits.book(wanted, party)) fails e
      and e.message == "Visits can be booked up to a year ahead."
    wanted.hours.date = wall_time.days_after(wanted.hours.date, -1)
    _ = village.sue.client.send(Server.visits.book(wanted, party))
  })
}

test "only the secretary books, and only once the key has a holder" {
  play(() => {
    (sue, ann) = (villager("Sue", :secretary), villager("Ann"))
    call = Server.visits.book(slot(ann, "03-05 10:00-11:00"), Party { name: "Scouts", size: 12 })
    expect ann.client.send(call) fails e and e.kind is :forbidden
    expect sue.client.send(call) fails e and e.message.starts_with("Nobody has signed for the key")
  })
}

test "of two secretaries who book visits that can't both have the key, just one succeeds" {
  play(() => {
    village = Village()
    secretaries = [copy village.sue, villager("Tom", :secretary)]
    slots = [slot(village.bo, "03-03 10:00-11:00"), slot(village.ann, "03-05 10:00-11:00")]
    simulate(only: [], () => {
      replies = tasks.map_index(2, i => {
        secretaries[i].client.post_call(Server.visits.book(slots[i], Party {
          name: "Scouts",
          size: 12,
        }))
      })

      expect replies.count(reply => reply.status() == 200) == 1
      journey = village.journey()
      expect journey == ["2 Ann>Bo: planned", "3 Scouts: on_track"]
        or journey == ["5 Scouts: key_in_hand"]
    })
  })
}

test "a booking and its handovers are saved together and once, whatever happens to the server" {
  play(() => {
    village = Village()
    sue = village.sue.client.with_header("idempotency-key", "scouts")
    call =
      Server.visits.book(slot(village.bo, "03-03 10:00-11:00"), Party { name: "Scouts", size: 12 })
    _ = simulate(() => sue.post_call(call))
    _ = sue.send(call)
    kill()
    start([])
    expect village.journey() == ["2 Ann>Bo: planned", "3 Scouts: on_track"]
  })
}

// ## Moving and cancelling

fn seen_slot(village: Village, id: Str) -> Seen<Slot> {
  Seen.of(village.sue.client.send(Server.visit_lists.one(id)).slot)
}

fn move_to(village: Village, id: Str, guide: Villager, when: Str) {
  village.sue.client.send(Server.visits.move(id, seen_slot(village, id), slot(guide, when)))
}

test "a visit moves on the same terms as a new one, and isn't in its own way" {
  play(() => {
    village = Village()
    rotary = village.book("Rotary", village.ann, "03-03 10:00-11:00")
    _ = village.book("Scouts", village.ann, "03-05 10:00-11:00")
    expect move_to(village, rotary, village.bo, "03-03 10:00-11:00") fails e
      and e.message.starts_with("That would strand Scouts")
    move_to(village, rotary, village.ann, "03-03 10:30-11:30")
    move_to(village, rotary, village.cy, "03-07 10:00-11:00")
    expect village.journey() == ["5 Scouts: key_in_hand", "6 Ann>Cy: planned", "7 Rotary: on_track"]
  })
}

test "cancelling drops the handovers that nobody else needs, and keeps the rest" {
  play(() => {
    village = Village()
    rotary = village.book("Rotary", village.bo, "03-03 10:00-11:00")
    _ = village.book("Scouts", village.cy, "03-05 10:00-11:00")
    smiths = village.book("The Smiths", village.ann, "03-07 14:00-15:00")
    for id in [rotary, smiths] {
      village.sue.client.send(Server.visits.cancel(id, seen_slot(village, id)))
    }

    expect village.journey() == ["2 Ann>Bo: planned", "4 Bo>Cy: planned", "5 Scouts: on_track"]
  })
}

test "cancelling one flagged visit doesn't clear the flag on another" {
  play(() => {
    village = Village()
    rotary = village.book("Rotary", village.bo, "03-03 10:00-11:00")
    _ = village.book("Scouts", village.cy, "03-07 10:00-11:00")
    skip_to("03-02 22:00")
    village.sue.client.send(Server.visits.cancel(rotary, seen_slot(village, rotary)))
    expect village.journey() == ["2 Ann>Bo: missed", "4 Bo>Cy: planned", "7 Scouts: flagged"]
  })
}

test "a handover that may have happened can still be confirmed once its visit is cancelled" {
  play(() => {
    village = Village()
    rotary = village.book("Rotary", village.bo, "03-03 10:00-11:00")
    (when, status) = each(("03-02 19:30", "planned"), ("03-02 22:00", "missed"))
    skip_to(when)
    village.sue.client.send(Server.visits.cancel(rotary, seen_slot(village, rotary)))
    expect village.journey() == ["2 Ann>Bo: {status}"]
    village.bo.client.send(confirming(village.ann, "03-02 19:30"))
  })
}

test "a visit isn't cancelled by a volunteer, from a screen that's behind, or once it's over" {
  play(() => {
    village = Village()
    id = village.book("Rotary", village.ann, "03-03 10:00-11:00")
    cancelling = Server.visits.cancel(id, seen_slot(village, id))
    expect village.ann.client.send(cancelling) fails e and e.kind is :forbidden
    move_to(village, id, village.ann, "03-02 10:00-11:00")
    expect village.sue.client.send(cancelling) fails e and e.code == "changed_elsewhere"
    skip_to("03-02 11:00")
    expect village.sue.client.send(cancelling) fails e and e.message == "That visit is over."
  })
}

test "the contact details go to the new guide, and no longer to the old one" {
  play(() => {
    village = Village()
    party = Party { name: "Scouts", size: 12, contact: "Akela, 01632 960123" }
    id = village.sue.client.send(Server.visits.book(slot(village.ann, "03-03 10:00-11:00"), party))
    reading = Server.visit_lists.one(id)
    expect village.ann.client.send(reading).party == party
      and village.bo.client.send(reading).party is none
    move_to(village, id, village.bo, "03-03 10:00-11:00")
    expect village.bo.client.send(reading).party == party
      and village.ann.client.send(reading).party is none
  })
}

test "a visit that moves by an hour keeps its handovers, even one that's now at short notice" {
  play(() => {
    village = Village()
    id = village.book("Rotary", village.bo, "03-10 10:00-11:00")
    skip_to("03-02 12:00")
    move_to(village, id, village.bo, "03-10 11:00-12:00")
    expect village.journey() == ["2 Ann>Bo: planned", "10 Rotary: on_track"]
  })
}
