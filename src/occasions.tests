import server/scenarios
import ../share/wall_time { clock, day }
import ./mailbox { mail_after }
import ./main { play }
import ./village { Village, add_occasion, occasion_details, skip_to, villager }
import ./occasion_lists

with scenarios

const choir = occasion_details("Choir practice", "03-02 19:30-21:00")

test "an occasion whose dates make no sense is refused" {
  play(() => {
    ann = villager("Ann").client
    for (details, reason) in [
      (
        Details { ..choir, until: clock("19:30") },
        "It has to end after it starts, on the same day.",
      ),
      (Details { ..choir, last_date: day("03-01") }, "The last date is before the first."),
      (Details { ..choir, date: day("02-28"), repeat: :once }, "That date has already passed."),
    ] {
      expect ann.send(Server.occasions.add(details, true)) fails e and e.message == reason
    }
  })
}

test "only whoever added an occasion, or the secretary, can change it" {
  play(() => {
    (sue, ann, bo) = (villager("Sue", :secretary), villager("Ann"), villager("Bo"))
    id = add_occasion(choir, [copy ann, copy bo])
    moved = Details { ..choir, place: "The vestry" }
    changing = Server.occasions.change(id, Edit.of(choir, moved))
    calling_off = Server.occasions.set_called_off(id, day("03-09"), true)
    expect bo.client.send(changing) fails e and e.kind is :forbidden
    expect bo.client.send(calling_off) fails e and e.kind is :forbidden
    expect bo.client.send(Server.occasions.remove(id, Seen.of(choir))) fails e
      and e.kind is :forbidden

    sue.client.send(calling_off)
    expect sue.client.send(changing) == moved
    expect ann.client.send(Server.occasions.remove(id, Seen.of(choir))) fails e
      and e.code == "changed_elsewhere"
    ann.client.send(Server.occasions.remove(id, Seen.of(moved)))
    expect sue.client.send(calling_off) fails e and e.message == "That occasion has been removed."
  })
}

test "only you or the secretary can say where you'll be" {
  play(() => {
    (sue, ann, bo) = (villager("Sue", :secretary), villager("Ann"), villager("Bo"))
    id = add_occasion(choir, [copy ann])
    for call in [
      Server.occasions.set_regular(id, bo.id, true),
      Server.occasions.set_skipping(id, bo.id, day("03-09"), true),
    ] {
      expect ann.client.send(call) fails e and e.kind is :forbidden
      sue.client.send(call)
    }

    expect sue.client.send(Server.occasions.set_regular(id, "nobody", true)) fails e
      and e.kind is :not_found
  })
}

test "only a date that's still to come can be skipped" {
  play(() => {
    ann = villager("Ann")
    id = add_occasion(occasion_details("Swimming", "02-22 07:00-08:00"), [copy ann])
    for (date, reason) in [
      (day("03-01"), "That's already over."),
      (day("03-02"), "Swimming isn't on that day."),
      (days_after(day("03-01"), 7 * 53), "That's more than a year away."),
    ] {
      expect ann.client.send(Server.occasions.set_skipping(id, ann.id, date, true)) fails e
        and e.message == reason
    }
  })
}

test "a new place changes no plans, but a new time flags the visits that relied on the old one" {
  play(() => {
    village = Village()
    (ann, saved) = (village.ann.client, occasion_details("Choir", "03-02 19:30-21:00"))
    ann.send(Server.occasions.set_called_off(village.choir, day("03-09"), true))
    _ = village.book("Scouts", village.bo, "03-03 10:00-11:00")
    in_the_vestry = Details { ..saved, place: "The vestry" }
    _ = ann.send(Server.occasions.change(village.choir, Edit.of(saved, in_the_vestry)))
    expect village.journey() == ["2 Ann>Bo: planned", "3 Scouts: on_track"]
    expect ann.send(Server.occasion_lists.one(village.choir)).dates[1].is_called_off

    earlier = Details { ..in_the_vestry, from: clock("19:00") }
    _ = ann.send(Server.occasions.change(village.choir, Edit.of(in_the_vestry, earlier)))
    expect village.journey() == ["2 Ann>Bo: called_off", "3 Scouts: flagged"]
  })
}

test "unticking an occasion forgets the dates that you'd said you'll miss" {
  play(() => {
    village = Village()
    bo = village.bo
    bo.client.send(Server.occasions.set_skipping(village.choir, bo.id, day("03-09"), true))
    for is_regular in [false, true] {
      bo.client.send(Server.occasions.set_regular(village.choir, bo.id, is_regular))
    }

    skip_to("03-03 09:00")
    _ = village.book("Rotary", bo, "03-10 10:00-11:00")
    expect village.journey() == ["9 Ann>Bo: planned", "10 Rotary: on_track"]
  })
}

test "a skipped date doesn't follow an occasion to a new date, and nobody is mailed" {
  play(() => {
    village = Village()
    Village { ann, bo, .. } = village
    evening = occasion_details("Supper", "03-10 19:00-21:00", :once)
    supper = add_occasion(evening, [copy ann, copy bo])
    bo.client.send(Server.occasions.set_skipping(supper, bo.id, day("03-10"), true))
    noon = occasion_details("Supper", "03-11 12:00-13:00", :once)
    changing = Server.occasions.change(supper, Edit.of(evening, noon))
    expect mail_after(() => _ = ann.client.send(changing)).is_empty()
    _ = village.book("School", ann, "03-10 10:00-11:00")
    _ = village.book("Rotary", bo, "03-12 10:00-11:00")
    expect village.journey()
      == ["10 School: key_in_hand", "11 Ann>Bo: planned", "12 Rotary: on_track"]
  })
}
