import calls { Edit, Seen }
import server/access_test { Customer }
import server/request_search
import server/scenarios { TestClient, anonymous }
import server/two_worlds
import ../share/wall_time { day }
import ./account { joined, signed_in }
import ./booking { Slot }
import ./main { play }
import ./people { invited }
import ./roles { Role }
import ./village {
  Villager, add_occasion, confirming, give_key, occasion_details, slot, trip, villager,
}
import ./occasions
import ./absences
import ./visits { Party }
import ./availability
import ./repairs
import ./trips
import ./custody

with scenarios

// This fails if a volunteer can see or change what's another's, or use what's only for the
// secretary. It finds each export by itself, so what the volunteers share is listed here.
test "each route keeps users apart" {
  set_time_limit(10m)
  access_test.run(play, set_up_users, [
    :shared("/_calls/reset/*"),
    :shared("/_calls/calendar/*"),
    :shared("/_calls/custody/*"),
    :shared("/_calls/directory/*"),
    :shared("/_calls/journey/*"),
    :shared("/_calls/museum/settings"),
    :shared("/_calls/museum/today"),
    :shared("/_calls/occasion_lists/*"),
    :shared("/_calls/trips/to_call_off"),  // It only has ids, which are on the journey too.
    :shared("/_calls/visit_lists/*"),
    // Anyone may say that they go to an occasion, whoever added it.
    :shared_input("POST /_calls/occasions/set_regular", "id"),
    :shared_input("POST /_calls/occasions/set_skipping", "id"),
  ])
}

// This sends generated requests, and fails if one panics or gets as far as breaking a rule. A
// seed takes many seconds, so it has a fixed few.
test "no request breaks a rule" {
  set_time_limit(10m)
  request_search.run(play, u8(each(1..=4)), set_up_users)
}

// Few of those requests get as far as the calendar, so here they're all sent by a secretary and
// a guide, who have a visit to move, cancel and rescue. The routes in `except` are still sent, but
// this set-up doesn't help them to save.
test "no request breaks a rule of the calendar" {
  set_time_limit(10m)
  request_search.run(
    play,
    u8(each(1..=4)),
    set_up_calendar,
    except: [
      "POST /_calls/absences/remove",
      "POST /_calls/custody/withdraw",
      "POST /_calls/occasions/remove",
      "POST /_calls/people/set_disabled",
      "POST /_calls/people/set_role",
      "POST /_calls/people/withdraw",
      "POST /_calls/reset/set_password",
    ],
    requests: 1500,
  )
}

// The first test lets a `:shared` route send anything. These two play a scene twice, changing only
// a secret, and fail if any route then sends an outsider something different.
test "only a secretary can tell what a volunteer's email address is" {
  set_time_limit(10m)
  two_worlds.run(play, worlds => {
    (admin, bo) = (signed_in("admin"), villager("Bo"))
    _ = worlds.secretly_either(
      owner: admin,
      outsiders: [copy bo.client, anonymous()],
      () => admin.post_call(Server.people.invite("Ann", "ann@example.com", :volunteer)),
      () => admin.post_call(Server.people.invite("Ann", "amy@example.com", :volunteer)),
    )

    try_hard_routes(bo)
  })
}

test "only the secretary and the guide can tell what a visitor's contact details are" {
  set_time_limit(10m)
  two_worlds.run(play, worlds => {
    (sue, ann, bo) = (villager("Sue", :secretary), villager("Ann"), villager("Bo"))
    give_key(sue, ann)
    (when, party) = (slot(ann, "03-05 10:00-11:00"), Party { name: "Scouts", size: 12 })
    _ = worlds.secretly_either(
      owner: sue.client,
      outsiders: [copy bo.client, anonymous()],
      () => sue.client.post_call(Server.visits.book(when, Party {
        ..party,
        contact: "Akela",
        notes: "No stairs",
      })),
      () => sue.client.post_call(Server.visits.book(when, Party { ..party, contact: "Baloo" })),
    )

    try_hard_routes(bo)
  })
}

// List what a lower role may use after `except`, so that a route that's added later is refused too.
const only_for_admins = """
  /_calls/people/* except /_calls/people/list /_calls/people/invite /_calls/people/withdraw
  /_calls/people/set_disabled
  """

// This is called for each of two users, on one server. If the test can't make an export work, it
// prints a line to add here, and a release waits for that.
fn set_up_users(name: Str) -> Customer {
  (user, signed_out, admin) = (villager(name), joined("old-{name}"), signed_in("admin"))
  expect signed_out.post("/_calls/sign_out", "").status() == 204
  (clerk, leaver) = (villager("clerk-{name}", :secretary), villager("left-{name}", :secretary))
  move_people_about(admin, name)
  keep_an_occasion(user, name)
  carry_the_key(clerk, user, name)
  Customer {
    people: [user.client],
    staff: [copy admin, copy clerk.client],  // They may see every user's data.
    staff_only: [
      "/_calls/absences/everyone",
      "/_calls/availability/*",
      "/_calls/museum/change",
      "/_calls/museum/zone_names",
      "/_calls/people/*",
      "/_calls/repairs/*",
      "/_calls/visits/*",
    ],
    refused: [(signed_out, "/_calls/account/me"), (clerk.client, only_for_admins)],
    leavers: [(leaver.client, admin.new_call(Server.people.set_disabled(leaver.id, true)))],
  }
}

// Sends the calls that `two_worlds` can't make up.
fn try_hard_routes(outsider: Villager) {
  keep_an_occasion(outsider, "Darts")
  wanted = slot(outsider, "03-05 10:00-11:00")
  _ = outsider.client.post_call(Server.availability.guides("", wanted.hours))
  _ = outsider.client.post_call(Server.visits.book(wanted, Party { name: "Rotary", size: 2 }))
}

// Gives the search a request that succeeds for each route that changes someone's standing.
fn move_people_about(admin: TestClient, name: Str) {
  spare = villager("spare-{name}")
  for role in [Role.secretary, Role.volunteer] {
    admin.send(Server.people.set_role(spare.id, role))
  }

  for is_disabled in [true, false] {
    admin.send(Server.people.set_disabled(spare.id, is_disabled))
  }
}

// Uses each route about occasions, whose times the tests can't make up.
fn keep_an_occasion(volunteer: Villager, name: Str) {
  client = volunteer.client
  details = occasion_details(name, "03-03 19:30-21:00")
  (kept, removed) =
    (add_occasion(details, [copy volunteer]), add_occasion(details, [copy volunteer]))
  client.send(Server.occasions.remove(removed, Seen.of(details)))
  _ = client.send(Server.occasions.change(kept, Edit.of(details, occasions.Details {
    ..details,
    place: "{name} hall",
  })))

  client.send(Server.occasions.set_regular(kept, volunteer.id, true))
  client.send(Server.occasions.set_skipping(kept, volunteer.id, day("03-10"), true))
  client.send(Server.occasions.set_called_off(kept, day("03-17"), true))
}

// The secretary has the key, and hands it to the volunteer for a visit. It's then given back, so
// that the search can confirm that handover again.
fn carry_the_key(secretary: Villager, volunteer: Villager, name: Str) {
  give_key(secretary, secretary)
  choir = occasion_details("{name} choir", "03-02 19:30-21:00")
  _ = add_occasion(choir, [copy secretary, copy volunteer])
  date = if name == access_test.names[0] { "03-05" } else { "03-06" }
  arrange_visits(secretary.client, volunteer, name, date)
  volunteer.client.send(confirming(secretary, "03-02 19:30"))
  give_key(volunteer, secretary)
  secretary.client.send(Server.custody.announce(volunteer.id))
  volunteer.client.send(Server.custody.withdraw(volunteer.id))
  call_off_a_trip(secretary, volunteer, date)
  volunteer.client.send(Server.absences.add(day("04-01"), day("04-08")))
}

// The key goes by a trip after the volunteer's last visit, and they call that off.
fn call_off_a_trip(secretary: Villager, volunteer: Villager, date: Str) {
  wanted = trip(volunteer, secretary, "{date} 20:00-20:30")
  (evening, party) = (slot(secretary, "{date} 21:00-22:00"), Party { name: "Late", size: 2 })
  _ = secretary.client.send(Server.visits.book(evening, party, new_trips: [wanted]))
  volunteer.client.send(Server.trips.call_off(volunteer.client.send(Server.trips.to_call_off())[0]))
}

// Uses each route about visits. It leaves two booked as they first were, so that the search can
// make the same changes again, and one cancelled.
fn arrange_visits(secretary: TestClient, guide: Villager, name: Str, date: Str) {
  (morning, afternoon) = (slot(guide, "{date} 10:00-11:00"), slot(guide, "{date} 14:00-15:00"))
  party = Party { name, size: 2, contact: "{name} phone" }
  kept = secretary.send(Server.visits.book(morning, party))
  secretary.send(Server.visits.move(kept, Seen.of(morning), afternoon))
  secretary.send(Server.visits.move(kept, Seen.of(afternoon), morning))
  edit_a_party(secretary, slot(guide, "{date} 08:00-09:00"), name)
  cancel_undo_and_cancel(secretary, secretary.send(Server.visits.book(afternoon, party)), afternoon)
}

// An edit is refused unless it starts from just what's saved, and the search often leaves out a
// field that has a default. So this party has no contact details, or it would seldom save one.
fn edit_a_party(secretary: TestClient, when: Slot, name: Str) {
  (party, larger) = (Party { name, size: 2 }, Party { name, size: 3 })
  id = secretary.send(Server.visits.book(when, party))
  _ = secretary.send(Server.visits.change_party(id, Edit.of(party, larger)))
  _ = secretary.send(Server.visits.change_party(id, Edit.of(larger, party)))
}

fn cancel_undo_and_cancel(secretary: TestClient, id: Str, booked: Slot) {
  secretary.send(Server.visits.cancel(id, Seen.of(booked)))
  secretary.send(Server.visits.undo_cancel(id, Seen.of(booked)))
  secretary.send(Server.visits.cancel(id, Seen.of(booked)))
}

// The search replays these calls once they've all been made, so each has to be one that would work
// again by then.
fn set_up_calendar(name: Str) -> Customer {
  (clerk, guide) = (villager("clerk-{name}", :secretary), villager(name))
  secretary = clerk.client
  give_key(clerk, clerk)
  choir = add_occasion(occasion_details(name, "03-02 19:30-21:00"), [copy clerk, copy guide])
  date = if name == access_test.names[0] { "03-12" } else { "03-13" }
  (morning, afternoon) = (slot(guide, "{date} 10:00-11:00"), slot(guide, "{date} 14:00-15:00"))
  party = Party { name, size: 2 }
  for wanted in [
    slot(guide, "{date} 17:00-18:00"),
    copy morning,
    slot(guide, "{date} 08:00-09:00"),
  ] {
    cancel_undo_and_cancel(secretary, secretary.send(Server.visits.book(wanted, party)), wanted)
  }

  id = secretary.send(Server.visits.book(morning, party))
  secretary.send(Server.visits.move(id, Seen.of(morning), afternoon))
  secretary.send(Server.visits.move(id, Seen.of(afternoon), morning))
  guide.client.send(confirming(clerk, "03-02 19:30"))
  give_key(guide, clerk)

  // The handover is put off by a week and brought back, and then needs putting off again.
  for skipped in [day("03-02"), day("03-09")] {
    guide.client.send(Server.occasions.set_skipping(choir, guide.id, skipped, true))
    secretary.send(Server.repairs.apply(Seen.of(secretary.send(Server.repairs.preview()))))
    guide.client.send(Server.occasions.set_skipping(choir, guide.id, skipped, false))
  }

  secretary.send(Server.occasions.set_called_off(choir, day("03-02"), true))
  Customer { people: [copy secretary, copy guide.client] }
}
