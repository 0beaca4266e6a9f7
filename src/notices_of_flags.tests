// What's mailed when a visit is flagged, and when it's on track again.
import random
import server/scenarios { checkpoint, kill, set_peer, start, wait }
import ../share/wall_time { day }
import ./absences
import ./account { signed_in }
import ./custody { village_awaiting_cy }
import ./mailbox { lines_to, mail_after }
import ./main { play }
import ./notices_of_extra_handovers { extra_to_cy_is_off }
import ./occasions
import ./people
import ./village { Village, confirming, skip_to }

with scenarios

test "each visit after a missed handover is mailed as flagged, to admins too, and no other is" {
  play(() => {
    village = Village()
    _ = village.book("Rotary", village.bo, "03-03 10:00-11:00")
    _ = village.book("Scouts", village.cy, "03-05 10:00-11:00")
    _ = village.book("The Smiths", village.ann, "03-07 14:00-15:00")
    skip_to("03-02 20:00")
    village.bo.client.send(confirming(village.ann, "03-02 19:30"))
    since = checkpoint()
    skip_to("03-03 09:00")
    wait(6m)
    skip_to("03-04 20:00")
    wait(6m)
    lines = ["admin", "ann", "bo", "cy", "sue"].flat_map(name => lines_to(name, since))
    flags = lines.filter(it => it.contains("is flagged")).map(it => Text(it.cut_text(" on ").0))
    expect flags == [
      "admin: The visit by Scouts",
      "admin: The visit by The Smiths",
      "ann: The visit by The Smiths",
      "cy: The visit by Scouts",
      "sue: The visit by Scouts",
      "sue: The visit by The Smiths",
    ]
  })
}

// Bo is to guide Rotary on Wednesday. Choir has ended with no confirmation, and the flag is mailed.
fn miss_rotarys_handover(village: Village) -> Text {
  id = village.book("Rotary", village.bo, "03-03 10:00-11:00")
  _ = mail_after(() => skip_to("03-02 21:00"))
  skip_to("03-02 21:30")
  id
}

const rotary_is_on_track = "The visit by Rotary on Wed 3 Mar, 10:00–11:00 is on track again."

test "those who were mailed a flag hear once that a late confirmation has cleared it" {
  play(() => {
    village = Village()
    _ = miss_rotarys_handover(village)
    since = checkpoint()
    expect mail_after(() => village.bo.client.send(confirming(village.ann, "03-02 19:30")))
      == ["bo: {rotary_is_on_track}", "sue: {rotary_is_on_track}"]
    expect mail_after(() => {
      kill()
      start([])
    }).is_empty()

    expect lines_to("admin", since) == ["admin: {rotary_is_on_track}"]
  })
}

test "they hear the same when a missed extra handover is called off or confirmed" {
  play(() => {
    village = village_awaiting_cy()
    _ = mail_after(() => skip_to("03-02 10:01"))
    skip_to("03-02 11:00")
    line = "The visit by School on Sat 20 Mar, 10:00–11:00 is on track again."
    if each(true, false) {
      expect mail_after(() => village.sue.client.send(Server.custody.withdraw(village.cy.id)))
        == ["ann: {extra_to_cy_is_off}", "ann: {line}", "cy: {extra_to_cy_is_off}", "sue: {line}"]
    } else {
      expect mail_after(() => village.cy.client.send(Server.custody.confirm_announced()))
        == ["ann: {line}", "sue: {line}"]
    }

    expect mail_after(() => {}).is_empty()
  })
}

test "nobody hears that a visit is on track once it's cancelled, moved or over" {
  play(() => {
    village = Village()
    Village { ann, bo, .. } = village
    id = miss_rotarys_handover(village)
    mail = mail_after(() => match each(0..4) {
      0 => village.cancel(id)
      1 => village.move(id, bo, "03-10 10:00-11:00", asked: bo.id)
      2 => village.move(id, ann, "03-03 10:00-11:00", asked: bo.id)
      else => {
        skip_to("03-03 11:00")
        bo.client.send(confirming(ann, "03-02 19:30"))
      }
    })

    expect not mail.any(it => it.contains("on track"))
  })
}

test "it goes to whoever was mailed the flag, whatever their role is by then" {
  play(() => {
    village = Village()
    _ = miss_rotarys_handover(village)
    admin = signed_in("admin")
    expect mail_after(() => admin.send(Server.people.set_role(village.sue.id, :volunteer)))
      .is_empty()
    expect mail_after(() => {
      village.bo.client.send(confirming(village.ann, "03-02 19:30"))
      admin.send(Server.people.set_role(village.cy.id, :secretary))
    }) == ["bo: {rotary_is_on_track}", "sue: {rotary_is_on_track}"]
  })
}

// Makes or mends one of the things that can flag a visit that Bo guides on 10 March.
fn meddle(village: Village, edit dice: random.Rng) {
  (sue, bo) = (village.sue.client, village.bo.client)
  match dice.below(7) {
    0 => sue.send(Server.occasions.set_called_off(village.choir, day("03-09"), true))
    1 | 2 => sue.send(Server.occasions.set_called_off(village.choir, day("03-09"), false))
    3 => bo.send(Server.absences.add(day("03-10"), day("03-10")))
    4 | 5 => for away in bo.send(Server.absences.mine()) {
      bo.send(Server.absences.remove(away.id))
    }
    else => {
      kill()
      start([])
    }
  }
}

test "a visit's flags and all-clears come by turns, and the last is true, whatever the relay did" {
  set_time_limit(2m)
  var dice = random.new(each(1..=12))
  play(() => {
    village = Village()
    _ = village.book("School", village.ann, "03-08 10:00-11:00")
    _ = village.book("Rotary", village.bo, "03-10 10:00-11:00")
    wait(6m)
    since = checkpoint()
    for _ in 0..4 {
      for _ in 0..8 {
        set_peer("smtp", if dice.below(4) == 0 { :down } else { :ok }, optional: true)
        meddle(village, edit dice)
        wait(1m * dice.below(12))
      }

      set_peer("smtp", :ok, optional: true)
      wait(1h)
      is_flagged = village.journey().has("10 Rotary: flagged")
      for name in ["admin", "bo", "sue"] {
        lines = lines_to(name, since)
        for i, line in lines {
          expect line.contains("Rotary")
            and line.contains(if i % 2 == 0 { "is flagged" } else { "is on track again" })
        }

        expect (lines.size % 2 == 1) == is_flagged
      }

      expect lines_to("ann", since).is_empty() and lines_to("cy", since).is_empty()
    }
  })
}
