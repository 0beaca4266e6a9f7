import calls { Edit, Seen }
import random
import test_tabs { css }
import server/scenarios { Checkpoint, checkpoint, kill, set_peer, start, wait }
import ../share/wall_time { at, day }
import ./account { signed_in }
import ./main { play }
import ./village {
  Village, add_occasion, confirming, give_key, holder_seen_by, occasion_details, skip_to, trip,
  villager,
}
import ./absences
import ./custody { village_awaiting_cy }
import ./museum
import ./notices { rows_with_handover }
import ./occasions
import ./people

with scenarios

// Does something, waits for the next round of mail, and returns each line with who was sent it.
fn mail_after(act: fn()) -> List<Text> {
  since = checkpoint()
  act()
  wait(6m)
  ["ann", "bo", "cy", "sue"].flat_map(name => lines_to(name, since))
}

pub fn lines_to(name: Str, since: Checkpoint) -> List<Text> {
  lines =
    since.outgoing_calls("MAIL {name}@").flat_map(call => call.body.lines().map(it => Text(it)))
  lines.filter(it => not it.is_blank() and not it.starts_with("https:")).map(it => "{name}: {it}")
}

test "a guide hears at once, and a handover's two people two days before, just once" {
  play(() => {
    village = Village()
    expect mail_after(() => _ = village.book("Scouts", village.cy, "03-05 10:00-11:00")) == [
      "ann: Please give the key to Bo at Choir on Tue 2 Mar, 19:30–21:00.",
      "bo: Ann will give you the key at Choir on Tue 2 Mar, 19:30–21:00. Please confirm when you have it.",
      "cy: You're guiding Scouts on Fri 5 Mar, 10:00–11:00.",
    ]

    expect mail_after(() => {
      kill()
      start([])
    }).is_empty()

    expect mail_after(() => {
      skip_to("03-02 20:00")
      village.bo.client.send(confirming(village.ann, "03-02 19:30"))
    })
      == [
        "bo: Please give the key to Cy at Bells on Thu 4 Mar, 19:00–20:00.",
        "cy: Bo will give you the key at Bells on Thu 4 Mar, 19:00–20:00. Please confirm when you have it.",
      ]
  })
}

test "a missed handover is mailed to its two people, and the flag to the guide and the secretary" {
  play(() => {
    village = Village()
    _ = mail_after(() => _ = village.book("Rotary", village.bo, "03-03 10:00-11:00"))
    flag = "The visit by Rotary on Wed 3 Mar, 10:00–11:00 is flagged. Bo hasn't confirmed getting the key from Ann at Choir on Tue 2 Mar."
    expect mail_after(() => skip_to("03-02 21:00")) == [
      "ann: Bo hasn't confirmed getting the key at Choir on Tue 2 Mar, 19:30–21:00.",
      "bo: Did Ann give you the key at Choir on Tue 2 Mar, 19:30–21:00? If so, please confirm.",
      "bo: {flag}",
      "sue: {flag}",
    ]
  })
}

test "those who had been told of a visit or a handover hear when it's off" {
  play(() => {
    village = Village()
    id = village.book("Rotary", village.bo, "03-03 10:00-11:00")
    wait(6m)
    expect mail_after(() => village.cancel(id)) == [
      "ann: The handover from Ann to Bo at Choir on Tue 2 Mar, 19:30–21:00 is off.",
      "bo: The handover from Ann to Bo at Choir on Tue 2 Mar, 19:30–21:00 is off.",
      "bo: You're no longer guiding Rotary on Wed 3 Mar, 10:00–11:00.",
    ]
  })
}

test "they hear once that it's on again when that's undone, and nobody else does" {
  play(() => {
    village = Village()
    id = village.book("Rotary", village.bo, "03-03 10:00-11:00")
    wait(6m)
    for _ in 0..2 {
      expect mail_after(() => village.cancel(id)).size == 3
      expect mail_after(() => village.undo(id)) == [
        "ann: Please give the key to Bo at Choir on Tue 2 Mar, 19:30–21:00.",
        "bo: Ann will give you the key at Choir on Tue 2 Mar, 19:30–21:00. Please confirm when you have it.",
        "bo: You're guiding Rotary on Wed 3 Mar, 10:00–11:00.",
      ]
    }

    // One that's undone before the mail goes out is no news.
    expect mail_after(() => {
      village.cancel(id)
      village.undo(id)
    }).is_empty()
  })
}

test "two cancellations that are undone in either order bring back both handovers" {
  play(() => {
    village = Village()
    Village { ann, bo, .. } = village
    _ = add_occasion(occasion_details("Lunch", "03-03 12:30-13:30"), [copy ann, copy bo])
    rotary = village.book("Rotary", bo, "03-03 10:00-11:00")
    school = village.book("School", ann, "03-12 10:00-11:00")
    _ = mail_after(() => skip_to("03-02 14:00"))
    for id in [copy rotary, copy school] { _ = mail_after(() => village.cancel(id)) }
    order = each([copy rotary, copy school], [copy school, copy rotary])
    mail = order.flat_map(id => mail_after(() => village.undo(id)))
    expect village.journey()
      == ["2 Ann>Bo: planned", "3 Rotary: on_track", "3 Bo>Ann: planned", "12 School: on_track"]
    expect mail.filter(it => not it.contains("guiding")).sorted() == [
      "ann: Bo will give you the key at Lunch on Wed 3 Mar, 12:30–13:30. Please confirm when you have it.",
      "ann: Please give the key to Bo at Choir on Tue 2 Mar, 19:30–21:00.",
      "bo: Ann will give you the key at Choir on Tue 2 Mar, 19:30–21:00. Please confirm when you have it.",
      "bo: Please give the key to Ann at Lunch on Wed 3 Mar, 12:30–13:30.",
    ]
  })
}

test "a handover that's confirmed early isn't said to be off" {
  play(() => {
    village = Village()
    _ = mail_after(() => _ = village.book("Rotary", village.bo, "03-03 10:00-11:00"))
    expect mail_after(() => village.bo.client.send(confirming(village.ann, "03-02 19:30")))
      .is_empty()
  })
}

test "the giver hears if the receiver drops out just before the occasion" {
  play(() => {
    village = Village()
    _ = mail_after(() => _ = village.book("Rotary", village.bo, "03-03 10:00-11:00"))
    skip_to("03-02 19:27")
    skipping = Server.occasions.set_skipping(village.choir, village.bo.id, day("03-02"), true)
    expect mail_after(() => village.bo.client.send(skipping)).filter(it => it.starts_with("ann"))
      == ["ann: The handover from Ann to Bo at Choir on Tue 2 Mar, 19:30–21:00 is off."]
  })
}

// What can become of the handover from Ann to Bo, for a visit that Bo guides on 10 March.
type Fate =
  | confirmed
  | extra_to_bo
  | extra_to_cy
  | visit_cancelled
  | visit_moved
  | skipped
  | away
  | called_off
  | retimed
  | removed

fn Fate.befall(self, village: Village, visit: Str) {
  Village { sue, ann, bo, cy, choir, .. } = village
  (tuesday, details) = (day("03-02"), occasion_details("Choir", "03-02 19:30-21:00"))
  match self {
    :confirmed => bo.client.send(confirming(ann, "03-02 19:30"))
    :extra_to_bo => give_key(ann, bo)
    :extra_to_cy => give_key(ann, cy)
    :visit_cancelled => village.cancel(visit)
    :visit_moved => village.move(visit, ann, "03-10 10:00-11:00", asked: bo.id)
    :skipped => bo.client.send(Server.occasions.set_skipping(choir, bo.id, tuesday, true))
    :away => ann.client.send(Server.absences.add(tuesday, tuesday))
    :called_off => sue.client.send(Server.occasions.set_called_off(choir, tuesday, true))
    :retimed => {
      later = occasion_details("Choir", "03-03 19:30-21:00")
      _ = sue.client.send(Server.occasions.change(choir, Edit.of(details, later)))
    }
    :removed => sue.client.send(Server.occasions.remove(choir, Seen.of(details)))
  }
}

test "a handover is said to be off just if it's neither done nor still planned, until it's over" {
  set_time_limit(2m)
  play(() => {
    village = Village()
    visit = village.book("Rotary", village.bo, "03-10 10:00-11:00")
    wait(6m)
    skip_to(each("03-02 12:00", "03-02 19:27", "03-02 19:30", "03-02 20:50"))
    fate = Fate.all[each(0..Fate.all.size)]
    mail = mail_after(() => fate.befall(village, visit))

    is_off = holder_seen_by(village.sue) != "Bo" and not village.journey().has("2 Ann>Bo: planned")
    for name in ["ann", "bo"] {
      line = "{name}: The handover from Ann to Bo at Choir on Tue 2 Mar, 19:30–21:00 is off."
      expect mail.has(line) == is_off
    }
  })
}

// Sue gives choir other hours, and repairs the plan at once.
fn retime_choir(village: Village, hours: Str) {
  saved = occasion_details("Choir", "03-02 19:30-21:00")
  change = Edit.of(saved, occasion_details("Choir", "03-02 {hours}"))
  _ = village.sue.client.send(Server.occasions.change(village.choir, change))
  village.repair()
}

test "a handover's new hours are mailed, however quickly the plan is repaired" {
  play(() => {
    village = Village()
    _ = mail_after(() => _ = village.book("Rotary", village.bo, "03-03 10:00-11:00"))
    (from, until) = each(("19:30", "20:00"), ("19:30", "22:00"), ("19:00", "21:00"))
    off = "The handover from Ann to Bo at Choir on Tue 2 Mar, 19:30–21:00 is off."
    expect mail_after(() => retime_choir(village, "{from}-{until}")) == [
      "ann: {off}",
      "ann: Please give the key to Bo at Choir on Tue 2 Mar, {from}–{until}.",
      "bo: {off}",
      "bo: Ann will give you the key at Choir on Tue 2 Mar, {from}–{until}. Please confirm when you have it.",
    ]
  })
}

test "one that's missed again at new hours is mailed again, and one that's done isn't off" {
  play(() => {
    village = Village()
    is_done = each(true, false)
    _ = mail_after(() => _ = village.book("Rotary", village.bo, "03-03 10:00-11:00"))
    if not is_done { _ = mail_after(() => skip_to("03-02 21:00")) }
    mail = mail_after(() => {
      retime_choir(village, "19:30-22:00")
      if is_done {
        village.bo.client.send(confirming(village.ann, "03-02 19:30"))
      } else {
        skip_to("03-02 22:00")
      }
    })

    expect mail
      == if is_done {
        []
      } else {
        [
          "ann: Bo hasn't confirmed getting the key at Choir on Tue 2 Mar, 19:30–22:00.",
          "bo: Did Ann give you the key at Choir on Tue 2 Mar, 19:30–22:00? If so, please confirm.",
        ]
      }
  })
}

test "a handover isn't said to be off when a new time zone puts it further away" {
  play(() => {
    village = Village()
    _ = mail_after(() => _ = village.book("Scouts", village.cy, "03-05 10:00-11:00"))
    _ = mail_after(() => skip_to("03-02 20:00"))
    saved = village.sue.client.send(Server.museum.settings())
    moving =
      Server.museum.change(Edit.of(saved, museum.Settings { ..saved, zone: "America/Chicago" }))
    expect mail_after(() => _ = village.sue.client.send(moving)).is_empty()
  })
}

test "a visit that has run its course isn't said to be off" {
  play(() => {
    village = Village()
    _ = mail_after(() => _ = village.book("Rotary", village.ann, "03-03 10:00-11:00"))
    expect mail_after(() => skip_to("03-03 10:57")).is_empty()
  })
}

test "a guide hears that a visit is cancelled, until it's over" {
  play(() => {
    village = Village()
    id = village.book("Rotary", village.ann, "03-03 10:00-11:00")
    wait(6m)
    skip_to(each("03-03 09:00", "03-03 09:57", "03-03 10:50"))
    expect mail_after(() => village.cancel(id))
      == ["ann: You're no longer guiding Rotary on Wed 3 Mar, 10:00–11:00."]
  })
}

const extra_to_cy_is_off = "The extra handover from Ann to Cy is off."

test "an extra handover's two people hear when it begins, and once if it ends without the key" {
  play(() => {
    village = Village()
    Village { sue, ann, bo, cy, .. } = village
    _ = mail_after(() => _ = village.book("Rotary", bo, "03-03 10:00-11:00"))
    expect mail_after(() => sue.client.send(Server.custody.announce(cy.id))) == [
      "ann: An extra handover of the key from you to Cy has been announced.",
      "cy: Please confirm when you have the museum's key.",
    ]

    both: List<Text> = ["ann: {extra_to_cy_is_off}", "cy: {extra_to_cy_is_off}"]
    replaced: List<Text> = [
      both[0],
      "ann: An extra handover of the key from you to Bo has been announced.",
      "bo: Please confirm when you have the museum's key.",
      both[1],
    ]

    (caller, call, expected) = each(
      (copy cy, Server.custody.withdraw(cy.id), copy both),
      (copy ann, Server.custody.withdraw(cy.id), copy both),
      (copy bo, confirming(ann, "03-02 19:30"), copy both),
      (copy sue, Server.people.set_disabled(cy.id, true), both.filter(it => it.starts_with("ann"))),
      (copy sue, Server.custody.announce(bo.id), replaced),
    )

    expect mail_after(() => caller.client.send(call)) == expected
    expect mail_after(() => {}).is_empty()
  })
}

test "nobody hears that it's off once its receiver has had the key, even by the plan" {
  play(() => {
    village = Village()
    Village { sue, ann, bo, cy, .. } = village
    _ = village.book("Rotary", bo, "03-10 10:00-11:00")
    _ = mail_after(() => sue.client.send(Server.custody.announce(bo.id)))
    if each(false, true) { _ = mail_after(() => skip_to("03-02 10:00")) }
    mail = mail_after(() => {
      bo.client.send(each(Server.custody.confirm_announced(), confirming(ann, "03-02 19:30")))
      if each(false, true) { give_key(bo, cy) }
    })

    expect not mail.any(it => it.ends_with("is off."))
  })
}

test "one that begins and ends between two rounds of mail is no news" {
  play(() => {
    Village { sue, cy, .. } = Village()
    expect mail_after(() => {
      sue.client.send(Server.custody.announce(cy.id))
      sue.client.send(Server.custody.withdraw(cy.id))
    }).is_empty()
  })
}

test "one that's missed isn't said to be off until it's called off, and then just once" {
  play(() => {
    Village { sue, cy, .. } = Village()
    _ = mail_after(() => sue.client.send(Server.custody.announce(cy.id)))
    expect mail_after(() => skip_to("03-02 10:00")) == [
      "ann: Cy hasn't confirmed getting the key by an extra handover.",
      "cy: Did Ann give you the key? If so, please confirm.",
    ]

    expect mail_after(() => sue.client.send(Server.custody.withdraw(cy.id)))
      == ["ann: {extra_to_cy_is_off}", "cy: {extra_to_cy_is_off}"]
    expect mail_after(() => {
      kill()
      start([])
    }).is_empty()
  })
}

test "someone who was named as the first holder hears if that's off" {
  play(() => {
    (sue, ann) = (villager("Sue", :secretary), villager("Ann"))
    _ = mail_after(() => sue.client.send(Server.custody.announce(ann.id)))
    if each(false, true) { _ = mail_after(() => skip_to("03-02 10:00")) }
    expect mail_after(() => sue.client.send(Server.custody.withdraw(ann.id)))
      == ["ann: The handover to Ann, as the key's first holder, is off."]
  })
}

test "a missed extra handover is mailed as a planned one is, just once" {
  play(() => {
    village = village_awaiting_cy()
    wait(6m)
    expect mail_after(() => skip_to("03-02 09:50")).is_empty()
    restart = each(false, true)
    flag = "The visit by School on Sat 20 Mar, 10:00–11:00 is flagged. Cy hasn't confirmed getting the key by an extra handover."
    expect mail_after(() => {
      if restart {
        kill()
        start([])
      }

      skip_to("03-02 10:01")
    })
      == [
        "ann: {flag}",
        "ann: Cy hasn't confirmed getting the key by an extra handover.",
        "cy: Did Ann give you the key? If so, please confirm.",
        "sue: {flag}",
      ]

    expect mail_after(() => {
      kill()
      start([])
      skip_to("03-04 10:00")
    }).is_empty()

    // One that takes its place is missed from the start.
    expect mail_after(() => village.sue.client.send(Server.custody.announce(village.bo.id))) == [
      "ann: {extra_to_cy_is_off}",
      "ann: Bo hasn't confirmed getting the key by an extra handover.",
      "bo: Did Ann give you the key? If so, please confirm.",
      "cy: {extra_to_cy_is_off}",
    ]
  })
}

test "a first holder who doesn't confirm is asked again" {
  play(() => {
    (sue, ann) = (villager("Sue", :secretary), villager("Ann"))
    _ = mail_after(() => sue.client.send(Server.custody.announce(ann.id)))
    expect mail_after(() => skip_to("03-02 10:00"))
      == ["ann: Do you have the key? If so, please confirm."]
  })
}

test "each visit after a missed handover is mailed as flagged, to admins too, and no other is" {
  play(() => {
    village = Village()
    _ = village.book("Rotary", village.bo, "03-03 10:00-11:00")
    _ = village.book("Scouts", village.cy, "03-05 10:00-11:00")
    _ = village.book("The Smiths", village.ann, "03-07 14:00-15:00")
    skip_to("03-02 20:00")
    village.bo.client.send(confirming(village.ann, "03-02 19:30"))
    since = checkpoint()
    skip_to("03-03 09:00")
    wait(6m)
    skip_to("03-04 20:00")
    wait(6m)
    lines = ["admin", "ann", "bo", "cy", "sue"].flat_map(name => lines_to(name, since))
    flags = lines.filter(it => it.contains("is flagged")).map(it => Text(it.cut_text(" on ").0))
    expect flags == [
      "admin: The visit by Scouts",
      "admin: The visit by The Smiths",
      "ann: The visit by The Smiths",
      "cy: The visit by Scouts",
      "sue: The visit by Scouts",
      "sue: The visit by The Smiths",
    ]
  })
}

test "a handover that an earlier release mailed is only said to be off once it's dropped" {
  reminder = Told { topic: "", retraction: (at("03-02 21:00"), "It's off.") }
  var db = rows_with_handover("03-02 19:30-21:00", reminder)
  is_dropped = each(false, true)
  if is_dropped { db.plan = [] }
  theirs = notices.current(db, day("03-01").start_of_day(), []).filter(it => it.to == "cy")
  expect news(theirs, db.told.get("cy") else [], at("03-01 00:00")).join("")
    == (if is_dropped { "It's off." } else { "" })
}

// ## When a flag clears

// Bo is to guide Rotary on Wednesday. Choir has ended with no confirmation, and the flag is mailed.
fn miss_rotarys_handover(village: Village) -> Text {
  id = village.book("Rotary", village.bo, "03-03 10:00-11:00")
  _ = mail_after(() => skip_to("03-02 21:00"))
  skip_to("03-02 21:30")
  id
}

const rotary_is_on_track = "The visit by Rotary on Wed 3 Mar, 10:00–11:00 is on track again."

test "those who were mailed a flag hear once that a late confirmation has cleared it" {
  play(() => {
    village = Village()
    _ = miss_rotarys_handover(village)
    since = checkpoint()
    expect mail_after(() => village.bo.client.send(confirming(village.ann, "03-02 19:30")))
      == ["bo: {rotary_is_on_track}", "sue: {rotary_is_on_track}"]
    expect mail_after(() => {
      kill()
      start([])
    }).is_empty()

    expect lines_to("admin", since) == ["admin: {rotary_is_on_track}"]
  })
}

test "they hear the same when a missed extra handover is called off or confirmed" {
  play(() => {
    village = village_awaiting_cy()
    _ = mail_after(() => skip_to("03-02 10:01"))
    skip_to("03-02 11:00")
    line = "The visit by School on Sat 20 Mar, 10:00–11:00 is on track again."
    if each(true, false) {
      expect mail_after(() => village.sue.client.send(Server.custody.withdraw(village.cy.id)))
        == ["ann: {extra_to_cy_is_off}", "ann: {line}", "cy: {extra_to_cy_is_off}", "sue: {line}"]
    } else {
      expect mail_after(() => village.cy.client.send(Server.custody.confirm_announced()))
        == ["ann: {line}", "sue: {line}"]
    }

    expect mail_after(() => {}).is_empty()
  })
}

test "nobody hears that a visit is on track once it's cancelled, moved or over" {
  play(() => {
    village = Village()
    Village { ann, bo, .. } = village
    id = miss_rotarys_handover(village)
    mail = mail_after(() => match each(0..4) {
      0 => village.cancel(id)
      1 => village.move(id, bo, "03-10 10:00-11:00", asked: bo.id)
      2 => village.move(id, ann, "03-03 10:00-11:00", asked: bo.id)
      else => {
        skip_to("03-03 11:00")
        bo.client.send(confirming(ann, "03-02 19:30"))
      }
    })

    expect not mail.any(it => it.contains("on track"))
  })
}

test "it goes to whoever was mailed the flag, whatever their role is by then" {
  play(() => {
    village = Village()
    _ = miss_rotarys_handover(village)
    admin = signed_in("admin")
    expect mail_after(() => admin.send(Server.people.set_role(village.sue.id, :volunteer)))
      .is_empty()
    expect mail_after(() => {
      village.bo.client.send(confirming(village.ann, "03-02 19:30"))
      admin.send(Server.people.set_role(village.cy.id, :secretary))
    }) == ["bo: {rotary_is_on_track}", "sue: {rotary_is_on_track}"]
  })
}

// Makes or mends one of the things that can flag a visit that Bo guides on 10 March.
fn meddle(village: Village, edit dice: random.Rng) {
  (sue, bo) = (village.sue.client, village.bo.client)
  match dice.below(7) {
    0 => sue.send(Server.occasions.set_called_off(village.choir, day("03-09"), true))
    1 | 2 => sue.send(Server.occasions.set_called_off(village.choir, day("03-09"), false))
    3 => bo.send(Server.absences.add(day("03-10"), day("03-10")))
    4 | 5 => for away in bo.send(Server.absences.mine()) {
      bo.send(Server.absences.remove(away.id))
    }
    else => {
      kill()
      start([])
    }
  }
}

test "a visit's flags and all-clears come by turns, and the last is true, whatever the relay did" {
  set_time_limit(2m)
  var dice = random.new(each(1..=12))
  play(() => {
    village = Village()
    _ = village.book("School", village.ann, "03-08 10:00-11:00")
    _ = village.book("Rotary", village.bo, "03-10 10:00-11:00")
    wait(6m)
    since = checkpoint()
    for _ in 0..4 {
      for _ in 0..8 {
        set_peer("smtp", if dice.below(4) == 0 { :down } else { :ok }, optional: true)
        meddle(village, edit dice)
        wait(1m * dice.below(12))
      }

      set_peer("smtp", :ok, optional: true)
      wait(1h)
      is_flagged = village.journey().has("10 Rotary: flagged")
      for name in ["admin", "bo", "sue"] {
        lines = lines_to(name, since)
        for i, line in lines {
          expect line.contains("Rotary")
            and line.contains(if i % 2 == 0 { "is flagged" } else { "is on track again" })
        }

        expect (lines.size % 2 == 1) == is_flagged
      }

      expect lines_to("ann", since).is_empty() and lines_to("cy", since).is_empty()
    }
  })
}

// ## While the mail relay is down

test "news that was held up arrives in the order that it happened" {
  play(() => {
    village = Village()
    wait(1m)
    since = checkpoint()
    set_peer("smtp", :down)
    id = village.book("Rotary", village.bo, "03-03 10:00-11:00")
    wait(6m)
    village.cancel(id)
    wait(5m)
    set_peer("smtp", :ok)
    wait(30m)
    expect lines_to("ann", since) == [
      "ann: Please give the key to Bo at Choir on Tue 2 Mar, 19:30–21:00.",
      "ann: The handover from Ann to Bo at Choir on Tue 2 Mar, 19:30–21:00 is off.",
    ]
  })
}

test "the last mail about a handover is true, whatever the relay did meanwhile" {
  set_time_limit(2m)
  var dice = random.new(each(1..=12))
  play(() => {
    village = Village()
    wait(1m)
    since = checkpoint()
    _ = village.book("Rotary", village.bo, "03-03 10:00-11:00")
    var is_off = false
    for _ in 0..12 {
      match dice.below(6) {
        0 => set_peer("smtp", :ok, optional: true)
        1 | 2 => set_peer("smtp", :down, optional: true)
        else => {
          is_off = not is_off
          village.sue.client.send(
            Server.occasions.set_called_off(village.choir, day("03-02"), is_off)
          )
        }
      }

      wait(1m * dice.below(12))
    }

    set_peer("smtp", :ok, optional: true)
    wait(1h)
    last = lines_to("ann", since).last() else ""
    expect last.starts_with("ann: Please give") == not is_off
  })
}

test "a mail that's given up doesn't hold back later news" {
  play(() => {
    village = Village()
    wait(1m)
    set_peer("smtp", :down)
    _ = village.book("Rotary", village.ann, "03-10 10:00-11:00")
    wait(74h)
    set_peer("smtp", :ok)
    expect mail_after(() => _ = village.book("Scouts", village.ann, "03-11 10:00-11:00"))
      == ["ann: You're guiding Scouts on Thu 11 Mar, 10:00–11:00."]
  })
}

// ## Special trips

fn trip_requests(when: Str) -> List<Text> {
  [
    "ann: Please give the key to Cy by special trip {when}.",
    "cy: Ann will give you the key by special trip {when}. Please confirm when you have it.",
  ]
}

fn trip_is_off(when: Str) -> List<Text> {
  ["ann", "cy"].map(to => "{to}: The handover from Ann to Cy by special trip {when} is off.")
}

const scouts_trip = "(Cy's house) on Tue 2 Mar, 17:00–17:30"

test "a trip within two days is mailed just once, and isn't said to be off when it's done early" {
  play(() => {
    village = Village()
    expect mail_after(() => _ = village.book_scouts_by_trip())
      == trip_requests(scouts_trip) + ["cy: You're guiding Scouts on Wed 3 Mar, 10:00–11:00."]
    expect mail_after(() => {
      kill()
      start([])
      skip_to("03-02 16:00")
    }).is_empty()

    expect mail_after(() => village.cy.client.send(confirming(village.ann, "03-02 17:00")))
      .is_empty()
  })
}

test "one that's further off is mailed at once and two days before, and each change just once" {
  play(() => {
    village = Village()
    Village { ann, cy, .. } = village
    when = "on Wed 3 Mar, 17:00–17:30"
    wanted = trip(ann, cy, "03-03 17:00-17:30")
    expect mail_after(() => _ = village.book("Scouts", cy, "03-04 10:00-11:00", [wanted]))
      == trip_requests(when) + ["cy: You're guiding Scouts on Thu 4 Mar, 10:00–11:00."]
    expect mail_after(() => skip_to("03-01 16:50")).is_empty()
    expect mail_after(() => skip_to("03-01 17:01")) == trip_requests(when)

    away = mail_after(() => cy.client.send(Server.absences.add(day("03-03"), day("03-03"))))
    expect away.filter(it => not it.contains("Scouts")) == trip_is_off(when)
    id = cy.client.send(Server.absences.mine())[0].id
    back = mail_after(() => cy.client.send(Server.absences.remove(id)))
    expect back.filter(it => not it.contains("Scouts")) == trip_requests(when)
  })
}

test "a trip's two people hear when it's called off, or a cancellation or a booking drops it" {
  play(() => {
    village = Village()
    Village { ann, bo, cy, .. } = village
    id = village.book_scouts_by_trip()
    wait(6m)
    others = [trip(ann, bo, "03-02 12:00-12:30"), trip(bo, cy, "03-02 16:00-16:30")]
    mail = mail_after(() => match each(0..3) {
      0 => cy.client.send(village.calling_off_next_trip())
      1 => village.cancel(id)
      else => _ = village.book("Rotary", bo, "03-02 14:00-15:00", others)
    })

    expect mail.filter(it => it.ends_with("is off.")) == trip_is_off(scouts_trip)
  })
}

test "a missed trip is mailed to its two people" {
  play(() => {
    village = Village()
    _ = mail_after(() => _ = village.book_scouts_by_trip())
    expect mail_after(() => skip_to("03-02 17:30")).filter(it => not it.contains("Scouts")) == [
      "ann: Cy hasn't confirmed getting the key by special trip {scouts_trip}.",
      "cy: Did Ann give you the key by special trip {scouts_trip}? If so, please confirm.",
    ]
  })
}

// ## A missed handover that can't be confirmed yet

const bells_are_held_up = "cy: The handover from Bo at Bells on Thu 4 Mar, 19:00–20:00 can't be confirmed yet. Bo has to confirm getting the key first. If you do have the key, you can tell the secretary."

test "its receiver is told what has to happen first, and is asked once when they can"
    with test_tabs {
  play(() => {
    village = Village()
    Village { ann, bo, cy, .. } = village
    _ = village.book("Scouts", cy, "03-05 10:00-11:00")
    _ = mail_after(() => skip_to("03-04 19:00"))
    expect mail_after(() => skip_to("03-04 20:00")) == [
      "bo: Cy hasn't confirmed getting the key at Bells on Thu 4 Mar, 19:00–20:00.",
      bells_are_held_up,
    ]

    tab = cy.client.open_tab("/")
    expect tab.texts(css(".note"))[0]
      == "Bo has to confirm getting the key first. If you do have the key, you can tell the secretary."
    expect not tab.is_visible("I have the key")

    expect mail_after(() => bo.client.send(confirming(ann, "03-02 19:30")))
      == ["cy: Did Bo give you the key at Bells on Thu 4 Mar, 19:00–20:00? If so, please confirm."]
    expect mail_after(() => {}).is_empty()
    expect tab.texts(css(".note"))[0]
      == "Did Bo give it to you? If so, please confirm, since visits are waiting on it."
    tab.click("I have the key")
    expect tab.texts(css(".duties .badge")) == ["Guide has the key"]
  })
}

test "it names the first who hasn't confirmed, who may be the receiver, and not the giver" {
  play(() => {
    village = Village()
    _ = village.book("Scouts", village.cy, "03-05 10:00-11:00")
    _ = village.book("School", village.ann, "03-08 10:00-11:00")
    _ = village.book("Rotary", village.bo, "03-10 10:00-11:00")
    mail = mail_after(() => skip_to("03-09 21:00"))
    expect mail.filter(it => it.contains("can't be confirmed yet")) == [
      "ann: The handover from Cy at Market on Sat 6 Mar, 09:00–12:00 can't be confirmed yet. Bo has to confirm getting the key first. If you do have the key, you can tell the secretary.",
      "bo: The handover from Ann at Choir on Tue 9 Mar, 19:30–21:00 can't be confirmed yet. You have to confirm getting the key at Choir on Tue 2 Mar first. If you do have the key, you can tell the secretary.",
      bells_are_held_up,
    ]
  })
}

// The key gets back to Ann too late for School, which runs on past choir.
test "it may be waiting for a visit of the giver's to end" {
  play(() => {
    village = Village()
    Village { ann, bo, cy, .. } = village
    _ = village.book("School", ann, "03-02 19:00-22:00")
    give_key(ann, cy)
    _ = add_occasion(occasion_details("Tea", "03-02 19:00-19:30"), [copy ann, copy cy])
    _ = village.book("Rotary", bo, "03-03 10:00-11:00")
    ann.client.send(confirming(cy, "03-02 19:00"))
    expect mail_after(() => skip_to("03-02 21:00")).filter(it => it.starts_with("bo: The handover"))
      == [
        "bo: The handover from Ann at Choir on Tue 2 Mar, 19:30–21:00 can't be confirmed yet. Ann needs the key for a visit on Tue 2 Mar first. If you do have the key, you can tell the secretary.",
      ]
    expect mail_after(() => skip_to("03-02 22:00"))
      == ["bo: Did Ann give you the key at Choir on Tue 2 Mar, 19:30–21:00? If so, please confirm."]
  })
}
