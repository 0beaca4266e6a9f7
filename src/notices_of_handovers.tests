// What's mailed when a planned handover is done, dropped or given other hours.
import calls { Edit, Seen }
import server/scenarios { wait }
import ../share/wall_time { day }
import ./absences
import ./mailbox { mail_after }
import ./main { play }
import ./museum
import ./occasions
import ./village { Village, confirming, give_key, holder_seen_by, occasion_details, skip_to }

with scenarios

test "a handover that's confirmed early isn't said to be off" {
  play(() => {
    village = Village()
    _ = mail_after(() => _ = village.book("Rotary", village.bo, "03-03 10:00-11:00"))
    expect mail_after(() => village.bo.client.send(confirming(village.ann, "03-02 19:30")))
      .is_empty()
  })
}

test "the giver hears if the receiver drops out just before the occasion" {
  play(() => {
    village = Village()
    _ = mail_after(() => _ = village.book("Rotary", village.bo, "03-03 10:00-11:00"))
    skip_to("03-02 19:27")
    skipping = Server.occasions.set_skipping(village.choir, village.bo.id, day("03-02"), true)
    expect mail_after(() => village.bo.client.send(skipping)).filter(it => it.starts_with("ann"))
      == ["ann: The handover from Ann to Bo at Choir on Tue 2 Mar, 19:30–21:00 is off."]
  })
}

// What can become of the handover from Ann to Bo, for a visit that Bo guides on 10 March.
type Fate =
  | confirmed
  | extra_to_bo
  | extra_to_cy
  | visit_cancelled
  | visit_moved
  | skipped
  | away
  | called_off
  | retimed
  | removed

fn Fate.befall(self, village: Village, visit: Str) {
  Village { sue, ann, bo, cy, choir, .. } = village
  (tuesday, details) = (day("03-02"), occasion_details("Choir", "03-02 19:30-21:00"))
  match self {
    :confirmed => bo.client.send(confirming(ann, "03-02 19:30"))
    :extra_to_bo => give_key(ann, bo)
    :extra_to_cy => give_key(ann, cy)
    :visit_cancelled => village.cancel(visit)
    :visit_moved => village.move(visit, ann, "03-10 10:00-11:00", asked: bo.id)
    :skipped => bo.client.send(Server.occasions.set_skipping(choir, bo.id, tuesday, true))
    :away => ann.client.send(Server.absences.add(tuesday, tuesday))
    :called_off => sue.client.send(Server.occasions.set_called_off(choir, tuesday, true))
    :retimed => {
      later = occasion_details("Choir", "03-03 19:30-21:00")
      _ = sue.client.send(Server.occasions.change(choir, Edit.of(details, later)))
    }
    :removed => sue.client.send(Server.occasions.remove(choir, Seen.of(details)))
  }
}

test "a handover is said to be off just if it's neither done nor still planned, until it's over" {
  set_time_limit(2m)
  play(() => {
    village = Village()
    visit = village.book("Rotary", village.bo, "03-10 10:00-11:00")
    wait(6m)
    skip_to(each("03-02 12:00", "03-02 19:27", "03-02 19:30", "03-02 20:50"))
    fate = Fate.all[each(0..Fate.all.size)]
    mail = mail_after(() => fate.befall(village, visit))

    is_off = holder_seen_by(village.sue) != "Bo" and not village.journey().has("2 Ann>Bo: planned")
    for name in ["ann", "bo"] {
      line = "{name}: The handover from Ann to Bo at Choir on Tue 2 Mar, 19:30–21:00 is off."
      expect mail.has(line) == is_off
    }
  })
}

// Sue gives choir other hours, and repairs the plan at once.
fn retime_choir(village: Village, hours: Str) {
  saved = occasion_details("Choir", "03-02 19:30-21:00")
  change = Edit.of(saved, occasion_details("Choir", "03-02 {hours}"))
  _ = village.sue.client.send(Server.occasions.change(village.choir, change))
  village.repair()
}

test "a handover's new hours are mailed, however quickly the plan is repaired" {
  play(() => {
    village = Village()
    _ = mail_after(() => _ = village.book("Rotary", village.bo, "03-03 10:00-11:00"))
    (from, until) = each(("19:30", "20:00"), ("19:30", "22:00"), ("19:00", "21:00"))
    off = "The handover from Ann to Bo at Choir on Tue 2 Mar, 19:30–21:00 is off."
    expect mail_after(() => retime_choir(village, "{from}-{until}")) == [
      "ann: {off}",
      "ann: Please give the key to Bo at Choir on Tue 2 Mar, {from}–{until}.",
      "bo: {off}",
      "bo: Ann will give you the key at Choir on Tue 2 Mar, {from}–{until}. Please confirm when you have it.",
    ]
  })
}

test "one that's missed again at new hours is mailed again, and one that's done isn't off" {
  play(() => {
    village = Village()
    is_done = each(true, false)
    _ = mail_after(() => _ = village.book("Rotary", village.bo, "03-03 10:00-11:00"))
    if not is_done { _ = mail_after(() => skip_to("03-02 21:00")) }
    mail = mail_after(() => {
      retime_choir(village, "19:30-22:00")
      if is_done {
        village.bo.client.send(confirming(village.ann, "03-02 19:30"))
      } else {
        skip_to("03-02 22:00")
      }
    })

    expect mail
      == if is_done {
        []
      } else {
        [
          "ann: Bo hasn't confirmed getting the key at Choir on Tue 2 Mar, 19:30–22:00.",
          "bo: Did Ann give you the key at Choir on Tue 2 Mar, 19:30–22:00? If so, please confirm.",
        ]
      }
  })
}

test "a handover isn't said to be off when a new time zone puts it further away" {
  play(() => {
    village = Village()
    _ = mail_after(() => _ = village.book("Scouts", village.cy, "03-05 10:00-11:00"))
    _ = mail_after(() => skip_to("03-02 20:00"))
    saved = village.sue.client.send(Server.museum.settings())
    moving =
      Server.museum.change(Edit.of(saved, museum.Settings { ..saved, zone: "America/Chicago" }))
    expect mail_after(() => _ = village.sue.client.send(moving)).is_empty()
  })
}

test "one that's dropped in its last minutes is only said to be off by a round before its end" {
  play(() => {
    village = Village()
    id = village.book("Rotary", village.bo, "03-03 10:00-11:00")
    is_in_time = each(true, false)
    _ = mail_after(() => skip_to(if is_in_time { "03-02 20:40" } else { "03-02 20:50" }))
    off = "The handover from Ann to Bo at Choir on Tue 2 Mar, 19:30–21:00 is off."
    mail: List<Text> = [
      "ann: {off}",
      "ann: You're guiding Rotary on Wed 3 Mar, 10:00–11:00.",
      "bo: {off}",
      "bo: You're no longer guiding Rotary on Wed 3 Mar, 10:00–11:00.",
    ]

    expect mail_after(
      () => village.move(id, village.ann, "03-03 10:00-11:00", asked: village.bo.id)
    ) == mail.filter(it => is_in_time or not it.ends_with(off))
  })
}
