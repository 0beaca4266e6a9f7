// What's mailed as a visit is booked, cancelled and brought back.
import server/scenarios { kill, start, wait }
import ./mailbox { mail_after }
import ./main { play }
import ./village { Village, add_occasion, confirming, occasion_details, skip_to }

with scenarios

test "a guide hears at once, and a handover's two people two days before, just once" {
  play(() => {
    village = Village()
    expect mail_after(() => _ = village.book("Scouts", village.cy, "03-05 10:00-11:00")) == [
      "ann: Please give the key to Bo at Choir on Tue 2 Mar, 19:30–21:00.",
      "bo: Ann will give you the key at Choir on Tue 2 Mar, 19:30–21:00. Please confirm when you have it.",
      "cy: You're guiding Scouts on Fri 5 Mar, 10:00–11:00.",
    ]

    expect mail_after(() => {
      kill()
      start([])
    }).is_empty()

    expect mail_after(() => {
      skip_to("03-02 20:00")
      village.bo.client.send(confirming(village.ann, "03-02 19:30"))
    })
      == [
        "bo: Please give the key to Cy at Bells on Thu 4 Mar, 19:00–20:00.",
        "cy: Bo will give you the key at Bells on Thu 4 Mar, 19:00–20:00. Please confirm when you have it.",
      ]
  })
}

test "those who had been told of a visit or a handover hear when it's off" {
  play(() => {
    village = Village()
    id = village.book("Rotary", village.bo, "03-03 10:00-11:00")
    wait(6m)
    expect mail_after(() => village.cancel(id)) == [
      "ann: The handover from Ann to Bo at Choir on Tue 2 Mar, 19:30–21:00 is off.",
      "bo: The handover from Ann to Bo at Choir on Tue 2 Mar, 19:30–21:00 is off.",
      "bo: You're no longer guiding Rotary on Wed 3 Mar, 10:00–11:00.",
    ]
  })
}

test "they hear once that it's on again when that's undone, and nobody else does" {
  play(() => {
    village = Village()
    id = village.book("Rotary", village.bo, "03-03 10:00-11:00")
    wait(6m)
    for _ in 0..2 {
      expect mail_after(() => village.cancel(id)).size == 3
      expect mail_after(() => village.undo(id)) == [
        "ann: Please give the key to Bo at Choir on Tue 2 Mar, 19:30–21:00.",
        "bo: Ann will give you the key at Choir on Tue 2 Mar, 19:30–21:00. Please confirm when you have it.",
        "bo: You're guiding Rotary on Wed 3 Mar, 10:00–11:00.",
      ]
    }

    // One that's undone before the mail goes out is no news.
    expect mail_after(() => {
      village.cancel(id)
      village.undo(id)
    }).is_empty()
  })
}

test "two cancellations that are undone in either order bring back both handovers" {
  play(() => {
    village = Village()
    Village { ann, bo, .. } = village
    _ = add_occasion(occasion_details("Lunch", "03-03 12:30-13:30"), [copy ann, copy bo])
    rotary = village.book("Rotary", bo, "03-03 10:00-11:00")
    school = village.book("School", ann, "03-12 10:00-11:00")
    _ = mail_after(() => skip_to("03-02 14:00"))
    for id in [copy rotary, copy school] { _ = mail_after(() => village.cancel(id)) }
    order = each([copy rotary, copy school], [copy school, copy rotary])
    mail = order.flat_map(id => mail_after(() => village.undo(id)))
    expect village.journey()
      == ["2 Ann>Bo: planned", "3 Rotary: on_track", "3 Bo>Ann: planned", "12 School: on_track"]
    expect mail.filter(it => not it.contains("guiding")).sorted() == [
      "ann: Bo will give you the key at Lunch on Wed 3 Mar, 12:30–13:30. Please confirm when you have it.",
      "ann: Please give the key to Bo at Choir on Tue 2 Mar, 19:30–21:00.",
      "bo: Ann will give you the key at Choir on Tue 2 Mar, 19:30–21:00. Please confirm when you have it.",
      "bo: Please give the key to Ann at Lunch on Wed 3 Mar, 12:30–13:30.",
    ]
  })
}

test "a visit that has run its course isn't said to be off" {
  play(() => {
    village = Village()
    _ = mail_after(() => _ = village.book("Rotary", village.ann, "03-03 10:00-11:00"))
    expect mail_after(() => skip_to("03-03 10:57")).is_empty()
  })
}

test "a guide hears that a visit is cancelled, until it's over" {
  play(() => {
    village = Village()
    id = village.book("Rotary", village.ann, "03-03 10:00-11:00")
    wait(6m)
    skip_to(each("03-03 09:00", "03-03 09:57", "03-03 10:50"))
    expect mail_after(() => village.cancel(id))
      == ["ann: You're no longer guiding Rotary on Wed 3 Mar, 10:00–11:00."]
  })
}
