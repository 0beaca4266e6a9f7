// What's mailed about a special trip.
import server/scenarios { kill, start, wait }
import ../share/wall_time { day }
import ./absences
import ./mailbox { mail_after }
import ./main { play }
import ./village { Village, confirming, skip_to, trip }

with scenarios

fn trip_requests(when: Str) -> List<Text> {
  [
    "ann: Please give the key to Cy by special trip {when}.",
    "cy: Ann will give you the key by special trip {when}. Please confirm when you have it.",
  ]
}

fn trip_is_off(when: Str) -> List<Text> {
  ["ann", "cy"].map(to => "{to}: The handover from Ann to Cy by special trip {when} is off.")
}

const scouts_trip = "(Cy's house) on Tue 2 Mar, 17:00–17:30"

test "a trip within two days is mailed just once, and isn't said to be off when it's done early" {
  play(() => {
    village = Village()
    expect mail_after(() => _ = village.book_scouts_by_trip())
      == trip_requests(scouts_trip) + ["cy: You're guiding Scouts on Wed 3 Mar, 10:00–11:00."]
    expect mail_after(() => {
      kill()
      start([])
      skip_to("03-02 16:00")
    }).is_empty()

    expect mail_after(() => village.cy.client.send(confirming(village.ann, "03-02 17:00")))
      .is_empty()
  })
}

test "one that's further off is mailed at once and two days before, and each change just once" {
  play(() => {
    village = Village()
    Village { ann, cy, .. } = village
    when = "on Wed 3 Mar, 17:00–17:30"
    wanted = trip(ann, cy, "03-03 17:00-17:30")
    expect mail_after(() => _ = village.book("Scouts", cy, "03-04 10:00-11:00", [wanted]))
      == trip_requests(when) + ["cy: You're guiding Scouts on Thu 4 Mar, 10:00–11:00."]
    expect mail_after(() => skip_to("03-01 16:50")).is_empty()
    expect mail_after(() => skip_to("03-01 17:01")) == trip_requests(when)

    away = mail_after(() => cy.client.send(Server.absences.add(day("03-03"), day("03-03"))))
    expect away.filter(it => not it.contains("Scouts")) == trip_is_off(when)
    id = cy.client.send(Server.absences.mine())[0].id
    back = mail_after(() => cy.client.send(Server.absences.remove(id)))
    expect back.filter(it => not it.contains("Scouts")) == trip_requests(when)
  })
}

test "a trip's two people hear when it's called off, or a cancellation or a booking drops it" {
  play(() => {
    village = Village()
    Village { ann, bo, cy, .. } = village
    id = village.book_scouts_by_trip()
    wait(6m)
    others = [trip(ann, bo, "03-02 12:00-12:30"), trip(bo, cy, "03-02 16:00-16:30")]
    mail = mail_after(() => match each(0..3) {
      0 => cy.client.send(village.calling_off_next_trip())
      1 => village.cancel(id)
      else => _ = village.book("Rotary", bo, "03-02 14:00-15:00", others)
    })

    expect mail.filter(it => it.ends_with("is off.")) == trip_is_off(scouts_trip)
  })
}

test "a missed trip is mailed to its two people" {
  play(() => {
    village = Village()
    _ = mail_after(() => _ = village.book_scouts_by_trip())
    expect mail_after(() => skip_to("03-02 17:30")).filter(it => not it.contains("Scouts")) == [
      "ann: Cy hasn't confirmed getting the key by special trip {scouts_trip}.",
      "cy: Did Ann give you the key by special trip {scouts_trip}? If so, please confirm.",
    ]
  })
}
