import tasks
import server/scenarios { kill, start }
import ../share/wall_time
import ./custody
import ./main { play }
import ./village { Village, confirming, give_key, holder_seen_by, skip_to }
import ./occasions

with scenarios

test "the key follows its chain, as each receiver confirms" {
  play(() => {
    village = Village()
    _ = village.book("Scouts", village.cy, "03-05 10:00-11:00")
    skip_to("03-02 20:00")
    expect holder_seen_by(village.sue) == "Ann"
    village.bo.client.send(confirming(village.ann, "03-02 19:30"))
    expect village.journey() == ["4 Bo>Cy: planned", "5 Scouts: on_track"]

    kill()
    start([])
    skip_to("03-04 19:30")
    village.cy.client.send(confirming(village.bo, "03-04 19:00"))
    expect village.journey() == ["5 Scouts: key_in_hand"]
    expect village.sue.client.send(Server.custody.log())
        .map(it => "{it.giver}>{it.receiver} {it.occasion}")
      == ["Bo>Cy Bells", "Ann>Bo Choir", ">Ann "]
  })
}

test "only the receiver confirms, in their turn, and once" {
  play(() => {
    village = Village()
    _ = village.book("Scouts", village.cy, "03-05 10:00-11:00")
    at_choir = confirming(village.ann, "03-02 19:30")
    for other in [copy village.sue, copy village.cy] {
      expect other.client.send(at_choir) fails e and e.kind is :forbidden
    }

    expect village.ann.client.send(at_choir) fails e and e.kind is :invalid
    expect village.cy.client.send(confirming(village.bo, "03-04 19:00")) fails e
      and e.message == "Bo has to confirm getting the key first."
    expect holder_seen_by(village.sue) == "Ann"
    village.bo.client.send(at_choir)
    expect village.bo.client.send(at_choir) fails e and e.message == "You already have the key."
  })
}

test "an early handover can't take the key from a guide, or skip part of its journey" {
  play(() => {
    village = Village()
    _ = village.book("Rotary", village.ann, "03-02 10:00-11:00")
    _ = village.book("Scouts", village.bo, "03-03 10:00-11:00")
    _ = village.book("The Smiths", village.ann, "03-10 10:00-11:00")
    _ = village.book("School", village.cy, "03-14 10:00-11:00")
    expect village.cy.client.send(confirming(village.ann, "03-13 09:00")) fails e
      and e.message == "The key has somewhere else to go first."

    skip_to("03-02 10:59")
    expect village.bo.client.send(confirming(village.ann, "03-02 19:30")) fails e
      and e.message == "Ann needs the key for a visit on Tue 2 Mar first."
    skip_to("03-02 11:00")
    village.bo.client.send(confirming(village.ann, "03-02 19:30"))
  })
}

test "a missed handover flags every visit that depended on it, until a late confirmation" {
  play(() => {
    village = Village()
    _ = village.book("Scouts", village.cy, "03-05 10:00-11:00")
    _ = village.book("The Smiths", village.ann, "03-07 14:00-15:00")
    skip_to("03-02 20:59")
    expect village.journey().count(it => it.ends_with("on_track")) == 2
    skip_to("03-02 21:00")
    expect village.journey() == [
      "2 Ann>Bo: missed",
      "4 Bo>Cy: planned",
      "5 Scouts: flagged",
      "6 Cy>Ann: planned",
      "7 The Smiths: flagged",
    ]
    village.bo.client.send(confirming(village.ann, "03-02 19:30"))
    expect village.journey().count(it => it.ends_with("on_track")) == 2
  })
}

test "a change of plans flags the visits after that handover, and no earlier one" {
  play(() => {
    village = Village()
    _ = village.book("Rotary", village.bo, "03-03 10:00-11:00")
    _ = village.book("Scouts", village.cy, "03-05 10:00-11:00")
    thursday = wall_time.day("03-04")
    village.sue.client.send(
      each(
        Server.occasions.set_skipping(village.bells, village.cy.id, thursday, true),
        Server.occasions.set_regular(village.bells, village.bo.id, false),
        Server.occasions.set_called_off(village.bells, thursday, true),
      )
    )

    expect village.journey()
      == ["2 Ann>Bo: planned", "3 Rotary: on_track", "4 Bo>Cy: called_off", "5 Scouts: flagged"]
  })
}

test "after an extra handover the plan starts from the new holder" {
  play(() => {
    village = Village()
    _ = village.book("Rotary", village.bo, "03-03 10:00-11:00")
    _ = village.book("The Smiths", village.ann, "03-07 14:00-15:00")
    give_key(village.ann, village.cy)
    expect village.journey() == ["3 Rotary: flagged", "6 Cy>Ann: planned", "7 The Smiths: on_track"]
  })
}

test "of two people who confirm at once, just one gets the key" {
  play(() => {
    village = Village()
    _ = village.book("Rotary", village.bo, "03-03 10:00-11:00")
    village.ann.client.send(Server.custody.announce(village.cy.id))
    receivers = [copy village.bo, copy village.cy]
    confirmations = [confirming(village.ann, "03-02 19:30"), Server.custody.confirm_announced()]
    simulate(only: [], () => {
      replies = tasks.map_index(2, i => receivers[i].client.post_call(confirmations[i]))
      expect replies.count(reply => reply.status() == 403) == 1
      expect holder_seen_by(village.sue) == (if replies[0].status() == 403 { "Cy" } else { "Bo" })
      expect village.sue.client.send(Server.custody.log()).size == 2
    })
  })
}
