import server/scenarios
import ./main { play }
import ./village { Village, confirming, skip_to }

with scenarios

test "a repair rescues the visits that it can, and the rest stay flagged" {
  play(() => {
    village = Village()
    rotary = village.book("Rotary", village.bo, "03-03 10:00-11:00")
    scouts = village.book("Scouts", village.cy, "03-07 10:00-11:00")
    skip_to("03-02 22:00")
    repair = village.sue.client.send(Server.repairs.preview())
    expect repair.rescued == [scouts] and repair.lost == [rotary]

    applying = Server.repairs.apply(Seen.of(repair))
    expect village.ann.client.send(applying) fails e and e.kind is :forbidden
    village.sue.client.send(applying)
    expect village.journey() == ["3 Rotary: flagged", "6 Ann>Cy: planned", "7 Scouts: on_track"]
    expect village.bo.client.send(confirming(village.ann, "03-02 19:30")) fails e
      and e.kind is :forbidden
  })
}

test "a repair is refused if the receiver has confirmed since it was shown" {
  play(() => {
    village = Village()
    _ = village.book("Scouts", village.cy, "03-05 10:00-11:00")
    skip_to("03-02 22:00")
    repair = village.sue.client.send(Server.repairs.preview())
    village.bo.client.send(confirming(village.ann, "03-02 19:30"))
    expect village.sue.client.send(Server.repairs.apply(Seen.of(repair))) fails e
      and e.code == "changed_elsewhere"
    expect village.journey() == ["4 Bo>Cy: planned", "5 Scouts: on_track"]
  })
}

test "a new visit can't take the last chance of a flagged one" {
  play(() => {
    village = Village()
    _ = village.book("Rotary", village.bo, "03-03 10:00-11:00")
    _ = village.book("Scouts", village.cy, "03-07 10:00-11:00")
    skip_to("03-02 22:00")
    expect village.book("School", village.ann, "03-06 14:00-15:00") fails e
      and e.message.starts_with("That would strand Scouts")
  })
}
