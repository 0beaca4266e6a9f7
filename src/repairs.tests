import test_tabs { css }
import server/scenarios { checkpoint, wait }
import ../share/wall_time { day }
import ./absences
import ./availability { enter_trip }
import ./main { play }
import ./occasions
import ./village { Village, add_occasion, confirming, occasion_details, skip_to, trip, villager }

with scenarios

test "a repair rescues the visits that it can, and the rest stay flagged" {
  play(() => {
    village = Village()
    rotary = village.book("Rotary", village.bo, "03-03 10:00-11:00")
    scouts = village.book("Scouts", village.cy, "03-07 10:00-11:00")
    skip_to("03-02 22:00")
    repair = village.sue.client.send(Server.repairs.preview())
    expect repair.rescued.map(it => copy it.id) == [scouts]
    expect repair.lost.map(it => copy it.id) == [rotary]

    applying = Server.repairs.apply(Seen.of(repair))
    expect village.ann.client.send(applying) fails e and e.kind is :forbidden
    village.sue.client.send(applying)
    expect village.journey() == ["3 Rotary: flagged", "6 Ann>Cy: planned", "7 Scouts: on_track"]
    expect village.bo.client.send(confirming(village.ann, "03-02 19:30")) fails e
      and e.kind is :forbidden
  })
}

test "a repair is refused if the receiver has confirmed since it was shown" {
  play(() => {
    village = Village()
    _ = village.book("Scouts", village.cy, "03-05 10:00-11:00")
    skip_to("03-02 22:00")
    repairing = village.repairing()
    village.bo.client.send(confirming(village.ann, "03-02 19:30"))
    expect village.sue.client.send(repairing) fails e and e.code == "changed_elsewhere"
    expect village.journey() == ["4 Bo>Cy: planned", "5 Scouts: on_track"]
  })
}

test "a new visit can't take the last chance of a flagged one" {
  play(() => {
    village = Village()
    _ = village.book("Rotary", village.bo, "03-03 10:00-11:00")
    _ = village.book("Scouts", village.cy, "03-07 10:00-11:00")
    skip_to("03-02 22:00")
    expect village.book("School", village.ann, "03-06 14:00-15:00") fails e
      and e.message.starts_with("That would strand Scouts")
  })
}

test "a visit that nothing rescues doesn't stop another from being moved" {
  play(() => {
    village = Village()
    (sue, bo) = (village.sue.client, village.bo.client)
    _ = village.book("Rotary", village.bo, "03-03 10:00-11:00")
    bo.send(Server.absences.add(day("03-03"), day("03-03")))
    scouts = village.book("Scouts", village.ann, "03-05 10:00-11:00")
    bo.send(Server.absences.remove(bo.send(Server.absences.mine())[0].id))
    expect sue.send(Server.repairs.preview()).lost.map(it => copy it.party) == ["Rotary"]

    village.move(scouts, village.ann, "03-05 10:30-11:30")
    expect village.journey() == ["3 Rotary: flagged", "5 Scouts: key_in_hand"]

    // Moving it out of the way rescues the other.
    village.move(scouts, village.bo, "03-05 10:30-11:30")
    expect village.journey() == ["2 Ann>Bo: planned", "3 Rotary: on_track", "5 Scouts: on_track"]
  })
}

test "a flagged visit that's put off doesn't get the hurried handover that would have rescued it" {
  play(() => {
    village = Village()
    scouts = village.book("Scouts", village.cy, "03-07 10:00-11:00")
    skip_to("03-02 12:00")
    village.sue.client.send(Server.occasions.set_called_off(village.market, day("03-06"), true))
    village.move(scouts, village.cy, "03-14 10:00-11:00")
    expect village.journey() == ["13 Ann>Cy: planned", "14 Scouts: on_track"]
  })
}

test "everyone sees what's flagged and why, and the secretary agrees to a new chain"
    with test_tabs {
  play(() => {
    village = Village()
    _ = village.book("School", village.ann, "03-02 10:00-11:00")
    rotary = village.book("Rotary", village.bo, "03-03 10:00-11:00")
    _ = village.book("Scouts", village.cy, "03-07 10:00-11:00")
    expect village.sue.client.open_tab("/").count(css(".flags, .repair")) == 0
    skip_to("03-02 22:00")
    volunteer = village.cy.client.open_tab("/")
    expect volunteer.texts(css(".flags :is(h2, p, li)")) == [
      "2 visits are flagged",
      "Bo hasn't confirmed getting the key from Ann at Choir on Tue 2 Mar.",
      "Rotary, Wed 3 Mar, 10:00–11:00",
      "Scouts, Sun 7 Mar, 10:00–11:00",
    ]
    expect volunteer.count(css(".repair")) == 0

    tab = village.sue.client.open_tab("/")
    expect tab.texts(css(".repair :is(h2, b, .dropped li)")) == [
      "A new chain would rescue Scouts", "Ann → Cy",
      "Ann → Bo at Choir on Tue 2 Mar", "Bo → Cy at Bells on Thu 4 Mar",
    ]
    expect tab.is_visible("A special trip would rescue Rotary")
      and tab.has_text(css(".repair"), "Ask Bo first.")
    tab.click("Change the plan")
    expect tab.is_visible("1 visit is flagged") and not tab.is_visible("Change the plan")
    tab.visit("/visits/{rotary}")
    expect tab.texts(css(".flags p")) == ["No handovers are planned that get the key to Bo."]
    expect tab.texts(css(".trouble .card h2")) == ["A special trip would rescue Rotary"]
  })
}

test "a repair that only drops handovers isn't called a new chain" with test_tabs {
  play(() => {
    village = Village()
    _ = village.book("Rotary", village.bo, "03-03 10:00-11:00")
    _ = village.book("School", village.ann, "03-10 10:00-11:00")
    _ = village.book("Scouts", village.ann, "03-11 10:00-11:00")
    skip_to("03-03 12:00")
    expect village.sue.client.open_tab("/").texts(css(".repair > :is(h2, p)")) == [
      "Dropping 2 handovers would rescue 2 visits",
      "No new handovers are needed.",
      "Ask Bo first. If they did get the key, they only have to confirm.",
    ]
  })
}

// ## Special trips

test "a trip rescues a visit that no chain does, and can be missed and confirmed late"
    with test_tabs {
  play(() => {
    village = Village()
    _ = village.book("Rotary", village.bo, "03-03 10:00-11:00")
    skip_to("03-02 21:20")
    wait(10m)
    tab = village.sue.client.open_tab("/")
    expect tab.texts(css(".trip legend")) == ["Ann to Bo, between now and Wed 3 Mar, 10:00"]
    expect tab.has_text(css(".repair"), "Ask Bo first.")
      and not tab.has_text(css(".repair"), "Nothing rescues")
    enter_trip(tab, 1, "03-03 08:00-08:30")
    expect tab.has_text(css(".trial"), "Ask Bo first.")
    since = checkpoint()
    tab.click("Arrange it")
    expect village.journey() == ["3 Ann>Bo: planned", "3 Rotary: on_track"]
    expect tab.count(css(".trouble > *")) == 0
    wait(11m)
    for name in ["bo", "sue"] {
      expect since.outgoing_calls("MAIL {name}@").count(it => it.body.contains("on track again"))
        == 1
    }

    skip_to("03-03 08:31")
    expect village.journey() == ["3 Ann>Bo: missed", "3 Rotary: flagged"]
    expect tab.is_visible("Ann was the last to confirm") and tab.value("Day of the trip") == ""
    skip_to("03-03 09:00")
    village.bo.client.send(confirming(village.ann, "03-03 08:00"))
    expect village.journey() == ["3 Rotary: key_in_hand"]
  })
}

test "a trip that's called off is offered afresh, unless no trip would help" with test_tabs {
  play(() => {
    village = Village()
    id = village.book_scouts_by_trip()
    village.cy.client.send(village.calling_off_next_trip())
    tab = village.sue.client.open_tab("/visits/{id}")
    expect tab.texts(css(".repair > p")) == ["No handovers would be added."]
    enter_trip(tab, 1, "03-02 17:00-17:30")
    tab.click("Arrange it")
    expect village.journey() == ["2 Ann>Cy: planned", "3 Scouts: on_track"]

    each(copy village.ann, copy village.cy).client
      .send(Server.absences.add(day("03-01"), day("03-03")))
    wait(5s)
    expect tab.is_visible("No new chain would help")
    expect tab.has_text(css(".repair"), "Nothing rescues Scouts.")
      and tab.count(css(".rescue")) == 0
  })
}

test "visits are offered one at a time, and rescuing one keeps the next one's trip" with test_tabs {
  play(() => {
    (village, di) = (Village(), villager("Di"))
    Village { ann, cy, .. } = village
    _ = village.book_scouts_by_trip()
    school = village.book("School", di, "03-04 10:00-11:00", [trip(cy, di, "03-03 17:00-17:30")])
    ann.client.send(village.calling_off_next_trip())
    tab = village.sue.client.open_tab("/visits/{school}")
    expect tab.texts(css(".rescue :is(h2, legend)"))
      == ["A special trip would rescue School", "Ann to Di, between now and Thu 4 Mar, 10:00"]

    // There's now another way from Cy to Di, but their trip was agreed first.
    _ = add_occasion(occasion_details("Lunch", "03-03 12:00-13:00"), [cy, di])
    tab.type("Visit to rescue", "Scouts, Wed 3 Mar, 10:00–11:00")
    enter_trip(tab, 1, "03-02 12:00-12:30")
    tab.click("Arrange it")
    expect village.journey()
      == ["2 Ann>Cy: planned", "3 Scouts: on_track", "3 Cy>Di: planned", "4 School: on_track"]
    expect tab.is_visible("Wed 3 Mar, 17:00–17:30 · Special trip")
  })
}

test "the offer of a trip comes first, unless a chain helps" with test_tabs {
  play(() => {
    village = Village()
    _ = village.book("Rotary", village.bo, "03-03 10:00-11:00")
    chain_helps = each(false, true)
    if chain_helps { _ = village.book("Scouts", village.cy, "03-07 10:00-11:00") }
    skip_to("03-02 22:00")
    expect village.sue.client.open_tab("/").texts(css(".trouble .card h2"))
      == if chain_helps {
        ["A new chain would rescue Scouts", "A special trip would rescue Rotary"]
      } else {
        ["A special trip would rescue Rotary", "No new chain would help"]
      }
  })
}
