import calls { Edit }
import test_tabs { css }
import server/scenarios { wait }
import ./availability { enter_trip }
import ./main { play }
import ./museum
import ./village { Village, skip_to, slot }

with scenarios, test_tabs

test "a visit's page shows the way to it, and its contact details only to those who need them" {
  play(() => {
    village = Village()
    _ = village.book("Rotary", village.bo, "03-03 10:00-11:00")
    party = Party { name: "Scouts", size: 12, contact: "Akela", notes: "No stairs" }
    id = village.sue.client.send(Server.visits.book(slot(village.cy, "03-05 10:00-11:00"), party))
    _ = village.book("The Smiths", village.ann, "03-07 14:00-15:00")

    guide = village.cy.client.open_tab("/visits/{id}")
    expect guide.is_visible("Friday 5 March 2027, 10:00–11:00")
    expect guide.texts(css(".journey b")) == ["Ann → Bo", "Rotary", "Bo → Cy", "Scouts"]
    expect guide.texts(css("dd:not(.people)")) == ["Key on its way", "12", "Akela", "No stairs"]
    expect not guide.is_visible("Cancel visit") and not guide.is_visible("Edit these details")
    expect village.bo.client.open_tab("/visits/{id}").texts(css("dt"))
      == ["Status", "Guide", "Visitors"]
  })
}

test "the secretary edits a visit, moves it and cancels it" {
  play(() => {
    village = Village()
    tab = village.sue.client.open_tab(
      "/visits/{village.book("Scouts", village.bo, "03-03 10:00-11:00")}"
    )
    tab.click("Edit these details")
    tab.type("How many people?", "14")
    tab.type("Notes for the guide", "No stairs")
    tab.click("Save")
    expect tab.texts(css("dd:not(.people)")) == ["Key on its way", "14", "No stairs"]

    tab.click("Change time or guide")
    expect tab.is_checked("Bo")
    tab.type("Date", "2027-03-07")
    tab.click("Cy")
    tab.click("Save the change")
    expect tab.texts(css(".journey b")) == ["Ann → Cy", "Scouts"] and tab.is_visible("No stairs")

    tab.click("Cancel visit")
    tab.click("Cancel it")
    expect tab.is_visible("Cancelled") and not tab.is_visible("Cancel visit")
    expect village.journey().is_empty()
  })
}

test "the table lists the visits to come first, and then the past ones" {
  play(() => {
    village = Village()
    _ = village.book("Scouts", village.cy, "03-07 10:00-11:00")
    _ = village.book("School", village.ann, "03-01 10:00-11:00")
    _ = village.book("Rotary", village.ann, "03-01 14:00-15:00")
    _ = village.book("The Smiths", village.ann, "03-02 14:00-15:30")
    skip_to("03-02 09:00")
    tab = village.bo.client.open_tab("/visits")
    expect tab.texts(css("tbody a")) == ["The Smiths", "Scouts", "Rotary", "School"]
    expect tab.texts(css("tbody .badge")) == ["Guide has the key", "Key on its way", "Over", "Over"]
    expect tab.texts(css("tbody tr > *"))[..6]
      == ["The Smiths", "Tue 2 Mar 2027", "14:00–15:30", "Ann", "Guide has the key", "12"]
  })
}

test "every screen fits a phone and a tablet, even with long names" {
  set_time_limit(5m)
  play(() => {
    village = Village()
    saved = village.sue.client.send(Server.museum.settings())
    renamed = museum.Settings { ..saved, name: "The Nether Wallop Museum of Rural Life" }
    _ = village.sue.client.send(Server.museum.change(Edit.of(saved, renamed)))
    id = village.book(
      "The Nether Wallop and District Family History Society",
      village.cy,
      "03-05 10:00-11:00",
    )
    skip_to("03-03 09:00")
    tab = village.sue.client.open_tab("/")
    tab.resize(each(360, 800), 800)
    for path in [
      "/",
      "/calendar",
      "/visits",
      "/visits/{id}",
      "/visits/{id}/move",
      "/occasions",
      "/occasions/{village.choir}",
      "/key",
      "/office",
      "/account",
    ] {
      tab.visit(path)
      expect not tab.overflows_horizontally(css("html"))
    }
  })
}

// ## Undoing a cancellation

test "a cancelled visit's page shows the secretary what an undo would do, and nobody else" {
  play(() => {
    village = Village()
    id = village.book("Rotary", village.bo, "03-10 10:00-11:00")
    tab = village.sue.client.open_tab("/visits/{id}")
    expect not tab.is_visible("Undo the cancellation")
    tab.click("Cancel visit")
    tab.click("Cancel it")
    skip_to("03-02 12:00")
    guide = village.bo.client.open_tab("/visits/{id}")
    expect guide.is_visible("Cancelled") and not guide.is_visible("Undo the cancellation")

    expect tab.texts(css(".undo :is(h2, b, small, .alert)")) == [
      "It can be brought back",
      "Ann → Bo",
      "Tue 2 Mar, 19:30–21:00 · Choir",
      "That's short notice, so ring Ann to make sure that they bring it.",
    ]

    tab.click("Undo the cancellation")
    expect tab.is_visible("The visit is back on.") and tab.is_visible("Key on its way")
    expect tab.texts(css(".journey b")) == ["Ann → Bo", "Rotary"]
    expect tab.is_visible("Cancel visit") and not tab.is_visible("Undo the cancellation")
  })
}

test "an undo whose reply is lost is still done once" {
  play(() => {
    village = Village()
    id = village.book("Rotary", village.bo, "03-03 10:00-11:00")
    village.cancel(id)
    tab = village.sue.client.open_tab("/visits/{id}")
    tab.set_network(:lost_reply(1))
    tab.click("Undo the cancellation")
    wait(30s)
    expect village.journey() == ["2 Ann>Bo: planned", "3 Rotary: on_track"]
    expect tab.is_visible("Key on its way") and not tab.is_visible("That visit isn't cancelled.")
  })
}

test "the undo is offered until the visit was to start" {
  play(() => {
    village = Village()
    id = village.book("School", village.ann, "03-03 10:00-11:00")
    village.cancel(id)
    skip_to("03-03 09:55")
    tab = village.sue.client.open_tab("/visits/{id}")
    expect tab.is_visible("Undo the cancellation")
    skip_to(each("03-03 10:00", "03-03 10:05"))
    expect tab.is_visible("Cancelled") and not tab.is_visible("Undo the cancellation")
  })
}

test "the offer says what stands in its way, until that's gone" {
  play(() => {
    village = Village()
    id = village.book("School", village.ann, "03-20 10:00-11:00")
    village.cancel(id)
    rotary = village.book("Rotary", village.ann, "03-20 10:30-11:30")
    tab = village.sue.client.open_tab("/visits/{id}")
    expect tab.texts(css(".undo .note")) == ["That overlaps the visit by Rotary, 10:30–11:30."]
    village.cancel(rotary)
    wait(5s)
    tab.click("Undo the cancellation")
    expect tab.is_visible("Guide has the key")
  })
}

test "it says whom to ask before a missed handover is replaced, by a chain or by a trip" {
  play(() => {
    village = Village()
    needs_trip = each(false, true)
    date = if needs_trip { 3 } else { 10 }
    id = village.book("Rotary", village.bo, "03-{date.zero_pad(2)} 10:00-11:00")
    skip_to("03-02 22:00")
    village.cancel(id)
    tab = village.sue.client.open_tab("/visits/{id}")
    if needs_trip { enter_trip(tab, 1, "03-03 08:00-08:30") }
    expect tab.has_text(css(".undo"), "Ask Bo first.")
    tab.click("Undo the cancellation")
    expect village.journey()
      == ["{if needs_trip { 3 } else { 9 }} Ann>Bo: planned", "{date} Rotary: on_track"]
  })
}

test "it takes a new trip in place of one that was dropped, each time" {
  play(() => {
    village = Village()
    id = village.book_scouts_by_trip()
    tab = village.sue.client.open_tab("/visits/{id}")
    for _ in 0..2 {
      tab.click("Cancel visit")
      tab.click("Cancel it")
      expect tab.texts(css(".undo :is(h2, legend)")) == [
        "Bringing it back needs 1 new special trip",
        "Ann to Cy, between now and Wed 3 Mar, 10:00",
      ]

      expect tab.value("Day of the trip") == ""
      enter_trip(tab, 1, "03-02 18:00-18:30")
      tab.click("Undo the cancellation")
      expect village.journey() == ["2 Ann>Cy: planned", "3 Scouts: on_track"]
    }
  })
}
