import test_tabs { BrowserTab, css }
import server/scenarios { wait }
import ./main { play }
import ./village { Village, skip_to, villager }
import ./absences
import ./people

with scenarios, test_tabs

fn booking_form(village: Village, date: Str) -> BrowserTab {
  tab = village.sue.client.open_tab("/")
  tab.click("Book a visit")
  tab.type("Name of the party", "Rotary")
  tab.type("How many people?", "8")
  tab.type("Date", date)
  tab
}

test "the form shows whom the key can reach, and the handovers that a booking then makes" {
  play(() => {
    village = Village()
    tab = booking_form(village, "2027-03-05")
    expect tab.texts(css(".guide :is(b, small)")) == [
      "Ann", "No new handovers", "Bo", "1 new handover", "Cy", "2 new handovers",
      "Admin", "1 special trip", "Sue", "1 special trip",
    ]

    tab.click("Book it")
    expect tab.is_visible("Choose a guide.")
    tab.click("Cy")
    expect tab.texts(css(".outcome .journey b")) == ["Ann → Bo", "Bo → Cy"]
    tab.click("Book it")
    expect village.journey() == ["2 Ann>Bo: planned", "4 Bo>Cy: planned", "5 Rotary: on_track"]
  })
}

test "it shows the handovers that a booking would replace, and warns of short notice" {
  play(() => {
    village = Village()
    _ = village.book("Scouts", village.cy, "03-07 10:00-11:00")
    skip_to("03-02 09:00")
    tab = booking_form(village, "2027-03-03")
    tab.click("Bo")
    expect tab.texts(css(".outcome .journey b")) == ["Ann → Bo", "Bo → Cy"]
    expect tab.texts(css(".dropped li")) == ["Ann → Cy at Market on Sat 6 Mar"]
    expect tab.is_visible("That's short notice, so ring Ann to make sure that they bring it.")
  })
}

test "a guide who can't have the key comes with the reason, and the nearest days that would work" {
  play(() => {
    village = Village()
    _ = village.book("Scouts", village.ann, "03-05 10:00-11:00")
    tab = booking_form(village, "2027-03-03")
    tab.click("Bo")
    expect tab.texts(css(".outcome .note"))[0].starts_with("That would strand Scouts on Fri 5 Mar")
    expect tab.texts(css(".outcome button"))
      == ["Wed 10 Mar", "Thu 11 Mar", "Fri 12 Mar", "Sat 13 Mar"]
    tab.click("Wed 10 Mar")
    expect tab.value("Date") == "2027-03-10" and tab.is_visible("The key can get there")
  })
}

test "hours that are taken are explained, and the end moves with the start" {
  play(() => {
    village = Village()
    _ = village.book("Scouts", village.ann, "03-05 14:30-15:30")
    tab = booking_form(village, "2027-03-05")
    expect tab.is_visible("That overlaps the visit by Scouts, 14:30–15:30.")
      and tab.count(css(".guide")) == 0
    tab.type("From", "15:30")
    tab.focus("Until")
    expect tab.value("Until") == "16:30" and tab.count(css(".guide")) == 5
  })
}

test "a booking that's overtaken on its way is refused, and what was typed stays" {
  play(() => {
    village = Village()
    tab = booking_form(village, "2027-03-03")
    tab.click("Bo")
    tab.set_network(:late_request(2s))
    tab.click("Book it")
    _ = village.book("Scouts", village.ann, "03-05 10:00-11:00")
    wait(5s)
    expect tab.texts(css(".form-error"))[0].starts_with("That would strand Scouts")
    expect tab.value("Name of the party") == "Rotary"
      and village.journey() == ["5 Scouts: key_in_hand"]
  })
}

test "a volunteer isn't offered the form" {
  play(() => {
    village = Village()
    tab = village.ann.client.open_tab("/")
    expect not tab.is_visible("Book a visit")
    tab.visit("/visits/new")
    expect not tab.is_visible("Book it")
    tab.visit("/visits/{village.book("School", village.ann, "03-05 10:00-11:00")}/move")
    expect not tab.is_visible("Save the change")
  })
}

test "a booking that would replace a missed handover says to ask its receiver first" {
  play(() => {
    village = Village()
    _ = village.book("Scouts", village.cy, "03-05 10:00-11:00")
    skip_to("03-03 09:00")
    tab = booking_form(village, "2027-03-04")
    tab.click("Ann")
    expect tab.texts(css(".outcome .alert"))
      == ["Ask Bo first. If they did get the key, they only have to confirm."]
  })
}

test "so does one that would replace a handover whose occasion is going on" {
  play(() => {
    village = Village()
    _ = village.book("Scouts", village.bo, "03-10 10:00-11:00")
    skip_to("03-02 20:45")
    tab = booking_form(village, "2027-03-04")
    tab.click("Ann")
    expect tab.texts(css(".outcome .alert"))
      == ["Ask Bo first. If they did get the key, they only have to confirm."]
    tab.click("Book it")
    expect village.journey()
      == ["4 Rotary: key_in_hand", "9 Ann>Bo: planned", "10 Scouts: on_track"]
  })
}

test "a booking doesn't replace a handover that was missed while it was on its way" {
  play(() => {
    village = Village()
    _ = village.book("Scouts", village.bo, "03-10 10:00-11:00")
    skip_to("03-02 20:59")
    tab = booking_form(village, "2027-03-11")
    tab.click("Bo")
    wait(50s)
    expect tab.texts(css(".outcome p")) == ["No new handovers are needed."]
    tab.set_network(:offline)
    tab.click("Book it")
    wait(10s)
    tab.set_network(:ok)
    wait(30s)
    expect village.journey() == ["2 Ann>Bo: missed", "10 Scouts: flagged"]
    expect tab.texts(css(".form-error"))
      == ["Bo may have been given the key by now. Ask them first."]

    tab.click("Book it")
    expect village.journey() == ["9 Ann>Bo: planned", "10 Scouts: on_track", "11 Rotary: on_track"]
  })
}

test "a move replaces a missed handover on the same terms" {
  play(() => {
    village = Village()
    id = village.book("Scouts", village.bo, "03-10 10:00-11:00")
    skip_to("03-03 09:00")
    tab = village.sue.client.open_tab("/visits/{id}/move")
    tab.click("Ann")
    expect tab.has_text(css(".outcome .alert"), "Ask Bo first.")
    tab.click("Save the change")
    expect village.journey() == ["10 Scouts: key_in_hand"]
  })
}

test "guides are listed by how many trips they need, and then those who can't, with the reason" {
  play(() => {
    (village, di) = (Village(), villager("Di"))
    _ = village.book("School", village.cy, "03-05 10:00-11:00")
    di.client.send(Server.absences.add(wall_time.day("03-03"), wall_time.day("03-03")))
    tab = booking_form(village, "2027-03-03")
    expect tab.texts(css(".guide :is(b, small)")) == [
      "Bo", "No new handovers", "Ann", "1 special trip", "Cy", "1 special trip",
      "Admin", "2 special trips", "Sue", "2 special trips", "Di", "Di is away that day.",
    ]

    expect tab.texts(css(".guide.by-trip b")) == ["Ann", "Cy", "Admin", "Sue"]
  })
}

// ## Special trips

// Fills in the first trip's fields or the second's, from hours such as "03-02 17:00-17:30".
pub fn enter_trip(tab: BrowserTab, number: Int, when: Str) {
  fields = ".trip:nth-of-type({number}) .fields"
  tab.type(css("{fields} > :nth-child(1) input"), "2027-{when[..5]}")
  tab.type(css("{fields} > :nth-child(2) input"), when[6..11])
  tab.type(css("{fields} > :nth-child(3) input"), when[12..])
}

test "the form suggests a trip, shows what it would change, and books it with the visit" {
  play(() => {
    village = Village()
    tab = booking_form(village, "2027-03-03")
    tab.type("From", "10:00")
    tab.focus("Until")
    expect tab.texts(css(".guide :is(b, small)")) == [
      "Ann", "No new handovers", "Bo", "1 new handover", "Admin", "1 special trip",
      "Cy", "1 special trip", "Sue", "1 special trip",
    ]

    tab.click("Cy")
    expect tab.texts(css(".trip legend")) == ["Ann to Cy, between now and Wed 3 Mar, 10:00"]
    enter_trip(tab, 1, "02-28 17:00-17:30")
    expect tab.texts(css(".trial .note")) == ["A trip can't start in the past."]
    enter_trip(tab, 1, "03-02 17:00-17:30")
    expect tab.texts(css(".trial .journey :is(b, small, .badge)"))
      == ["Ann → Cy", "Tue 2 Mar, 17:00–17:30 · Special trip"]
    tab.type("Place (optional)", "é".repeat(81))
    tab.click("Book it")
    expect tab.is_visible("Keep the place to 80 characters.") and village.journey().is_empty()

    tab.type("Place (optional)", "Cy's house")
    tab.set_network(each(:ok, :lost_reply(1)))
    tab.click("Book it")
    wait(30s)
    expect village.journey() == ["2 Ann>Cy: planned", "3 Rotary: on_track"]
    expect tab.is_visible("Tue 2 Mar, 17:00–17:30 · Special trip, Cy's house")
  })
}

test "either person can be changed, and a trip isn't sent once another guide is chosen" {
  play(() => {
    village = Village()
    village.ann.client.send(Server.absences.add(wall_time.day("03-03"), wall_time.day("03-03")))
    village.cy.client.send(Server.absences.add(wall_time.day("03-01"), wall_time.day("03-02")))
    tab = booking_form(village, "2027-03-03")
    tab.click("Cy")
    expect tab.has_text(css(".trip"), "Ann or Cy is away on each of those days")
    tab.type("Giver", "Bo")
    enter_trip(tab, 1, "03-03 08:00-08:30")
    expect tab.texts(css(".trial .journey b")) == ["Ann → Bo", "Bo → Cy"]
    tab.click("Sue")
    expect tab.value("Day of the trip") == "" and tab.value("Giver") == village.ann.id
    tab.click("Bo")
    tab.click("Book it")
    expect village.journey() == ["2 Ann>Bo: planned", "3 Rotary: on_track"]
  })
}

test "the form takes two trips, and shows the one that they replace" {
  play(() => {
    village = Village()
    _ = village.book_scouts_by_trip()
    _ = village.book("School", village.ann, "03-02 10:00-11:00")
    skip_to("03-01 13:00")
    tab = booking_form(village, "2027-03-02")
    tab.click("Bo")
    expect tab.texts(css(".trip legend")) == [
      "Ann to Bo, between Tue 2 Mar, 11:00 and Tue 2 Mar, 14:00",
      "Bo to Cy, between Tue 2 Mar, 15:00 and Wed 3 Mar, 10:00",
    ]

    enter_trip(tab, 1, "03-02 12:00-12:30")
    enter_trip(tab, 2, "03-02 16:00-16:30")
    expect tab.texts(css(".dropped li")) == ["Ann → Cy by special trip on Tue 2 Mar"]
    expect tab.is_visible("That's short notice, so ring Ann to make sure that they bring it.")
    tab.click("Book it")
    expect village.journey().filter(it => not it.contains(">"))
      == ["2 School: key_in_hand", "2 Rotary: on_track", "3 Scouts: on_track"]
  })
}

test "the move form takes a trip too, and warns of a receiver who can't confirm yet" {
  play(() => {
    village = Village()
    id = village.book("Scouts", village.bo, "03-10 10:00-11:00")
    village.sue.client.send(Server.people.invite("Di", "di@example.com", :volunteer))
    skip_to("03-03 09:00")
    tab = village.sue.client.open_tab("/visits/{id}/move")
    tab.click("Di")
    enter_trip(tab, 1, "03-09 12:00-12:30")
    expect tab.texts(css(".trial .alert")) == [
      "Di can't confirm yet, since they haven't accepted their invitation.",
      "Ask Bo first. If they did get the key, they only have to confirm.",
    ]

    tab.click("Save the change")
    expect village.journey() == ["9 Ann>Di: planned", "10 Scouts: on_track"]
  })
}
