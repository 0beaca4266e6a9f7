import calls { Edit }
import test_tabs { css }
import server/scenarios
import ./account
import ./main { play }
import ./village { Village, add_occasion, occasion_details, skip_to, villager }

with scenarios, test_tabs

const choir = occasion_details("Choir practice", "03-02 19:30-21:00")

test "one volunteer adds an occasion, and another says that they go too" {
  play(() => {
    (ann, bo) = (villager("Ann").client.open_tab("/occasions"), villager("Bo").client)
    expect ann.count(css(".empty")) == 1
    ann.click("Add an occasion")
    ann.type("What is it?", "Market day")
    ann.type("Where?", "The square")
    ann.type("How often?", "monthly")
    ann.type("First date", "2027-02-13")
    ann.type("From", "09:00")
    ann.type("Until", "08:00")
    ann.click("Add")
    expect ann.is_visible("It has to end after it starts, on the same day.")
    ann.type("Until", "12:00")
    ann.click("Add")
    expect ann.texts(css(".cards p"))
      == ["The second Saturday of the month, 09:00–12:00", "The square"]
    expect ann.attribute(css(".leaf"), "aria-label") == "Sat 13 Mar"

    tab = bo.open_tab("/occasions")
    tab.click("I go to Market day")
    expect tab.texts(css(".person > span:last-child")) == ["Ann", "Bo"]
    tab.click("I go to Market day")
    expect tab.texts(css(".person > span:last-child")) == ["Ann"]
  })
}

test "occasions are listed soonest first, and go once they're over" {
  play(() => {
    ann = villager("Ann")
    _ = add_occasion(occasion_details("Market", "02-27 09:00-12:00"), [copy ann])
    _ = add_occasion(choir, [copy ann])
    _ = add_occasion(occasion_details("Coffee", "03-01 10:00-11:00", :once), [copy ann])
    expect ann.client.open_tab("/occasions").texts(css(".cards h2"))
      == ["Coffee", "Choir practice", "Market"]
    skip_to("03-01 11:00")
    expect ann.client.open_tab("/occasions").texts(css(".cards h2")) == ["Choir practice", "Market"]
  })
}

test "each date shows who is coming, who isn't, and whether it's called off" {
  play(() => {
    (ann, bo) = (villager("Ann"), villager("Bo"))
    id = add_occasion(choir, [copy ann, copy bo])
    ann.client.open_tab("/occasions/{id}").click("Call off Tue 16 Mar")
    tab = bo.client.open_tab("/occasions/{id}")
    tab.click("I can't make it on Tue 9 Mar")
    expect tab.texts(css(".dates p"))[..4] == ["Ann, Bo", "Ann", "Called off", "Ann, Bo"]
    expect tab.texts(css(".dates div small")) == ["Not coming: Bo"]
    expect not tab.is_visible("Call off Tue 2 Mar") and not tab.is_visible("Ann goes")
    tab.click("I'll be there on Tue 9 Mar")
    expect tab.texts(css(".dates p"))[1] == "Ann, Bo"
  })
}

test "the secretary adds a regular, changes the occasion and removes it" {
  play(() => {
    (sue, ann, _) = (villager("Sue", :secretary), villager("Ann"), villager("Bo"))
    tab = sue.client.open_tab("/occasions/{add_occasion(choir, [ann])}")
    tab.click("Bo goes")
    expect tab.texts(css(".dates p"))[0] == "Ann, Bo" and tab.is_visible("Ann goes")
    tab.click("Change")
    tab.type("Last date, if it has one", "2027-03-09")
    tab.click("Save")
    expect tab.is_visible("Every Tuesday until Tue 9 Mar, 19:30–21:00")
      and tab.count(css(".dates li")) == 2
    tab.click("Remove")
    tab.click("Remove it")
    expect tab.address() == "/occasions" and tab.count(css(".empty")) == 1
  })
}

test "a date on which the key changes hands says so" {
  play(() => {
    village = Village()
    _ = village.book("Rotary", village.ann, "03-05 10:00-11:00")
    _ = village.book("Scouts", village.bo, "03-10 10:00-11:00")
    tab = village.bo.client.open_tab("/occasions/{village.choir}")
    expect tab.count(css(".badge")) == 1
    expect tab.texts(css(".dates li:nth-child(2) .badge")) == ["Key: Ann → Bo"]
  })
}

test "the secretary says that a regular will miss a date, and either of them can take that back" {
  play(() => {
    village = Village()
    _ = village.book("Rotary", village.bo, "03-03 10:00-11:00")
    sue = village.sue.client.open_tab("/occasions/{village.choir}")
    expect sue.texts(css("option")) == ["Myself", "Ann", "Bo"]
    sue.type("Answer for", village.bo.id)
    sue.click("Bo can't make it on Tue 2 Mar")
    expect village.journey() == ["2 Ann>Bo: called_off", "3 Rotary: flagged"]

    bo = village.bo.client.open_tab("/occasions/{village.choir}")
    expect bo.texts(css(".dates div small")) == ["Not coming: Bo"]
    expect not bo.is_visible("Answer for")
    if each(false, true) {
      sue.click("Bo will be there on Tue 2 Mar")
    } else {
      bo.click("I'll be there on Tue 2 Mar")
    }

    expect village.journey() == ["2 Ann>Bo: planned", "3 Rotary: on_track"]
  })
}

test "the page opens on the next few dates, and any in the coming year can be called off" {
  play(() => {
    village = Village()
    _ = village.book("School", village.ann, "08-09 10:00-11:00")
    _ = village.book("Rotary", village.bo, "08-11 10:00-11:00")
    tab = village.sue.client.open_tab("/occasions/{village.choir}")
    expect tab.count(css(".dates li")) == 8
    tab.click("Show the whole year")
    expect tab.count(css(".dates li")) == 53 and not tab.is_visible("Show the whole year")
    tab.click("Call off Tue 10 Aug")
    expect village.journey()
      == ["9 School: key_in_hand", "10 Ann>Bo: called_off", "11 Rotary: flagged"]
    tab.click("Put back Tue 10 Aug")
    expect village.journey()
      == ["9 School: key_in_hand", "10 Ann>Bo: planned", "11 Rotary: on_track"]
  })
}

test "a regular can skip the last date of the coming year" {
  play(() => {
    ann = villager("Ann")
    tab = ann.client.open_tab("/occasions/{add_occasion(choir, [copy ann])}")
    tab.click("Show the whole year")
    tab.click("I can't make it on Tue 29 Feb")
    expect tab.texts(css(".dates li:last-child div small")) == ["Not coming: Ann"]
  })
}

test "an occasion that's called off for months is listed with its next date after that" {
  play(() => {
    ann = villager("Ann")
    id = add_occasion(choir, [copy ann])
    for week in 0..10 {
      ann.client.send(Server.occasions.set_called_off(id, days_after(choir.date, 7 * week), true))
    }

    expect ann.client.send(Server.occasion_lists.all())[0].next == wall_time.day("05-11")
  })
}

test "a button that answers for someone with a long name fits a phone" {
  set_time_limit(2m)
  play(() => {
    village = Village()
    saved = village.bo.client.send(Server.account.me()).profile
    renamed = account.Profile { ..saved, name: "The Reverend Bartholomew Featherstonehaugh-Smythe" }
    _ = village.bo.client.send(Server.account.set_profile(Edit.of(saved, renamed)))
    tab = village.sue.client.open_tab("/occasions/{village.choir}")
    tab.resize(360, 800)
    tab.type("Answer for", village.bo.id)
    expect not tab.overflows_horizontally(css("html"))
  })
}
