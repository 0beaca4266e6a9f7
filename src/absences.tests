import calls { Seen }
import test_tabs { css }
import server/scenarios
import ../share/wall_time { day }
import ./main { play }
import ./village { Village, add_occasion, give_key, occasion_details, skip_to, slot, villager }
import ./visit_lists
import ./people
import ./custody
import ./directory
import ./occasions
import ./occasion_lists

with scenarios

test "someone who is away is left out of meetings, until they take that back" with test_tabs {
  play(() => {
    village = Village()
    _ = village.book("Scouts", village.cy, "03-07 10:00-11:00")
    tab = village.ann.client.open_tab("/occasions")
    tab.type("First day away", "2027-03-06")
    tab.type("Last day away", "2027-03-05")
    tab.click("I'll be away")
    expect tab.is_visible("The last day is before the first.")
    tab.type("Last day away", "2027-03-09")
    tab.click("I'll be away")
    expect village.journey() == ["6 Ann>Cy: called_off", "7 Scouts: flagged"]

    tab.visit("/occasions/{village.choir}")
    expect tab.texts(css(".dates p"))[..3] == ["Ann, Bo", "Bo", "Ann, Bo"]
    expect tab.texts(css(".dates div small")) == ["Away: Ann"]
      and not tab.is_visible("I'll be there on Tue 9 Mar")
    tab.visit("/occasions")
    tab.click("Remove Sat 6 Mar to Tue 9 Mar 2027")
    expect village.journey() == ["6 Ann>Cy: planned", "7 Scouts: on_track"]
  })
}

test "a guide who is away can't be booked, and a visit that they had is flagged" {
  play(() => {
    village = Village()
    id = village.book("Scouts", village.ann, "03-03 10:00-11:00")
    village.ann.client.send(Server.absences.add(day("03-03"), day("03-03")))
    expect village.sue.client.send(Server.visit_lists.one(id)).visit.status
      == :flagged("Ann is away that day.")
    expect village.book("Rotary", village.ann, "03-03 14:00-15:00") fails e
      and e.message == "Ann is away that day."
    expect village.book("Rotary", village.bo, "03-03 10:00-11:00") fails e
      and e.message.starts_with("That overlaps")
    _ = village.book("Rotary", village.bo, "03-03 14:00-15:00")
  })
}

test "cancelling another visit keeps the chain to a guide who is away, for when they're back" {
  play(() => {
    village = Village()
    smiths = village.book("The Smiths", village.ann, "03-14 14:00-15:00")
    _ = village.book("Scouts", village.cy, "03-07 10:00-11:00")
    cy = village.cy.client
    cy.send(Server.absences.add(day("03-07"), day("03-07")))
    village.cancel(smiths)
    cy.send(Server.absences.remove(cy.send(Server.absences.mine())[0].id))
    expect village.journey() == ["6 Ann>Cy: planned", "7 Scouts: on_track"]
  })
}

test "another volunteer can't list, add or remove someone's time away" {
  play(() => {
    Village { sue, bo, cy, .. } = Village()
    adding = Server.absences.add(day("03-03"), day("03-04"), volunteer: bo.id)
    each(copy sue, copy bo).client.send(adding)
    id = copy bo.client.send(Server.absences.mine())[0].id
    cy.client.send(Server.absences.remove(id))
    for call in [adding, Server.absences.remove(id, volunteer: bo.id)] {
      expect cy.client.send(call) fails e and e.kind is :forbidden
    }

    expect cy.client.send(Server.absences.everyone()) fails e and e.kind is :forbidden
    expect cy.client.send(Server.absences.mine()).is_empty()
    expect bo.client.send(Server.absences.mine()).size == 1
  })
}

test "the secretary records time away for someone, and either of them can remove it"
    with test_tabs {
  play(() => {
    village = Village()
    _ = village.book("Rotary", village.bo, "03-03 10:00-11:00")
    village.cy.client.send(Server.absences.add(day("04-01"), day("04-08")))
    sue = village.sue.client.open_tab("/occasions")
    sue.type("Who is away?", village.bo.id)
    sue.type("First day away", "2027-03-03")
    sue.type("Last day away", "2027-03-04")
    sue.click("Record it")
    expect village.journey() == ["2 Ann>Bo: planned", "3 Rotary: flagged"]
    expect sue.texts(css(".away li div"))
      == ["Bo, Wed 3 Mar to Thu 4 Mar 2027", "Cy, Thu 1 Apr to Thu 8 Apr 2027"]

    bo = village.bo.client.open_tab("/occasions")
    expect bo.texts(css(".away li div")) == ["Wed 3 Mar to Thu 4 Mar 2027"]
    expect not bo.is_visible("Who is away?")
    if each(false, true) {
      sue.click("Remove Bo, Wed 3 Mar to Thu 4 Mar 2027")
    } else {
      bo.click("Remove Wed 3 Mar to Thu 4 Mar 2027")
    }

    expect village.journey() == ["2 Ann>Bo: planned", "3 Rotary: on_track"]
  })
}

test "someone who has left is no longer counted on, until they're back" {
  play(() => {
    village = Village()
    sue = village.sue.client
    _ = village.book("Rotary", village.bo, "03-03 10:00-11:00")
    _ = village.book("Scouts", village.cy, "03-07 10:00-11:00")
    sue.send(Server.people.set_disabled(village.bo.id, true))
    expect village.journey()
      == ["2 Ann>Bo: called_off", "3 Rotary: flagged", "4 Bo>Cy: called_off", "7 Scouts: flagged"]
    expect sue.send(Server.custody.announce(village.bo.id)) fails e
      and e.message == "Bo is no longer a volunteer."
    expect not sue.send(Server.directory.volunteers()).any(it => it.name == "Bo")
    sue.send(Server.people.set_disabled(village.bo.id, false))
    expect not village.journey().any(it => it.ends_with("flagged"))
  })
}

test "a holder who leaves keeps the key until whoever fetches it confirms" {
  play(() => {
    village = Village()
    village.sue.client.send(Server.people.set_disabled(village.ann.id, true))
    expect village.bo.client.send(Server.custody.whereabouts()).holder?.name == "Ann"
    give_key(village.sue, village.bo)
    expect village.bo.client.send(Server.custody.whereabouts()).is_mine
  })
}

test "a regular whose invitation is withdrawn is no longer listed" {
  play(() => {
    village = Village()
    sue = village.sue.client
    sue.send(Server.people.invite("Di", "di@example.com", :volunteer))
    di = sue.send(Server.directory.volunteers()).first_where(it => it.name == "Di") else never
    sue.send(Server.occasions.set_regular(village.choir, di.id, true))
    sue.send(Server.people.withdraw(di.id))
    expect sue.send(Server.occasion_lists.one(village.choir)).regulars.map(it => copy it.name)
      == ["Ann", "Bo"]
  })
}

// ## Choosing a chain

test "the key isn't sent to someone before a long absence, if afterward will do" {
  play(() => {
    village = Village()
    village.bo.client.send(Server.absences.add(day("03-03"), day("05-31")))
    _ = village.book("Rotary", village.bo, "06-09 10:00-11:00")
    expect village.journey() == ["1 Ann>Bo: planned", "9 Rotary: on_track"]
    skip_to("03-03 09:00")
    _ = village.book("School", village.ann, "04-10 10:00-11:00")
    expect village.journey()
      == ["10 School: key_in_hand", "1 Ann>Bo: planned", "9 Rotary: on_track"]
  })
}

test "nor to someone who is only to pass it on" {
  play(() => {
    (village, dee) = (Village(), villager("Dee"))
    _ = add_occasion(occasion_details("Chess", "03-03 18:00-19:00"), [copy village.bo, copy dee])
    village.bo.client.send(Server.absences.add(day("03-03"), day("05-31")))
    _ = village.book("Rotary", dee, "06-10 10:00-11:00")
    expect village.journey() == ["1 Ann>Bo: planned", "2 Bo>Dee: planned", "10 Rotary: on_track"]
  })
}

test "it goes early if nobody is away, or the holder will be, or there's no later chance" {
  play(() => {
    village = Village()
    match each(0..3) {
      0 => {}
      1 => village.ann.client.send(Server.absences.add(day("03-03"), day("05-31")))
      else => village.bo.client.send(Server.absences.add(day("03-03"), day("06-08")))
    }

    _ = village.book("Rotary", village.bo, "06-09 10:00-11:00")
    expect village.journey() == ["2 Ann>Bo: planned", "9 Rotary: on_track"]
  })
}

test "time away that's entered later leaves the plan alone, even through another booking" {
  play(() => {
    village = Village()
    _ = village.book("Rotary", village.bo, "06-09 10:00-11:00")
    village.bo.client.send(Server.absences.add(day("03-03"), day("05-31")))
    expect village.journey() == ["2 Ann>Bo: planned", "9 Rotary: on_track"]
    _ = village.book("School", village.bo, "06-10 10:00-11:00")
    expect village.journey() == ["2 Ann>Bo: planned", "9 Rotary: on_track", "10 School: on_track"]
  })
}
