import calls { Edit }
import tasks
import test_tabs { css }
import server/scenarios { becomes_true, kill, start, wait }
import ./journey { VisitStatus }
import ./main { play }
import ./village {
  Village, Villager, confirming, give_key, holder_seen_by, skip_to, slot, villager,
}
import ./visit_lists
import ./availability
import ./repairs
import ./museum
import ./people

with scenarios

test "the secretary names the first holder, who has the key once they confirm" with test_tabs {
  play(() => {
    (sue, ann) = (villager("Sue", :secretary), villager("Ann"))
    (office, home) = (sue.client.open_tab("/key"), ann.client.open_tab("/"))
    office.type("Who is getting it?", ann.id)
    office.click("Ask them to confirm")
    expect office.is_visible("Waiting for Ann to confirm that they have it.")
    expect office.is_visible("Nobody has signed for the key yet")

    wait(1s)
    home.click("Yes, I have the key")
    expect home.texts(css(".holder > div > *")) == ["You have the key", "Since Mon 1 Mar, 09:00"]
    expect becomes_true(3s, () => office.is_visible("Ann has the key"))
  })
}

test "the log lists each change of holder, newest first" with test_tabs {
  play(() => {
    (sue, ann, bo) = (villager("Sue", :secretary), villager("Ann"), villager("Bo"))
    give_key(sue, ann)
    skip_to("03-03 15:30")
    give_key(ann, bo)
    tab = ann.client.open_tab("/key")
    expect tab.texts(css("tbody tr > *"))
      == ["Wed 3 Mar 2027, 15:30", "Bo", "Ann", "—", "Mon 1 Mar 2027, 09:00", "Ann", "—", "—"]
    expect tab.is_visible("Since Wed 3 Mar, 15:30") and not tab.is_visible("Ask them to confirm")
  })
}

test "the Key page is sent the last 1,000 lines of the log" {
  set_time_limit(2m)
  play(() => {
    Village { ann, bo, .. } = Village()
    for _ in 0..510 {
      give_key(ann, bo)
      give_key(bo, ann)
    }

    lines = ann.client.send(Server.custody.log())
    expect lines.size == 1000 and lines[0].number == 1021 and lines[999].number == 22
  })
}

test "nobody can take the key, or confirm for someone else" {
  play(() => {
    (sue, ann, bo, cy) =
      (villager("Sue", :secretary), villager("Ann"), villager("Bo"), villager("Cy"))
    give_key(sue, ann)
    expect bo.client.send(Server.custody.announce(bo.id)) fails e and e.kind is :forbidden
    expect ann.client.send(Server.custody.announce(ann.id)) fails e
      and e.message == "Ann already has the key."

    ann.client.send(Server.custody.announce(bo.id))
    for other in [copy sue, copy cy] {
      expect other.client.send(Server.custody.confirm_announced()) fails e and e.kind is :forbidden
    }

    expect cy.client.send(Server.custody.withdraw(bo.id)) fails e and e.kind is :forbidden
    expect holder_seen_by(cy) == "Ann"
  })
}

test "a handover that's been withdrawn can't be confirmed, nor a confirmed one withdrawn" {
  play(() => {
    (sue, ann, bo) = (villager("Sue", :secretary), villager("Ann"), villager("Bo"))
    give_key(sue, ann)
    ann.client.send(Server.custody.announce(bo.id))
    each(copy ann, copy bo).client.send(Server.custody.withdraw(bo.id))
    expect bo.client.send(Server.custody.confirm_announced()) fails e and e.kind is :forbidden

    give_key(ann, bo)
    expect sue.client.send(Server.custody.withdraw(bo.id)) fails e
      and e.message == "That handover is no longer expected."
    expect holder_seen_by(ann) == "Bo"
  })
}

test "the holder is warned of the visits that an extra handover would strand" with test_tabs {
  play(() => {
    village = Village()
    _ = village.book("Rotary", village.bo, "03-03 10:00-11:00")
    _ = village.book("The Smiths", village.ann, "03-07 14:00-15:00")
    tab = village.ann.client.open_tab("/key")
    tab.type("Who is getting it?", village.cy.id)
    expect tab.texts(css(".alert"))
      == ["From there, no chain would get the key to Rotary on Wed 3 Mar."]
    tab.type("Who is getting it?", village.bo.id)
    expect tab.count(css(".alert")) == 0
  })
}

// ## An extra handover that isn't confirmed

// Ann is to guide School on 20 March. At 10:00 on 1 March she says that she's giving Cy the key.
pub fn village_awaiting_cy() -> Village {
  village = Village()
  _ = village.book("School", village.ann, "03-20 10:00-11:00")
  skip_to("03-01 10:00")
  village.ann.client.send(Server.custody.announce(village.cy.id))
  village
}

fn first_status(village: Village) -> VisitStatus {
  copy village.sue.client.send(Server.visit_lists.all())[0].status
}

test "an extra handover is missed after 24 hours, which flags even the holder's own visit" {
  play(() => {
    village = village_awaiting_cy()
    skip_to("03-02 09:59")
    expect first_status(village) == :key_in_hand
    if each(false, true) {
      kill()
      start([])
    }

    skip_to(each("03-02 10:01", "03-19 09:00"))
    expect first_status(village) is :flagged(reason) and reason.contains("Cy")
    expect holder_seen_by(village.sue) == "Ann"
  })
}

const ask_cy = "An extra handover to Cy has been missed, so ask Cy first. If they have the key, they should confirm. If not, call the handover off on the Key page."

test "meanwhile a booking, a move and a repair are refused, until it's called off" {
  play(() => {
    village = village_awaiting_cy()
    Village { sue, ann, bo, cy, .. } = village
    rotary = village.book("Rotary", bo, "03-24 10:00-11:00")
    skip_to("03-02 11:00")
    expect village.book("Scouts", ann, "03-10 10:00-11:00") fails e and e.message == ask_cy
    expect village.move(rotary, bo, "03-24 10:00-11:00") fails e and e.message == ask_cy
    booked = slot(bo, "03-24 10:00-11:00")
    expect sue.client.send(Server.availability.guides("", booked.hours)).problem == ask_cy
    expect sue.client.send(Server.repairs.preview()).refusal == ask_cy
    expect village.repair() fails e and e.message == ask_cy

    each(copy sue, copy ann, copy cy).client.send(Server.custody.withdraw(cy.id))
    expect village.journey()
      == ["20 School: key_in_hand", "23 Ann>Bo: planned", "24 Rotary: on_track"]
    _ = village.book("Scouts", ann, "03-10 10:00-11:00")
  })
}

test "meanwhile a visit can be cancelled, and the others keep their handovers" {
  play(() => {
    village = village_awaiting_cy()
    _ = village.book("Rotary", village.bo, "03-24 10:00-11:00")
    scouts = village.book("Scouts", village.cy, "03-26 10:00-11:00")
    skip_to("03-02 11:00")
    village.cancel(scouts)
    expect village.journey() == ["20 School: flagged", "23 Ann>Bo: planned", "24 Rotary: flagged"]
  })
}

test "it ends when its receiver confirms, however late" {
  play(() => {
    village = village_awaiting_cy()
    skip_to(each("03-02 11:00", "03-04 23:00"))
    village.cy.client.send(Server.custody.confirm_announced())
    expect holder_seen_by(village.sue) == "Cy"
    expect village.journey() == ["6 Cy>Ann: planned", "20 School: on_track"]
  })
}

test "of a planned handover's receiver and its own, whoever confirms first ends it" {
  play(() => {
    village = village_awaiting_cy()
    _ = village.book("Rotary", village.bo, "03-03 10:00-11:00")
    skip_to("03-02 20:00")
    receivers = [copy village.bo, copy village.cy]
    confirmations = [confirming(village.ann, "03-02 19:30"), Server.custody.confirm_announced()]
    simulate(only: [], () => {
      replies = tasks.map_index(2, i => receivers[i].client.post_call(confirmations[i]))
      expect replies.count(reply => reply.status() == 403) == 1
      expect village.journey().last() == "20 School: on_track"
    })
  })
}

test "announcing another in its place doesn't restart the hours, but one after a call-off does" {
  play(() => {
    village = village_awaiting_cy()
    sue = village.sue.client
    skip_to("03-02 09:00")
    sue.send(Server.custody.announce(village.bo.id))
    skip_to("03-02 10:01")
    expect first_status(village)
      == :flagged("Bo hasn't confirmed getting the key by an extra handover.")

    sue.send(Server.custody.withdraw(village.bo.id))
    sue.send(Server.custody.announce(village.bo.id))
    skip_to("03-03 10:00")
    expect first_status(village) == :key_in_hand
  })
}

test "a new time zone makes the 24 hours neither longer nor shorter" {
  play(() => {
    village = village_awaiting_cy()
    saved = village.sue.client.send(Server.museum.settings())
    moved = museum.Settings { ..saved, zone: each("America/Chicago", "Asia/Tokyo") }
    _ = village.sue.client.send(Server.museum.change(Edit.of(saved, moved)))
    skip_to("03-02 09:59")
    expect first_status(village) == :key_in_hand
    skip_to("03-02 10:01")
    expect first_status(village) is :flagged(_)
  })
}

test "disabling its receiver calls it off, unless it's already been missed" {
  play(() => {
    village = village_awaiting_cy()
    is_missed = each(false, true)
    if is_missed { skip_to("03-02 10:01") }
    village.sue.client.send(Server.people.set_disabled(village.cy.id, true))
    skip_to("03-02 11:00")
    expect (first_status(village) is :flagged(_)) == is_missed
  })
}

test "each page says that it's missed, and the secretary can call it off there" with test_tabs {
  play(() => {
    village = village_awaiting_cy()
    rotary = village.book("Rotary", village.bo, "03-24 10:00-11:00")
    skip_to("03-02 09:59")
    (sue, bo, cy) = (
      village.sue.client.open_tab("/"),
      village.bo.client.open_tab("/"),
      village.cy.client.open_tab("/"),
    )
    expect sue.count(css(".announcement .badge, .flags, .repair, .broken")) == 0
    wait(2m)
    expect sue.texts(css(".holder h2, .announcement :is(.badge, p)")) == [
      "Ann was the last to confirm",
      "Missed",
      "Cy hasn't confirmed getting it, so nobody is sure where it is.",
    ]
    expect sue.texts(css(".trouble p"))
      == ["Cy hasn't confirmed getting the key by an extra handover.", ask_cy]
    expect sue.texts(css(".broken b")) == ["School", "Ann → Bo", "Rotary"]
    expect cy.is_visible("Missed") and cy.is_visible("Yes, I have the key")
    expect bo.is_visible("The key is held up earlier in the chain, so this may change.")
    bo.visit("/visits/{rotary}")
    expect bo.count(css(".broken")) == 3
    bo.visit("/calendar")
    expect Set.of(bo.texts(css(".keeper span"))) == Set.of(["Not sure"])

    sue.click("Call that off")
    expect sue.count(css(".announcement, .flags, .repair, .broken")) == 0
    expect sue.texts(css(".journey .badge")) == ["Guide has the key", "Key on its way"]
  })
}

test "the Key page can announce another in its place" with test_tabs {
  play(() => {
    village = village_awaiting_cy()
    skip_to("03-02 09:00")
    tab = village.sue.client.open_tab("/key")
    expect tab.is_visible("This would take the place of the handover to Cy.")
    tab.type("Who is getting it?", village.bo.id)
    tab.click("Ask them to confirm")
    expect tab.is_visible("Waiting for Bo to confirm that they have it.")
    skip_to("03-02 10:01")
    expect tab.is_visible("Bo hasn't confirmed getting it, so nobody is sure where it is.")
  })
}

test "while a planned handover is missed, the card says who was the last to confirm"
    with test_tabs {
  play(() => {
    village = Village()
    _ = village.book("Rotary", village.bo, "03-03 10:00-11:00")
    skip_to("03-02 20:59")
    (ann, cy) = (village.ann.client.open_tab("/"), village.cy.client.open_tab("/key"))
    expect ann.is_visible("You have the key") and cy.is_visible("Ann has the key")
    skip_to("03-02 21:00")
    expect ann.is_visible("You were the last to confirm")
    expect cy.is_visible("Ann was the last to confirm")
    village.bo.client.send(confirming(village.ann, "03-02 19:30"))
    expect becomes_true(5s, () => cy.is_visible("Bo has the key"))
  })
}
