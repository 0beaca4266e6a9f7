import test_tabs { BrowserTab, css }
import server/scenarios { anonymous, becomes_true, checkpoint }
import ./account { mailed_code }
import ./main { play }
import ./village { Village, Villager }
import ./occasions
import ./people
import ./reset

with scenarios, test_tabs

const about_di = "Di can't confirm yet, since they haven't accepted their invitation."

// Sue invites Di, who doesn't accept, and ticks her for these occasions. Di can't send anything.
fn invite_di(village: Village, occasion_ids: [Text]) -> Villager {
  sue = village.sue.client
  sue.send(Server.people.invite("Di", "di@example.com", :volunteer))
  di = sue.send(Server.directory.volunteers()).first_where(it => it.name == "Di") else never
  for id in occasion_ids { sue.send(Server.occasions.set_regular(id, di.id, true)) }
  Villager { client: anonymous(), id: di.id }
}

fn warnings(tab: BrowserTab) -> List<Text> { tab.texts(css(".invitee")) }

test "the secretary is warned of a receiver who can't confirm yet, until they set a password" {
  play(() => {
    village = Village()
    since = checkpoint()
    _ = invite_di(village, [copy village.choir])
    tab = village.sue.client.open_tab("/visits/new?date=2027-03-03")
    tab.type("Name of the party", "Rotary")
    tab.type("How many people?", "8")
    tab.type("From", "10:00")
    tab.click("Bo")
    expect warnings(tab).is_empty()
    tab.click("Di")
    expect warnings(tab) == [about_di]
    tab.click("Book it")
    expect village.journey() == ["2 Ann>Di: planned", "3 Rotary: on_track"]

    expect warnings(tab) == [about_di]
    for path in ["/", "/key"] {
      tab.visit(path)
      expect warnings(tab) == [about_di]
      expect warnings(village.ann.client.open_tab(path)).is_empty()
    }

    expect village.ann.client.send(Server.directory.invitees()).is_empty()
    anonymous().send(Server.reset.set_password(mailed_code("di", since), "a-password"))
    expect becomes_true(5s, () => warnings(tab).is_empty())
  })
}

test "a move and a repair warn of someone who would only carry the key, if that's new" {
  play(() => {
    village = Village()
    id = village.book("Scouts", village.cy, "03-05 10:00-11:00")
    _ = invite_di(village, [copy village.choir, copy village.bells])
    village.bo.client.send(Server.occasions.set_regular(village.choir, village.bo.id, false))
    tab = village.sue.client.open_tab("/visits/{id}/move")
    expect tab.texts(css(".outcome :is(b, .invitee)")) == ["Ann → Di", about_di, "Di → Cy"]
    tab.visit("/")
    expect tab.texts(css(".repair :is(b, .invitee)")) == ["Ann → Di", about_di, "Di → Cy"]

    tab.click("Change the plan")
    tab.visit("/visits/{id}/move")
    expect tab.is_visible("No new handovers are needed.") and warnings(tab).is_empty()
  })
}

test "so does the form for an extra handover, when a secretary uses it" {
  play(() => {
    village = Village()
    di = invite_di(village, [])
    (sue, ann) = (village.sue.client.open_tab("/key"), village.ann.client.open_tab("/key"))
    ann.type("Who is getting it?", di.id)
    sue.type("Who is getting it?", village.bo.id)
    expect warnings(ann).is_empty() and warnings(sue).is_empty()
    sue.type("Who is getting it?", di.id)
    expect sue.texts(css("form .invitee")) == [about_di]
    sue.click("Ask them to confirm")
    expect sue.texts(css(".announcement .invitee")) == [about_di]
  })
}
