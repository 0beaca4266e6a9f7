import test_tabs { BrowserTab, css }
import server/scenarios { becomes_true, wait }
import ./custody
import ./main { play }
import ./village { Village, holder_seen_by, skip_to }
import ./occasions

with scenarios, test_tabs

// The key goes from Ann to Bo on Tuesday, to Cy on Thursday, and back to Ann on Saturday.
fn busy_village() -> Village {
  village = Village()
  _ = village.book("Scouts", village.cy, "03-05 10:00-11:00")
  _ = village.book("The Smiths", village.ann, "03-07 14:00-15:00")
  village
}

fn cards(tab: BrowserTab) -> List<Text> { tab.texts(css(".duties :is(h3, p)")) }

test "each volunteer sees whom to give the key to, and when" {
  play(() => {
    village = busy_village()
    expect cards(village.bo.client.open_tab("/")) == [
      "Get the key from Ann", "Choir · 19:30–21:00 · tomorrow",
      "Give the key to Cy", "Bells · 19:00–20:00 · in 3 days",
    ]

    tab = village.cy.client.open_tab("/")
    expect cards(tab) == [
      "Get the key from Bo", "Bells · 19:00–20:00 · in 3 days",
      "Show Scouts round", "12 visitors · 10:00–11:00 · in 4 days",
      "Give the key to Ann", "Market · 09:00–12:00 · in 5 days",
    ]
    expect not tab.is_visible("I have the key")
    expect cards(village.sue.client.open_tab("/")).is_empty()
  })
}

test "everyone sees the key's journey" {
  play(() => {
    tab = busy_village().sue.client.open_tab("/")
    expect tab.texts(css(".journey :is(b, small, .badge)")) == [
      "Ann → Bo", "Tue 2 Mar, 19:30–21:00 · Choir",
      "Bo → Cy", "Thu 4 Mar, 19:00–20:00 · Bells",
      "Scouts", "Key on its way", "Fri 5 Mar, 10:00–11:00 · guided by Cy",
      "Cy → Ann", "Sat 6 Mar, 09:00–12:00 · Market",
      "The Smiths", "Key on its way", "Sun 7 Mar, 14:00–15:00 · guided by Ann",
    ]
  })
}

test "one press confirms a handover once, whatever the network does, and the giver sees it" {
  play(() => {
    village = busy_village()
    skip_to("03-02 20:00")
    (ann, bo) = (village.ann.client.open_tab("/"), village.bo.client.open_tab("/"))
    expect ann.is_visible("You have the key") and not ann.is_visible("I have the key")
    bo.set_network(each(:ok, :lost_request(1), :lost_reply(1)))
    bo.click("I have the key")
    expect becomes_true(30s, () => bo.is_visible("Thank you. You have the key."))
    expect becomes_true(5s, () => ann.is_visible("Bo has the key"))
    expect village.sue.client.send(Server.custody.log()).size == 2
  })
}

test "confirming before the occasion asks first" {
  play(() => {
    village = busy_village()
    tab = village.bo.client.open_tab("/")
    tab.click("I have the key")
    tab.click("Cancel")
    expect holder_seen_by(village.bo) == "Ann"
    tab.click("I have the key")
    tab.click("Yes, I have it")
    expect holder_seen_by(village.bo) == "Bo"
  })
}

test "an open page shows a missed handover by itself, and tells each person what it means" {
  play(() => {
    village = busy_village()
    skip_to("03-02 20:59")
    (ann, bo, cy) = (
      village.ann.client.open_tab("/"),
      village.bo.client.open_tab("/"),
      village.cy.client.open_tab("/"),
    )
    expect cy.count(css(".note, .broken")) == 0
    wait(1m)
    expect cy.texts(css(".journey .badge")) == ["Missed", "Flagged", "Flagged"]
    expect cy.texts(css(".note"))[..2] == [
      "The key is held up earlier in the chain, so this may change.",
      "Bo hasn't confirmed getting the key from Ann at Choir on Tue 2 Mar.",
    ]
    expect ann.is_visible("Bo hasn't confirmed. If you did hand it over, ask them to.")
    expect bo.is_visible(
      "Did Ann give it to you? If so, please confirm, since visits are waiting on it."
    )
  })
}

test "a volunteer who can't make it breaks the line from there on" {
  play(() => {
    tab = busy_village().cy.client.open_tab("/")
    tab.click("I can't make it on Sat 6 Mar")
    tab.click("I'll miss it")
    expect tab.texts(css(".journey .badge")) == ["Key on its way", "Can't happen", "Flagged"]
    expect tab.texts(css(".broken b")) == ["Cy → Ann", "The Smiths"]
  })
}

test "those further along hear that the key is held up by a handover that can't happen" {
  play(() => {
    village = busy_village()
    village.ann.client.send(Server.occasions.set_regular(village.choir, village.ann.id, false))
    expect village.bo.client.open_tab("/").texts(css(".note")) == [
      "You won't both be there now, so the secretary will look for another way.",
      "The key is held up earlier in the chain, so this may change.",
    ]
  })
}
