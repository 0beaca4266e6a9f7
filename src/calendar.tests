import test_tabs { BrowserTab, css }
import server/scenarios
import ./main { play }
import ./village { Village, confirming, skip_to }

with scenarios, test_tabs

// What's written in a day's cell. March 2027 begins on a Monday, so its cells are numbered as its
// days are.
fn cell(tab: BrowserTab, number: Int) -> List<Text> {
  tab.texts(css(".month > li:nth-child({number}) :is(.entry > *, .quiet, .keeper span)"))
}

test "each day has its visits, handovers and occasions, and says when the key changes hands" {
  play(() => {
    village = Village()
    _ = village.book("Scouts", village.cy, "03-05 10:00-11:00")
    _ = village.book("Rotary", village.bo, "03-04 14:00-15:00")
    skip_to("03-02 20:00")
    village.bo.client.send(confirming(village.ann, "03-02 19:30"))
    skip_to("03-03 09:00")
    tab = village.cy.client.open_tab("/calendar")
    expect cell(tab, 1) == ["Ann got the key", "Ann"]
    expect cell(tab, 2) == ["Bo got the key", "Bo"]
    expect cell(tab, 3).is_empty() and tab.texts(css("[aria-current=date] h2")) == ["Wed 3"]
    expect cell(tab, 4) == ["Rotary", "14:00 · Bo", "Bo → Cy", "19:00 · Bells", "Cy"]
    expect cell(tab, 5) == ["Scouts", "10:00 · Cy"]
    expect cell(tab, 6) == ["09:00 Market"]
    expect cell(tab, 8) == ["Cy"]
    expect tab.count(css(".had")) == 3 and tab.count(css(".book")) == 0
  })
}

test "nobody is said to have the key after a missed handover" {
  play(() => {
    village = Village()
    _ = village.book("Scouts", village.cy, "03-05 10:00-11:00")
    skip_to("03-03 09:00")
    tab = village.cy.client.open_tab("/calendar")
    expect cell(tab, 2) == ["Ann → Bo", "19:30 · Choir · Missed", "Not sure"]
    expect cell(tab, 5) == ["Scouts", "10:00 · Cy · Flagged"]
    expect cell(tab, 8) == ["Not sure"]
  })
}

test "another month has whole weeks, and the secretary books from one of its days" {
  play(() => {
    village = Village()
    _ = village.book("Scouts", village.ann, "05-02 22:00-23:59")
    tab = village.sue.client.open_tab("/calendar")
    tab.click("Next month")
    days = tab.texts(css(".month h2"))
    expect tab.is_visible("April 2027")
      and days.size == 35
      and days[0] == "Mon 29"
      and days[34] == "Sun 2"
    expect cell(tab, 35) == ["Scouts", "22:00 · Ann"]
    tab.click("Book a visit on Fri 9 Apr")
    expect tab.value("Date") == "2027-04-09"
  })
}
