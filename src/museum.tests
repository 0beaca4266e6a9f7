import test_tabs { css }
import server/scenarios
import ./account { joined }
import ./main { play }
import ./people { invited }

test "the secretary names the museum and chooses its time zone" with scenarios, test_tabs {
  play(() => {
    sue = invited("Sue", :secretary).0
    tab = sue.open_tab("/office")
    tab.type("Museum's name", "Nether Wallop Museum")
    tab.type("Time zone", "new york")
    tab.press("escape")
    tab.click("Save")
    expect tab.is_visible("Choose a time zone from the list, such as Europe/London.")

    tab.type("Time zone", "new yor")
    tab.click(css("[role=option]", text: "America/New_York"))
    tab.click("Save")
    expect tab.texts(css(".brand")) == ["Nether Wallop Museum"]
    expect sue.send(Server.museum.settings()).zone == "America/New_York"
  })
}

test "a volunteer can't change the museum's settings" with scenarios {
  play(() => {
    ann = joined("Ann")
    saved = ann.send(Server.museum.settings())
    renaming = Server.museum.change(Edit.of(saved, Settings { ..saved, name: "Ann's" }))
    expect ann.send(renaming) fails e and e.kind is :forbidden
  })
}
