import test_tabs { css }
import server/scenarios
import ./account { joined, signed_in }
import ./main { play }
import ./people { invited }
import ./village { Village, skip_to }

test "the secretary names the museum and chooses its time zone" with scenarios, test_tabs {
  play(() => {
    sue = invited("Sue", :secretary).0
    tab = sue.open_tab("/office")
    tab.type("Museum's name", "Nether Wallop Museum")
    tab.type("Time zone", "new york")
    tab.press("escape")
    tab.click("Save")
    expect tab.is_visible("Choose a time zone from the list, such as Europe/London.")

    tab.type("Time zone", "new yor")
    tab.click(css("[role=option]", text: "America/New_York"))
    tab.click("Save")
    expect tab.texts(css(".brand")) == ["Nether Wallop Museum"]
    expect sue.send(Server.museum.settings()).zone == "America/New_York"
  })
}

test "a volunteer can't change the museum's settings" with scenarios {
  play(() => {
    ann = joined("Ann")
    saved = ann.send(Server.museum.settings())
    renaming = Server.museum.change(Edit.of(saved, Settings { ..saved, name: "Ann's" }))
    expect ann.send(renaming) fails e and e.kind is :forbidden
  })
}

test "a new museum's first steps are ticked off as they're taken" with scenarios, test_tabs {
  play(() => {
    admin = signed_in("admin")
    tab = admin.open_tab("/")
    expect tab.count(css(".first-steps li")) == 4 and tab.count(css(".done")) == 0
    _ = joined("Ann")
    expect admin.open_tab("/").texts(css(".done a")) == ["Invite the volunteers"]
  })
}

fn move_to_berlin(village: Village) {
  saved = village.sue.client.send(Server.museum.settings())
  _ = village.sue.client.send(Server.museum.change(Edit.of(saved, Settings {
    ..saved,
    zone: "Europe/Berlin",
  })))
}

test "the first steps stay until the time zone is set too" with scenarios, test_tabs {
  play(() => {
    village = Village()
    expect village.sue.client.open_tab("/").count(css(".done")) == 3
    move_to_berlin(village)
    expect village.sue.client.open_tab("/").count(css(".first-steps")) == 0
  })
}

test "a handover is missed by the museum's clock" with scenarios {
  play(() => {
    village = Village()
    move_to_berlin(village)
    _ = village.book("Rotary", village.bo, "03-03 10:00-11:00")
    skip_to("03-02 19:59")  // in UTC, which is an hour behind
    expect village.journey() == ["2 Ann>Bo: planned", "3 Rotary: on_track"]
    skip_to("03-02 20:00")
    expect village.journey() == ["2 Ann>Bo: missed", "3 Rotary: flagged"]
  })
}
