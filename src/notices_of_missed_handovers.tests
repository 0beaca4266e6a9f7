// What's mailed when a planned handover is missed, and while it can't be confirmed yet.
import test_tabs { css }
import server/scenarios
import ./mailbox { mail_after }
import ./main { play }
import ./village {
  Village, add_occasion, confirming, give_key, occasion_details, skip_to, villager,
}

with scenarios

test "a missed handover is mailed to its two people, and the flag to the guide and the secretary" {
  play(() => {
    village = Village()
    _ = mail_after(() => _ = village.book("Rotary", village.bo, "03-03 10:00-11:00"))
    flag = "The visit by Rotary on Wed 3 Mar, 10:00–11:00 is flagged. Bo hasn't confirmed getting the key from Ann at Choir on Tue 2 Mar."
    expect mail_after(() => skip_to("03-02 21:00")) == [
      "ann: Bo hasn't confirmed getting the key at Choir on Tue 2 Mar, 19:30–21:00.",
      "bo: Did Ann give you the key at Choir on Tue 2 Mar, 19:30–21:00? If so, please confirm.",
      "bo: {flag}",
      "sue: {flag}",
    ]
  })
}

const bells_are_held_up = "cy: The handover from Bo at Bells on Thu 4 Mar, 19:00–20:00 can't be confirmed yet. Bo has to confirm getting the key first. If you do have the key, you can tell the secretary."

test "its receiver is told what has to happen first, and is asked once when they can"
    with test_tabs {
  play(() => {
    village = Village()
    Village { ann, bo, cy, .. } = village
    _ = village.book("Scouts", cy, "03-05 10:00-11:00")
    _ = mail_after(() => skip_to("03-04 19:00"))
    expect mail_after(() => skip_to("03-04 20:00")) == [
      "bo: Cy hasn't confirmed getting the key at Bells on Thu 4 Mar, 19:00–20:00.",
      bells_are_held_up,
    ]

    tab = cy.client.open_tab("/")
    expect tab.texts(css(".note"))[0]
      == "Bo has to confirm getting the key first. If you do have the key, you can tell the secretary."
    expect not tab.is_visible("I have the key")

    expect mail_after(() => bo.client.send(confirming(ann, "03-02 19:30")))
      == ["cy: Did Bo give you the key at Bells on Thu 4 Mar, 19:00–20:00? If so, please confirm."]
    expect mail_after(() => {}).is_empty()
    expect tab.texts(css(".note"))[0]
      == "Did Bo give it to you? If so, please confirm, since visits are waiting on it."
    tab.click("I have the key")
    expect tab.texts(css(".duties .badge")) == ["Guide has the key"]
  })
}

test "it names the first who hasn't confirmed, who may be the receiver, and not the giver" {
  play(() => {
    village = Village()
    _ = village.book("Scouts", village.cy, "03-05 10:00-11:00")
    _ = village.book("School", village.ann, "03-08 10:00-11:00")
    _ = village.book("Rotary", village.bo, "03-10 10:00-11:00")
    mail = mail_after(() => skip_to("03-09 21:00"))
    expect mail.filter(it => it.contains("can't be confirmed yet")) == [
      "ann: The handover from Cy at Market on Sat 6 Mar, 09:00–12:00 can't be confirmed yet. Bo has to confirm getting the key first. If you do have the key, you can tell the secretary.",
      "bo: The handover from Ann at Choir on Tue 9 Mar, 19:30–21:00 can't be confirmed yet. You have to confirm getting the key at Choir on Tue 2 Mar first. If you do have the key, you can tell the secretary.",
      bells_are_held_up,
    ]
  })
}

// The key gets back to Ann too late for School, which runs on past choir.
test "it may be waiting for a visit of the giver's to end" {
  play(() => {
    village = Village()
    Village { ann, bo, cy, .. } = village
    _ = village.book("School", ann, "03-02 19:00-22:00")
    give_key(ann, cy)
    _ = add_occasion(occasion_details("Tea", "03-02 19:00-19:30"), [copy ann, copy cy])
    _ = village.book("Rotary", bo, "03-03 10:00-11:00")
    ann.client.send(confirming(cy, "03-02 19:00"))
    expect mail_after(() => skip_to("03-02 21:00")).filter(it => it.starts_with("bo: The handover"))
      == [
        "bo: The handover from Ann at Choir on Tue 2 Mar, 19:30–21:00 can't be confirmed yet. Ann needs the key for a visit on Tue 2 Mar first. If you do have the key, you can tell the secretary.",
      ]
    expect mail_after(() => skip_to("03-02 22:00"))
      == ["bo: Did Ann give you the key at Choir on Tue 2 Mar, 19:30–21:00? If so, please confirm."]
  })
}

test "its card names the first who hasn't confirmed, and a refusal names the giver" with test_tabs {
  play(() => {
    (village, dee) = (Village(), villager("Dee"))
    _ = add_occasion(occasion_details("Chess", "03-05 18:00-19:00"), [copy village.cy, copy dee])
    _ = village.book("Scouts", dee, "03-06 10:00-11:00")
    skip_to("03-05 19:05")
    expect dee.client.open_tab("/").texts(css(".note"))[0]
      == "Bo has to confirm getting the key first. If you do have the key, you can tell the secretary."
    expect dee.client.send(confirming(village.cy, "03-05 18:00")) fails e
      and e.message == "Cy has to confirm getting the key first."
  })
}
