// What's mailed when an extra handover is announced, missed or called off.
import server/scenarios { kill, start, wait }
import ./custody { village_awaiting_cy }
import ./mailbox { mail_after }
import ./main { play }
import ./people
import ./village { Village, confirming, give_key, skip_to, villager }

with scenarios

pub const extra_to_cy_is_off = "The extra handover from Ann to Cy is off."

test "an extra handover's two people hear when it begins, and once if it ends without the key" {
  play(() => {
    village = Village()
    Village { sue, ann, bo, cy, .. } = village
    _ = mail_after(() => _ = village.book("Rotary", bo, "03-03 10:00-11:00"))
    expect mail_after(() => sue.client.send(Server.custody.announce(cy.id))) == [
      "ann: An extra handover of the key from you to Cy has been announced.",
      "cy: Please confirm when you have the museum's key.",
    ]

    both: List<Text> = ["ann: {extra_to_cy_is_off}", "cy: {extra_to_cy_is_off}"]
    replaced: List<Text> = [
      both[0],
      "ann: An extra handover of the key from you to Bo has been announced.",
      "bo: Please confirm when you have the museum's key.",
      both[1],
    ]

    (caller, call, expected) = each(
      (copy cy, Server.custody.withdraw(cy.id), copy both),
      (copy ann, Server.custody.withdraw(cy.id), copy both),
      (copy bo, confirming(ann, "03-02 19:30"), copy both),
      (copy sue, Server.people.set_disabled(cy.id, true), both.filter(it => it.starts_with("ann"))),
      (copy sue, Server.custody.announce(bo.id), replaced),
    )

    expect mail_after(() => caller.client.send(call)) == expected
    expect mail_after(() => {}).is_empty()
  })
}

test "nobody hears that it's off once its receiver has had the key, even by the plan" {
  play(() => {
    village = Village()
    Village { sue, ann, bo, cy, .. } = village
    _ = village.book("Rotary", bo, "03-10 10:00-11:00")
    _ = mail_after(() => sue.client.send(Server.custody.announce(bo.id)))
    if each(false, true) { _ = mail_after(() => skip_to("03-02 10:00")) }
    mail = mail_after(() => {
      bo.client.send(each(Server.custody.confirm_announced(), confirming(ann, "03-02 19:30")))
      if each(false, true) { give_key(bo, cy) }
    })

    expect not mail.any(it => it.ends_with("is off."))
  })
}

test "one that begins and ends between two rounds of mail is no news" {
  play(() => {
    Village { sue, cy, .. } = Village()
    expect mail_after(() => {
      sue.client.send(Server.custody.announce(cy.id))
      sue.client.send(Server.custody.withdraw(cy.id))
    }).is_empty()
  })
}

test "one that's missed isn't said to be off until it's called off, and then just once" {
  play(() => {
    Village { sue, cy, .. } = Village()
    _ = mail_after(() => sue.client.send(Server.custody.announce(cy.id)))
    expect mail_after(() => skip_to("03-02 10:00")) == [
      "ann: Cy hasn't confirmed getting the key by an extra handover.",
      "cy: Did Ann give you the key? If so, please confirm.",
    ]

    expect mail_after(() => sue.client.send(Server.custody.withdraw(cy.id)))
      == ["ann: {extra_to_cy_is_off}", "cy: {extra_to_cy_is_off}"]
    expect mail_after(() => {
      kill()
      start([])
    }).is_empty()
  })
}

test "someone who was named as the first holder hears if that's off" {
  play(() => {
    (sue, ann) = (villager("Sue", :secretary), villager("Ann"))
    _ = mail_after(() => sue.client.send(Server.custody.announce(ann.id)))
    if each(false, true) { _ = mail_after(() => skip_to("03-02 10:00")) }
    expect mail_after(() => sue.client.send(Server.custody.withdraw(ann.id)))
      == ["ann: The handover to Ann, as the key's first holder, is off."]
  })
}

test "a missed extra handover is mailed as a planned one is, just once" {
  play(() => {
    village = village_awaiting_cy()
    wait(6m)
    expect mail_after(() => skip_to("03-02 09:50")).is_empty()
    restart = each(false, true)
    flag = "The visit by School on Sat 20 Mar, 10:00–11:00 is flagged. Cy hasn't confirmed getting the key by an extra handover."
    expect mail_after(() => {
      if restart {
        kill()
        start([])
      }

      skip_to("03-02 10:01")
    })
      == [
        "ann: {flag}",
        "ann: Cy hasn't confirmed getting the key by an extra handover.",
        "cy: Did Ann give you the key? If so, please confirm.",
        "sue: {flag}",
      ]

    expect mail_after(() => {
      kill()
      start([])
      skip_to("03-04 10:00")
    }).is_empty()

    // One that takes its place is missed from the start.
    expect mail_after(() => village.sue.client.send(Server.custody.announce(village.bo.id))) == [
      "ann: {extra_to_cy_is_off}",
      "ann: Bo hasn't confirmed getting the key by an extra handover.",
      "bo: Did Ann give you the key? If so, please confirm.",
      "cy: {extra_to_cy_is_off}",
    ]
  })
}

test "a first holder who doesn't confirm is asked again" {
  play(() => {
    (sue, ann) = (villager("Sue", :secretary), villager("Ann"))
    _ = mail_after(() => sue.client.send(Server.custody.announce(ann.id)))
    expect mail_after(() => skip_to("03-02 10:00"))
      == ["ann: Do you have the key? If so, please confirm."]
  })
}

test "a planned handover to its receiver is off, unless that was next and from the holder" {
  play(() => {
    village = Village()
    Village { sue, cy, .. } = village
    _ = mail_after(() => _ = village.book("Scouts", cy, "03-05 10:00-11:00"))
    _ = mail_after(() => skip_to("03-04 12:00"))
    off = "The handover from Bo to Cy at Bells on Thu 4 Mar, 19:00–20:00 is off."
    on_track = "The visit by Scouts on Fri 5 Mar, 10:00–11:00 is on track again."
    expect mail_after(() => give_key(sue, cy))
      == ["bo: {off}", "cy: {off}", "cy: {on_track}", "sue: {on_track}"]
    expect village.journey() == ["5 Scouts: key_in_hand"]
    newest = sue.client.send(Server.custody.log())[0]
    expect newest.giver == "Ann" and newest.receiver == "Cy"
  })
}
