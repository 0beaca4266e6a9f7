// Follows "Booking a first visit" in README.md, step by step.
import test_tabs { css, open_tab }
import server/scenarios { becomes_true, checkpoint }
import ./account { mailed_code, sign_in_by_form }
import ./main { play }

test "a new museum gets from signing in to a confirmed handover" with scenarios, test_tabs {
  play(() => {
    (you, since) = (open_tab("/"), checkpoint())
    sign_in_by_form(you, "admin", "a-password")
    you.click("Office")
    you.type("Their name", "Bo")
    you.type("Their email", "bo@example.com")
    you.click("Invite")

    bo = open_tab("/reset#{mailed_code("bo", since)}", browser: "private")
    bo.type("Password", "another-long-password")
    bo.click("Set password")
    bo.click("Sign in with it")
    sign_in_by_form(bo, "bo", "another-long-password")

    you.click("Key")
    you.type("Who is getting it?", "Admin")
    you.click("Ask them to confirm")
    you.click("Yes, I have the key")

    you.click("Occasions")
    you.click("Add an occasion")
    you.type("What is it?", "Choir")
    you.type("First date", "2027-03-02")
    you.type("From", "19:30")
    you.type("Until", "21:00")
    you.click("Add")
    bo.click("Occasions")
    bo.click("I go to Choir")

    you.click("Home")
    you.click("Book a visit")
    you.type("Date", "2027-03-03")
    you.click("Bo")
    you.type("Name of the party", "Rotary")
    you.type("How many people?", "12")
    you.click("Book it")
    expect you.is_visible("Key on its way")
    expect you.texts(css(".journey b")) == ["Admin → Bo", "Rotary"]

    bo.click("Home")
    expect bo.is_visible("Get the key from Admin")
    bo.click("I have the key")
    bo.click("Yes, I have it")
    expect bo.is_visible("You have the key")
    expect becomes_true(5s, () => you.is_visible("Guide has the key"))
  })
}
