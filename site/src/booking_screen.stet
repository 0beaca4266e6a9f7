// Booking a visit.
import editing { Draft }
import router
import time { Date }
import widgets/toasts
import ../../src/availability
import ../../src/visits { Party }
import ./layout { Field, Shell }
import ./slot_picker { Choice, SlotPicker }
import ./trip_fields { plan_terms }

view BookingScreen(date: Date? = none) at "/visits/new" in Shell {
  // This is refused for anyone but the secretary, who then isn't shown a form that can't be sent.
  live _ = await Server.availability.guides("", none)
  var choice = Choice { date }
  live found = Server.availability.guides("", @choice.hours())
  live terms = plan_terms("", @choice.slot_so_far(), @choice.verdict_in(@found), @choice.trips)
  var draft = Draft<Party>.blank()

  <title>"Book a visit"</title>
  <h1>"Book a visit"</h1>
  <form
    class="wide-form"
    edits={edit @draft}
    key={1}
    on.submit={
      id = await Server.visits.book(
        @choice.slot(),
        form,
        asked: @terms.asked,
        new_trips: @terms.new_trips(),
      )
      form.reset()
      toasts.show("The visit is booked.", kind: :success)
      router.push("/visits/{id}")
    }
  >
    <SlotPicker choice={edit @choice} found={@found} terms={@terms}>
      <h2>"Who is coming?"</h2>
      <PartyFields party={edit @draft}/>
      <div class="row"><button class="primary">"Book it"</button></div>
    </SlotPicker>
  </form>
}

pub view PartyFields(edit party: Draft<Party>) {
  <Field label="Name of the party" value={edit @party.name} placeholder="The Hendersons" required/>
  <Field label="How many people?" inputmode="numeric" value={edit @party.size} required/>
  <Field label="Phone or email" value={edit @party.contact} autocomplete="off"/>
  <label>
    "Notes for the guide"
    <textarea value={edit @party.notes} rows="3"></textarea>
  </label>
  <p class="muted">"Only the secretary and the guide see the contact details and the notes."</p>
}
