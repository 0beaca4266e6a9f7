// One visit, with the key's way to it, and the secretary's forms for changing it.
import calls
import editing { Draft }
import icons { Icon }
import router
import widgets/dialog
import widgets/toasts
import ../../share/words
import ../../src/availability
import ../../src/custody
import ../../src/visit_lists { VisitPage }
import ../../src/visits { Party }
import ./booking_screen { PartyFields }
import ./flags { RepairOffer }
import ./journey_line { JourneyLine, VisitBadge }
import ./layout { Shell }
import ./parts { PersonChip, PhoneLink }
import ./slot_picker { Choice, SlotPicker }
import ./trip_fields { plan_terms }
import ./undo_offer { UndoOffer }

view VisitScreen(id: Text) at "/visits/{id}" in Shell {
  live page = await Server.visit_lists.one(id)
  live whereabouts = await Server.custody.whereabouts()
  live visit = @page.visit
  live decision = calls.deciding_on(@page.slot)

  fn cancel() {
    is_sure = await dialog.confirm(
      "Cancel the visit by {@visit.party}?",
      detail: "Remember to tell them, since the app doesn't write to visitors.",
      accept: "Cancel it",
      decline: "Keep it",
      is_destructive: true,
    )

    if is_sure { await Server.visits.cancel(id, @decision.seen) }
  }

  <title>{@visit.party}</title>
  <header>
    <hgroup>
      <h1>{@visit.party}</h1>
      <p>"{words.full_day(@visit.span.date())}, {words.hours(@visit.span)}"</p>
    </hgroup>
    if @page.may_move {
      <a class="button" href="/visits/{id}/move">"Change time or guide"</a>
      <button on.click={await cancel()}>"Cancel visit"</button>
    }
  </header>
  if @visit.status is :flagged(reason) {
    <div class="trouble">
      <div class="flags">
        <h2><Icon name={icons.flag}/>"This visit is flagged"</h2>
        <p>{reason}</p>
      </div>
      if @page.may_move { <RepairOffer visit={id}/> }
    </div>
  }
  <div class="halves">
    <Facts page={@page}/>
    if @page.may_undo { <UndoOffer id={id} slot={@page.slot}/> }
    if not @page.way.is_empty() {
      <section>
        <h2>"How the key gets there"</h2>
        <JourneyLine steps={@page.way} has_missed_extra={@whereabouts.is_missed}/>
      </section>
    }
  </div>
}

view Facts(page: VisitPage) {
  var is_editing = false

  <section class="stack">
    <h2>"The visit"</h2>
    if @is_editing and page.party is some(party) {
      <PartyEditor id={page.visit.id} party={party} on.close={@is_editing = false}/>
    } else {
      <dl class="facts">
        <dt>"Status"</dt>
        <dd><VisitBadge status={page.visit.status}/></dd>
        <dt>"Guide"</dt>
        <dd class="people">
          <PersonChip person={page.visit.guide}/><PhoneLink person={page.visit.guide}/>
        </dd>
        <dt>"Visitors"</dt>
        <dd>{page.visit.size}</dd>
        if page.party is some(party) {
          if not party.contact.is_blank() { <dt>"Contact"</dt><dd>{party.contact}</dd> }
          if not party.notes.is_blank() { <dt>"Notes"</dt><dd>{party.notes}</dd> }
        }
      </dl>
      if page.may_edit {
        <div class="row"><button on.click={@is_editing = true}>"Edit these details"</button></div>
      }
    }
  </section>
}

view PartyEditor(id: Str, party: Party, on.close) {
  var draft = Draft.of(party)

  <form
    edits={edit @draft}
    key={id}
    on.submit={
      await Server.visits.change_party(id, form)
      await on.close()
    }
  >
    <PartyFields party={edit @draft}/>
    <footer>
      <button class="primary">"Save"</button>
      <button type="button" on.click={on.close()}>"Cancel"</button>
    </footer>
  </form>
}

view MoveScreen(id: Text) at "/visits/{id}/move" in Shell {
  live page = await Server.visit_lists.one(id)

  // Any volunteer may read the visit. This is refused for them, so they aren't shown the form.
  live _ = await Server.availability.guides(id, none)
  live decision = calls.deciding_on(@page.slot)
  var choice = Choice.of(@page.slot)
  live found = Server.availability.guides(id, @choice.hours())
  live terms = plan_terms(id, @choice.slot_so_far(), @choice.verdict_in(@found), @choice.trips)

  <title>"Change a visit"</title>
  <h1>"Change the visit by {@page.visit.party}"</h1>
  <form
    class="wide-form"
    on.submit={
      await Server.visits.move(
        id,
        @decision.seen,
        @choice.slot(),
        asked: @terms.asked,
        new_trips: @terms.new_trips(),
      )
      toasts.show("The visit has been changed.", kind: :success)
      router.push("/visits/{id}")
    }
  >
    <SlotPicker choice={edit @choice} found={@found} terms={@terms} visit={id}>
      <h2>"As it's booked now"</h2>
      <p>"{words.day_and_hours(@page.visit.span)}, guided by {@page.visit.guide.name}."</p>
      <div class="row">
        <button class="primary">"Save the change"</button>
        <button type="button" on.click={router.push("/visits/{id}")}>"Leave it as it is"</button>
      </div>
    </SlotPicker>
  </form>
}
