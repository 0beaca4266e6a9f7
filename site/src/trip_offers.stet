// Offers the secretary special trips for the flagged visits that no chain rescues, one at a time.
import calls
import widgets/toasts
import ../../share/words
import ../../src/availability { Verdict }
import ../../src/repairs { TripOffer }
import ../../src/visits
import ./trip_fields { TripEntry, TripFields, plan_terms }

// It opens on the visit whose id is `first`, or else on the soonest.
pub view TripOffers(offers: [TripOffer], first: Str) {
  var chosen: Text = first

  offer = offers.first_where(it => it.visit.id == @chosen) else offers.first() else return
  remedy: Str = if offer.suggested.size == 1 { "A special trip" } else { "Two special trips" }

  <div class="card stack rescue">
    <h2>"{remedy} would rescue {offer.visit.party}"</h2>
    if offers.size > 1 {
      <label>
        "Visit to rescue"
        <select value={offer.visit.id} on.change={@chosen = value}>
          for it in offers key it.visit.id {
            <option value={it.visit.id}>
              "{it.visit.party}, {words.day_and_hours(it.visit.span)}"
            </option>
          }
        </select>
      </label>
    }
    <RescueForm offer={offer} key={offer.visit.id}/>
  </div>
}

view RescueForm(offer: TripOffer) {
  var entries = List<TripEntry>()
  live decision = calls.deciding_on(offer.slot)
  live verdict = Verdict.needs_trips(reason: "", suggested: offer.suggested)
  live terms = plan_terms(offer.visit.id, offer.slot, @verdict, @entries)

  <form
    on.submit={
      await Server.visits.move(
        offer.visit.id,
        @decision.seen,
        offer.slot,
        asked: @terms.asked,
        new_trips: @terms.new_trips(),
      )
      form.reset()
      toasts.show("The plan has been changed.", kind: :success)
    }
  >
    <TripFields entries={edit @entries} terms={@terms}/>
    <footer><button class="primary">"Arrange it"</button></footer>
  </form>
}
