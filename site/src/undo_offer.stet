// Offers the secretary a cancelled visit back, and shows what that would ask of people.
import calls
import widgets/toasts
import ../../src/availability
import ../../src/booking { Slot }
import ../../src/visits
import ./journey_line { PlanChanges }
import ./trip_fields { TripEntry, TripFields, plan_terms }

pub view UndoOffer(id: Str, slot: Slot) {
  var entries = List<TripEntry>()
  live decision = calls.deciding_on(slot)
  live found = Server.availability.undoing(id)
  live terms = plan_terms(id, slot, @found, @entries)

  verdict = @found else return

  <form
    class="card undo"
    on.submit={
      await Server.visits.undo_cancel(
        id,
        @decision.seen,
        asked: @terms.asked,
        new_trips: @terms.new_trips(),
      )
      form.reset()
      toasts.show("The visit is back on.", kind: :success)
    }
  >
    match verdict {
      :possible(changes) => {
        <h2>"It can be brought back"</h2>
        <PlanChanges changes={changes}/>
      }
      :needs_trips(reason, suggested) => {
        <h2>
          "Bringing it back needs {suggested.size.with_noun("new special trip", "new special trips")}"
        </h2>
        <p class="muted">"{reason} If it had a trip before, that has to be arranged afresh."</p>
        <TripFields entries={edit @entries} terms={@terms}/>
      }
      :refused(reason) => {
        <h2>"It can't be brought back as things stand"</h2>
        <p class="note">{reason}</p>
      }
    }
    <footer>
      <button class.primary={verdict is not :refused(_)}>"Undo the cancellation"</button>
    </footer>
  </form>
}
