// Offers the secretary a cancelled visit back, and shows what that would ask of people.
import calls
import widgets/toasts
import ../../src/availability { Verdict }
import ../../src/booking { Slot }
import ../../src/suggestions { Suggestion }
import ../../src/visits
import ./journey_line { PlanChanges }
import ./trip_fields { TripEntry, TripFields }

pub view UndoOffer(id: Str, slot: Slot) {
  var entries = List<TripEntry>()
  live decision = calls.deciding_on(slot)
  live found = Server.availability.undoing(id)
  live suggested = trips_needed(@found)
  live trial = Server.availability.with_trips(id, trip_fields.proposal(slot, @entries, @suggested))

  fn undo() {
    await Server.visits.undo_cancel(
      id,
      @decision.seen,
      asked: if @found is some(:possible(changes)) {
        changes.ask_first?.id
      } else {
        trip_fields.asked(@trial)
      },
      new_trips: trip_fields.new_trips(@entries, @suggested),
    )
  }

  verdict = @found else return

  <form
    class="card undo"
    on.submit={
      await undo()
      form.reset()
      toasts.show("The visit is back on.", kind: :success)
    }
  >
    match verdict {
      :possible(changes) => {
        <h2>"It can be brought back"</h2>
        <PlanChanges changes={changes}/>
      }
      :needs_trips(reason, _) => {
        <h2>
          "Bringing it back needs {@suggested.size.with_noun("new special trip", "new special trips")}"
        </h2>
        <p class="muted">"{reason} If it had a trip before, that has to be arranged afresh."</p>
        <TripFields entries={edit @entries} suggested={@suggested} trial={@trial}/>
      }
      :refused(reason) => {
        <h2>"It can't be brought back as things stand"</h2>
        <p class="note">{reason}</p>
      }
    }
    <footer>
      <button class.primary={verdict is not :refused(_)}>"Undo the cancellation"</button>
    </footer>
  </form>
}

fn trips_needed(found: Verdict?) -> List<Suggestion> {
  if found is some(:needs_trips(_, suggested)) { copy suggested } else { [] }
}
