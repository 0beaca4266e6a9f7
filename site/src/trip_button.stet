// The button that calls off a special trip.
import widgets/dialog
import ../../share/words
import ../../src/journey { ShownHandover }
import ../../src/trips

// Draws nothing unless the handover is one of the trips that this user may call off.
pub view CallOffButton(handover: ShownHandover, allowed: List<Text>?) {
  live what = "the trip from {handover.giver.name} to {handover.receiver.name} on {words.day(handover.span.date())}"

  fn call_off() {
    id = copy handover.occasion_id
    is_sure = await dialog.confirm(
      "Call off {@what}?",
      detail: "This can't be undone. The visits that need it will be flagged, so that the secretary can find another way.",
      accept: "Call it off",
      decline: "Keep it",
      is_destructive: true,
    )

    if is_sure { await Server.trips.call_off(id) }
  }

  if allowed?.has(handover.occasion_id) == true {
    <button aria-label="Call off {@what}" on.click={await call_off()}>"Call off the trip"</button>
  }
}
