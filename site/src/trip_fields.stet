// The special trips that a visit needs, for each form that books, moves, rescues or brings one
// back.
import calls
import time { Date, TimeOfDay }
import ../../share/words
import ../../src/availability { Proposal, Verdict }
import ../../src/booking { Hours, Slot }
import ../../src/directory { Person }
import ../../src/state { Place }
import ../../src/suggestions { Suggestion }
import ../../src/trips { NewTrip }
import ./journey_line { PlanChanges }
import ./layout { Field }

// What has been entered for the trip that was suggested between two people. It's kept while another
// guide is tried, but isn't sent.
pub data TripEntry {
  suggested: (Text, Text),
  giver: Text,
  receiver: Text,
  date: Date? = none,
  from: TimeOfDay? = none,
  until: TimeOfDay? = none,
  place: Text = "",
}

fn TripEntry.is_for(self, suggestion: Suggestion) -> Bool {
  @suggested.0 == suggestion.giver.id and @suggested.1 == suggestion.receiver.id
}

fn TripEntry.hours(self) -> Hours? {
  Hours { date: try @date, from: try @from, until: try @until }
}

// What a form that plans a visit shows and sends, given the server's verdict on its slot and the
// trips that have been entered. `visit` is the id of that visit, or "" for a new one.
pub helper plan_terms(visit: Str, slot: Slot?, verdict: Verdict?, entries: [TripEntry]) {
  pub live suggested: List<Suggestion> = if verdict is some(:needs_trips(_, needed)) {
    copy needed
  } else {
    []
  }

  pub live trial = Server.availability.with_trips(visit, proposal(slot, entries, @suggested))

  // Whom the form is telling the secretary to ask first.
  pub live asked: Text? = match (verdict, @trial) {
    (some(:possible(changes)), _) | (_, some(:possible(changes))) => changes.ask_first?.id
    else => none
  }

  pub fn new_trips() -> List<NewTrip> { trips_entered(entries, @suggested) }
}

fn trips_entered(entries: [TripEntry], suggested: [Suggestion]) -> List<NewTrip> {
  suggested.map(suggestion => {
    found = entries.first_where(it => it.is_for(suggestion))
    (some(entry), some(hours)) = (found, found.map(it => it.hours()) else none)
      else fail calls.invalid("Choose a day and hours for each special trip.")
    place = Place.of(entry.place) else fail calls.invalid("Keep the place to 80 characters.")
    NewTrip { giver: entry.giver, receiver: entry.receiver, hours, place }
  })
}

// This leaves out the places, so that typing one doesn't have the whole plan worked out again.
fn proposal(slot: Slot?, entries: [TripEntry], suggested: [Suggestion]) -> Proposal? {
  if suggested.is_empty() { return none }
  unplaced = entries.map(it => TripEntry { ..it, place: "" })
  Proposal { slot: try slot, new_trips: trips_entered(unplaced, suggested) catch _ { return none } }
}

pub view TripFields(edit entries: List<TripEntry>, terms: plan_terms) {
  live everyone = Server.directory.volunteers()
  live unentered =
    terms.suggested.filter(suggestion => not @entries.any(it => it.is_for(suggestion)))

  task start_entries {
    restart on @unentered

    for suggestion in copy @unentered {
      (giver, receiver) = (suggestion.giver.id, suggestion.receiver.id)
      @entries.push(TripEntry { suggested: (giver, receiver), giver, receiver })
    }
  }

  people = @everyone else return

  for suggestion in terms.suggested key "{suggestion.giver.id} {suggestion.receiver.id}" {
    at = @entries.find_where(it => it.is_for(suggestion)) else continue
    // allow(old-index): Entries are only added at the end.
    <OneTrip entry={edit @entries[at]} suggestion={suggestion} people={people}/>
  }
  <div class="stack trial" role="status">
    match terms.trial else :incomplete {
      :incomplete => <p class="muted">"Enter the day and hours to see what would change."</p>
      :refused(reason) => <p class="note">{reason}</p>
      :possible(changes) => {
        <h3>"The key can get there"</h3>
        <PlanChanges changes={changes}/>
      }
    }
  </div>
}

view OneTrip(edit entry: TripEntry, suggestion: Suggestion, people: [Person]) {
  (giver, receiver) = (suggestion.giver.name, suggestion.receiver.name)
  earliest = suggestion.after.map(it => words.day_and_time(it)) else "now"

  <fieldset class="trip">
    <legend>
      "{giver} to {receiver}, between {earliest} and {words.day_and_time(suggestion.by)}"
    </legend>
    if not suggestion.share_a_day {
      <p class="alert warning">
        "{giver} or {receiver} is away on each of those days, so try someone else at one end."
      </p>
    }
    <div class="fields">
      <PersonSelect label="Giver" id={edit @entry.giver} people={people}/>
      <PersonSelect label="Receiver" id={edit @entry.receiver} people={people}/>
    </div>
    <div class="fields">
      <Field label="Day of the trip" type="date" value={edit @entry.date} required/>
      <Field label="Starts" type="time" value={edit @entry.from} required/>
      <Field label="Ends" type="time" value={edit @entry.until} required/>
    </div>
    <Field label="Place (optional)" value={edit @entry.place} autocomplete="off"/>
  </fieldset>
}

view PersonSelect(label: Str, edit id: Text, people: [Person]) {
  <label>
    {label}
    <select value={edit @id}>
      for person in people { <option value={person.id}>{person.name}</option> }
    </select>
  </label>
}
