// The fields for a visit's time and guide, which show at once whom the key can reach, and how.
import avatar { Avatar }
import calls
import time { Date, TimeOfDay }
import ../../share/words
import ../../src/availability { Availability, GuideOption, Verdict }
import ../../src/booking { Hours, Slot }
import ./journey_line { PlanChanges }
import ./layout { Field }
import ./trip_fields { TripEntry, TripFields, plan_terms }

// A slot that may not be filled in yet.
pub data Choice {
  date: Date? = none,
  from: TimeOfDay? = TimeOfDay.of(14, 0, 0),
  until: TimeOfDay? = TimeOfDay.of(15, 0, 0),
  guide: Text? = none,
  trips: List<TripEntry> = [],
}

pub fn Choice.of(slot: Slot) -> Choice {
  Hours { date, from, until } = slot.hours
  Choice { date, from, until, guide: slot.guide }
}

pub fn Choice.hours(self) -> Hours? {
  Hours { date: try @date, from: try @from, until: try @until }
}

pub fn Choice.slot_so_far(self) -> Slot? { Slot { hours: try @hours(), guide: try @guide } }

pub fn Choice.slot(self) -> Slot {
  hours = @hours() else fail calls.invalid("Choose a day and a time.")
  Slot { hours, guide: @guide else fail calls.invalid("Choose a guide.") }
}

fn Choice.option_in(self, found: Availability?) -> GuideOption? {
  copy found?.guides.first_where(option => option.guide.id == @guide)
}

pub fn Choice.verdict_in(self, found: Availability?) -> Verdict? { @option_in(found)?.verdict }

// `found` is who can guide at the chosen hours, and `visit` is the id of the one that's being
// moved. `children` is the rest of the form.
pub view SlotPicker(
  edit choice: Choice,
  found: Availability?,
  terms: plan_terms,
  visit: Str = "",
  children: view(),
) {
  live chosen = @choice.option_in(found)

  // The end moves along with the start.
  fn start_at(start: TimeOfDay?) {
    if (@choice.from, @choice.until, start) is (some(from), some(until), some(new)) {
      @choice.until =
        new.plus(Duration.from_ms(until.ms_since_midnight() - from.ms_since_midnight()))
    }

    @choice.from = start
  }

  <div class="halves">
    <section class="stack">
      <h2>"When, and with whom?"</h2>
      <div class="fields">
        <Field label="Date" type="date" value={edit @choice.date} required/>
        <Field label="From" type="time" value={@choice.from} on.change={start_at(value)} required/>
        <Field label="Until" type="time" value={edit @choice.until} required/>
      </div>
      if found?.problem is some(problem) { <p class="empty" role="status">{problem}</p> }
      <div class="guides" role="radiogroup" aria-label="Guide">
        for option in found?.guides else [] key option.guide.id {
          <GuideRadio
            option={option}
            is_chosen={option.guide.id == @choice.guide}
            on.pick={@choice.guide = option.guide.id}
          />
        }
      </div>
    </section>
    <section class="stack">
      if @chosen is some(option) and @choice.hours() is some(hours) {
        <Outcome
          verdict={option.verdict}
          entries={edit @choice.trips}
          terms={terms}
          visit={visit}
          slot={Slot { hours, guide: option.guide.id }}
          on.day={@choice.date = value}
        />
      }
      children()
    </section>
  </div>
}

view GuideRadio(option: GuideOption, is_chosen: Bool, on.pick) {
  <label
    class="guide"
    class.by-trip={option.verdict is :needs_trips(_, _)}
    class.refused={option.verdict is :refused(_)}
  >
    <input
      type="radio"
      name="guide"
      aria-label={option.guide.name}
      checked={is_chosen}
      on.change={on.pick()}
    />
    <Avatar name={option.guide.name} aria-hidden="true"/>
    <span><b>{option.guide.name}</b><small>{summary(option.verdict)}</small></span>
  </label>
}

fn summary(verdict: Verdict) -> Text {
  match verdict {
    :possible(changes) if changes.added.is_empty() => "No new handovers"
    :possible(changes) => changes.added.size.with_noun("new handover", "new handovers")
    :needs_trips(_, suggested) => suggested.size.with_noun("special trip", "special trips")
    :refused(reason) => copy reason
  }
}

view Outcome(
  verdict: Verdict,
  edit entries: List<TripEntry>,
  terms: plan_terms,
  visit: Str,
  slot: Slot,
  on.day: Date,
) {
  <div class="card stack outcome" role={if verdict is not :needs_trips(_, _) { "status" }}>
    match verdict {
      :possible(changes) => {
        <h3>"The key can get there"</h3>
        <PlanChanges changes={changes}/>
      }
      :needs_trips(reason, _) => {
        <h3>"That needs {summary(verdict)}"</h3>
        <p class="note">{reason}</p>
        <TripFields entries={edit @entries} terms={terms}/>
        <OtherDays visit={visit} slot={slot} on.day={on.day(value)}/>
      }
      :refused(reason) => {
        <h3>"That won't work"</h3>
        <p class="note">{reason}</p>
        <OtherDays visit={visit} slot={slot} on.day={on.day(value)}/>
      }
    }
  </div>
}

view OtherDays(visit: Str, slot: Slot, on.day: Date) {
  live found = Server.availability.other_days(visit, slot)

  dates = @found else return

  if dates.is_empty() {
    <p>
      "No chain would do on any day within three weeks. You could try another guide, or add an occasion that they go to."
    </p>
  } else {
    <p>"These days would work without a trip, with the same guide and hours:"</p>
    <div class="row">
      for date in dates key date.day_number() {
        <button type="button" on.click={on.day(date)}>{words.day(date)}</button>
      }
    </div>
  }
}
