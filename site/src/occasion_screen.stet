// One occasion, with its regulars and who is coming on each of its next dates.
import calls
import router
import widgets/dialog
import ../../share/words
import ../../src/account
import ../../src/directory { Person }
import ../../src/occasion_lists { OccasionPage, Upcoming }
import ../../src/occasions
import ./layout { Shell }
import ./occasions_screen { timetable }
import ./parts { DateLeaf, PersonChip, names }

view OccasionScreen(id: Text, edit whole_year: Bool = false) at "/occasions/{id}" in Shell {
  live occasion = await Server.occasion_lists.one(id, whole_year: @whole_year)
  live me = await Server.account.me()
  live decision = calls.deciding_on(@occasion.details)

  // The secretary may pick another regular, and each date's button then speaks for them.
  live others = @occasion.regulars.filter(it => it.id != @me.id and @occasion.speaks_for.has(it))
  var picked_id = ""
  live other = copy @others.first_where(it => it.id == @picked_id)

  fn remove() {
    is_sure = await dialog.confirm(
      "Remove {@occasion.details.title}?",
      detail: "Any visit whose key was to change hands there will be flagged.",
      accept: "Remove it",
      is_destructive: true,
    )

    if not is_sure { return }
    await Server.occasions.remove(id, @decision.seen)
    router.push("/occasions")
  }

  <title>{@occasion.details.title}</title>
  <header>
    <hgroup>
      <h1>{@occasion.details.title}</h1>
      <p>
        {timetable(@occasion.details)}
        if not @occasion.details.place.is_blank() { " · {@occasion.details.place}" }
      </p>
    </hgroup>
    if @occasion.may_change {
      <a class="button" href="/occasions/{id}/edit">"Change"</a>
      <button on.click={await remove()}>"Remove"</button>
    }
  </header>
  <div class="columns">
    <section class="wide">
      <h2>"Next dates"</h2>
      if @occasion.dates.is_empty() { <p class="empty">"It has no dates in the coming year."</p> }
      if not @others.is_empty() {
        <label>
          "Answer for"
          <select value={edit @picked_id}>
            <option value="">"Myself"</option>
            for person in @others { <option value={person.id}>{person.name}</option> }
          </select>
        </label>
      }
      <ul class="list dates">
        for date in @occasion.dates key date.span.starts.minutes {
          <DateRow
            id={id}
            upcoming={date}
            my_id={@me.id}
            other={@other}
            may_change={@occasion.may_change}
          />
        }
      </ul>
      if @occasion.has_more_dates {
        <div class="row"><button on.click={@whole_year = true}>"Show the whole year"</button></div>
      }
    </section>
    <Regulars id={id} occasion={@occasion} my_id={@me.id}/>
  </div>
}

view DateRow(id: Str, upcoming: Upcoming, my_id: Str, other: Person?, may_change: Bool) {
  live date = upcoming.span.date()
  live volunteer = Text(other?.id else my_id)
  live is_coming = upcoming.coming.any(it => it.id == @volunteer)
  live is_regular = @is_coming or upcoming.skipping.any(it => it.id == @volunteer)

  <li class.off={upcoming.is_called_off}>
    <DateLeaf date={@date}/>
    <div>
      if upcoming.is_called_off {
        <p>"Called off"</p>
      } else {
        <p>
          if upcoming.coming.is_empty() { "Nobody is coming" } else { {names(upcoming.coming)} }
        </p>
        if not upcoming.skipping.is_empty() {
          <small>"Not coming: {names(upcoming.skipping)}"</small>
        }
        if not upcoming.away.is_empty() { <small>"Away: {names(upcoming.away)}"</small> }
      }
      if upcoming.handover is some(handover) {
        <span class="badge brass">"Key: {handover}"</span>
      }
    </div>
    if @is_regular and not upcoming.is_called_off {
      label = answer(other, @is_coming)
      <button
        class="small"
        aria-label="{label} on {words.day(@date)}"
        on.click={await Server.occasions.set_skipping(id, @volunteer, @date, @is_coming)}
      >
        {label}
      </button>
    }
    if may_change {
      label = if upcoming.is_called_off { "Put back" } else { "Call off" }
      <button
        class="small ghost"
        aria-label="{label} {words.day(@date)}"
        on.click={await Server.occasions.set_called_off(id, @date, not upcoming.is_called_off)}
      >
        {label}
      </button>
    }
  </li>
}

// What pressing the button would say, for oneself or for another.
fn answer(other: Person?, is_coming: Bool) -> Text {
  match other {
    none => if is_coming { "I can't make it" } else { "I'll be there" }
    some(it) => if is_coming { "{it.name} can't make it" } else { "{it.name} will be there" }
  }
}

view Regulars(id: Str, occasion: OccasionPage, my_id: Str) {
  <section class="regulars">
    <h2>"Who goes"</h2>
    for person in occasion.regulars if not occasion.speaks_for.has(person) {
      <PersonChip person={person}/>
    }
    for person in occasion.speaks_for {
      <label class="tick">
        <input
          type="checkbox"
          aria-label="{person.name} goes"
          checked={occasion.regulars.has(person)}
          on.change={await Server.occasions.set_regular(id, person.id, checked)}
        />
        if person.id == my_id { "I go to this" } else { {person.name} }
      </label>
    }
  </section>
}
