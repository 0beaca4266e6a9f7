// The list of occasions, and the forms that add one and change one.
import editing { Draft }
import icons { Icon }
import router
import ../../share/recurrence { Repeat }
import ../../share/words
import ../../src/absences
import ../../src/account
import ../../src/occasion_lists { Listed }
import ../../src/occasions { Details }
import ./away_card { AwayCard }
import ./layout { Field, Shell }
import ./parts { DateLeaf, PersonChip }

view OccasionsScreen() at "/occasions" in Shell {
  live listed = await Server.occasion_lists.all()
  live me = await Server.account.me()
  live away = await Server.absences.mine()

  <title>"Occasions"</title>
  <header>
    <hgroup>
      <h1>"Occasions"</h1>
      <p>"Where we see each other anyway. The more you tick, the more ways the key can travel."</p>
    </hgroup>
    <a class="button primary" href="/occasions/new"><Icon name={icons.plus}/>"Add an occasion"</a>
  </header>
  if @listed.is_empty() {
    <p class="empty">"There are none yet. Add one, such as choir practice or market day."</p>
  }
  <ul class="cards">
    for occasion in @listed { <OccasionCard occasion={occasion} my_id={@me.id}/> }
  </ul>
  <AwayCard mine={@away} me={@me}/>
}

view OccasionCard(occasion: Listed, my_id: Str) {
  live details = occasion.details

  <li class="card stack">
    <div class="dated">
      if occasion.next is some(date) { <DateLeaf date={date}/> }
      <div>
        <h2><a href="/occasions/{occasion.id}">{@details.title}</a></h2>
        <p class="muted">{timetable(@details)}</p>
        if not @details.place.is_blank() { <p class="muted">{@details.place}</p> }
      </div>
    </div>
    <div class="people">
      for person in occasion.regulars { <PersonChip person={person}/> }
      if occasion.regulars.is_empty() { <span class="muted">"Nobody goes to this yet."</span> }
    </div>
    <label class="tick">
      <input
        type="checkbox"
        aria-label="I go to {@details.title}"
        checked={occasion.regulars.any(it => it.id == my_id)}
        on.change={await Server.occasions.set_regular(occasion.id, my_id, checked)}
      />
      "I go to this"
    </label>
  </li>
}

pub fn timetable(details: Details) -> Text {
  var text = words.how_often(details.repeat, details.date)
  if details.last_date is some(last) { text.add(" until {words.day(last)}") }
  text.add(", {words.clock(details.from)}–{words.clock(details.until)}")
  text
}

view NewOccasionScreen() at "/occasions/new" in Shell {
  var draft = Draft<Details>.blank()

  <title>"Add an occasion"</title>
  <h1>"Add an occasion"</h1>
  <form
    class="card sheet"
    edits={edit @draft}
    key={1}
    on.submit={
      _ = await Server.occasions.add(form)
      form.reset()
      router.push("/occasions")
    }
  >
    <OccasionFields details={edit @draft}/>
    <label><input type="checkbox" name="is_going" checked/>"I go to this"</label>
    <footer>
      <button class="primary">"Add"</button>
      <button type="button" on.click={router.push("/occasions")}>"Cancel"</button>
    </footer>
  </form>
}

view EditOccasionScreen(id: Text) at "/occasions/{id}/edit" in Shell {
  live occasion = await Server.occasion_lists.one(id)
  var draft = Draft.of(@occasion.details)

  <title>"Change an occasion"</title>
  <h1>"Change {@occasion.details.title}"</h1>
  <form
    class="card sheet"
    edits={edit @draft}
    key={id}
    on.submit={
      await Server.occasions.change(id, form)
      router.push("/occasions/{id}")
    }
  >
    <OccasionFields details={edit @draft}/>
    <p class="muted">"A new day or time flags any visit whose key was to change hands here."</p>
    <footer>
      <button class="primary">"Save"</button>
      <button type="button" on.click={router.push("/occasions/{id}")}>"Cancel"</button>
    </footer>
  </form>
}

view OccasionFields(edit details: Draft<Details>) {
  live repeats = @details.repeat.value() != :once

  <Field label="What is it?" value={edit @details.title} placeholder="Choir practice" required/>
  <Field label="Where?" value={edit @details.place} placeholder="The church hall"/>
  <label>
    "How often?"
    <select value={edit @details.repeat}>
      for repeat in Repeat.all { <option value={repeat.name}>{repeat.label}</option> }
    </select>
  </label>
  <div class="fields">
    <Field
      label={if @repeats { "First date" } else { "Date" }}
      type="date"
      value={edit @details.date}
      required
    />
    <Field label="From" type="time" value={edit @details.from} required/>
    <Field label="Until" type="time" value={edit @details.until} required/>
  </div>
  if @repeats {
    <Field label="Last date, if it has one" type="date" value={edit @details.last_date}/>
  }
}
