// Where a volunteer says when they'll be away, and the secretary records that for anyone.
import ../../share/words
import ../../src/absences { Away }
import ../../src/account { Me }
import ../../src/directory
import ./layout { Field }

pub view AwayCard(mine: [Away], me: Me) {
  // allow(unchecked-edit): it only adds, and its fields start empty.
  <form
    class="card away"
    on.submit={
      await Server.absences.add(form)
      form.reset()
    }
  >
    <h2>"Going away?"</h2>
    if me.is_secretary {
      <EveryonesTimeAway my_id={me.id}/>
    } else {
      <p class="muted">
        "You won't be asked to carry the key or to guide, and any visit that's counting on you will be flagged."
      </p>
      <AwayList listed={mine} my_id={me.id}/>
    }
    <div class="fields">
      <Field label="First day away" name="first" type="date" required/>
      <Field label="Last day away" name="last" type="date" required/>
    </div>
    <footer>
      <button>
        if me.is_secretary { "Record it" } else { "I'll be away" }
      </button>
    </footer>
  </form>
}

view EveryonesTimeAway(my_id: Str) {
  live listed = Server.absences.everyone()
  live volunteers = Server.directory.volunteers()

  <p class="muted">
    "Whoever is away won't be asked to carry the key or to guide, and any visit that's counting on them will be flagged."
  </p>
  <AwayList listed={@listed else []} my_id={my_id}/>
  <label>
    "Who is away?"
    <select name="volunteer" required>
      <option value="">"Choose a volunteer"</option>
      for person in @volunteers else [] { <option value={person.id}>{person.name}</option> }
    </select>
  </label>
}

view AwayList(listed: [Away], my_id: Str) {
  if listed.is_empty() { return }
  <ul class="list">
    for away in listed {
      dates = "{words.day(away.first)} to {words.day(away.last)} {away.last.year}"
      line = if away.volunteer.id == my_id { dates } else { "{away.volunteer.name}, {dates}" }
      <li>
        <div>{line}</div>
        <button
          type="button"
          class="small ghost"
          aria-label="Remove {line}"
          on.click={await Server.absences.remove(away.id, volunteer: away.volunteer.id)}
        >
          "Remove"
        </button>
      </li>
    }
  </ul>
}
