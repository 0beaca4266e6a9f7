// Where a volunteer says when they'll be away.
import ../../share/words
import ../../src/absences { Away }
import ./layout { Field }

pub view AwayCard(listed: [Away]) {
  <form
    class="card away"
    on.submit={
      await Server.absences.add(form)
      form.reset()
    }
  >
    <h2>"Going away?"</h2>
    <p class="muted">
      "You won't be asked to carry the key or to guide, and any visit that's counting on you will be flagged."
    </p>
    if not listed.is_empty() {
      <ul class="list">
        for away in listed {
          dates = "{words.day(away.first)} to {words.day(away.last)} {away.last.year}"
          <li>
            <div>{dates}</div>
            <button
              type="button"
              class="small ghost"
              aria-label="Remove {dates}"
              on.click={await Server.absences.remove(away.id)}
            >
              "Remove"
            </button>
          </li>
        }
      </ul>
    }
    <div class="fields">
      <Field label="First day away" name="first" type="date" required/>
      <Field label="Last day away" name="last" type="date" required/>
    </div>
    <footer><button>"I'll be away"</button></footer>
  </form>
}
