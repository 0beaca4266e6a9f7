// The secretary's office. For anyone else the queries are refused, and they get the error page.
import avatar { Avatar }
import ../../src/account
import ../../src/museum
import ../../src/people { Account }
import ../../src/roles { Role }
import ./layout { Field, Shell }
import ./museum_form { MuseumForm }

view OfficeScreen() at "/office" in Shell {
  live everyone = await Server.people.list()
  live me = await Server.account.me()
  live settings = await Server.museum.settings()

  <title>"Office"</title>
  <h1>"Office"</h1>
  <div class="columns">
    <section class="wide">
      <h2>"People"</h2>
      <ul class="list">
        for person in @everyone { <PersonRow person={person} is_admin={@me.is_admin}/> }
      </ul>
    </section>
    <div class="stack">
      <InviteForm is_admin={@me.is_admin}/>
      <MuseumForm saved={@settings}/>
    </div>
  </div>
}

view InviteForm(is_admin: Bool) {
  <form
    class="card"
    on.submit={
      await Server.people.invite(form)
      form.reset()
    }
  >
    <h2>"Invite someone"</h2>
    <Field label="Their name" name="name" required autocomplete="off"/>
    <Field label="Their email" name="email" type="email" required autocomplete="off"/>
    <label>
      "Their role"
      <select name="role">
        for role in Role.all.filter(it => is_admin or it is :volunteer) key role {
          <option value={role}>{role.name}</option>
        }
      </select>
    </label>
    if is_admin {
      <p class="muted">"An admin can demote or disable any other admin, including you."</p>
    }
    <footer><button class="primary">"Invite"</button></footer>
  </form>
}

view PersonRow(person: Account, is_admin: Bool) {
  <li tabindex="-1">
    <Avatar name={person.name}/>
    <div>
      {person.name}
      <small>
        "{person.email} · {person.role.name}"
        if person.is_invited { ", invited" }
        if person.is_disabled { ", disabled" }
      </small>
    </div>
    if person.may_change {
      for role in Role.all.filter(it => is_admin and it != person.role) key role {
        <button
          class="small ghost"
          aria-label="Make {person.email} {role.name}"
          on.click={await Server.people.set_role(person.id, role)}
        >
          "Make {role.name}"
        </button>
      }
      verb = if person.is_disabled { "Enable" } else { "Disable" }
      <button
        class="small ghost"
        aria-label="{verb} {person.email}"
        on.click={await Server.people.set_disabled(person.id, not person.is_disabled)}
      >
        {verb}
      </button>
      if person.is_invited {
        <button
          class="small ghost"
          aria-label="Delete {person.email}"
          on.click={await Server.people.withdraw(person.id)}
        >
          "Delete"
        </button>
      }
    }
  </li>
}
