// A volunteer's own account.
import editing { Draft }
import widgets/toasts
import ../../src/account { Profile }
import ./layout { Field, Shell }

view AccountScreen() at "/account" in Shell {
  live me = await Server.account.me()

  <title>"Your account"</title>
  <header>
    <h1>"Your account"</h1>
    // This waits for unfinished saves itself, and holds even if the tab is closed meanwhile.
    <button on.click={Server.sign_out("/")}>"Sign out"</button>
  </header>
  <div class="halves">
    <ProfileForm id={@me.id} profile={@me.profile}/>
    <PasswordForm/>
  </div>
}

view ProfileForm(id: Str, profile: Profile) {
  var draft = Draft.of(profile)

  <form
    class="card"
    edits={edit @draft}
    key={id}
    on.submit={
      await Server.account.set_profile(form)
      toasts.show("Saved.", kind: :success)
    }
  >
    <h2>"How the others know you"</h2>
    <Field label="Name" value={edit @draft.name} required autocomplete="name"/>
    <Field label="Phone" type="tel" value={edit @draft.phone} autocomplete="tel"/>
    <p class="muted">"The other volunteers see your number, so they can ring about the key."</p>
    <footer><button class="primary">"Save"</button></footer>
  </form>
}

view PasswordForm() {
  var is_changed = false

  <form
    class="card"
    on.submit={
      @is_changed = false
      await Server.account.change_password(form)
      form.reset()
      @is_changed = true
    }
  >
    <h2>"Your password"</h2>
    <Field
      label="Current password"
      name="old_password"
      type="password"
      required
      autocomplete="current-password"
    />
    <Field
      label="New password"
      name="new_password"
      type="password"
      required
      autocomplete="new-password"
    />
    <footer><button>"Change password"</button></footer>
    <p role="status">
      if @is_changed { "Your password has been changed." }
    </p>
  </form>
}
