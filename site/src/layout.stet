// What the screens share.
import avatar { Avatar }
import icons { Icon }
import router
import widgets/dialog
import widgets/toasts
import ../../src/account
import ../../src/museum
import ./sign_in { SignInAgain }

// Goes around every screen.
view Layout(children: view()) {
  <title>"Museum key calendar"</title>
  if Server.session_ended { <SignInAgain/> }

  // An invisible screen keeps its typing and its scroll position.
  <div class.signed-out={Server.session_ended}>children()</div>

  // The last title wins, and the screen's may be private.
  if Server.session_ended { <title>"Sign in again"</title> }
}

// Goes around the screens that need no account.
pub view Doorstep(children: view()) in Layout {
  <main class="flow narrow doorstep">children()</main>
}

// Goes around the screens of someone who is signed in.
pub view Shell(children: view()) in Layout {
  live me = await Server.account.me()
  live settings = await Server.museum.settings()

  task live { await Server.follow_changes() }

  <div class="shell">
    <header>
      <a class="brand" href="/"><Icon name={icons.key_round}/><span>{@settings.name}</span></a>
      <nav>
        <a href="/" aria-current={page_if_in("")}><Icon name={icons.house}/>"Home"</a>
        <a href="/calendar" aria-current={page_if_in("calendar")}>
          <Icon name={icons.calendar_days}/>"Calendar"
        </a>
        <a href="/visits" aria-current={page_if_in("visits")}>
          <Icon name={icons.landmark}/>"Visits"
        </a>
        <a href="/occasions" aria-current={page_if_in("occasions")}>
          <Icon name={icons.coffee}/>"Occasions"
        </a>
        <a href="/key" aria-current={page_if_in("key")}><Icon name={icons.key_round}/>"Key"</a>
        if @me.is_secretary {
          <a href="/office" aria-current={page_if_in("office")}>
            <Icon name={icons.users}/>
            "Office"
          </a>
        }
      </nav>
      <a class="row own-account" href="/account" aria-label="Your account">
        <Avatar name={@me.profile.name}/>
        <span class="wide-only">{@me.profile.name}</span>
      </a>
    </header>
    <main class="flow">children()</main>
  </div>
  <dialog.ConfirmDialog/>
  <toasts.ToastList/>
}

fn page_if_in(section: Str) -> Literal? {
  if (router.segments().first() else "") == section { "page" } else { none }
}

// An input and its label. If what's typed is refused, Stet puts the reason after the label, inside
// the div.
pub view Field(label: Str, ...input) {<div><label>{label} <input .../></label></div>}
