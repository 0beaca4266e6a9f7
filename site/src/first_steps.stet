// Leads a new museum's secretary through what's needed before a visit can be booked.
import icons { Icon }
import ../../src/directory
import ../../src/museum
import ../../src/occasion_lists

pub view FirstSteps(has_holder: Bool) {
  live settings = Server.museum.settings()
  live volunteers = Server.directory.volunteers()
  live occasions = Server.occasion_lists.all()

  (some(saved), some(people), some(listed)) = (@settings, @volunteers, @occasions) else return

  // In the wrong zone, a handover would count as missed hours too early or too late.
  has_zone = saved.zone != "UTC"

  if has_zone and has_holder and not listed.is_empty() { return }
  <div class="card stack">
    <h2>"Getting started"</h2>
    <ol class="first-steps">
      <FirstStep is_done={has_zone}>
        <a href="/office">"Set the museum's name and time zone"</a>
      </FirstStep>
      <FirstStep is_done={people.size > 1}><a href="/office">"Invite the volunteers"</a></FirstStep>
      <FirstStep is_done={has_holder}><a href="/key">"Say who has the key"</a></FirstStep>
      <FirstStep is_done={not listed.is_empty()}>
        <a href="/occasions/new">"Add an occasion where people meet"</a>
      </FirstStep>
    </ol>
  </div>
}

view FirstStep(is_done: Bool, children: view()) {
  <li class.done={is_done}>
    <Icon name={if is_done { icons.circle_check } else { icons.circle }}/>
    children()
    if is_done { <span class="sr-only">"Done"</span> }
  </li>
}
