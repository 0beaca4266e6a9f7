// Draws the key's journey like a railway line, with a stop for each handover and visit.
import icons { Icon }
import ../../share/words
import ../../src/directory
import ../../src/journey { Changes, ShownHandover, ShownVisit, Step, VisitStatus }
import ../../src/trips
import ./parts { InviteeWarning, PhoneLink }
import ./trip_button { CallOffButton }

pub view JourneyLine(steps: [Step], has_missed_extra: Bool = false, is_preview: Bool = false) {
  live invitees = Server.directory.invitees()
  live to_call_off = Server.trips.to_call_off()

  // The line is drawn as broken from the first handover that has gone wrong.
  live break_at = if has_missed_extra {
    0
  } else {
    steps.find_where(step => step is :handover(it) and it.status != :planned) else steps.size
  }

  <ol class="journey">
    for i, step in steps key i {
      match step {
        :handover(handover) => <HandoverStop
          handover={handover}
          invitees={@invitees}
          to_call_off={if is_preview { none } else { @to_call_off }}
          class.broken={i >= @break_at}
        />
        :visit(visit) => <VisitStop visit={visit} class.broken={i >= @break_at}/>
      }
    }
  </ol>
}

// What a booking or a repair would ask of people.
pub view PlanChanges(changes: Changes, leaves_flags: Bool = false) {
  if changes.added.is_empty() and leaves_flags {
    <p>"No handovers would be added."</p>
  } else if changes.added.is_empty() {
    <p>"No new handovers are needed."</p>
  } else {
    <JourneyLine steps={changes.added.map(it => Step.handover(copy it))} is_preview={true}/>
  }
  if changes.added.first_where(it => it.is_short_notice) is some(soon) {
    <p class="alert warning">
      "That's short notice, so ring {soon.giver.name} to make sure that they bring it."
    </p>
  }
  if not changes.dropped.is_empty() {
    <div class="dropped">
      <p>"These would be dropped:"</p>
      <ul>
        for i, it in changes.dropped key i {
          <li>
            how: Text = if it.is_trip { "by special trip" } else { "at {it.occasion}" }
            "{it.giver.name} → {it.receiver.name} {how} on {words.day(it.span.date())}"
          </li>
        }
      </ul>
    </div>
  }
  if changes.ask_first is some(receiver) {
    <p class="alert warning">
      "Ask {receiver.name} first. If they did get the key, they only have to confirm. "
      <PhoneLink person={receiver}/>
    </p>
  }
}

view HandoverStop(handover: ShownHandover, invitees: List<Text>?, to_call_off: List<Text>?, ...li) {
  <li ...>
    <span class="stop"><Icon name={icons.key_round}/></span>
    <div>
      <p>
        <b>"{handover.giver.name} → {handover.receiver.name}"</b>
        match handover.status {
          :missed => <span class="badge danger">"Missed"</span>
          :called_off => <span class="badge danger">"Can't happen"</span>
          :planned => {}
        }
      </p>
      <small>"{words.day_and_hours(handover.span)} · {handover.occasion}"</small>
      <InviteeWarning receiver={handover.receiver} invitees={invitees}/>
      <CallOffButton handover={handover} allowed={to_call_off}/>
    </div>
  </li>
}

view VisitStop(visit: ShownVisit, ...li) {
  <li ...>
    <span class="stop museum" class.flagged={visit.status is :flagged(_)}>
      <Icon name={icons.landmark}/>
    </span>
    <div>
      <p>
        <b><a href="/visits/{visit.id}">{visit.party}</a></b><VisitBadge status={visit.status}/>
      </p>
      <small>"{words.day_and_hours(visit.span)} · guided by {visit.guide.name}"</small>
    </div>
  </li>
}

pub view VisitBadge(status: VisitStatus) {
  <span class="badge {tone(status)}">{status_label(status)}</span>
}

pub table status_label(status: VisitStatus) -> Str {
  :key_in_hand => "Guide has the key"
  :on_track    => "Key on its way"
  :flagged(_)  => "Flagged"
  :over        => "Over"
  :cancelled   => "Cancelled"
}

table tone(status: VisitStatus) -> Literal {
  :key_in_hand        => "success"
  :on_track           => "brass"
  :flagged(_)         => "danger"
  :over or :cancelled => "past"
}

pub fn where_held(handover: ShownHandover) -> Text {
  if handover.place.is_blank() {
    copy handover.occasion
  } else {
    "{handover.occasion}, {handover.place}"
  }
}
