// Small pieces that several screens draw.
import avatar { Avatar }
import icons { Icon }
import time { Date }
import ../../share/words
import ../../src/directory { Person }

// A date, drawn like the leaf of a tear-off calendar.
pub view DateLeaf(date: Date) {
  <span class="leaf" role="img" aria-label={words.day(date)}>
    <small>{words.weekday(date).first_bytes(3)}</small>
    <b>{date.day}</b>
    <small>{words.month(date).first_bytes(3)}</small>
  </span>
}

pub view PersonChip(person: Person) {
  <span class="person">
    <Avatar name={person.name} aria-hidden="true"/><span>{person.name}</span>
  </span>
}

pub view BookButton() {
  <a class="button primary" href="/visits/new"><Icon name={icons.plus}/>"Book a visit"</a>
}

pub view PhoneLink(person: Person) {
  if not person.phone.is_blank() {
    <a
      class="phone"
      href="tel:{person.phone.replace(" ", "")}"
      aria-label="Ring {person.name} on {person.phone}"
    >
      <Icon name={icons.phone}/>
      {person.phone}
    </a>
  }
}

// Draws nothing unless the receiver is one of the invitees.
pub view InviteeWarning(receiver: Person, invitees: List<Text>?) {
  if invitees?.has(receiver.id) == true {
    <p class="alert warning invitee">
      "{receiver.name} can't confirm yet, since they haven't accepted their invitation."
    </p>
  }
}

pub fn names(people: [Person]) -> Text { people.map(it => copy it.name).join(", ") }
