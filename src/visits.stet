// What the secretary does to visits.
import server/backend { Staff, Tx }
import server/private_rows { Private }
import ../share/wall_time { Span }
import ./booking { Slot }
import ./planning/situation { Stop }
import ./state { Contact, ContactLine, Notes, PartySize, State, Title, Visit }

pub data Party { name: Title, size: PartySize, contact: ContactLine = "", notes: Notes = "" }

export mutation book(_: Staff, edit db: State, edit tx: Tx, slot: Slot, party: Party) -> Text {
  id = tx.new_id()
  span = make_room(edit db, tx.now, id, slot)
  db.visits.insert(id, Visit { party: party.name, size: party.size, guide: slot.guide, span })
  db.contacts.insert(id, Private(slot.guide, Contact { line: party.contact, notes: party.notes }))
  id
}

// Saves a plan that gets the key to the visit in this slot, and returns the slot's span.
fn make_room(edit db: State, now: Moment, id: Str, slot: Slot) -> Span {
  room = booking.room_for(db, now, id, slot.hours.date)
  span = booking.free_span(db, room, id, slot.hours)
  db.plan = booking.plan_with(db, room, Stop { visit: id, guide: slot.guide, span })
  span
}
