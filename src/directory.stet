// Volunteers as the others see them. Their email addresses are left out.
import unicode
import server/backend { User }
import ./access
import ./schedule
import ./state { State, database }

pub data Person { key id: Text, name: Text, phone: Text }

pub fn person(db: State, id: Str) -> Person {
  volunteer = db.volunteers.get(id) else panic("a volunteer's row is never removed")
  Person { id, name: volunteer.name, phone: volunteer.phone }
}

// These are in the order of their names.
pub fn people(db: State, ids: [Text]) -> List<Person> {
  ids.map(id => person(db, id)).sorted_by(it => unicode.lower(it.name))
}

pub fn everyone(db: State) -> List<Person> {
  people(db, db.volunteers.all().keys().filter(id => not schedule.has_left(db, id)))
}

export query volunteers(_user: User, db: State) -> List<Person> { everyone(db) }

// The ids of those who haven't accepted their invitation, and so can't confirm getting the key.
// Everyone's pages ask, and it's empty for those who may not know.
export query invitees(user: User) -> List<Text> {
  if not access.may_see_invitations(user) { return [] }
  database.members().list().items.filter(member => member.invited).map(member => copy member.id)
}
