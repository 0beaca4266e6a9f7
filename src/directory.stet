// Volunteers as the others see them. Their email addresses are left out.
import unicode
import server/backend { User }
import ./schedule
import ./state { State }

pub data Person { key id: Text, name: Text, phone: Text }

pub fn person(db: State, id: Str) -> Person {
  volunteer = db.volunteers.get(id) else panic("a volunteer's row is never removed")
  Person { id, name: volunteer.name, phone: volunteer.phone }
}

// These are in the order of their names.
pub fn people(db: State, ids: [Text]) -> List<Person> {
  ids.map(id => person(db, id)).sorted_by(it => unicode.lower(it.name))
}

pub fn everyone(db: State) -> List<Person> {
  people(db, db.volunteers.all().keys().filter(id => not schedule.has_left(db, id)))
}

export query volunteers(_user: User, db: State) -> List<Person> { everyone(db) }
