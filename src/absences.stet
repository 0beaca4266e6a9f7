// Times when a volunteer is away. They're left out of every meeting then, and can't guide.
import calls
import time { Date }
import server/backend { Now, Staff, Tx, User }
import ./access
import ./directory { Person }
import ./state { Absence, State }

pub data Away { key id: Text, volunteer: Person, first: Date, last: Date }

export query mine(user: User, db: State, now: Now) -> List<Away> {
  to_come(db, now, [directory.person(db, user.id)])
}

export query everyone(_: Staff, db: State, now: Now) -> List<Away> {
  to_come(db, now, directory.everyone(db))
}

fn to_come(db: State, now: Moment, volunteers: [Person]) -> List<Away> {
  today = db.today(now)
  listed = volunteers.flat_map(volunteer => db.absences.all().under(volunteer.id).map(row => {
    Away { id: row.key().1, volunteer, first: row.value().first, last: row.value().last }
  }))

  listed.filter(away => away.last >= today).sorted_by(away => away.first)
}

// In these two, the time away is the caller's own unless they name a `volunteer`.
export mutation add(
  user: User,
  edit db: State,
  edit tx: Tx,
  first: Date,
  last: Date,
  volunteer: Text? = none,
) {
  whose = volunteer else user.id
  access.check_speaks_for(db, user, whose)
  if last < first {
    fail calls.invalid("The last day is before the first.", field: "last")
  }

  if last < db.today(tx.now) { fail calls.invalid("That's already over.", field: "last") }
  db.absences.insert((whose, tx.new_id()), Absence { first, last })
}

export mutation remove(user: User, edit db: State, id: Text, volunteer: Text? = none) {
  whose = volunteer else user.id
  access.check_speaks_for(db, user, whose)
  db.absences.remove((whose, id))
}
