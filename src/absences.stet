// Times when a volunteer is away. They're left out of every meeting then, and can't guide.
import calls
import time { Date }
import server/backend { Now, Tx, User }
import ./state { Absence, State }

pub data Away { key id: Text, first: Date, last: Date }

export query mine(user: User, db: State, now: Now) -> List<Away> {
  today = db.today(now)
  listed = db.absences.all().under(user.id).map(row => {
    Away { id: row.key().1, first: row.value().first, last: row.value().last }
  })

  listed.filter(away => away.last >= today).sorted_by(away => away.first)
}

export mutation add(user: User, edit db: State, edit tx: Tx, first: Date, last: Date) {
  if last < first {
    fail calls.invalid("The last day is before the first.", field: "last")
  }

  if last < db.today(tx.now) { fail calls.invalid("That's already over.", field: "last") }
  db.absences.insert((user.id, tx.new_id()), Absence { first, last })
}

export mutation remove(user: User, edit db: State, id: Text) { db.absences.remove((user.id, id)) }
