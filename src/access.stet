// Who may do what. Queries and mutations get their rows from these functions, and don't test the
// user themselves. An export that's only for the secretary takes `Staff` instead.
import calls
import server/backend { User }
import server/private_rows
import ./roles { Role }
import ./state { Contact, Occasion, State, Trip, Visit, Volunteer }

pub fn is_secretary(user: User) -> Bool { user.role >= Role.secretary.rank() }
pub fn is_admin(user: User) -> Bool { user.role >= Role.admin.rank() }

pub fn own_volunteer(db: State, user: User) -> Volunteer {
  db.volunteers.get(user.id) else panic("an invitation saves a volunteer")
}

pub fn volunteer(db: State, id: Str) -> Volunteer {
  saved = db.volunteers.get(id) else fail calls.not_found("There's no such volunteer.")
  if saved.has_left { fail calls.invalid("{saved.name} is no longer a volunteer.") }
  saved
}

// The secretary may speak for volunteers who'd rather ring than use the app.
pub fn speaks_for(user: User, id: Str) -> Bool { id == user.id or is_secretary(user) }

pub fn check_speaks_for(db: State, user: User, id: Str) {
  if not speaks_for(user, id) {
    fail calls.forbidden("Only they or the secretary can say where they'll be.")
  }

  _ = volunteer(db, id)
}

// Every volunteer may see every occasion.
pub fn occasion(db: State, id: Str) -> Occasion {
  saved = db.occasions.get(id) else fail calls.not_found()
  if saved.is_removed { fail calls.not_found("That occasion has been removed.") }
  saved
}

pub fn may_change_occasion(user: User, saved: Occasion) -> Bool {
  saved.added_by == user.id or is_secretary(user)
}

pub fn occasion_to_change(db: State, user: User, id: Str) -> Occasion {
  saved = occasion(db, id)
  if not may_change_occasion(user, saved) {
    fail calls.forbidden("Only whoever added this occasion, or the secretary, can change it.")
  }

  saved
}

pub fn may_announce(db: State, user: User) -> Bool {
  db.key.holder == user.id or is_secretary(user)
}

pub fn may_withdraw(db: State, user: User, receiver: Str) -> Bool {
  receiver == user.id or may_announce(db, user)
}

pub fn may_call_off(user: User, trip: Trip) -> Bool {
  user.id == trip.giver or user.id == trip.receiver or is_secretary(user)
}

pub fn may_see_invitations(user: User) -> Bool { is_secretary(user) }

// Every volunteer may see every visit, apart from its contact details.
pub fn visit(db: State, id: Str) -> Visit { db.visits.get(id) else fail calls.not_found() }

pub fn contact(db: State, user: User, visit_id: Str) -> Contact? {
  claim if result is not none {
    user.role >= Role.secretary.rank() or db.contacts.row(visit_id)?.owner == user.id
  }

  stored = try db.contacts.get(visit_id)
  if stored.owner != user.id and not is_secretary(user) { return none }
  copy stored.read(private_rows.read_as(stored.owner))
}
