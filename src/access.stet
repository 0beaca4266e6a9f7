// Who may do what. Queries and mutations get their rows from these functions, and don't test the
// user themselves. An export that's only for the secretary takes `Staff` instead.
import server/backend { User }
import ./roles { Role }
import ./state { State, Volunteer }

pub fn is_secretary(user: User) -> Bool { user.role >= Role.secretary.rank() }
pub fn is_admin(user: User) -> Bool { user.role >= Role.admin.rank() }

pub fn own_volunteer(db: State, user: User) -> Volunteer {
  db.volunteers.get(user.id) else panic("an invitation saves a volunteer")
}
