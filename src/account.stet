// Signing in, and a user's own account.
import calls { Edit }
import server/backend { Password, Session, User }
import ./access
import ./state { database, Phone, State, Volunteer }

pub type UserName = state.UserName

pub data Profile { name: UserName, phone: Phone }
pub data Me { id: Text, profile: Profile, is_secretary: Bool, is_admin: Bool }

fn profile_of(volunteer: Volunteer) -> Profile {
  Profile { name: volunteer.name, phone: volunteer.phone }
}

export query me(user: User, db: State) -> Me {
  Me {
    id: user.id,
    profile: profile_of(access.own_volunteer(db, user)),
    is_secretary: access.is_secretary(user),
    is_admin: access.is_admin(user),
  }
}

export mutation set_profile(user: User, edit db: State, change: Edit<Profile>) -> Profile {
  saved = access.own_volunteer(db, user)
  profile = change.over(profile_of(saved))
  db.volunteers.put(user.id, Volunteer { ..saved, name: profile.name, phone: profile.phone })
  profile
}

export mutation sign_in(edit session: Session, email: Text, password: Password) by anyone {
  safe to repeat

  backend.sign_in(edit session, email, password, database)
}

export mutation change_password(
  edit session: Session,
  user: User,
  old_password: Password,
  new_password: Password,
) {
  backend.change_password(edit session, user, old_password, new_password, database, (_, _) => {})
}
