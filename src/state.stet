// What the server saves, and the rules that it follows. Rows are held in memory, and each change is
// synced to a log on disk before the reply is sent.
import tzdata
import zone
import server/members
import server/saved_state
import server/store
import ../share/wall_time { WallTime }
import ./roles { Role }

// A form shows the message that follows each `where`.
pub type UserName = Text
  where not it.is_blank() and it.char_count() <= 100, "Enter a name of up to 100 characters."

pub type Phone = Text
  where it.size <= 30
      and it.bytes.all(c => c is '0'..='9' | ' ' | '+' | '-' | '(' | ')' | '/' | '.'),
    "Enter a phone number, such as 01632 960123."

pub data Volunteer { name: UserName, phone: Phone = "" }

pub type Title = Text
  where not it.is_blank() and it.char_count() <= 80, "Enter a name of up to 80 characters."

pub data Museum { name: Title = "Village Museum", zone: Text = "UTC" }

pub type State {
  pub museum: Museum = Museum {},
  pub volunteers: store.Table<Text, Volunteer> = store.Table(),  // by account id
}

pub fn State.name_of(self, volunteer: Str) -> Text { @volunteers.get(volunteer)?.name else "" }

// What the museum's clock shows at this moment.
pub fn State.wall_time(self, moment: Moment) -> WallTime {
  local = (tzdata.load(@museum.zone) else zone.Zone.new_utc()).to_local(moment)
  WallTime(local.date, local.time)
}

pub State is store.Tables

pub const database = saved_state.Database<State>.new()

// Users sign in with an email address that they've shown is theirs. Their session is in a cookie.
pub const store_options: saved_state.Options = saved_state.Options {
  members: members.Options {
    token_transport: :cookie,
    names: :confirmed_emails,
    // So that an admin who leaves can be removed by another. Any admin can then demote or disable
    // the rest, so say that in your README.
    top_role: Role.admin.rank(),
  },
}

pub State is saved_state.Stored {
  keeps_members = true
  keeps_jobs = true
  staff_role = Role.secretary.rank()  // The lowest rank for an export that takes `Staff`.

  // This runs after every change, whichever mutation, job or sign-up made it. If a rule is broken,
  // nothing is saved.
  fn rules(before: State, after: State, edit tx: saved_state.Tx) {
    State { museum, volunteers } = after
    is_secretary = tx.role >= Role.secretary.rank()

    tx.guard_rule("only the secretary changes the museum", museum == before.museum or is_secretary)

    only_own_profile = volunteers.all_changes(before.volunteers, (id, _, _) => id == tx.user_id)
    tx.guard_rule(
      "only the secretary changes someone else's profile",
      only_own_profile or is_secretary,
    )
  }
}
