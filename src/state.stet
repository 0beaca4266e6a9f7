// What the server saves. Rows are held in memory, and each change is synced to a log on disk before
// the reply is sent. The rules for changing them are in rules.stet.
part rules

import time { Date }
import tzdata
import zone
import server/members
import server/private_rows { Private }
import server/saved_state
import server/store
import ../share/recurrence { Repeat }
import ../share/wall_time { Span, WallTime }
import ./forecast { Forecast }
import ./planning/chain { Handover }
import ./promises
import ./roles { Role }
import ./topics { Topic }

// A form shows the message that follows each `where`.
pub type UserName = Text
  where not it.is_blank() and it.char_count() <= 100, "Enter a name of up to 100 characters."

pub type Phone = Text
  where it.size <= 30
      and it.bytes.all(c => c is '0'..='9' | ' ' | '+' | '-' | '(' | ')' | '/' | '.'),
    "Enter a phone number, such as 01632 960123."

// Someone who has left is kept, since old visits and the key's log name them.
pub data Volunteer { name: UserName, phone: Phone = "", has_left: Bool = false }

pub data Absence { first: Date, last: Date } where first <= last

pub type Title = Text
  where not it.is_blank() and it.char_count() <= 80, "Enter a name of up to 80 characters."

pub data Museum { name: Title = "Village Museum", zone: Text = "UTC" }

pub type Place = Text where it.char_count() <= 80, "Keep the place to 80 characters."

// Something like choir practice. A removed one is kept, since a handover may still name it.
pub data Occasion {
  title: Title,
  place: Place,
  first: Span,
  repeat: Repeat,
  last_date: Date? = none,
  called_off: List<Date> = [],
  added_by: Text,
  is_removed: Bool = false,
}

// A volunteer goes to an occasion every time, apart from the dates that they skip.
pub data Attendance { skipped: List<Date> = [] }

// A special trip. Its row is kept for good, but it can only be planned while it's in the plan.
pub data Trip {
  giver: Text,
  receiver: Text,
  span: Span,
  place: Place,
  arranged_at: WallTime,
  is_called_off: Bool = false,
}

pub fn Trip.handover(self, id: Str) -> Handover {
  Handover { giver: @giver, receiver: @receiver, occasion: id, span: @span }
}

// The key has no holder until the first one confirms. `announced_to` may confirm that they have it,
// whatever the plan says. `announced_at` is when the wait for that began, which an earlier release
// didn't save. It's a Moment, so that a change of the museum's clock doesn't shorten the wait.
pub data Key { holder: Text? = none, announced_to: Text? = none, announced_at: Moment? = none }

// The receiver of an extra handover that has gone unconfirmed for too long. They may have the key.
pub fn Key.overdue_receiver(self, now: Moment) -> Text? {
  if @announced_at is some(since) and now - since < 24h { return none }
  copy @announced_to
}

pub fn Key.call_off(edit self) {
  @announced_to = none
  @announced_at = none
}

// A line in the key's log. `occasion` is its title at the time, or else names a special trip.
pub data Receipt { giver: Text?, receiver: Text, at: WallTime, occasion: Text? }

pub type PartySize = Int where 1 <= it <= 999, "Enter a number from 1 to 999."

pub data Visit {
  party: Title,
  size: PartySize,
  guide: Text,
  span: Span,
  is_cancelled: Bool = false,
}

// A visit that stands is indexed by its end, in minutes.
pub data VisitIndexes { ends: store.Index<Int> }

pub VisitIndexes is store.Indexes<Text, Visit> {
  fn add_keys(edit self, _id: Text, visit: Visit) {
    if not visit.is_cancelled { @ends.add(visit.span.ends.minutes) }
  }
}

// `former_plan` is what an undo may put back. A later cancellation has a higher `number`.
pub data Cancellation { number: Int, former_plan: List<Handover> }

// The number of each cancellation whose release didn't save their order. The rest start from 1.
pub const unnumbered = 0

pub Cancellation is store.Row {
  version = 2
  fn upgrade(take former_plan: List<Handover>) -> Cancellation {
    Cancellation { number: unnumbered, former_plan }
  }
}

pub data CancellationIndexes { number: store.Index<Int> }

pub CancellationIndexes is store.Indexes<Text, Cancellation> {
  fn add_keys(edit self, _id: Text, cancellation: Cancellation) { @number.add(cancellation.number) }
}

pub type ContactLine = Text where it.char_count() <= 200, "Keep this to 200 characters."
pub type Notes = Text where it.char_count() <= 2000, "Keep the notes to 2,000 characters."

// How to reach the visitors, and what their guide should know. Its owner is that guide.
pub data Contact { line: ContactLine, notes: Notes }

// Something that a volunteer has been mailed about. If it stops applying before the time in
// `retraction`, they're sent that text. A flag also has its visit's `guide`, unless an earlier
// release saved it.
pub data Told { topic: Topic, retraction: (WallTime, Text)? = none, guide: Text? = none }

pub Told is store.Row {
  version = 2
  fn upgrade(take earlier: ToldV1) -> Told {
    Told { topic: :as_text(earlier.topic), retraction: earlier.retraction, guide: earlier.guide }
  }
}

pub data ToldV1 { topic: Text, retraction: (WallTime, Text)? = none, guide: Text? = none }

pub type State {
  pub museum: Museum = Museum {},
  pub volunteers: store.Table<Text, Volunteer> = store.Table(),  // by account id
  pub occasions: store.Table<Text, Occasion> = store.Table(),
  pub attendance: store.Table<(Text, Text), Attendance> = store.Table(),  // by occasion, volunteer
  pub absences: store.Table<(Text, Text), Absence> = store.Table(),       // by volunteer, id
  pub trips: store.Table<Text, Trip> = store.Table(),
  pub key: Key = Key {},
  pub key_log: store.Table<Int, Receipt> = store.Table(),  // numbered from 1
  pub visits: store.Table<Text, Visit, store.InMemory, VisitIndexes> = store.Table(),
  pub contacts: store.Table<Text, Private<Contact>> = store.Table(),  // by visit
  pub told: store.Table<Text, List<Told>> = store.Table(),            // by volunteer

  // The handovers that haven't been confirmed, in order.
  pub plan: List<Handover> = [],

  // By visit, until it's brought back. An earlier release cancelled visits without saving one.
  pub cancellations: store.Table<Text, Cancellation, store.InMemory, CancellationIndexes> =
    store.Table(),

  // This is empty once the server has started, since earlier_releases.stet moves its rows.
  pub earlier_cancellation_numbers: store.Table<Text, Int> = store.Table(),
}

pub fn State.name_of(self, volunteer: Str) -> Text { @volunteers.get(volunteer)?.name else "" }

// What the museum's clock shows at this moment.
pub fn State.wall_time(self, moment: Moment) -> WallTime {
  local = (tzdata.load(@museum.zone) else zone.Zone.new_utc()).to_local(moment)
  WallTime(local.date, local.time)
}

pub fn State.today(self, now: Moment) -> Date { @wall_time(now).date() }

// The visits that are neither over nor cancelled, in order, with their ids.
pub fn State.visits_to_come(self, now: WallTime) -> List<(Text, Visit)> {
  claim every (id, visit) in result { @visits.row(id) == visit and promises.is_to_come(visit, now) }
  claim every id: Text {
    if @visits.row(id) is some(visit) and promises.is_to_come(visit, now) {
      any row in result { row.0 == id }
    }
  }

  claim every later in 0..result.size {
    every earlier in 0..later { result[earlier].1.span.ends <= result[later].1.span.ends }
  }

  @visits.all_by(it => it.ends).after(now.minutes).to_list()
}

pub State is store.Tables {
  cancellations as "former_plans"
  earlier_cancellation_numbers as "cancellation_numbers"
}

pub const database = saved_state.Database<State>.new()

// Users sign in with an email address that they've shown is theirs. Their session is in a cookie.
pub const store_options: saved_state.Options = saved_state.Options {
  members: members.Options {
    token_transport: :cookie,
    names: :confirmed_emails,
    // So that an admin who leaves can be removed by another. The price is that any admin can
    // demote or disable the rest.
    top_role: Role.admin.rank(),
  },
}
