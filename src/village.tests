// The village in which most scenes are played. It's Monday 1 March 2027, just after 09:00.
import calls { ExportCall, Seen }
import server/scenarios { TestClient, move_clock, wait }
import ../share/recurrence { Repeat }
import ../share/wall_time
import ./booking { Hours, Slot }
import ./custody
import ./handovers
import ./journey { ShownHandover }
import ./occasions
import ./people { invited }
import ./repairs
import ./roles { Role }
import ./trips { NewTrip }
import ./visit_lists
import ./visits { Party }

pub data Villager { client: TestClient, id: Text }

// Sue is the secretary, and Ann has the key. Each week Ann and Bo sing on Tuesday evening, Bo and
// Cy ring bells on Thursday evening, and Cy and Ann are at the market on Saturday morning.
pub data Village {
  sue: Villager,
  ann: Villager,
  bo: Villager,
  cy: Villager,
  choir: Text,
  bells: Text,
  market: Text,
}

pub fn Village.new() -> Village {
  (sue, ann, bo, cy) =
    (villager("Sue", :secretary), villager("Ann"), villager("Bo"), villager("Cy"))
  give_key(sue, ann)
  choir = add_occasion(occasion_details("Choir", "03-02 19:30-21:00"), [copy ann, copy bo])
  bells = add_occasion(occasion_details("Bells", "03-04 19:00-20:00"), [copy bo, copy cy])
  market = add_occasion(occasion_details("Market", "03-06 09:00-12:00"), [copy cy, copy ann])
  Village { sue, ann, bo, cy, choir, bells, market }
}

pub fn slot(guide: Villager, when: Str) -> Slot {
  Slot { hours: Hours(wall_time.span(when)), guide: guide.id }
}

pub fn Village.book(self, name: Str, guide: Villager, when: Str, wanted: [NewTrip] = []) -> Text {
  @sue.client.send(
    Server.visits.book(slot(guide, when), Party { name, size: 12 }, new_trips: copy wanted)
  )
}

pub fn Village.seen_slot(self, id: Str) -> Seen<Slot> {
  Seen.of(@sue.client.send(Server.visit_lists.one(id)).slot)
}

pub fn Village.move(self, id: Str, guide: Villager, when: Str, asked: Text? = none) {
  @sue.client.send(Server.visits.move(id, @seen_slot(id), slot(guide, when), asked: asked))
}

pub fn Village.cancel(self, id: Str) { @sue.client.send(Server.visits.cancel(id, @seen_slot(id))) }

pub fn Village.undo(self, id: Str, asked: Text? = none, wanted: [NewTrip] = []) {
  @sue.client.send(
    Server.visits.undo_cancel(id, @seen_slot(id), asked: asked, new_trips: copy wanted)
  )
}

// The call that agrees to the repair that's on offer now.
pub fn Village.repairing(self) -> ExportCall<()> {
  Server.repairs.apply(Seen.of(@sue.client.send(Server.repairs.preview())))
}

pub fn Village.repair(self) { @sue.client.send(@repairing()) }

pub fn trip(giver: Villager, receiver: Villager, when: Str, place: Str = "") -> NewTrip {
  NewTrip { giver: giver.id, receiver: receiver.id, hours: Hours(wall_time.span(when)), place }
}

// Cy guides on Wednesday, which no chain reaches, so Ann drops the key round the day before.
pub fn Village.book_scouts_by_trip(self) -> Text {
  @book("Scouts", @cy, "03-03 10:00-11:00", [trip(@ann, @cy, "03-02 17:00-17:30", "Cy's house")])
}

pub fn Village.calling_off_next_trip(self) -> ExportCall<()> {
  Server.trips.call_off(@sue.client.send(Server.trips.to_call_off())[0])
}

// Each handover and visit to come, after its day of the month.
pub fn Village.journey(self) -> List<Text> {
  @sue.client.send(Server.journey.to_come()).map(step => {
    what = match step {
      :handover(it) => "{it.giver.name}>{it.receiver.name}: {it.status.name}"
      :visit(it) => "{it.party}: {status_word(it.status)}"
    }

    "{step.span().date().day} {what}"
  })
}

pub fn handovers_seen_by(someone: Villager) -> List<ShownHandover> {
  someone.client.send(Server.journey.to_come())
    .filter_map(step => if step is :handover(it) { some(copy it) } else { none })
}

pub fn holder_seen_by(someone: Villager) -> Text? {
  someone.client.send(Server.custody.whereabouts()).holder?.name
}

pub table status_word(status: journey.VisitStatus) -> Str {
  :key_in_hand => "key_in_hand"
  :on_track    => "on_track"
  :flagged(_)  => "flagged"
  :over        => "over"
  :cancelled   => "cancelled"
}

pub fn villager(name: Str, role: Role = :volunteer) -> Villager {
  (client, id) = invited(name, role)
  Villager { client, id }
}

// A call may be refused with a reason, but mustn't fail in any other way.
pub fn attempt<T: Owned>(caller: Villager, call: ExportCall<T>) -> T? {
  caller.client.send(call) catch refusal {
    expect refusal.kind is :invalid
    return none
  }
}

// `first` is written as in "03-02 19:30-21:00".
pub fn occasion_details(title: Str, first: Str, repeat: Repeat = :weekly) -> occasions.Details {
  span = wall_time.span(first)
  (from, until) = (span.starts.time_of_day(), span.ends.time_of_day())
  occasions.Details { title, date: span.date(), from, until, repeat }
}

// The first of the regulars adds the occasion, and the rest say that they go too.
pub fn add_occasion(details: occasions.Details, regulars: [Villager]) -> Text {
  id = regulars[0].client.send(Server.occasions.add(details, true))
  for regular in regulars[1..] {
    regular.client.send(Server.occasions.set_regular(id, regular.id, true))
  }

  id
}

// Jumps to a time such as "03-02 20:00". A query's clock may lag by a second, and an open page runs
// its queries again every two, so this also waits for those.
pub fn skip_to(text: Str) {
  wall = wall_time.at(text)
  move_clock(wall.date().at(wall.time_of_day()) - Clock.now())
  wait(4s)
}

// An extra handover, which the holder or the secretary announces.
pub fn give_key(announcer: Villager, receiver: Villager) {
  announcer.client.send(Server.custody.announce(receiver.id))
  receiver.client.send(Server.custody.confirm_announced())
}

// The call that confirms the planned handover from this giver at a meeting that starts then.
pub fn confirming(giver: Villager, starts: Str) -> ExportCall<()> {
  Server.handovers.confirm(giver.id, wall_time.at(starts))
}
