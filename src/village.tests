// The village in which most scenes are played. It's Monday 1 March 2027, just after 09:00.
import server/scenarios { TestClient, move_clock, wait }
import ../share/recurrence { Repeat }
import ../share/wall_time
import ./custody
import ./occasions
import ./people { invited }
import ./roles { Role }

pub data Villager { client: TestClient, id: Text }

pub fn villager(name: Str, role: Role = :volunteer) -> Villager {
  (client, id) = invited(name, role)
  Villager { client, id }
}

// `first` is written as in "03-02 19:30-21:00".
pub fn occasion_details(title: Str, first: Str, repeat: Repeat = :weekly) -> occasions.Details {
  span = wall_time.span(first)
  (from, until) = (span.starts.time_of_day(), span.ends.time_of_day())
  occasions.Details { title, date: span.date(), from, until, repeat }
}

// The first of the regulars adds the occasion, and the rest say that they go too.
pub fn add_occasion(details: occasions.Details, regulars: [Villager]) -> Text {
  id = regulars[0].client.send(Server.occasions.add(details, true))
  for regular in regulars[1..] {
    regular.client.send(Server.occasions.set_regular(id, regular.id, true))
  }

  id
}

// Jumps to a time such as "03-02 20:00". A query's clock may lag by a second, and an open page runs
// its queries again every two, so this also waits for those.
pub fn skip_to(text: Str) {
  wall = wall_time.at(text)
  move_clock(wall.date().at(wall.time_of_day()) - Clock.now())
  wait(4s)
}

// An extra handover, which the holder or the secretary announces.
pub fn give_key(announcer: Villager, receiver: Villager) {
  announcer.client.send(Server.custody.announce(receiver.id))
  receiver.client.send(Server.custody.confirm_announced())
}
