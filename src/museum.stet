// The museum's name and time zone.
import calls { Edit }
import time { Date }
import tzdata
import server/backend { Now, Staff, User }
import ./state { Museum, State, Title }

pub data Settings { name: Title, zone: Text }

fn settings_of(museum: Museum) -> Settings { Settings { name: museum.name, zone: museum.zone } }

export query settings(_user: User, db: State) -> Settings { settings_of(db.museum) }

export query today(_user: User, db: State, now: Now) -> Date { db.today(now) }

export query zone_names(_: Staff) -> List<Text> { tzdata.names() }

export mutation change(_: Staff, edit db: State, change: Edit<Settings>) -> Settings {
  Settings { name, zone } = change.over(settings_of(db.museum))
  if tzdata.load(zone) is none {
    fail calls.invalid("Choose a time zone from the list, such as Europe/London.")
  }

  db.museum = Museum { name, zone }
  settings_of(db.museum)
}
