// Replacing a broken chain. The secretary sees what would change, and then agrees to it.
import calls { Seen }
import server/backend { Now, Staff, Tx }
import ./forecast { Forecast }
import ./journey { Changes }
import ./state { State }

// `rescued` and `lost` have the ids of the flagged visits that it would and wouldn't save.
pub data Repair { changes: Changes, rescued: List<Text>, lost: List<Text> }

export query preview(_: Staff, db: State, now: Now) -> Repair {
  current = Forecast(db, now)
  describe(db, current, current.repaired())
}

export mutation apply(_: Staff, edit db: State, edit tx: Tx, seen: Seen<Repair>) {
  current = Forecast(db, tx.now)
  repaired = current.repaired()
  seen.check_unchanged(describe(db, current, repaired))
  db.plan = repaired.plan
}

fn describe(db: State, current: Forecast, repaired: Forecast) -> Repair {
  (before, after) = (current.on_track(), repaired.on_track())
  Repair {
    changes: journey.changes(db, repaired, repaired.plan),
    rescued: after.filter(stop => not before.has(stop)).map(stop => copy stop.visit),
    lost: current.booked.filter(stop => not after.has(stop)).map(stop => copy stop.visit),
  }
}
