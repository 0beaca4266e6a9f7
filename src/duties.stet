// What each volunteer has to do: give the key, collect it, or guide a visit.
import server/backend { Now, User }
import ../share/wall_time { WallTime }
import ./forecast { Forecast }
import ./handovers
import ./journey { ShownHandover, ShownVisit }
import ./state { State }

pub data Errand {
  handover: ShownHandover,
  is_giving: Bool,
  has_started: Bool,
  is_held_up: Bool,  // An earlier handover has gone wrong, so the giver may not have the key.
  may_confirm: Bool,
  comes_first: Text?,  // This says why its receiver can't confirm it yet, if it's missed.
}

pub type Duty = errand(Errand) | guide(ShownVisit)

fn Duty.starts(self) -> WallTime {
  match self {
    :errand(errand) => errand.handover.span.starts
    :guide(visit) => visit.span.starts
  }
}

export query mine(user: User, db: State, now: Now) -> List<Duty> {
  claim if succeeds {
    every duty in result {
      if duty is :guide(visit) { journey.is_shown_truly(db, db.wall_time(now), now, visit) }
    }
  }

  ahead = Forecast(db, now)
  visits = db.visits_to_come(ahead.situation.now).filter(((_, visit)) => visit.guide == user.id)
  guiding = visits.map(((id, visit)) => Duty.guide(journey.show_visit(db, ahead, id, visit)))
  (errands(db, ahead, user.id).map(it => Duty.errand(copy it)) + guiding).sorted_by(
    it => it.starts()
  )
}

fn errands(db: State, ahead: Forecast, volunteer: Str) -> List<Errand> {
  now = ahead.situation.now
  var found = List<Errand>(), is_held_up = db.key.overdue_receiver(ahead.moment) is not none
  for handover in ahead.plan {
    shown = journey.show_handover(db, ahead, handover)
    if volunteer == handover.giver or volunteer == handover.receiver {
      is_giving = volunteer == handover.giver
      is_asked = not is_giving and shown.status is :missed
      found.push(Errand {
        handover: copy shown,
        is_giving,
        has_started: handover.span.starts <= now,
        is_held_up,
        may_confirm: not is_giving and handovers.why_not_yet(db, now, handover) is none,
        comes_first: if is_asked { handovers.what_comes_first(db, now, handover) } else { none },
      })
    }

    if shown.status != :planned { is_held_up = true }
  }

  found
}
