// What each volunteer has to do: give the key, collect it, or guide a visit.
import server/backend { Now, User }
import ../share/wall_time { WallTime }
import ./forecast { Forecast }
import ./handovers
import ./journey { ShownHandover, ShownVisit }
import ./planning/chain { Handover }
import ./state { State }

// A volunteer's part in a handover. Its receiver either may confirm it now, or has to wait.
pub type Part = give | confirm | wait(advice: Text)

pub data Errand {
  handover: ShownHandover,
  part: Part,
  has_started: Bool,
  is_held_up: Bool,  // An earlier handover has gone wrong, so this one may change.
}

pub type Duty = errand(Errand) | guide(ShownVisit)

fn Duty.starts(self) -> WallTime {
  match self {
    :errand(errand) => errand.handover.span.starts
    :guide(visit) => visit.span.starts
  }
}

export query mine(user: User, db: State, now: Now) -> List<Duty> {
  claim if succeeds {
    every duty in result {
      if duty is :guide(visit) { journey.is_shown_truly(db, db.wall_time(now), now, visit) }
    }
  }

  ahead = Forecast(db, now)
  visits = db.visits_to_come(ahead.situation.now).filter(((_, visit)) => visit.guide == user.id)
  guiding = visits.map(((id, visit)) => Duty.guide(journey.show_visit(db, ahead, id, visit)))
  (errands(db, ahead, user.id).map(it => Duty.errand(copy it)) + guiding).sorted_by(
    it => it.starts()
  )
}

fn errands(db: State, ahead: Forecast, volunteer: Str) -> List<Errand> {
  now = ahead.situation.now
  var found = List<Errand>(), is_held_up = db.key.overdue_receiver(ahead.moment) is not none
  for handover in ahead.plan {
    shown = journey.show_handover(db, ahead, handover)
    if part_in(db, now, handover, volunteer) is some(part) {
      has_started = handover.span.starts <= now
      found.push(Errand { handover: copy shown, part, has_started, is_held_up })
    }

    if shown.status != :planned { is_held_up = true }
  }

  found
}

fn part_in(db: State, now: WallTime, handover: Handover, volunteer: Str) -> Part? {
  if volunteer == handover.giver { return :give }
  if volunteer != handover.receiver { return none }
  obstacle = handovers.why_not_yet(db, now, handover) else return :confirm
  :wait(obstacle.advice(db, handover))
}
