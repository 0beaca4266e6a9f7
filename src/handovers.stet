// Confirming a handover that's in the plan.
import calls
import time { Date }
import server/backend { Tx }
import ../share/wall_time { WallTime }
import ../share/words
import ./custody
import ./diary { Diary }
import ./journey
import ./planning/chain { Handover }
import ./planning/situation { Stop }
import ./promises
import ./state { State }

// The giver and the start pick out a handover. Its receiver is always whoever calls.
export mutation confirm(edit db: State, edit tx: Tx, giver: Text, starts: WallTime) {
  spec now = (old db).wall_time((old tx).now)
  claim if succeeds and chain.is_in_sequence(old db.plan) { promises.strands_none(old db, db, now) }
  claim if succeeds {
    (old db).plan.first() is some(next) and promises.holder_can_spare_key(old db, now, next)
  }

  // The next handover is accepted early or late, so long as its giver can spare the key.
  claim if (old db).plan.first() is some(next)
      and next.giver == giver
      and next.receiver == (old tx).user_id
      and next.span.starts == starts
      and (old db).key.holder == giver
      and giver != (old tx).user_id
      and promises.holder_can_spare_key(old db, now, next) {
    succeeds and db.key.holder == (old tx).user_id
  }

  custody.check_is_not_holder(db, tx.user_id)
  handover = db.plan.first_where(
    it => it.giver == giver and it.receiver == tx.user_id and it.span.starts == starts
  )
    else fail calls.forbidden(
      "No such handover to you is planned now. If you do have the key, tell the secretary."
    )

  if why_not_yet(db, db.wall_time(tx.now), handover) is some(obstacle) {
    fail calls.invalid(obstacle.refusal(db, handover))
  }

  prove every stop: Stop {
    if chain.is_in_sequence(db.plan)
        and promises.is_booked(db, db.wall_time(tx.now), stop)
        and promises.is_on_track(db, db.wall_time(tx.now), stop) {
      promises.key_gets_to(diary.of(db), tx.user_id, db.plan[1..], db.wall_time(tx.now), stop)
    }
  } by {
    rest_gets_there(diary.of(db), db.plan, db.wall_time(tx.now), stop)
  }

  custody.receive(edit db, tx, occasion: journey.title_of(db, handover))
  _ = db.plan.remove(0)
}

// What has to happen before a handover can be confirmed.
pub type Obstacle = earlier_handover(next: Handover) | giver_lacks_key | givers_visit(date: Date)

// The next handover can be confirmed late, or early if the two happen to meet. It only has to wait
// for the visits that its giver guides first.
pub fn why_not_yet(db: State, now: WallTime, handover: Handover) -> Obstacle? {
  claim (result is none)
    == (db.plan.first() == handover
      and db.key.holder == handover.giver
      and promises.holder_can_spare_key(db, now, handover))

  next = db.plan.first() else panic("only a planned handover is asked about")
  if next != handover { return :earlier_handover(next) }
  if db.key.holder != handover.giver { return :giver_lacks_key }
  for (id, visit) in db.visits_to_come(now) {
    if visit.guide == handover.giver and visit.span.starts < handover.span.starts {
      prove promises.is_booked(db, now, Stop { visit: id, guide: visit.guide, span: visit.span })
      return :givers_visit(visit.span.date())
    }
  }

  none
}

// The answer to a confirmation that's sent too soon. It only speaks of this handover's giver.
fn Obstacle.refusal(self, db: State, handover: Handover) -> Text {
  giver = db.name_of(handover.giver)
  match self {
    :earlier_handover(_) if db.key.holder == handover.giver =>
      "The key has somewhere else to go first."
    :earlier_handover(_) | :giver_lacks_key => "{giver} has to confirm getting the key first."
    :givers_visit(date) => "{giver} needs the key for a visit on {words.day(date)} first."
  }
}

// What the receiver of a missed handover is told, on their card and by mail, in place of a request
// that they can't meet. It names the first in the chain who hasn't confirmed.
pub fn Obstacle.advice(self, db: State, handover: Handover) -> Text {
  what_comes_first: Text = match self {
    :earlier_handover(next) if next.receiver == handover.receiver =>
      "You have to confirm getting the key {journey.at_occasion(db, next)} first."
    :earlier_handover(next) => "{db.name_of(next.receiver)} has to confirm getting the key first."
    :giver_lacks_key | :givers_visit(_) => @refusal(db, handover)
  }

  "{what_comes_first} If you do have the key, you can tell the secretary."
}

// ## Why it's right

// Once the first handover is done, the rest of the plan reaches any visit that the whole of it did,
// unless the giver was to guide that visit first.
proof fn rest_gets_there(facts: Diary, plan: [Handover], now: WallTime, stop: Stop) {
  require plan.size > 0 and chain.is_in_sequence(plan)
  require promises.key_gets_to(facts, plan[0].giver, plan, now, stop)
  require if stop.guide == plan[0].giver { plan[0].span.starts <= stop.span.starts }
  claim promises.key_gets_to(facts, plan[0].receiver, plan[1..], now, stop)

  prove every i in 0..plan.size { plan[0].span.starts <= plan[i].span.starts }

  spec way = plan.filter(handover => handover.span.starts < stop.span.ends)
  spec rest = plan[1..].filter(handover => handover.span.starts < stop.span.ends)
  prove plan[0].span.starts < stop.span.ends
  filter_join(plan[..1], plan[1..], handover => handover.span.starts < stop.span.ends)
  prove way == [plan[0]] + rest
}
