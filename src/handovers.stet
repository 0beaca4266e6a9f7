// Confirming a handover that's in the plan.
import calls
import server/backend { Tx }
import ../share/wall_time { WallTime }
import ../share/words
import ./custody
import ./planning/chain { Handover }
import ./state { State }

// The giver and the start pick out a handover. Its receiver is always whoever calls.
export mutation confirm(edit db: State, edit tx: Tx, giver: Text, starts: WallTime) {
  custody.check_is_not_holder(db, tx.user_id)
  handover = db.plan.first_where(
    it => it.giver == giver and it.receiver == tx.user_id and it.span.starts == starts
  )
    else fail calls.forbidden(
      "No such handover to you is planned now. If you do have the key, tell the secretary."
    )

  if why_not_yet(db, db.wall_time(tx.now), handover) is some(reason) { fail calls.invalid(reason) }
  custody.receive(edit db, tx, occasion: db.occasions.get(handover.occasion)?.title)
  _ = db.plan.remove(0)
}

// The next handover can be confirmed late, or early if the two happen to meet. It only has to wait
// for the visits that its giver guides first.
pub fn why_not_yet(db: State, now: WallTime, handover: Handover) -> Text? {
  claim if result is none {
    db.plan.first() == handover and db.key.holder == handover.giver
  }

  giver = db.name_of(handover.giver)
  if db.key.holder != handover.giver { return "{giver} has to confirm getting the key first." }
  if db.plan.first() != handover { return "The key has somewhere else to go first." }
  for (_, visit) in db.visits_to_come(now) {
    if visit.guide == handover.giver and visit.span.starts < handover.span.starts {
      return "{giver} needs the key for a visit on {words.day(visit.span.date())} first."
    }
  }

  none
}
