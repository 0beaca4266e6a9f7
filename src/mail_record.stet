// The record of who has been told what. Each round of mail in reminders.stet brings it up to date,
// and takes back what no longer applies.
import ./planning/chain { Handover }
import ./planning/situation { Stop }
import ./state { State }
import ./topics { ExtraHandover, Topic }

pub fn has_heard(db: State, volunteer: Str, topic: Topic) -> Bool {
  (db.told.get(volunteer) else []).any(it => it.topic == topic)
}

// A flag that's the last that someone has heard of its visit.
pub data MailedFlag { to: Text, topic: Topic, guide: Text? }

pub fn flags(db: State) -> List<MailedFlag> {
  var found = List<MailedFlag>()
  for row in db.told.all() {
    for told in row.value() {
      if told.topic is not :flagged(_, _) { continue }
      found.push(MailedFlag { to: row.key(), topic: told.topic, guide: told.guide })
    }
  }

  found
}

// A visit that has been moved has other hours or another guide, so its old flag lapses.
pub fn MailedFlag.is_for(self, stop: Stop) -> Bool {
  @topic is :flagged(visit, span)
    and visit == stop.visit
    and span == stop.span
    and (@guide is none or @guide == stop.guide)
}

// Forgets a handover that has taken place, so that nobody hears that it's off.
pub fn mark_done(edit db: State, done: Handover) {
  for id in [copy done.giver, copy done.receiver] {
    forget(edit db, id, topic => topic is :planned(it) and is_same_but_for_end(it, done))
  }
}

// Its occasion may have been given another end since they were mailed.
fn is_same_but_for_end(mailed: Handover, done: Handover) -> Bool {
  mailed.giver == done.giver
    and mailed.receiver == done.receiver
    and mailed.occasion == done.occasion
    and mailed.span.starts == done.span.starts
}

pub fn mark_extra_done(edit db: State, done: ExtraHandover) {
  for id in done.people() {
    forget(edit db, id, topic => topic is :extra(it) | :missed_extra(it) and it == done)
  }
}

fn forget(edit db: State, volunteer: Str, is_done: fn(Topic) -> Bool) {
  _ = db.told.update(volunteer, told => told.retain(it => not is_done(it.topic)))
}
