// Finishes converting the rows that an earlier release saved, where a type's `upgrade` can't,
// because that takes other rows. The server does this as it starts, and it's safe to do again.
import ../share/wall_time { Span, WallTime }
import ./notices
import ./planning/chain { Handover }
import ./state { State, Told }
import ./topics { ExtraHandover, Topic }

pub fn convert_rows(edit db: State) {
  number_cancellations(edit db)
  read_topics(edit db)
}

// One release kept the numbers in a table of their own.
fn number_cancellations(edit db: State) {
  for (id, number) in db.earlier_cancellation_numbers.all().to_list() {
    _ = db.cancellations.update(id, it => { it.number = number })
    db.earlier_cancellation_numbers.remove(id)
  }
}

// ## Topics, which were saved as text

// So nothing is news again, and all can be taken back. This needs the handovers to be still as that
// release left them. A text that can't be read is about something that's gone, so it lapses.
fn read_topics(edit db: State) {
  for (volunteer, saved) in db.told.all().to_list() {
    converted = saved.map(told => read_told(db, volunteer, told) else copy told)
    if converted != saved { db.told.put(volunteer, converted) }
  }
}

fn read_told(db: State, volunteer: Str, told: Told) -> Told? {
  :as_text(text) = told.topic else return none

  // At first an extra handover's topics left out its giver, and had no way to be taken back.
  if ExtraHandover.announced(db.key) is some(extra) and extra.people().has(volunteer) {
    is_missed = text == "missed extra {extra.receiver}"
    if is_missed or (text == "announced" and volunteer == extra.receiver) {
      return notices.told_of_extra(db, extra, is_missed)
    }
  }

  Told { ..told, topic: try read_topic(db, text.split(' ').list(), told.retraction?.0) }
}

// `until` is the time of its retraction.
fn read_topic(db: State, words: [Str], until: WallTime?) -> Topic? {
  match words {
    ["extra", giver, receiver] => :extra(read_extra(giver, receiver))
    ["missed", "extra", giver, receiver] => :missed_extra(read_extra(giver, receiver))
    ["flagged", visit, starts, ends] => :flagged(visit, try read_span(starts, ends))
    ["cleared", visit, starts, ends] => :on_track_again(visit, try read_span(starts, ends))
    ["missed", ..] => :missed(try read_handover(db, words[1..], until))
    ["held", "up", ..] => :cannot_confirm_yet(try read_handover(db, words[2..], until))
    ["reminder", ..] => :trip_reminder(try read_handover(db, words[1..], until))
    [visit, starts, ends] => :guiding(visit, try read_span(starts, ends))
    else => :planned(try read_handover(db, words, until))
  }
}

fn read_extra(giver: Str, receiver: Str) -> ExtraHandover {
  ExtraHandover { giver: if giver.is_empty() { none } else { some(Text(giver)) }, receiver }
}

fn read_handover(db: State, words: [Str], until: WallTime?) -> Handover? {
  [giver, receiver, first_word, ..] = words else return none

  // A special trip's id is two words, such as "trip 3".
  times_at = if first_word == "trip" { 4 } else { 3 }
  if words.size <= times_at { return none }
  occasion = words[2..times_at].join(" ")
  starts = try read_time(words[times_at])
  if words.get(times_at + 1) is some(ends) {
    return Handover { giver, receiver, occasion, span: try span_of(starts, try read_time(ends)) }
  }

  // At first a topic left out the end. It's as they were mailed, if the retraction has that.
  planned = try db.plan.first_where(it => {
    it.giver == giver
      and it.receiver == receiver
      and it.occasion == occasion
      and it.span.starts == starts
  })

  // The very first release had the start there, and a span lasts at least a minute.
  ends = max(until else planned.span.ends, WallTime { minutes: starts.minutes + 1 })
  Handover { ..planned, span: Span { starts, ends } }
}

fn read_span(starts: Str, ends: Str) -> Span? {
  span_of(try read_time(starts), try read_time(ends))
}

fn read_time(text: Str) -> WallTime? {
  minutes = try text.to_int()
  if wall_time.earliest.minutes <= minutes <= wall_time.latest.minutes {
    WallTime { minutes }
  } else {
    none
  }
}

fn span_of(starts: WallTime, ends: WallTime) -> Span? {
  if starts < ends { Span { starts, ends } } else { none }
}
