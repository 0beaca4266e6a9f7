// A plain model of the village, which the random season compares the server with. It's written from
// NOTES.md, and mustn't call the app's code for dates, meetings or plans. It lets the server choose
// the chains, and then judges them by itself.
import time { Date }
import ../share/recurrence { counted_out }
import ../share/wall_time { Span, WallTime, days_after }
import ./occasions { Details }
import ./planning/chain { Handover, Meeting, Position }
import ./planning/planner { can_serve }
import ./planning/situation { Stop }

// Nothing in a season is arranged further ahead than this.
pub const days_in_view = 21

pub data Gathering {
  id: Text,
  details: Details,
  regulars: List<Text>,
  skipped: List<(Text, Date)> = [],
  called_off: List<Date> = [],
}

// An extra handover that hasn't been confirmed. The wait for it began during the minute `since`.
pub data Extra { receiver: Text, since: WallTime }

// A cancelled visit, with the plan as it stood just before.
pub data Cancelled { visit: Stop, plan: List<Handover> }

// `visits` has those that are neither over nor cancelled, in order. `trips` has the special trips
// that haven't been confirmed, called off or dropped.
pub data Model {
  now: WallTime,
  holder: Text,
  gatherings: List<Gathering>,
  away: List<(Text, Date)> = [],
  disabled: List<Text> = [],
  visits: List<Stop> = [],
  cancelled: List<Cancelled> = [],
  plan: List<Handover> = [],
  trips: List<Handover> = [],
  extra: Extra? = none,
}

// The receiver of the extra handover, once 24 hours have passed.
pub fn Model.missed_extra(self) -> Text? {
  extra = try @extra
  if @now.minutes > extra.since.minutes + 24 * 60 { copy extra.receiver } else { none }
}

pub fn Model.is_available(self, volunteer: Text, date: Date) -> Bool {
  not @disabled.has(volunteer) and not @away.has((volunteer, date))
}

// Its times that aren't over yet, whether or not they're called off.
pub fn Model.times_of(self, gathering: Gathering) -> List<Span> {
  Details { repeat, date, from, until, last_date, .. } = gathering.details
  last = days_after(@now.date(), days_in_view)
  counted_out(repeat, date, min(last, last_date else last))
    .map(day => Span { starts: WallTime(day, from), ends: WallTime(day, until) })
    .filter(span => @now < span.ends)
}

fn Model.meetings(self) -> List<Meeting> {
  var found = List<Meeting>()
  for gathering in @gatherings {
    for span in @times_of(gathering) {
      date = span.date()
      if gathering.called_off.has(date) { continue }
      people = gathering.regulars.filter(
        it => @is_available(it, date) and not gathering.skipped.has((it, date))
      )
      found.push(Meeting { occasion: gathering.id, span, people })
    }
  }

  for trip in @trips.filter(it => @now < it.span.ends) {
    Handover { giver, receiver, occasion, span } = trip
    if @is_available(giver, span.date()) and @is_available(receiver, span.date()) {
      found.push(Meeting { occasion, span, people: [giver, receiver], giver })
    }
  }

  found
}

// "planned", "missed" or "called_off", for each handover in the plan.
pub fn Model.handover_statuses(self) -> List<Text> {
  meetings = @meetings()
  @plan.map(handover => {
    Handover { giver, receiver, occasion, span } = handover
    will_meet = meetings.any(it => {
      it.occasion == occasion
        and it.span == span
        and it.people.has(giver)
        and (it.giver else giver) == giver
        and it.people.has(receiver)
    })

    Text(if span.ends <= @now { "missed" } else if will_meet { "planned" } else { "called_off" })
  })
}

// The handovers that may have happened, since their occasion has begun.
pub fn Model.begun(self) -> List<Handover> { @plan.filter(it => it.span.starts <= @now) }

// Carries the key along the plan, and returns the visits that it gets to.
pub fn Model.reached(self) -> List<Stop> {
  statuses = @handover_statuses()
  @visits.filter(visit => {
    var holder = copy @holder, since = wall_time.earliest
    for i, handover in @plan {
      if handover.span.starts >= visit.span.ends { break }
      if statuses[i] != "planned" or handover.giver != holder or handover.span.starts < since {
        return false
      }

      holder = copy handover.receiver
      since = handover.span.ends
    }

    holder == visit.guide and since <= visit.span.starts
  })
}

pub fn Model.on_track(self) -> List<Stop> {
  if @missed_extra() is not none { return [] }
  @reached().filter(visit => @is_available(visit.guide, visit.span.date()))
}

// The visits that a repair has to leave on track: those that are, and then the rest in order, each
// if there's any way to.
pub fn Model.after_repair(self) -> List<Stop> { @with_rescued(@on_track(), @visits) }

fn Model.with_rescued(self, take safe: List<Stop>, visits: [Stop]) -> List<Stop> {
  var kept = safe
  for visit in visits {
    if not kept.has(visit) and @can_add(kept, visit) { kept.push(visit) }
  }

  in_order(kept)
}

fn Model.can_add(self, kept: [Stop], visit: Stop) -> Bool {
  @is_available(visit.guide, visit.span.date())
    and can_serve(@meetings(), kept + [visit], @holder, 0)
}

// The visits that have to be on track once this one is booked or moved, or none if that has to be
// refused. It has to leave room for those that have a chance as things stand, and for no others.
// It has to need each of its new trips.
pub fn Model.after_booking(self, new: Stop, new_trips: [Handover]) -> List<Stop>? {
  others = @visits.filter(it => it.visit != new.visit)
  if @is_taken(new) or new.span.starts < @now or @missed_extra() is not none { return none }
  kept = @after_repair().filter(it => others.has(it))
  for trip in new_trips {
    if trip.span.starts < @now { return none }
    if @with_trips(new_trips.filter(it => it != trip)).can_add(kept, new) { return none }
  }

  hoped = @with_trips(new_trips)
  if hoped.can_add(kept, new) { hoped.with_rescued(kept + [new], others) } else { none }
}

fn Model.is_taken(self, new: Stop) -> Bool {
  @visits.any(
    it => it.visit != new.visit
      and it.span.starts < new.span.ends
      and new.span.starts < it.span.ends
  )
}

// Whether the visit just goes back into the plan, since nothing has been planned in the meantime.
pub fn Model.still_has_place_for(self, cancelled: Cancelled) -> Bool {
  Cancelled { visit, plan } = cancelled
  @now < visit.span.starts
    and not @is_taken(visit)
    and @plan.all(it => plan.has(it))
    and Model { ..self, visits: [visit] }.on_track() == [visit]
}

fn Model.with_trips(self, more: [Handover]) -> Model { Model { ..self, trips: @trips + more } }

// The giver and the receiver for each stretch around this visit that no chain serves.
pub fn Model.trips_needed(self, new: Stop) -> List<(Text, Text)> {
  kept = @after_repair().filter(it => it.visit != new.visit)
  previous = kept.last_where(it => it.span.starts < new.span.starts)
  giver = previous?.guide else @holder
  var needed = List<(Text, Text)>()
  if not can_serve(@meetings(), [new], giver, previous?.span.ends.minutes else 0) {
    needed.push((giver, new.guide))
  }

  if kept.first_where(it => it.span.starts > new.span.starts) is some(next)
      and not can_serve(@meetings(), [next], new.guide, new.span.ends.minutes) {
    needed.push((new.guide, next.guide))
  }

  needed
}

// A chain to one of these visits that's better than the plan's, which was made for just those.
// `agreed` has the handovers that were planned before.
pub fn Model.better_chain(self, served: [Stop], agreed: [Handover]) -> List<Handover>? {
  var from = Position { holder: @holder, since: wall_time.earliest }
  for visit in served {
    chosen = @plan.filter(it => from.since <= it.span.starts and it.span.ends <= visit.span.starts)
    for other in chains(@meetings(), from, visit, chosen.size) {
      if @drawbacks(other, from, visit, agreed) < @drawbacks(chosen, from, visit, agreed) {
        return copy other
      }
    }

    from = Position { holder: visit.guide, since: visit.span.ends }
  }

  none
}

// Every chain to this visit that has no more than so many handovers.
fn chains(meetings: [Meeting], from: Position, visit: Stop, most: Int) -> List<List<Handover>> {
  if from.holder == visit.guide { return [[]] }
  var found = List<List<Handover>>()
  for meeting in meetings {
    Meeting { occasion, span, people, giver } = meeting
    if most == 0 or span.starts < from.since or span.ends > visit.span.starts { continue }
    if not people.has(from.holder) or (giver else from.holder) != from.holder { continue }
    for receiver in people.filter(it => it != from.holder) {
      for rest in chains(
        meetings,
        Position { holder: receiver, since: span.ends },
        visit,
        most - 1,
      ) {
        found.push([Handover { giver: from.holder, receiver, occasion, span }] + rest)
      }
    }
  }

  found
}

// What counts against a chain, worst first: new handovers at short notice, new ones, any at all,
// days that the key spends with someone who is away, and arriving late.
fn Model.drawbacks(
  self,
  links: [Handover],
  from: Position,
  visit: Stop,
  agreed: [Handover],
) -> List<Int> {
  new = links.filter(it => not agreed.has(it))
  days_away = max(@now, from.since).date().through(visit.span.date()).count(date => {
    keeper = links.last_where(it => it.span.date() <= date)?.receiver else from.holder
    @away.has((keeper, date))
  })

  [
    new.count(it => it.span.starts.minutes < @now.minutes + 24 * 60),
    new.size,
    links.size,
    days_away,
    links.last()?.span.ends.minutes else 0,
  ]
}

pub fn in_order(visits: [Stop]) -> List<Stop> { visits.sorted_by(visit => visit.span.starts) }
