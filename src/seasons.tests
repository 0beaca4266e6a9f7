// Plays out a season of bookings and mishaps at random. After each step, what the server shows has
// to match the model in village_model.tests, and at the end, what it promised has to come true.
import calls { Edit, Seen }
import random
import time { Date, TimeOfDay }
import server/scenarios { move_clock, wait }
import ../share/recurrence { Repeat }
import ../share/wall_time { Span, WallTime, days_after }
import ./absences
import ./account { signed_in }
import ./availability
import ./booking { Hours, Slot }
import ./custody
import ./handovers
import ./journey { ShownHandover, ShownVisit, Step }
import ./main { play }
import ./occasion_lists
import ./occasions
import ./people
import ./planning/chain { Handover }
import ./planning/situation { Stop }
import ./repairs
import ./suggestions { Suggestion }
import ./trips { NewTrip }
import ./village { Village, Villager, attempt, handovers_seen_by, status_word }
import ./village_model { Cancelled, Extra, Gathering, Model, days_in_view, in_order }
import ./visits { Party }

test "a visit is flagged just when the key won't get to it, whatever went wrong before"
    with scenarios {
  set_time_limit(5m)
  seed = each(1..=24)
  play(() => {
    var season = Season(seed)
    for _ in 0..100 { season.take_a_step() }
    season.keep_to_the_plan()
  })
}

// Few chains in those seasons have an equal, so these are mostly bookings and time away.
test "no chain is chosen if another would be better" with scenarios {
  set_time_limit(5m)
  seed = each(1..=12)
  play(() => {
    var season = Season(seed)
    for _ in 0..2 { season.add_or_remove_an_occasion() }
    for _ in 0..12 {
      for _ in 0..2 { season.go_away_or_come_back() }
      season.book()
      season.take_a_step()
      if season.model.visits.size > 1 { season.cancel_a_visit() }
    }
  })
}

type Season { sue: Villager, volunteers: List<Villager>, model: Model, dice: random.Rng }

const names: [Str; 3] = ["Ann", "Bo", "Cy"]

fn Season.new(seed: Int) -> Season {
  Village { sue, ann, bo, cy, choir, bells, market } = Village()
  gatherings = [choir, bells, market].map(id => {
    page = sue.client.send(Server.occasion_lists.one(id))
    Gathering { id, details: page.details, regulars: page.regulars.map(it => copy it.id) }
  })

  model = Model { now: wall_time.at("03-01 09:00"), holder: ann.id, gatherings: copy gatherings }
  Season { sue, volunteers: [ann, bo, cy], model, dice: random.new(seed) }
}

fn Season.take_a_step(edit self) {
  match @dice.below(47) {
    0..=7 => @book()
    8..=10 => @move_a_visit()
    11 => @cancel_a_visit()
    12 => @repair()
    13 => @hand_over_unplanned()
    14..=16 => @confirm_one()
    17 => @pass_time(30m * @dice.below(144))
    18..=19 => @wait_for_the_next_step()
    20..=22 => @miss_the_next_handover()
    23 => @go_away_or_come_back()
    24..=26 => @skip_or_call_off_a_date()
    27 => @retime_an_occasion()
    28 => @add_or_remove_an_occasion()
    29 => @join_or_leave_an_occasion()
    30..=31 => @leave_an_extra_unconfirmed()
    32..=36 => @book_with_trips()
    37 => @rescue_with_trips()
    38 => @call_off_a_trip()
    39..=41 => @undo_a_cancellation()
    42..=44 => @cancel_by_mistake()
    else => @disable_or_enable_someone()
  }

  @compare()
  if @model.on_track() != @model.visits { @check_visits_can_stay() }

  if @model.missed_extra() is not none { return @see_to_a_missed_extra() }

  // Trouble is often seen to at once, or few changes would meet a handover that's in doubt, and few
  // repairs would have anything to rescue.
  if @model.begun().is_empty() and @model.handover_statuses().all(it => it == "planned") { return }
  match @dice.below(10) {
    0..=1 => @repair()
    2..=3 => @confirm_one()
    4 => @cancel_a_visit()
    5 => @move_a_visit()
    6..=7 => @rescue_with_trips()
    else => return
  }

  @compare()
}

fn Season.see_to_a_missed_extra(edit self) {
  match @dice.below(13) {
    0..=2 => @call_off_the_extra()
    3..=4 => @confirm_the_extra()
    5..=6 => @confirm_one()
    7 => @announce_an_extra()
    8 => @repair()
    9 => @cancel_a_visit()
    10 => @move_a_visit()
    11 => @undo_a_cancellation()
    else => @disable_or_enable_someone()
  }

  @compare()
}

fn Season.compare(self) {
  whereabouts = @sue.client.send(Server.custody.whereabouts())
  expect whereabouts.holder?.id == @model.holder
  expect whereabouts.announced_to?.id == @model.extra?.receiver
  expect whereabouts.is_missed == (@model.missed_extra() is not none)
  expect whereabouts.is_in_doubt
    == (@model.missed_extra() is not none or @model.handover_statuses().has("missed"))
  (handovers, shown) = (handovers_seen_by(@sue), @visits())
  expect handovers.map(it => planned(it)) == @model.plan
  expect handovers.map(it => Text(it.status.name)) == @model.handover_statuses()
  expect shown.map(it => Stop { visit: it.id, guide: it.guide.id, span: it.span }) == @model.visits

  on_track = @model.on_track()
  expect shown.map(it => status_word(it.status)) == @model.visits.map(visit => {
    if not on_track.has(visit) { return "flagged" }
    if @model.plan.any(it => it.span.starts < visit.span.ends) { "on_track" } else { "key_in_hand" }
  })

  name = @name_of(@model.missed_extra() else return)
  expect shown.all(it => it.status is :flagged(reason) and reason.contains(name))
}

// ## Steps that change the plan

fn Season.book(edit self) {
  wanted = @any_slot()
  asked = @told_to_ask("", wanted)
  booked =
    attempt(@sue, Server.visits.book(wanted, Party { name: "Visitors", size: 2 }, asked: asked))
  @judge_booking(booked else "", wanted, booked is not none, asked)
}

fn Season.move_a_visit(edit self) {
  visit = @any_visit() else return
  var wanted = @any_slot()
  if @dice.below(2) == 0 { wanted.hours.date = visit.span.date() }
  asked = @told_to_ask(visit.visit, wanted)
  moved = attempt(@sue, Server.visits.move(visit.visit, seen(visit), wanted, asked: asked))
  @judge_booking(visit.visit, wanted, moved is not none, asked)
}

// This is within a few days, when there's seldom a chain.
fn Season.book_with_trips(edit self) {
  var wanted = @any_slot()
  wanted.hours.date = days_after(@model.now.date(), @dice.below(5))
  options = @sue.client.send(Server.availability.guides("", wanted.hours)).guides
  option = options.first_where(it => it.guide.id == wanted.guide) else return
  :needs_trips(_, suggested) = option.verdict else return
  @arrange_trips("", wanted, suggested)
}

fn Season.rescue_with_trips(edit self) {
  offers = @sue.client.send(Server.repairs.preview()).by_trip
  offer = offers.get(@dice.below(max(offers.size, 1))) else return
  @arrange_trips(offer.visit.id, offer.slot, offer.suggested)
}

// `visit` is the id of the one that's being rescued or brought back, or "" for a new one.
fn Season.arrange_trips(edit self, visit: Str, slot: Slot, suggested: [Suggestion]) {
  expect suggested.map(it => (copy it.giver.id, copy it.receiver.id))
    == @model.trips_needed(Stop { visit, guide: slot.guide, span: span_of(slot.hours) })
  var new_trips = List<NewTrip>()
  for suggestion in suggested { new_trips.push(@trip_near(suggestion)) }
  if new_trips.size == 1 and @dice.below(6) == 0 { new_trips.push(@trip_near(suggested[0])) }

  proposal = availability.Proposal { slot, new_trips }
  trial = @sue.client.send(Server.availability.with_trips(visit, proposal))
  asked = if trial is :possible(change) { change.ask_first?.id } else { none }
  saved = if visit.is_empty() {
    party = Party { name: "Visitors", size: 2 }
    attempt(@sue, Server.visits.book(slot, party, asked: asked, new_trips: new_trips))
  } else if not @model.visits.any(it => it.visit == visit) {
    attempt(
      @sue,
      Server.visits.undo_cancel(visit, Seen.of(slot), asked: asked, new_trips: new_trips),
    ).map(_ => Text(visit))
  } else {
    attempt(
      @sue,
      Server.visits.move(visit, Seen.of(slot), slot, asked: asked, new_trips: new_trips),
    ).map(_ => Text(visit))
  }

  expect (trial is :possible(_)) == (saved is not none)
  @judge_booking(saved else visit, slot, saved is not none, asked, new_trips)
}

// Whatever else is wrong, a visit that's on track can be saved where it already is.
fn Season.check_visits_can_stay(self) {
  for visit in @model.on_track() {
    if visit.span.starts < @model.now { continue }
    options = @sue.client.send(Server.availability.guides(visit.visit, Hours(visit.span))).guides
    expect options.any(it => it.guide.id == visit.guide and it.verdict is :possible(_))
  }
}

fn Season.judge_booking(
  edit self,
  id: Str,
  slot: Slot,
  is_accepted: Bool,
  asked: Text?,
  new_trips: [NewTrip] = [],
  is_undo: Bool = false,
) {
  new = Stop { visit: id, guide: slot.guide, span: span_of(slot.hours) }
  wanted = List.filled_by(new_trips.size, i => {
    NewTrip { giver, receiver, hours, .. } = new_trips[i]
    Handover { giver, receiver, occasion: "new {i}", span: span_of(hours) }
  })

  promised = @model.after_booking(new, wanted)
  expect is_accepted == (promised is not none)
  if not is_accepted { return }

  // The server gives each trip its id.
  for trip in wanted {
    saved = @plan().filter(it => it == Handover { ..trip, occasion: it.occasion })
    expect saved.size == 1
    @model.trips.append(saved)
  }

  @model.visits = in_order(@model.visits.filter(it => it.visit != id) + [new])
  agreed = copy @model.plan
  @take_the_new_plan(promised else never, asked: asked)

  // An undo prefers the visit's old handovers too.
  if not is_undo {
    expect @model.better_chain(@model.on_track(), agreed) is none
  }
}

fn Season.cancel_a_visit(edit self) { @cancel(@any_visit() else return) }

fn Season.cancel(edit self, visit: Stop) {
  @sue.client.send(Server.visits.cancel(visit.visit, seen(visit)))
  @model.visits.retain(it => it != visit)
  @model.cancelled.push(Cancelled { visit, plan: @model.plan })

  // The plan may wait for the sake of a handover that's in doubt, and does if the chain to another
  // visit is broken.
  if not @model.begun().is_empty() and @plan() == @model.plan { return }
  if @model.reached() != @model.visits { return }
  agreed = copy @model.plan
  @take_the_new_plan(@model.on_track())
  expect @model.reached() == @model.visits and @model.better_chain(@model.visits, agreed) is none
}

fn Season.undo_a_cancellation(edit self) {
  if @model.cancelled.is_empty() { return }
  at = @dice.below(@model.cancelled.size)
  undone = @model.cancelled.remove(at)
  @undo(undone)
  if not @model.visits.has(undone.visit) { return }

  // The handovers that this brings back aren't new to the visits that were cancelled after it.
  for i in at..@model.cancelled.size {
    edit later = @model.cancelled[i]
    if later.plan.all(it => undone.plan.has(it)) { later.plan = copy undone.plan }
  }
}

// An undo straight away loses nothing and asks nothing new of anyone, unless a trip was dropped.
fn Season.cancel_by_mistake(edit self) {
  visit = @any_visit() else return
  before = copy @model
  @cancel(visit)
  if @dice.below(3) == 0 { return }
  (left, has_its_trips) = (copy @model.plan, @model.trips == before.trips)
  @undo(@model.cancelled.pop() else never)
  if has_its_trips and before.on_track().has(visit) and before.now < visit.span.starts {
    expect @model.visits == before.visits and @model.reached() == before.reached()
    expect @model.plan.all(it => before.plan.has(it)) and left.all(it => @model.plan.has(it))
  }
}

fn Season.undo(edit self, cancelled: Cancelled) {
  visit = cancelled.visit
  (slot, before) = (seen(visit).value, @plan())
  verdict = @sue.client.send(Server.availability.undoing(visit.visit))
  if verdict is :needs_trips(_, suggested) {
    expect @model.after_booking(visit, []) is none and not @model.still_has_place_for(cancelled)
    return @arrange_trips(visit.visit, slot, suggested)
  }

  asked = if verdict is :possible(change) { change.ask_first?.id } else { none }
  is_undone =
    attempt(@sue, Server.visits.undo_cancel(visit.visit, seen(visit), asked: asked)) is not none
  expect is_undone == (verdict is :possible(_))
  if @model.still_has_place_for(cancelled) {
    expect is_undone
    @model.visits = in_order(@model.visits + [visit])
  } else if @model.now < visit.span.starts {
    @judge_booking(visit.visit, slot, is_undone, asked, is_undo: true)
  } else {
    expect not is_undone
  }

  :possible(shown) = verdict else return
  expect shown.added.map(it => planned(it)) == @model.plan.filter(it => not before.has(it))
  expect shown.dropped.map(it => planned(it)) == before.filter(it => not @model.plan.has(it))
}

fn Season.repair(edit self) {
  (safe, promised) = (@model.on_track(), @model.after_repair())
  offer = @sue.client.send(Server.repairs.preview())
  if @model.missed_extra() is not none {
    expect attempt(@sue, Server.repairs.apply(Seen.of(offer))) is none
    return
  }

  expect ids_shown(offer.rescued) == ids(promised, without: safe)
  expect ids_shown(offer.lost) == ids(@model.visits, without: promised)
  @sue.client.send(Server.repairs.apply(Seen.of(offer)))
  agreed = copy @model.plan
  @take_the_new_plan(promised, asked: offer.changes.ask_first?.id)
  expect @model.better_chain(promised, agreed) is none
}

fn Season.hand_over_unplanned(edit self) {
  @announce_an_extra()
  @compare()
  @confirm_the_extra()
}

fn Season.confirm_the_extra(edit self) {
  receiver = @villager(@model.extra?.receiver else return)
  if @model.disabled.has(receiver.id) { return }
  @model.extra = none
  (safe, warned) = (@model.on_track(), @sue.client.send(Server.custody.stranded_by(receiver.id)))
  receiver.client.send(Server.custody.confirm_announced())
  @model.holder = copy receiver.id
  promised = @model.after_repair()
  expect ids_shown(warned) == ids(safe, without: promised)
  agreed = copy @model.plan
  @model.plan = []  // It's known where the key is, so no old handover is in doubt.
  @take_the_new_plan(promised)
  expect @model.better_chain(promised, agreed) is none
}

// This is usually the next handover, and may be early or late.
fn Season.confirm_one(edit self) {
  at = if @dice.below(5) == 0 { 1 } else { 0 }
  handover = copy (@model.plan.get(at) else return)
  if @model.disabled.has(handover.receiver) { return }
  Handover { giver, receiver, span, .. } = handover
  is_confirmed =
    attempt(@villager(receiver), Server.handovers.confirm(giver, span.starts)) is not none
  is_needed_first = @model.visits.any(it => it.guide == giver and it.span.starts < span.starts)
  expect is_confirmed == (at == 0 and not is_needed_first)
  if not is_confirmed { return }

  @model.extra = none
  safe = @model.on_track()
  @model.holder = copy receiver
  _ = @model.plan.remove(0)
  @model.trips.retain(it => it != handover)
  expect ids(safe, without: @model.on_track()).is_empty()
}

// The server chooses the chain. All of it has to be possible, and it has to reach just these
// visits. If it drops a handover that may have happened, Sue was told to ask its receiver.
fn Season.take_the_new_plan(edit self, promised: [Stop], asked: Text? = none) {
  plan = @plan()
  expect asked == @model.begun().first_where(it => not plan.has(it))?.receiver
  @model.trips.retain(it => plan.has(it))
  @model.plan = plan
  expect @model.handover_statuses().all(status => status == "planned")
  expect @model.on_track() == promised
}

// ## Steps that leave the plan alone

// This is done halfway through a minute, so that the model needn't count seconds.
fn Season.announce_an_extra(edit self) {
  receiver = @anyone()
  @pass_time(1m)
  wait(30s)
  is_announced = attempt(@sue, Server.custody.announce(receiver.id)) is not none
  expect is_announced == (receiver.id != @model.holder and not @model.disabled.has(receiver.id))
  if is_announced {
    @model.extra = Extra { receiver: receiver.id, since: @model.extra?.since else @model.now }
  }

  @pass_time(1m)
}

// This stops halfway to the miss, or in the minute before or after it.
fn Season.leave_an_extra_unconfirmed(edit self) {
  @announce_an_extra()
  since = @model.extra?.since else return
  minutes = [720, 1440, 1441, 1441][@dice.below(4)]
  @skip_to(max(WallTime { minutes: since.minutes + minutes }, @model.now))
}

fn Season.call_off_a_trip(edit self) {
  if @model.trips.is_empty() { return }
  trip = @model.trips.remove(@dice.below(@model.trips.size))
  @sue.client.send(Server.trips.call_off(trip.occasion))
}

fn Season.call_off_the_extra(edit self) {
  @sue.client.send(Server.custody.withdraw(@model.extra?.receiver else return))
  @model.extra = none
}

// This stops at the very minute when a handover or a visit starts or ends.
fn Season.wait_for_the_next_step(edit self) {
  edges = @steps().flat_map(step => [step.span().starts, step.span().ends])
  @skip_to(edges.filter(edge => edge > @model.now).min() else return)
}

fn Season.miss_the_next_handover(edit self) {
  @skip_to(max(@model.plan.first()?.span.ends else return, @model.now))
}

fn Season.pass_time(edit self, length: Duration) {
  @skip_to(WallTime { minutes: @model.now.minutes + length.ms() / 60_000 })
}

fn Season.skip_to(edit self, later: WallTime) {
  move_clock(max(later.date().at(later.time_of_day()) - Clock.now(), 0s))
  wait(2s)

  // A season outlasts a session, so everyone signs in again each week.
  if later.date().monday() != @model.now.date().monday() {
    @sue.client = signed_in("Sue")
    for i in 0..names.size {
      if not @model.disabled.has(@volunteers[i].id) { @volunteers[i].client = signed_in(names[i]) }
    }
  }

  @model.now = later
  @model.visits.retain(visit => visit.span.ends > later)
}

fn Season.go_away_or_come_back(edit self) {
  (someone, first) = (@anyone(), @any_date())
  if @model.disabled.has(someone.id) { return }
  caller = if @dice.below(2) == 0 { @sue.client } else { someone.client }
  if @dice.below(3) == 0 {
    for away in someone.client.send(Server.absences.mine()) {
      caller.send(Server.absences.remove(away.id, volunteer: someone.id))
    }

    @model.away.retain(it => it.0 != someone.id)
    return
  }

  last = days_after(first, @dice.below(3))
  caller.send(Server.absences.add(first, last, volunteer: someone.id))
  for date in first.through(last) { @model.away.push((copy someone.id, date)) }
}

// It's often the date of a planned handover. If that's already been done, this takes it back.
fn Season.skip_or_call_off_a_date(edit self) {
  handover = copy @model.plan.get(@dice.below(3))
  at = @model.gatherings.find_where(it => it.id == handover?.occasion)
    else @dice.below(@model.gatherings.size)
  times = @model.times_of(@model.gatherings[at])
  date = (times.first_where(it => it == handover?.span) else times.first() else return).date()
  edit gathering = @model.gatherings[at]
  if gathering.regulars.get(@dice.below(3)) is some(regular) and not @model.disabled.has(regular) {
    is_skipping = toggle(edit gathering.skipped, (copy regular, date))
    @sue.client.send(Server.occasions.set_skipping(gathering.id, regular, date, is_skipping))
  } else {
    is_off = toggle(edit gathering.called_off, date)
    @sue.client.send(Server.occasions.set_called_off(gathering.id, date, is_off))
  }
}

fn Season.retime_an_occasion(edit self) {
  (at, details) = (@dice.below(@model.gatherings.size), @any_details())
  edit gathering = @model.gatherings[at]
  _ = @sue.client.send(Server.occasions.change(gathering.id, Edit.of(gathering.details, details)))
  gathering.details = details
}

fn Season.add_or_remove_an_occasion(edit self) {
  if @model.gatherings.size == 5 {
    removed = @model.gatherings.remove(@dice.below(5))
    return @sue.client.send(Server.occasions.remove(removed.id, Seen.of(removed.details)))
  }

  details = @any_details()
  id = @sue.client.send(Server.occasions.add(details, false))
  regulars = @volunteers.map(it => copy it.id).filter(it => not @model.disabled.has(it))
  for regular in regulars {
    @sue.client.send(Server.occasions.set_regular(id, regular, true))
  }

  @model.gatherings.push(Gathering { id, details, regulars })
}

fn Season.join_or_leave_an_occasion(edit self) {
  someone = @anyone()
  if @model.disabled.has(someone.id) { return }
  edit gathering = @model.gatherings[@dice.below(@model.gatherings.size)]
  is_regular = toggle(edit gathering.regulars, copy someone.id)
  gathering.skipped.retain(it => it.0 != someone.id)
  @sue.client.send(Server.occasions.set_regular(gathering.id, someone.id, is_regular))
}

// Whoever is disabled usually comes back before anyone else goes.
fn Season.disable_or_enable_someone(edit self) {
  at = @volunteers.find_where(it => @model.disabled.has(it.id)) else @dice.below(9)
  if at >= @volunteers.size { return }
  is_disabled = toggle(edit @model.disabled, copy @volunteers[at].id)
  @sue.client.send(Server.people.set_disabled(@volunteers[at].id, is_disabled))
  if not is_disabled { @volunteers[at].client = signed_in(names[at]) }

  // An extra handover to them is called off, unless it's been missed.
  if @model.extra?.receiver == @volunteers[at].id and @model.missed_extra() is none {
    @model.extra = none
  }
}

// Adds the item or takes it out, and returns whether it's there now.
fn toggle<T: Equal + Copy + Owned>(edit items: List<T>, take item: T) -> Bool {
  is_new = not items.has(item)
  if is_new { items.push(item) } else { items.retain(other => other != item) }
  is_new
}

// ## The end of the season

// From here on everyone does as they're asked. Each guide who was promised the key then has it from
// the start of their visit, and gives it to nobody before the end.
fn Season.keep_to_the_plan(edit self) {
  @call_off_the_extra()
  @repair()
  var busy_until = wall_time.earliest
  for step in @steps() {
    if step is :visit(visit) and visit.status is :flagged(_) { continue }
    expect step.span().starts >= busy_until
    match step {
      :visit(visit) => expect @holder_id() == visit.guide.id
      :handover(it) => {
        @skip_to(it.span.starts)
        @villager(it.receiver.id).client.send(Server.handovers.confirm(it.giver.id, it.span.starts))
      }
    }

    busy_until = step.span().ends
  }
}

// ## Drawing lots

fn Season.anyone(edit self) -> Villager { copy @volunteers[@dice.below(3)] }

fn Season.any_date(edit self) -> Date { days_after(@model.now.date(), @dice.below(days_in_view)) }

fn Season.any_visit(edit self) -> Stop? {
  copy @model.visits.get(@dice.below(max(@model.visits.size, 1)))
}

fn Season.any_hours(edit self, date: Date) -> Hours {
  from = TimeOfDay.of(8 + @dice.below(13), 30 * @dice.below(2), 0) else never
  Hours { date, from, until: from.plus(90m) }
}

fn Season.any_slot(edit self) -> Slot {
  date = @any_date()
  Slot { hours: @any_hours(date), guide: @anyone().id }
}

// This is usually as suggested, but may be a minute too early or late, or from someone else.
fn Season.trip_near(edit self, suggestion: Suggestion) -> NewTrip {
  (first, last) = (Int((suggestion.after else @model.now).minutes), suggestion.by.minutes - 15)
  minutes = match @dice.below(12) {
    0 => first - 1
    1 => last + 1
    2..=3 => first
    4..=5 => last
    else => first + @dice.below(max(last - first, 1))
  }

  starts = WallTime { minutes }
  from = starts.time_of_day()
  giver = if @dice.below(6) == 0 { @anyone().id } else { copy suggestion.giver.id }
  hours = Hours { date: starts.date(), from, until: from.plus(15m) }
  NewTrip {
    giver,
    receiver: suggestion.receiver.id,
    hours: if from < hours.until { hours } else { @any_hours(hours.date) },
  }
}

// One that repeats may have begun some weeks ago.
fn Season.any_details(edit self) -> occasions.Details {
  (repeat, soon) = (Repeat.all[@dice.below(4)], days_after(@model.now.date(), @dice.below(7)))
  first = if repeat is :once { soon } else { days_after(soon, -7 * @dice.below(6)) }
  Hours { date, from, until } = @any_hours(first)
  has_end = repeat is not :once and @dice.below(4) == 0
  last_date = if has_end { some(days_after(soon, 7)) } else { none }
  occasions.Details { title: "An occasion", date, from, until, repeat, last_date }
}

// ## Asking the server

fn Season.villager(self, id: Str) -> Villager {
  copy (@volunteers.first_where(it => it.id == id) else never)
}

fn Season.name_of(self, id: Str) -> Text {
  Text(names[@volunteers.find_where(it => it.id == id) else never])
}

// Whom the booking form says to ask before this slot is taken.
fn Season.told_to_ask(self, visit: Str, slot: Slot) -> Text? {
  options = @sue.client.send(Server.availability.guides(visit, slot.hours)).guides
  option = try options.first_where(it => it.guide.id == slot.guide)
  :possible(changes) = option.verdict else return none
  changes.ask_first?.id
}

fn Season.holder_id(self) -> Text? { @sue.client.send(Server.custody.whereabouts()).holder?.id }

fn Season.steps(self) -> List<Step> { @sue.client.send(Server.journey.to_come()) }

fn Season.plan(self) -> List<Handover> { handovers_seen_by(@sue).map(it => planned(it)) }

fn Season.visits(self) -> List<ShownVisit> {
  @steps().filter_map(step => if step is :visit(it) { some(copy it) } else { none })
}

fn planned(shown: ShownHandover) -> Handover {
  ShownHandover { giver, receiver, occasion_id, span, .. } = shown
  Handover { giver: giver.id, receiver: receiver.id, occasion: occasion_id, span }
}

fn span_of(hours: Hours) -> Span {
  Span { starts: WallTime(hours.date, hours.from), ends: WallTime(hours.date, hours.until) }
}

fn seen(visit: Stop) -> Seen<Slot> {
  Seen.of(Slot { hours: Hours(visit.span), guide: visit.guide })
}

fn ids(visits: [Stop], without: [Stop] = []) -> List<Text> {
  visits.filter(it => not without.has(it)).map(it => copy it.visit)
}

fn ids_shown(visits: [ShownVisit]) -> List<Text> { visits.map(it => copy it.id) }
