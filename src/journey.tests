// Plays out a season of bookings and mishaps at random, and checks from the outside that what the
// app promised comes true.
import calls { ExportCall, Seen }
import random
import time
import server/scenarios { move_clock, wait }
import ../share/wall_time { days_after }
import ./booking { Hours, Slot }
import ./main { play }
import ./village { Village, Villager }
import ./visits { Party }
import ./repairs
import ./visit_lists
import ./absences
import ./custody
import ./handovers

test "a visit that isn't flagged gets the key, whatever went wrong before" with scenarios {
  set_time_limit(5m)
  seed = each(1..=12)
  play(() => {
    village = Village()
    var dice = random.new(seed)
    for _ in 0..60 { take_a_step(village, edit dice) }
    keep_to_the_plan(village)
  })
}

fn take_a_step(village: Village, edit dice: random.Rng) {
  someone = copy volunteers(village)[dice.below(3)]
  today = time.date(Clock.now())
  date = days_after(today, dice.below(21))
  (sue, holder, safe) = (village.sue.client, holder_id(village), unflagged(village))
  match dice.below(12) {
    0..=5 => {
      from = time.TimeOfDay.of(8 + dice.below(13), 0, 0) else never
      wanted = Slot { hours: Hours { date, from, until: from.plus(90m) }, guide: someone.id }
      booked = attempt(village.sue, Server.visits.book(wanted, Party { name: "Visitors", size: 2 }))
      now_safe = unflagged(village)
      expect safe.all(id => now_safe.has(id)) and (booked is none or now_safe.has(booked else ""))
    }
    6 => {
      sue.send(Server.repairs.apply(Seen.of(sue.send(Server.repairs.preview()))))
      expect safe.all(id => unflagged(village).has(id))
    }
    7 => {
      id = safe.get(dice.below(4)) else return
      sue.send(Server.visits.cancel(id, Seen.of(sue.send(Server.visit_lists.one(id)).slot)))
      expect safe.all(other => other == id or unflagged(village).has(other))
    }
    8 => someone.client.send(Server.absences.add(date, days_after(date, 1)))
    9 => pass_time(1h * dice.below(72))
    10 => return hand_over_unplanned(village, someone)
    else => return confirm_the_next(village)
  }

  expect holder_id(village) == holder
}

fn hand_over_unplanned(village: Village, receiver: Villager) {
  if attempt(village.sue, Server.custody.announce(receiver.id)) is none { return }
  receiver.client.send(Server.custody.confirm_announced())
}

fn confirm_the_next(village: Village) {
  some(:handover(next)) = steps_of(village).first_where(step => step is :handover(_)) else return
  _ = attempt(receiver_of(village, next), Server.handovers.confirm(next.giver.id, next.span.starts))
}

// From here on everyone does as they're asked. Each guide who was promised the key then has it from
// the start of their visit, and gives it to nobody before the end.
fn keep_to_the_plan(village: Village) {
  sue = village.sue.client
  sue.send(Server.repairs.apply(Seen.of(sue.send(Server.repairs.preview()))))
  var busy_until = wall_time.earliest
  for step in steps_of(village) {
    if step is :visit(visit) and visit.status is :flagged(_) { continue }
    expect step.span().starts >= busy_until
    match step {
      :visit(visit) => expect holder_id(village) == visit.guide.id
      :handover(it) => {
        starts = it.span.starts.date().at(it.span.starts.time_of_day())
        pass_time(max(starts - Clock.now(), 0s))
        receiver_of(village, it).client.send(Server.handovers.confirm(it.giver.id, it.span.starts))
      }
    }

    busy_until = step.span().ends
  }
}

// A call may be refused with a reason, but mustn't fail in any other way.
fn attempt<T: Owned>(caller: Villager, call: ExportCall<T>) -> T? {
  caller.client.send(call) catch refusal {
    expect refusal.kind is :invalid
    return none
  }
}

fn pass_time(length: Duration) {
  move_clock(length)
  wait(2s)
}

fn volunteers(village: Village) -> List<Villager> {
  [copy village.ann, copy village.bo, copy village.cy]
}

fn receiver_of(village: Village, handover: ShownHandover) -> Villager {
  copy (volunteers(village).first_where(it => it.id == handover.receiver.id) else never)
}

fn holder_id(village: Village) -> Text? {
  village.sue.client.send(Server.custody.whereabouts()).holder?.id
}

fn steps_of(village: Village) -> List<Step> { village.sue.client.send(Server.journey.to_come()) }

fn unflagged(village: Village) -> List<Text> {
  steps_of(village).filter_map(step => {
    if step is :visit(visit) and visit.status is not :flagged(_) { copy visit.id } else { none }
  })
}
