// Plays out a muddled week at random, with a few changes between one round of mail and the next.
// After each round, what people have been mailed has to agree with what their pages say. This reads
// the mail as they would, and mustn't call notices.stet.
import calls { Edit, ExportCall }
import random
import time { TimeOfDay }
import server/scenarios { Checkpoint, checkpoint, kill, move_clock, start, wait }
import ../share/wall_time { WallTime, days_after }
import ../share/words
import ./account { signed_in }
import ./custody
import ./duties { Errand }
import ./handovers
import ./journey { ShownHandover }
import ./mailbox { lines_to }
import ./main { play }
import ./occasion_lists
import ./occasions
import ./people
import ./village {
  Village, Villager, add_occasion, attempt, handovers_seen_by, occasion_details, skip_to, slot,
}
import ./visit_lists
import ./visits { Party }

test "the mail misleads nobody, whatever happens between two rounds of it" with scenarios {
  set_time_limit(5m)
  seed = each(1..=16)
  play(() => {
    var week = Week(seed)
    for _ in 0..12 { week.book() }
    for _ in 0..40 {
      for _ in 0..=week.dice.below(4) { week.take_a_step() }
      week.wait_for_the_mail()
      for i in 0..week.readers.size { week.read_the_mail(i) }
    }
  })
}

// `inbox` has each line that they've been mailed. `planned` and `extra` have the handovers that
// they expect, since they've been mailed about them, and haven't seen them done or heard that
// they're off.
data Reader {
  name: Text,
  villager: Villager,
  is_disabled: Bool = false,
  inbox: List<Text> = [],
  planned: List<ShownHandover> = [],
  extra: Extra? = none,
}

data Extra { giver: Text, receiver: Text }

type Week { village: Village, readers: List<Reader>, dice: random.Rng, since: Checkpoint }

// Some of them meet on every day, so that chains are short and are soon mailed.
fn Week.new(seed: Int) -> Week {
  village = Village()
  readers: List<Reader> = [
    Reader { name: "Ann", villager: village.ann },
    Reader { name: "Bo", villager: village.bo },
    Reader { name: "Cy", villager: village.cy },
  ]

  for i in 0..7 {
    pair = [copy readers[i % 3].villager, copy readers[(i + 1) % 3].villager]
    _ = add_occasion(occasion_details("Tea", "03-0{i + 1} 15:00-17:00"), pair)
  }

  skip_to("03-01 09:13")
  Week { village, readers, dice: random.new(seed), since: checkpoint() }
}

// Rounds are at each fifth minute, and handovers start and end on the half hour. So steps are taken
// at 13 or 43 minutes past, and nothing changes between the last round and the reading of it.
fn Week.wait_for_the_mail(edit self) {
  half_hours = Clock.now().ms() / 30m.ms() + 1 + [0, 0, 3, 8, 22][@dice.below(5)]
  move_clock(Duration.from_ms(half_hours * 30m.ms() + 7m.ms() - Clock.now().ms()))
  wait(6m)
}

// ## What happens

fn Week.take_a_step(edit self) {
  (sue, at) = (copy @village.sue, @dice.below(3))
  someone = copy @readers[at].villager
  match @dice.below(28) {
    0..=9 => @book()
    10 => if sue.client.send(Server.visit_lists.all()).get(@dice.below(3)) is some(visit) {
      _ = attempt(sue, Server.visits.cancel(visit.id, @village.seen_slot(visit.id)))
    }
    11 => _ = attempt(sue, @village.repairing())
    12..=14 => @confirm_the_next()
    15..=17 => _ = attempt(sue, Server.custody.announce(someone.id))
    18..=20 => if @whereabouts().announced_to is some(receiver) {
      sue.client.send(Server.custody.withdraw(receiver.id))
    }
    21 => @confirm_the_extra()
    22 => @disable_or_enable(@readers.find_where(it => it.is_disabled) else at)
    23..=25 => @retime_a_handover()
    26 => @call_off_a_handover()
    else => {
      kill()
      start([])
    }
  }
}

fn Week.book(edit self) {
  var wanted = slot(@readers[@dice.below(3)].villager, "03-01 13:00-14:00")
  wanted.hours.date = days_after(time.date(Clock.now()), @dice.below(6))
  _ = attempt(@village.sue, Server.visits.book(wanted, Party { name: "Visitors", size: 2 }))
}

// This changes its occasion's start, its end or both, and the plan is usually repaired at once.
fn Week.retime_a_handover(edit self) {
  id = copy (handovers_seen_by(@village.sue).get(@dice.below(2)) else return).occasion_id
  saved = @village.sue.client.send(Server.occasion_lists.one(id)).details
  var details = copy saved
  if @dice.below(3) == 0 {
    details.from = TimeOfDay.of(8 + @dice.below(8), 0, 0) else never
  }

  if @dice.below(3) != 0 {
    details.until = TimeOfDay.of(20 + @dice.below(3), 30, 0) else never
  }

  _ = attempt(@village.sue, Server.occasions.change(id, Edit.of(saved, details)))
  if @dice.below(4) != 0 { _ = attempt(@village.sue, @village.repairing()) }
}

fn Week.call_off_a_handover(edit self) {
  ShownHandover { occasion_id, span, status, .. } =
    copy (handovers_seen_by(@village.sue).get(@dice.below(2)) else return)
  _ = attempt(
    @village.sue,
    Server.occasions.set_called_off(occasion_id, span.date(), status is :planned),
  )
}

fn Week.confirm_the_next(edit self) {
  next = copy (handovers_seen_by(@village.sue).first() else return)
  receiver = @able(next.receiver.id) else return
  @confirm(receiver, Server.handovers.confirm(next.giver.id, next.span.starts))
}

fn Week.confirm_the_extra(edit self) {
  receiver = @able(@whereabouts().announced_to?.id else return) else return
  @confirm(receiver, Server.custody.confirm_announced())
}

// Whichever way they confirm, a handover to them is done.
fn Week.confirm(edit self, receiver: Villager, call: ExportCall<()>) {
  (extra, next) = (@extra(), copy handovers_seen_by(@village.sue).first())
  if attempt(receiver, call) is none { return }
  holder = @whereabouts().holder?.name
  for edit reader in @readers {
    if reader.extra == extra and extra?.receiver == holder { reader.extra = none }
    if next is some(done) and done.receiver.name == holder {
      reader.planned.retain(
        it => it.giver != done.giver
          or it.receiver != done.receiver
          or it.occasion_id != done.occasion_id
          or it.span.starts != done.span.starts
      )
    }
  }
}

fn Week.disable_or_enable(edit self, at: Int) {
  edit reader = @readers[at]
  reader.is_disabled = not reader.is_disabled
  @village.sue.client.send(Server.people.set_disabled(reader.villager.id, reader.is_disabled))
  if not reader.is_disabled { reader.villager.client = signed_in(reader.name) }
}

// ## What the mail has to say

fn Week.read_the_mail(edit self, at: Int) {
  edit reader = @readers[at]
  inbox = lines_to(reader.name.lower_ascii(), @since).map(it => Text(it.cut_text(": ").1 else it))
  news = inbox[reader.inbox.size..]
  reader.inbox = copy inbox
  if reader.is_disabled {
    expect news.is_empty()
    return
  }

  @check_requests_to_confirm(@readers[at], news)
  @follow_the_extra(at, news)
  @follow_the_plan(at, news)
}

// They expect just those of their handovers that are planned for the next two days, at the hours
// that they're planned for. They hear of each once, and that it's off only if they expected it.
fn Week.follow_the_plan(edit self, at: Int, news: [Text]) {
  now = WallTime { minutes: Clock.now().ms() / 1m.ms() }
  name = copy @readers[at].name
  due = handovers_seen_by(@village.sue).filter(it => {
    it.status is :planned
      and it.span.starts.minutes < now.minutes + 48 * 60
      and (it.giver.name == name or it.receiver.name == name)
  })

  edit reader = @readers[at]
  for line in news {
    if line.starts_with("The handover") and line.ends_with("is off.") {
      off = reader.planned.find_where(it => line == "The handover {described(it)} is off.")
      _ = reader.planned.remove(off else panic("they didn't expect it: {line}"))
    } else if line.starts_with("Please give") or line.contains("will give you") {
      reader.planned.push(
        due.first_where(it => line.contains(when(it))) else panic("it isn't planned: {line}")
      )
    }
  }

  reader.planned.retain(it => now < it.span.ends)
  expect reader.planned.map(described).sorted() == due.map(described).sorted()
}

// They expect an extra handover just if they're one of its two people. They only hear that one is
// off if they expected it.
fn Week.follow_the_extra(edit self, at: Int, news: [Text]) {
  extra = @extra()
  edit reader = @readers[at]
  for line in news {
    if line.starts_with("The extra handover") {
      expect reader.extra is some(it)
        and line == "The extra handover from {it.giver} to {it.receiver} is off."
      reader.extra = none
    } else if is_about_an_extra(line) {
      expect reader.extra is none or reader.extra == extra
      reader.extra = copy extra
    }
  }

  is_theirs = extra?.giver == reader.name or extra?.receiver == reader.name
  expect reader.extra == (if is_theirs { copy extra } else { none })
}

fn is_about_an_extra(line: Str) -> Bool {
  if line.contains("is flagged") { return false }
  line.contains("extra handover") or line.contains("the museum's key") or line.contains("the key?")
}

// They're asked to confirm a missed handover just once, when they can. Until then they know why
// not.
fn Week.check_requests_to_confirm(self, reader: Reader, news: [Text]) {
  for duty in reader.villager.client.send(Server.duties.mine()) {
    :errand(Errand { handover, part, .. }) = duty else continue
    if part is :give or handover.status is not :missed { continue }
    may_confirm = part is :confirm
    request = "Did {handover.giver.name} give you the key {when(handover)}? If so, please confirm."
    expect reader.inbox.count(it => it == request) == (if may_confirm { 1 } else { 0 })
    if may_confirm { continue }

    reason = reader.inbox.last_where(it => it.contains(when(handover))) else ""
    expect reason.contains("first. If you do have the key, you can tell the secretary.")
    first = copy handovers_seen_by(@village.sue)[0].receiver.name
    if news.has(reason) {
      expect reason.contains(if first == reader.name { "You have to" } else { "{first} has to" })
    }
  }
}

fn described(handover: ShownHandover) -> Text {
  "from {handover.giver.name} to {handover.receiver.name} {when(handover)}"
}

fn when(handover: ShownHandover) -> Text {
  "at {handover.occasion} on {words.day_and_hours(handover.span)}"
}

// ## Asking the server

// This is none for someone who is disabled.
fn Week.able(self, id: Str) -> Villager? {
  @readers.first_where(it => it.villager.id == id and not it.is_disabled)?.villager
}

fn Week.whereabouts(self) -> custody.Whereabouts {
  @village.sue.client.send(Server.custody.whereabouts())
}

fn Week.extra(self) -> Extra? {
  custody.Whereabouts { holder, announced_to, .. } = @whereabouts()
  Extra { giver: try holder?.name, receiver: try announced_to?.name }
}
