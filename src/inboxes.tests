// Plays out a muddled week at random, with a few changes between one round of mail and the next.
// After each round, what people have been mailed has to agree with what their pages say. This reads
// the mail as they would, and mustn't call notices.stet.
import calls { ExportCall, Seen }
import random
import time
import server/scenarios { Checkpoint, checkpoint, kill, move_clock, start, wait }
import ../share/wall_time { days_after }
import ../share/words
import ./account { signed_in }
import ./custody
import ./duties { Errand }
import ./handovers
import ./journey { ShownHandover }
import ./main { play }
import ./people
import ./reminders { lines_to }
import ./repairs
import ./village { Village, Villager, add_occasion, occasion_details, skip_to, slot }
import ./visit_lists
import ./visits { Party }

test "the mail misleads nobody, whatever happens between two rounds of it" with scenarios {
  set_time_limit(5m)
  seed = each(1..=16)
  play(() => {
    var week = Week(seed)
    for _ in 0..12 { week.book() }
    for _ in 0..40 {
      for _ in 0..=week.dice.below(4) { week.take_a_step() }
      week.wait_for_the_mail()
      for i in 0..week.readers.size { week.read_the_mail(i) }
    }
  })
}

data Reader {
  name: Text,
  villager: Villager,
  is_disabled: Bool = false,
  inbox: List<Text> = [],  // each line that they've been mailed
  extra: Extra? = none,    // what they've been mailed about, and haven't seen done or heard is off
}

data Extra { giver: Text, receiver: Text }

type Week { village: Village, readers: List<Reader>, dice: random.Rng, since: Checkpoint }

// Some of them meet on every day, so that chains are short and are soon mailed.
fn Week.new(seed: Int) -> Week {
  village = Village()
  readers: List<Reader> = [
    Reader { name: "Ann", villager: village.ann },
    Reader { name: "Bo", villager: village.bo },
    Reader { name: "Cy", villager: village.cy },
  ]

  for i in 0..7 {
    pair = [copy readers[i % 3].villager, copy readers[(i + 1) % 3].villager]
    _ = add_occasion(occasion_details("Tea", "03-0{i + 1} 15:00-17:00"), pair)
  }

  skip_to("03-01 09:13")
  Week { village, readers, dice: random.new(seed), since: checkpoint() }
}

// Rounds are at each fifth minute, and handovers start and end on the half hour. So steps are taken
// at 13 or 43 minutes past, and nothing changes between the last round and the reading of it.
fn Week.wait_for_the_mail(edit self) {
  half_hours = Clock.now().ms() / 30m.ms() + 1 + [0, 0, 3, 8, 22][@dice.below(5)]
  move_clock(Duration.from_ms(half_hours * 30m.ms() + 7m.ms() - Clock.now().ms()))
  wait(6m)
}

// ## What happens

fn Week.take_a_step(edit self) {
  (sue, at) = (copy @village.sue, @dice.below(3))
  someone = copy @readers[at].villager
  match @dice.below(24) {
    0..=9 => @book()
    10 => if sue.client.send(Server.visit_lists.all()).get(@dice.below(3)) is some(visit) {
      _ = attempt(sue, Server.visits.cancel(visit.id, @village.seen_slot(visit.id)))
    }
    11 => @repair()
    12..=14 => @confirm_the_next()
    15..=17 => _ = attempt(sue, Server.custody.announce(someone.id))
    18..=20 => if @whereabouts().announced_to is some(receiver) {
      sue.client.send(Server.custody.withdraw(receiver.id))
    }
    21 => @confirm_the_extra()
    22 => @disable_or_enable(@readers.find_where(it => it.is_disabled) else at)
    else => {
      kill()
      start([])
    }
  }
}

fn Week.book(edit self) {
  var wanted = slot(@readers[@dice.below(3)].villager, "03-01 13:00-14:00")
  wanted.hours.date = days_after(time.date(Clock.now()), @dice.below(6))
  _ = attempt(@village.sue, Server.visits.book(wanted, Party { name: "Visitors", size: 2 }))
}

fn Week.repair(self) {
  offer = @village.sue.client.send(Server.repairs.preview())
  _ = attempt(@village.sue, Server.repairs.apply(Seen.of(offer)))
}

fn Week.confirm_the_next(edit self) {
  next = copy (@handovers().first() else return)
  receiver = @able(next.receiver.id) else return
  @confirm(receiver, Server.handovers.confirm(next.giver.id, next.span.starts))
}

fn Week.confirm_the_extra(edit self) {
  receiver = @able(@whereabouts().announced_to?.id else return) else return
  @confirm(receiver, Server.custody.confirm_announced())
}

// Whichever way they confirm, a handover to them is done.
fn Week.confirm(edit self, receiver: Villager, call: ExportCall<()>) {
  extra = @extra()
  if not attempt(receiver, call) { return }
  holder = @whereabouts().holder?.name
  for edit reader in @readers {
    if reader.extra == extra and extra?.receiver == holder { reader.extra = none }
  }
}

fn Week.disable_or_enable(edit self, at: Int) {
  edit reader = @readers[at]
  reader.is_disabled = not reader.is_disabled
  @village.sue.client.send(Server.people.set_disabled(reader.villager.id, reader.is_disabled))
  if not reader.is_disabled { reader.villager.client = signed_in(reader.name) }
}

// ## What the mail has to say

fn Week.read_the_mail(edit self, at: Int) {
  edit reader = @readers[at]
  inbox = lines_to(reader.name.lower_ascii(), @since).map(it => Text(it.cut_text(": ").1 else it))
  news = inbox[reader.inbox.size..]
  reader.inbox = copy inbox
  if reader.is_disabled {
    expect news.is_empty()
    return
  }

  @check_requests_to_confirm(@readers[at], news)
  @follow_the_extra(at, news)
}

// They expect an extra handover just if they're one of its two people. They only hear that one is
// off if they expected it.
fn Week.follow_the_extra(edit self, at: Int, news: [Text]) {
  extra = @extra()
  edit reader = @readers[at]
  for line in news {
    if line.starts_with("The extra handover") {
      expect reader.extra is some(it)
        and line == "The extra handover from {it.giver} to {it.receiver} is off."
      reader.extra = none
    } else if is_about_an_extra(line) {
      expect reader.extra is none or reader.extra == extra
      reader.extra = copy extra
    }
  }

  is_theirs = extra?.giver == reader.name or extra?.receiver == reader.name
  expect reader.extra == (if is_theirs { copy extra } else { none })
}

fn is_about_an_extra(line: Str) -> Bool {
  if line.contains("is flagged") { return false }
  line.contains("extra handover") or line.contains("the museum's key") or line.contains("the key?")
}

// They're asked to confirm a missed handover just once, when they can. Until then they know why
// not.
fn Week.check_requests_to_confirm(self, reader: Reader, news: [Text]) {
  for duty in reader.villager.client.send(Server.duties.mine()) {
    :errand(Errand { handover, is_giving, may_confirm, .. }) = duty else continue
    if is_giving or handover.status is not :missed { continue }
    request = "Did {handover.giver.name} give you the key {when(handover)}? If so, please confirm."
    expect reader.inbox.count(it => it == request) == (if may_confirm { 1 } else { 0 })
    if may_confirm { continue }

    reason = reader.inbox.last_where(it => it.contains(when(handover))) else ""
    expect reason.contains("first. If you do have the key, you can tell the secretary.")
    first = copy @handovers()[0].receiver.name
    if news.has(reason) {
      expect reason.contains(if first == reader.name { "You have to" } else { "{first} has to" })
    }
  }
}

fn when(handover: ShownHandover) -> Text {
  "at {handover.occasion} on {words.day_and_hours(handover.span)}"
}

// ## Asking the server

// Returns whether the call was accepted.
fn attempt<T: Owned>(caller: Villager, call: ExportCall<T>) -> Bool {
  _ = caller.client.send(call) catch refusal {
    expect refusal.kind is :invalid
    return false
  }

  true
}

// This is none for someone who is disabled.
fn Week.able(self, id: Str) -> Villager? {
  @readers.first_where(it => it.villager.id == id and not it.is_disabled)?.villager
}

fn Week.whereabouts(self) -> custody.Whereabouts {
  @village.sue.client.send(Server.custody.whereabouts())
}

fn Week.extra(self) -> Extra? {
  custody.Whereabouts { holder, announced_to, .. } = @whereabouts()
  Extra { giver: try holder?.name, receiver: try announced_to?.name }
}

fn Week.handovers(self) -> List<ShownHandover> {
  @village.sue.client.send(Server.journey.to_come())
    .filter_map(step => if step is :handover(it) { some(copy it) } else { none })
}
