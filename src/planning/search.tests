import /share/wall_time { at, day, span }

// `people` has a letter for each volunteer.
pub fn meeting(occasion: Str, when: Str, people: Str) -> Meeting {
  var ids = List<Text>()
  for letter in people.chars { ids.push("{letter}") }
  Meeting { occasion, span: span(when), people: ids }
}

pub fn described(handovers: [Handover]) -> Text {
  handovers.map(it => "{it.giver}>{it.receiver} {it.occasion}").join(", ")
}

// It's Monday morning, A has the key, and D needs it by the deadline.
fn chain_to_d(
  meetings: [Meeting],
  deadline: Str,
  agreed: [Handover] = [],
  away: TimeAway = TimeAway([]),
) -> Text {
  now = at("03-01 09:00")
  start = Position { holder: "A", since: now }
  found =
    find_chain(meetings, start, "D", at(deadline), Preferences { agreed: copy agreed, now, away })
  described(found else return "none")
}

const choir = meeting("choir", "03-02 19:30-21:00", "AB")
const bells = meeting("bells", "03-03 19:00-20:00", "BC")
const market = meeting("market", "03-06 09:00-12:00", "CD")

test "the key passes through as many hands as it has to" {
  expect chain_to_d([choir, bells, market], "03-06 12:00") == "A>B choir, B>C bells, C>D market"
}

test "the last meeting has to be over when the visit starts" {
  expect chain_to_d([choir, bells, market], "03-06 11:59") == "none"
}

test "the key can't go back in time, or be at two meetings at once" {
  early_bells = meeting("bells", each("03-02 10:00-11:00", "03-02 19:00-20:00"), "BD")
  expect chain_to_d([early_bells, choir], "03-09 10:00") == "none"
  expect chain_to_d([choir, meeting("pub", "03-02 20:59-22:00", "BD")], "03-09 10:00") == "none"
  expect chain_to_d([choir, meeting("pub", "03-02 21:00-22:00", "BD")], "03-09 10:00")
    == "A>B choir, B>D pub"
}

test "fewer handovers beat an earlier arrival, and of equals the earliest wins" {
  (church, quiz) =
    (meeting("church", "03-07 10:00-11:00", "AD"), meeting("quiz", "03-08 20:00-22:00", "AD"))
  expect chain_to_d([choir, bells, market, church, quiz], "03-09 10:00") == "A>D church"
}

// Each absence is written as in "A 03-04 03-09".
fn away(absences: [Str]) -> TimeAway {
  TimeAway(
    absences.flat_map(it => day(it[2..7]).through(day(it[8..])).map(date => (Text(it[..1]), date)))
  )
}

test "of equals, the one with the fewest days away wins, and the holder's count too" {
  meetings = [
    meeting("church", "03-07 10:00-11:00", "AD"),
    meeting("quiz", "03-20 20:00-22:00", "AD"),
  ]
  (absences, expected): (List<Str>, Str) = each(
    (["D 03-08 03-10"], "A>D quiz"),
    (["D 03-08 03-10", "A 03-11 03-12"], "A>D quiz"),
    (["D 03-08 03-10", "A 03-11 03-13"], "A>D church"),
    (["D 03-08 03-10", "D 03-09 03-10", "A 03-11 03-13"], "A>D church"),
    (["D 03-08 03-10", "A 03-02 03-06"], "A>D quiz"),
    (["D 03-21 03-24"], "A>D church"),
  )

  expect chain_to_d(meetings, "03-25 10:00", away: away(absences)) == expected
}

test "time away makes no chain longer, and rules none out" {
  meetings = [meeting("coffee", "03-02 10:00-11:00", "AD"), choir, bells, market]
  expect chain_to_d(meetings, "03-09 10:00", away: away(["D 03-03 03-05"])) == "A>D coffee"
}

test "agreed handovers are kept, even once there's a shorter way" {
  (inn, church) =
    (meeting("pub", "03-04 20:00-22:00", "BD"), meeting("church", "03-07 10:00-11:00", "AD"))
  agreed = [
    Handover { giver: "A", receiver: "B", occasion: "choir", span: choir.span },
    Handover { giver: "B", receiver: "D", occasion: "pub", span: inn.span },
  ]
  expect chain_to_d([choir, inn, church], "03-09 10:00", agreed: agreed) == "A>B choir, B>D pub"
}

test "a meeting at short notice is used only if nothing else will do" {
  meetings = [meeting("coffee", "03-02 08:59-10:00", "AD"), choir, bells, market]
  expect chain_to_d(meetings, "03-09 10:00") == "A>B choir, B>C bells, C>D market"
  expect chain_to_d(meetings, "03-05 10:00") == "A>D coffee"
}

test "a special trip carries the key in one direction only" {
  trip = meeting("trip", "03-03 17:00-17:30", "BD")
  expect chain_to_d([choir, Meeting { ..trip, giver: "B" }], "03-04 10:00") == "A>B choir, B>D trip"
  expect chain_to_d([choir, Meeting { ..trip, giver: "D" }], "03-04 10:00") == "none"
}
