// Every kind of news that's mailed. A volunteer hears of each topic once, so a topic holds all that
// would be news if it changed. Topics are saved, in the record of who was told.
import ../share/wall_time { Span, WallTime }
import ./planning/chain { Handover }
import ./state { Key }

pub type Topic =
  | guiding(visit: Text, span: Span)
  | flagged(visit: Text, span: Span)
  | on_track_again(visit: Text, span: Span)
  | planned(Handover)
  | trip_reminder(Handover)
  | missed(Handover)
  | cannot_confirm_yet(Handover)  // It's missed, but something else has to happen first.
  | extra(ExtraHandover)
  | missed_extra(ExtraHandover)
  | as_text(Text)  // An earlier release saved this, and earlier_releases.stet reads it.

// It has no giver if it names the key's first holder.
pub data ExtraHandover { giver: Text?, receiver: Text }

pub fn ExtraHandover.announced(key: Key) -> ExtraHandover? {
  ExtraHandover { giver: key.holder, receiver: try key.announced_to }
}

pub fn ExtraHandover.people(self) -> List<Text> {
  if @giver is some(giver) { [giver, @receiver] } else { [@receiver] }
}

// A mail gives its news in this order, with any that has no hours last.
pub fn Topic.starts(self) -> WallTime {
  match self {
    :guiding(_, span) | :flagged(_, span) | :on_track_again(_, span) => span.starts
    :planned(it) | :trip_reminder(it) | :missed(it) | :cannot_confirm_yet(it) => it.span.starts
    :extra(_) | :missed_extra(_) | :as_text(_) => wall_time.latest
  }
}

// Whether the earlier news still stands, so that it mustn't be taken back.
pub fn Topic.continues(self, earlier: Topic) -> Bool {
  self == earlier or (self is :missed_extra(missed) and earlier is :extra(it) and it == missed)
}
