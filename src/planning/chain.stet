// Chains of handovers, which carry the key from one volunteer to another.
import /share/wall_time { Span }

// One date of an occasion, with the volunteers who expect to be there.
pub data Meeting { occasion: Text, span: Span, people: List<Text> }
