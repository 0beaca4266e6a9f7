# Notes
No question about the spec is open.

## Rules that always hold
The key
- Once the key has a holder, it always has exactly one.
- The holder changes only when the receiver confirms, and never because time has passed. Nobody can confirm for someone else, not even the secretary.
- You can only confirm a handover to you from the person who holds the key, or one that the holder or the secretary has announced.
- Every change of holder is in the key's log, and the log is never altered.

Visits
- A visit is booked, moved or brought back only if the key can reach its guide before it starts, and no two visits overlap.
- A visit that the key was going to reach is never stranded by a repair, by booking, moving, cancelling or bringing back another, or by confirming a planned handover, however early or late.
- A visit that's brought back is the same visit, at the same address, with its party, size, guide, hours, contact details and notes. Undoing twice never makes a second one.
- While any handover is missed, planned or extra, every visit to come is flagged, even one whose guide was the last to confirm. A visit is flagged only then, or if the key won't reach it as planned, or its guide can't be there.
- A handover whose occasion or special trip has begun may have happened. So it stays in the plan until someone confirms getting the key, or the secretary replaces it after being told to ask its receiver.
- A handover is only planned between two people who both expect to be at that occasion or special trip, and never takes the key from a guide during a visit that's on track.
- The key is planned to go by a special trip only as a secretary arranged it: those two people, that direction, those hours, and once. One that's confirmed, called off or dropped is never planned again.

Mail
- Nobody is asked to confirm a missed handover that they can't confirm, unless they're told what has to happen first.
- Whoever was mailed about a handover, planned or extra, hears if it's dropped or given other hours while they still expect it. They never hear that it's off when it was done.

Who may do what
- Only people who have been invited can see anything.
- A **volunteer** sees the calendar, the occasions, where the key is and will be, the others' names and phone numbers, and who will miss an occasion. They add occasions, and change the ones that they added. They say which occasions they go to, and when they're away.
- Only you or the secretary can say where you'll be.
- Only its two people or a secretary can call off a special trip.
- Only a **secretary** books, moves and cancels visits, undoes a cancellation, repairs the chain, arranges special trips, changes the museum's settings and invites volunteers. They can change any occasion, and are a volunteer too.
- Only a secretary is told who hasn't accepted their invitation, or sees the list of someone else's time away.
- A visitor's contact details and notes are seen only by the secretary and that visit's guide. They're kept until the secretary clears them.
- An **admin** is a secretary who also gives out roles.

## Other rules that people would notice
Planning
- A chain has at most one handover at a meeting, and that meeting has to be over before the next handover or the visit starts. No time is allowed for travel.
- Handovers that are already planned are kept where possible. Otherwise the chain with the fewest wins, then the one that leaves the key for the fewest days with someone who is away, and then the earliest. A new handover less than a day away is a last resort.
- Today's holder counts toward those days away. They're only weighed when a chain is chosen, and nothing is refused for them.
- The secretary repairs a broken chain, and sees the new handovers first, on their own or as part of a booking or an undo. The app only plans again unasked when an extra handover is confirmed, since it's then known where the key is.
- If not all the flagged visits can be rescued, the sooner ones come first. A booking or a move is refused if it would take a flagged visit's last chance. One that no chain would rescue holds nothing back, even if a new special trip would.
- A guide who is away or disabled can't be booked, and their visit has no claim on the key. A booking, a move or a repair may drop its handovers and take its last chance, so it can stay flagged when the guide is back.
- Cancelling a visit drops the handovers that only it needed. If one of them may have happened, or the chain to another visit is broken, the plan waits for a repair instead.
- Visits can be booked up to a year ahead, and can't be moved or cancelled once they're over.

Undoing a cancellation
- A cancelled visit's page offers a secretary the undo, and shows what it would change. A visit can be cancelled and brought back any number of times.
- A visit's old handovers are those that were planned when it was cancelled. Undoing an earlier cancellation adds that one's, unless something was planned between the two. A visit that an earlier release cancelled without saving the plan has none, and gets whichever chain is best now.
- If nothing but its old handovers is planned and the plan still reaches the visit, the plan is left alone, whatever is flagged.
- Otherwise its old handovers come back, even at short notice, where they can still happen. While no chain is broken, old ones other than special trips may give way to other old ones. If any other handover would be dropped, or a flagged visit is waiting for a repair, the undo is planned or refused just as a booking would be.
- Visits that are all brought back, in any order, end with the plan as it was, less any handover that no visit needed. That's so long as nothing else has changed, no other handover was planned meanwhile, and the old ones can still happen and aren't special trips.
- In place of a special trip that the cancellation dropped, a chain is used if there is one. Otherwise the secretary enters a new trip with the undo.
- An undo is refused, with the reason, if its guide can't be there or it would break a rule that always holds. A cancelled visit can't be moved, so the secretary then has to clear the way or book afresh.

Missed handovers
- A planned handover is missed when its hours end and the receiver hasn't confirmed, even if it was called off or held up. There's no grace, but its receiver can still confirm until the plan is changed.
- Its receiver is asked to confirm, and mailed that once, as soon as they can. Until then their card says what has to happen first, and that they can tell the secretary if they do have the key. It names the first person in the chain who hasn't confirmed, or else the giver who needs the key for a visit. That's mailed just once, even if the name changes, and also to someone whom an earlier release asked too soon.
- While any handover is missed, planned or extra, the holder's card says who was the last to confirm, and not that they have the key.
- While an extra handover is missed, the pages say so, and the calendar is "Not sure" from the day that it was announced. Each flag names its receiver, in place of any other reason, and so does the refusal of a booking, a move, an undo or a repair.

Extra handovers
- Naming the first holder counts as an extra handover, and nothing can be booked until they confirm.
- An extra handover is saved even if it strands visits, since it says where the key really is. Whoever announces it is warned, and those visits are flagged.
- Its 24 hours are real hours, whatever the museum's clock does.
- It ends, missed or not, when anyone rightly confirms getting the key, or when it's called off, which leaves the planned handovers as they are.
- Disabling its receiver, or withdrawing their invitation, calls it off. One that's already missed stays, since they may have the key.
- Confirming it counts a planned handover to the same person as done only if that was next and from the holder. Otherwise the app can't tell who passed the key on, so a planned one that's no longer needed counts as dropped.

Special trips
- A special trip has a giver, a different receiver, hours within one day, and perhaps a place of up to 80 characters. It isn't listed among the occasions. It's a planned handover, so it may serve other visits too.
- Where only the key stands in the way of a booking, a move or an undo, a trip is suggested for each stretch that no chain serves: to this guide from the previous visit's guide or else the holder, and on to the next visit's guide. The visits that count are those that a booking protects.
- No trip is suggested if either of its two people is disabled, or away for the whole stretch. If they only have no day in common, it's still suggested, with a warning to change one of them, though nobody else may do.
- Each guide is listed with how many trips they need, fewest first, or else with why they can't guide. Those who need trips look different from the rest.
- A visit and its new trips, two at most, are saved together or not at all. A trip is refused if it starts in the past, if either person is away that day or disabled, or if the booking can do without it.
- A repair offers trips in the same way, a visit at a time, for each flagged visit yet to start that no chain rescues and trips would. Where no chain helps any visit, that offer comes first.
- A trip that's called off stays on the journey as "Can't happen" until the secretary changes the plan. The key may have changed hands after all, so until then its receiver can still confirm.

Occasions and people
- Skipping a date, being away, calling off a trip, and calling off, retiming or removing an occasion are never refused for the key's sake. They flag the visits that relied on it.
- The secretary can see, add and remove anyone's time away, and say that any regular will miss a date or will come after all. It's just as if they had done it, so they can see it and undo it.
- Unticking an occasion forgets the dates that you'd said you'll miss.
- A skipped date doesn't follow an occasion to a new date. Its regulars are expected there, and aren't mailed about the change.
- An occasion's page opens on its next eight dates, and leads to all those in the coming year.
- A monthly occasion keeps to its weekday and week, such as the second Saturday. One that starts on a fifth is on the last.
- Visits and occasions end on the day that they start. All times are the museum's, which is UTC until the secretary sets its zone. A new zone leaves the saved times alone, so for some hours a visit that was over may be shown as still to come.
- Someone who hasn't accepted their invitation can guide and carry the key like anyone else, though they can't confirm yet. Secretaries are warned of that, by name, on each handover to them: in the booking and move forms, a repair's preview, the form for an extra handover and the key's journey.
- A disabled holder stays the holder until someone else confirms.
- The Key page shows the last 1,000 lines of the log.

Mail
- It goes out in rounds, about five minutes apart, once for each piece of news. What's done and taken back between two rounds is no news, unless an extra handover that was mailed as missed is announced afresh.
- Visitors, and anyone who is disabled, are never written to. Someone who is enabled again hears what they missed, if it still applies.
- A guide hears of a booking, and hears if they're no longer guiding a visit that isn't over.
- A planned handover's two people hear of it two days before. A special trip's hear at once, and are reminded too if it was arranged more than two days ahead. When an extra handover is announced, the holder is mailed, and its receiver is asked to confirm.
- A missed handover, planned or extra, is mailed to its two people.
- Whoever was mailed about a handover hears once that it's off, if it's called off, dropped or given other hours without being done. Nobody expects a planned one after its hours, so no round after them says so, even of one that was dropped in its last minutes. An extra one can be confirmed however late, so it's mailed as off even once it's missed.
- A handover or a visit that comes back, or has new hours, is mailed as a new one is, after the news that the old one is off.
- A flag is mailed to the guide, the secretaries and the admins. Whoever was mailed it hears once when that visit is on track again, even if they're no longer a secretary, and again if it's flagged again. That isn't sent for a visit that was given another time or guide, was cancelled or is over.
- If the mail relay is down, a volunteer's further news waits behind their first mail, so it arrives in order.
- A mail is given up if the relay hasn't taken it in three days, or at once if the relay refuses the address or the message. Its news isn't sent again, and no page says so.
