# Notes

## Open questions
- **Should a handover that's dropped in its last minutes be mailed as off once it's over?** For now, no. Nobody expects a planned handover after its hours, so no round of mail after them says that it's off.
- **If an extra handover is confirmed, was a planned one to the same person done?** For now, only if it was next and from the holder. Otherwise the app can't tell who passed the key on, so it counts as dropped, and is mailed as off unless its hours are over.

## Rules that always hold
The key
- Once the key has a holder, it always has exactly one.
- The holder changes only when the receiver confirms. Nobody can confirm for someone else, not even the secretary.
- You can only confirm a handover to you from the person who holds the key, or one that the holder or the secretary has announced.
- Time passing never changes who holds the key.
- Every change of holder is in the key's log, and the log is never altered.

Visits
- With or without special trips, a visit is booked, moved or brought back only if the key can reach its guide before it starts.
- Booking, moving, cancelling or bringing back a visit never strands another that the key was going to reach.
- Nor does a repair, or confirming a planned handover, however early or late.
- No two visits overlap.
- A visit that's brought back is the same visit, at the same address, with its party, size, guide, hours, contact details and notes. Undoing twice never makes a second one.
- While any handover is missed, planned or extra, no visit to come is shown as safe. A visit is flagged only then, or if the key won't reach it as planned, or its guide can't be there.
- A handover whose occasion or special trip has begun may have happened. So it stays in the plan until someone confirms getting the key, or the secretary replaces it after being told to ask its receiver.
- A handover is only planned between two people who both expect to be at that occasion or special trip, and never takes the key from a guide during a visit that's on track.
- The key is planned to go by a special trip only as a secretary arranged it: those two people, that direction, those hours, and once. One that's confirmed, called off or dropped is never planned again.

Mail
- Nobody is asked to confirm a missed handover that they can't confirm, unless they're told what has to happen first.
- Whoever was mailed about a handover, planned or extra, hears if it's dropped or given other hours while they still expect it. They never hear that it's off when it was done.

Who may do what
- Only people who have been invited can see anything.
- A **volunteer** sees the calendar, the occasions, where the key is and will be, the others' names and phone numbers, and who will miss an occasion. They add occasions, and change the ones that they added. They say which occasions they go to, and when they're away.
- Only you or the secretary can say where you'll be.
- Only its two people or a secretary can call off a special trip.
- Only a **secretary** books, moves and cancels visits, undoes a cancellation, repairs the chain, arranges special trips, changes the museum's settings and invites volunteers. They can change any occasion, and are a volunteer too.
- Only a secretary is told who hasn't accepted their invitation, or sees the list of someone else's time away.
- A visitor's contact details and notes are seen only by the secretary and that visit's guide. They're kept until the secretary clears them.
- An **admin** is a secretary who also gives out roles.

## Other rules that people would notice
Planning
- Nobody has the key at the very start, until the secretary names someone and they confirm. Nothing can be booked before that.
- A chain has at most one handover at a meeting, and that meeting has to be over before the next handover or the visit starts. No time is allowed for travel.
- Handovers that are already planned are kept where possible. Otherwise the chain with the fewest wins, then the one that leaves the key for the fewest days with someone who is away, and then the earliest. Today's holder counts too, and nothing is refused for those days. A new handover less than a day away is a last resort.
- The secretary repairs a broken chain, and sees the new handovers first, on their own or as part of a booking or an undo. The app doesn't do it unasked, since the receiver may have the key and only have forgotten to say so. The exception is after an extra handover, when it's known where the key is, and the plan starts again from there.
- If not all the flagged visits can be rescued, the sooner ones come first. A booking or a move, or an undo that's planned as one, is refused if it would take a flagged visit's last chance, unless that visit's guide can't be there. One that no chain would rescue holds nothing back, even if a new special trip would.
- A visit whose guide is away has no claim on the key. A booking, a move or a repair may drop its handovers and take its last chance, so it can stay flagged when the guide is back.
- Someone who hasn't accepted their invitation can guide and carry the key like anyone else, though they can't confirm yet. Secretaries are warned of that, by name, on each handover to them: in the booking and move forms, a repair's preview, the form for an extra handover and the key's journey.
- Cancelling a visit drops the handovers that only it needed, unless one of them may have happened, or the chain to another visit is broken. Then the plan waits for a repair. It keeps the chain to a guide who is away.
- Visits can be booked up to a year ahead, and can't be moved or cancelled once they're over.

Undoing a cancellation
- A cancelled visit's page offers a secretary the undo, and shows what it would change, until the minute that the visit was to start. From then on it's refused. So is undoing a visit that isn't cancelled.
- A visit can be cancelled and brought back any number of times.
- Visits that are all brought back, in any order, end with the plan as it was, less any handover that no visit needed. That's so long as nothing else has changed, no other handover was planned meanwhile, and the old ones can still happen and aren't special trips.
- A visit's old handovers are those that were planned when it was cancelled. Undoing an earlier cancellation adds that one's, unless something was planned between the two.
- If nothing but its old handovers is planned and the plan still reaches the visit, the plan is left alone, whatever is flagged.
- Otherwise its old handovers come back, even at short notice, where they can still happen. If that would drop a planned handover, or a flagged visit is waiting for a repair, it's planned or refused just as a booking would be. But while no chain is broken, old handovers other than trips may give way to other old ones, after the usual question about one that has begun.
- The rules that always hold come first. So an undo is refused, with the reason, if another visit has its hours, its guide can't be there, an extra handover is missed, or the key can't reach it without stranding another. It can't be moved while it's cancelled, so then the secretary has to clear the way or book afresh.
- A special trip that the cancellation dropped doesn't come back. A chain is used if there is one. Otherwise the secretary enters a new trip with the undo, which is the one time that there's something to type.
- An earlier release didn't save the plan with a cancellation, so a visit that it cancelled gets whichever chain is best now.

Handovers
- A planned handover is missed when its occasion ends and the receiver hasn't confirmed. There's no grace, since the visit may be the same afternoon. A late confirmation still counts, until the chain is replaced.
- If a missed handover can't be confirmed yet, its receiver's mail and card say what has to happen first, and that they can tell the secretary if they do have the key. They name the first person in the chain who hasn't confirmed, or else the giver who needs it for a visit. The card keeps that name up to date, but it's mailed just once.
- Every visit after a missed handover depended on it, since there's one key and one chain. That includes one whose guide is the last confirmed holder, because nobody is sure where the key is.
- The next handover can be confirmed early, once its giver has no visit to guide before it.
- An extra handover is saved even if it strands visits, since it says where the key really is. Whoever announces it is warned, and those visits are flagged.
- An extra handover is missed once 24 hours have passed unconfirmed, whatever the museum's clock does. Announcing another in its place doesn't restart them. Naming the first holder counts as one, and one that an earlier release left open is missed already.
- While it's missed, the pages say so, the calendar is "Not sure" from the day that it was announced, and every visit to come is flagged with its receiver's name, in place of any other reason. A booking, a move, an undo or a repair is refused, and says whom to ask. Cancelling works as usual.
- The miss ends when anyone rightly confirms getting the key, however late, or when the handover is called off, which leaves the planned ones as they are.
- Disabling its receiver doesn't end a missed extra handover, since they may have the key. Disabling them, or withdrawing their invitation, does call off one that isn't missed yet.
- While any handover is missed, planned or extra, the holder's card says who was the last to confirm, and not that they have the key.

Special trips
- A special trip is a planned handover outside any occasion. It has a giver, a different receiver, hours within one day, and perhaps a place of up to 80 characters. It isn't listed among the occasions. Otherwise the rules for planned handovers apply to it, including those about time away.
- Where only the key stands in the way of a booking, a move or an undo, a trip is suggested for each stretch that no chain serves: to this guide from the previous visit's guide or else the holder, and on to the next visit's guide. The visits that count are those that a booking protects.
- No trip is suggested if either of its two people is disabled, or away for the whole stretch, and the guide is listed with that reason. If they only have no day in common, it's still suggested, with a warning to change one of them, though nobody else may do.
- Each guide is listed with how many trips they need, fewest first, or else with why they can't guide. Those who need trips look different from the rest.
- A visit and its new trips, two at most, are saved together or not at all. A trip is refused if it starts in the past, if either person is away that day or disabled, or if the booking can do without it.
- A repair offers trips in the same way, a visit at a time, for each flagged visit yet to start that no chain rescues and trips would. Where no chain helps any visit, that offer comes first.
- Calling a trip off is never refused for the key's sake, flags the visits that relied on it, and can't be undone.
- A trip that's called off stays on the journey as "Can't happen" until the secretary changes the plan, and counts as missed if its time passes first. The key may have changed hands after all, so until then its receiver can still confirm.
- Later plans keep a trip as they do any planned handover, and may use it for other visits. One that a change drops is gone for good.

Occasions and people
- Skipping a date, being away, or calling off, retiming or removing an occasion is never refused for the key's sake. It flags the visits that relied on it.
- The secretary can see, add and remove anyone's time away, and say that any regular will miss a date or will come after all. It's just as if they had done it, so they can see it and undo it.
- An occasion's page opens on its next eight dates, and leads to all those in the coming year.
- A monthly occasion keeps to its weekday and week, such as the second Saturday. One that starts on a fifth is on the last.
- Visits and occasions end on the day that they start. All times are the museum's, which is UTC until the secretary sets its zone. A new zone leaves the saved times alone, so for some hours a visit that was over may be shown as still to come.
- A guide who is away or has been disabled can't be booked, and their visits are flagged. A disabled holder stays the holder until someone else confirms.

Mail
- It goes out within about five minutes, once for each piece of news. A guide hears of a booking, and a handover's two people hear two days before it. They also hear if it's then called off, even once it has begun, but not if it's done early.
- If a handover is given other hours, they hear that the old one is off, and then of the new one.
- A special trip's two people hear of it at once, and hear if it's called off or dropped before it ends. They get the reminder too if it was arranged more than two days ahead.
- A missed trip's two people aren't told when a repair drops it, since they were mailed that it was missed and its time has passed.
- After an undo, whoever was mailed that the visit or a handover was off hears that it's on, in the usual words, unless that handover didn't come back. What's cancelled and put back between two rounds of mail is no news.
- If the mail relay is down, a volunteer's further news waits behind their first mail, so it arrives in order. A mail that the relay hasn't taken in three days is given up.
- A missed handover, planned or extra, is mailed to its two people, and a flag to the guide, the secretaries and the admins. Visitors, and anyone who is disabled, are never written to.
- When an extra handover is announced, the holder is mailed, and its receiver is asked to confirm. If it ends without its receiver getting the key, whoever was mailed about it hears once that it's off, missed or not. The same goes for naming the first holder. Someone who is disabled by then hears if they're enabled again.
- An extra handover that begins and ends between two rounds of mail is no news. Nor is one that's called off and announced again between them, unless it was mailed as missed.
- A handover that was called off or held up still counts as missed once its time has passed.
- The receiver of a missed handover is asked to confirm it once, as soon as they can. One whom an earlier release asked too soon is told what comes first, and is asked again then.
- Whoever was mailed a flag is mailed once when that visit is on track again, even if they're no longer a secretary, and again if it's flagged again. That isn't sent for a visit that was given another time or guide, was cancelled or is over.
