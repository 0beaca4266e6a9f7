# Reviews

## 9 January 2027, of commit 3b703c0
I found one small bug, and six gaps for the owner to decide.

Each case starts afresh in the tickets' village, on Monday 1 March 2027 at 09:00. Sue is the secretary, and Ann has the key. Each week Ann and Bo are at choir on Tuesday 19:30–21:00, Bo and Cy at bells on Thursday 19:00–20:00, and Cy and Ann at the market on Saturday 09:00–12:00. Visits are 10:00–11:00 unless it says otherwise.

### What I tried
- **Scenes, some in Chromium:** undoing after other changes, in either order, and during missed and extra handovers, with the mail after each step. Also an undo by a volunteer and by a stranger, inviting an address that's taken or an admin's, markup and emoji in a name, hours that wrap past midnight, reloading a half-filled form, and the calendar in the years 0 and 9999.
- **The built server:** 34 visits booked on the previous release, of which 12 were cancelled there. After the upgrade each got eight undos at once, and just one succeeded. The journey and the contact details came back the same, and the journey outlasted a restart.
- **A large year:** 40 volunteers, 30 occasions and 356 visits with the longest names and notes, and then 122 of them flagged. No call took a second, and the flags were mailed.

### Bug: two cancellations that are undone in the order they were made lose a handover
**Input.** Ann and Bo also have lunch each Wednesday, 12:30–13:30. Sue books Rotary with Bo for 3 March, and School with Ann for 12 March. The plan is Ann to Bo at choir on 2 March, and Bo to Ann at lunch on 3 March. At 14:00 on 2 March, once the reminders have gone, she cancels Rotary and then School, and both handovers are mailed as off. She undoes Rotary, and then School.

**Right answer.** Both handovers are back, and Ann and Bo hear that each is on. Nothing else has changed, and both can still happen. The ticket says that an undo "puts things back as they were", and NOTES.md that a visit's "old handovers come back, even at short notice, where they can still happen". That's what happens if she undoes School first.

**What it did.** The lunch handover didn't come back, so the last that Ann and Bo heard of it is that it's off. The plan has Bo to Ann at choir on 9 March instead. Both visits are on track, so the harm is small.

### For the owner to decide
These are worst first. All but the last follow from NOTES.md as it stands.

1. **Undoing a slip while a handover is missed tears up the plan.** Bo is to guide Rotary on 3 March, and Ann School on 8 March. Bo gets the key at choir and forgets to confirm. At 22:00 Sue cancels School by mistake, which changes no handover. The only undo on offer drops all three, though it does list them and say "Ask Bo first". After it, School says "Guide has the key", Rotary is still flagged, and Bo's confirmation is refused. Should an undo be able to bring a visit back flagged, as it was?
2. **For its first 24 hours, an extra handover casts no doubt on any visit.** Ann is to guide School at 14:00 on 1 March. At 09:06 Sue announces that the key is going to Cy, and only Cy is mailed. She then books Rotary with Bo for 3 March, and the form says "The key can get there". At 14:05 School still says "Guide has the key". Cy then confirms, and only now are both flagged. Should a visit that starts within those hours, or a booking made in them, come with a warning?
3. **An undo doesn't bring back a special trip, even seconds later** (an open question in NOTES.md). Cancel a visit that needed one, and the undo asks for its day, hours and place again, which the page no longer shows. It also happens to a visit that was booked without a trip: Bo guides Rotary on 3 March, and a trip takes the key back to Ann for School on 4 March. Cancel Rotary, and a plain undo is refused, since it "would strand School".
4. **Some visits can be cancelled by mistake and not brought back** (the other open question). That's any visit whose guide is away that day, and every visit while an extra handover is missed. The question that's asked before cancelling doesn't say so. A cancelled visit can't be given another guide, so in the first case Sue has to type it all in again.
5. **An occasion with a minute left counts as a way to pass the key, and rules out a trip.** At 20:59 on 2 March, Sue books Bo for the next morning with a trip from Ann at 08:00, and is told that the trip "isn't needed". Without it, the visit is booked as on track by that evening's choir. It's flagged a minute later, and the first mail that Ann and Bo get says that the handover was missed.
6. **Unticking "I go to this" and ticking it again forgets the dates that you'd said you'll miss.** Bo says that he'll miss choir on 9 March, and later clicks that box twice. On 3 March Sue books him for 10 March, and the visit is on track by a handover at choir on 9 March. Nothing told Bo, and NOTES.md doesn't mention it.
