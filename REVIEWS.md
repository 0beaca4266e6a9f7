# Reviews

## 9 January 2027, of commit 3b703c0
I found one small bug, and six gaps for the owner to decide.

Each case starts afresh in the tickets' village, on Monday 1 March 2027 at 09:00. Sue is the secretary, and Ann has the key. Each week Ann and Bo are at choir on Tuesday 19:30–21:00, Bo and Cy at bells on Thursday 19:00–20:00, and Cy and Ann at the market on Saturday 09:00–12:00. Visits are 10:00–11:00 unless it says otherwise.

### What I tried
- **Scenes, some in Chromium:** undoing after other changes, in either order, and during missed and extra handovers, with the mail after each step. Also an undo by a volunteer and by a stranger, inviting an address that's taken or an admin's, markup and emoji in a name, hours that wrap past midnight, reloading a half-filled form, and the calendar in the years 0 and 9999.
- **The built server:** 34 visits booked on the previous release, of which 12 were cancelled there. After the upgrade each got eight undos at once, and just one succeeded. The journey and the contact details came back the same, and the journey outlasted a restart.
- **A large year:** 40 volunteers, 30 occasions and 356 visits with the longest names and notes, and then 122 of them flagged. No call took a second, and the flags were mailed.

### Bug: two cancellations that are undone in the order they were made lose a handover
**Input.** Ann and Bo also have lunch each Wednesday, 12:30–13:30. Sue books Rotary with Bo for 3 March, and School with Ann for 12 March. The plan is Ann to Bo at choir on 2 March, and Bo to Ann at lunch on 3 March. At 14:00 on 2 March, once the reminders have gone, she cancels Rotary and then School, and both handovers are mailed as off. She undoes Rotary, and then School.

**Right answer.** Both handovers are back, and Ann and Bo hear that each is on. Nothing else has changed, and both can still happen. The ticket says that an undo "puts things back as they were", and NOTES.md that a visit's "old handovers come back, even at short notice, where they can still happen". That's what happens if she undoes School first.

**What it did.** The lunch handover didn't come back, so the last that Ann and Bo heard of it is that it's off. The plan has Bo to Ann at choir on 9 March instead. Both visits are on track, so the harm is small.

### For the owner to decide
These are worst first. All but the last follow from NOTES.md as it stands.

1. **Undoing a slip while a handover is missed tears up the plan.** Bo is to guide Rotary on 3 March, and Ann School on 8 March. Bo gets the key at choir and forgets to confirm. At 22:00 Sue cancels School by mistake, which changes no handover. The only undo on offer drops all three, though it does list them and say "Ask Bo first". After it, School says "Guide has the key", Rotary is still flagged, and Bo's confirmation is refused. Should an undo be able to bring a visit back flagged, as it was?
2. **For its first 24 hours, an extra handover casts no doubt on any visit.** Ann is to guide School at 14:00 on 1 March. At 09:06 Sue announces that the key is going to Cy, and only Cy is mailed. She then books Rotary with Bo for 3 March, and the form says "The key can get there". At 14:05 School still says "Guide has the key". Cy then confirms, and only now are both flagged. Should a visit that starts within those hours, or a booking made in them, come with a warning?
3. **An undo doesn't bring back a special trip, even seconds later** (an open question in NOTES.md). Cancel a visit that needed one, and the undo asks for its day, hours and place again, which the page no longer shows. It also happens to a visit that was booked without a trip: Bo guides Rotary on 3 March, and a trip takes the key back to Ann for School on 4 March. Cancel Rotary, and a plain undo is refused, since it "would strand School".
4. **Some visits can be cancelled by mistake and not brought back** (the other open question). That's any visit whose guide is away that day, and every visit while an extra handover is missed. The question that's asked before cancelling doesn't say so. A cancelled visit can't be given another guide, so in the first case Sue has to type it all in again.
5. **An occasion with a minute left counts as a way to pass the key, and rules out a trip.** At 20:59 on 2 March, Sue books Bo for the next morning with a trip from Ann at 08:00, and is told that the trip "isn't needed". Without it, the visit is booked as on track by that evening's choir. It's flagged a minute later, and the first mail that Ann and Bo get says that the handover was missed.
6. **Unticking "I go to this" and ticking it again forgets the dates that you'd said you'll miss.** Bo says that he'll miss choir on 9 March, and later clicks that box twice. On 3 March Sue books him for 10 March, and the visit is on track by a handover at choir on 9 March. Nothing told Bo, and NOTES.md doesn't mention it.

## 9 January 2027 again, of commit 9c9e57a
This review left undoing alone, and looked at mail, accounts, previews and changes to occasions. I found one small bug, and seven more gaps for the owner to decide. The cases start afresh in the same village.

### What I tried
- **Previews:** 24 random villages of 700 steps each, on the built server. Every booking, move, trip and repair did just what its preview said, every suggested trip was accepted, and an extra handover stranded just the visits that it warned of.
- **Mail, through an SMTP relay:** a full mailbox and an unknown address among good ones, an address with an accent, line breaks and control characters in names, and killing the server with a mail waiting. Nobody else's mail was held up, and the waiting one came once.
- **Accounts:** the links of withdrawn and disabled invitees, inviting a withdrawn address again, a secretary acting on an invited secretary, a new password with a second session open, and restarting with a volunteer's address as ADMIN_EMAIL.
- **Pages:** typing times a key at a time in Chromium, and leaving a half-edited visit for another. In scenes, a move form that's behind, a tick made offline, and a visit left open by a guide who is replaced or a secretary who is demoted. Both stop seeing the contact details.
- **Also:** two confirmations and a cancellation at once, 40 times, the start of summer time, odd zone names, and a year of 948 visits with up to all of them flagged. The slowest call took 1.4 seconds.

### Bug: a handover whose end is changed isn't mailed, if the plan is repaired promptly
**Input.** Sue books Rotary with Bo for 3 March, and Ann and Bo are mailed about the handover "at Choir on Tue 2 Mar, 19:30–21:00". She changes choir to end at 20:00, which flags Rotary. Before the next round of mail, she goes to her home page and presses "Change the plan". It says that the old handover is dropped, and adds one at 19:30–20:00.

**Right answer.** Ann and Bo hear that the old handover is off, and are told the new hours. NOTES.md says that a handover's two people hear of it, and "also hear if it's then called off". They get just those mails if Sue waits six minutes before she presses the button.

**What it did.** Nobody is mailed, then or later, so the last that they heard is that they have until 21:00. At 20:00 the handover counts as missed, and Rotary is flagged. The pages show the right hours.

### For the owner to decide
These are worst first.

1. **The key is sent to someone on the eve of a long absence, months before it's needed.** Bo has said that he's away from 3 March to 31 May. Sue books him for 9 June, and the plan is Ann to Bo at choir on 2 March, though choir on 1 June would do. Once he has it, every guide is refused for a visit on 10 April, even by a trip, since "Bo is away whenever the key could be handed over". That follows from NOTES.md, where the earliest chain wins. Should a chain avoid leaving the key with someone who is away, or at least warn of it?
2. **News in a mail that's given up is never sent again, and no page says so.** The relay is down for 74 hours from when Sue books Ann for 20 March. It then works for two weeks, and Ann never hears that she's guiding. NOTES.md gives the three days, but not that a mail is given up at once if the relay refuses the address, even just that once. Should news that still applies be sent again, or the secretary be told?
3. **Someone further down a chain is asked to confirm, and can't.** Cy is to guide Scouts on 5 March. The key goes from Ann to Bo to Cy as planned, but Bo never confirms. After bells Cy is mailed "Did Bo give you the key…? If so, please confirm." His page has no button, and says only that the key "is held up earlier in the chain". Neither tells him that Bo has to confirm first, or that the secretary could announce an extra handover.
4. **Nobody is mailed when an extra handover is called off.** Ann announces that the key is going to Cy, who is mailed. If she calls it off, he isn't told, and if he says that he won't be getting it, she isn't. Nor is she told if Sue disables him within the 24 hours. Ann's next visit then says "Guide has the key" for good, though she may have put it through his door.
5. **Giving an occasion another date counts everyone in, without telling them.** Ann adds a supper on the evening of 10 March, and Bo ticks it and then says that he can't make it. She changes it to noon on 11 March, and Bo isn't mailed. Sue books Ann for 10 March and Bo for 12 March, and his visit is on track by a handover there. The first mail about it would be the reminder two days before.
6. **One flagged visit, however far off, keeps a cancelled visit's handovers alive.** Sue books Bo for 3 March, Ann for School on 8 March, and Cy for 4 June. Cy says that he'll miss the market on 13 March, which flags June. Sue cancels Bo's visit, and he's mailed that, but the three handovers from Ann back to Ann stay until a repair. If Ann sensibly keeps the key at choir, School is flagged. NOTES.md says that the plan waits, but Bo's mail doesn't.
7. **The Key page shows only the last 1,000 lines of the log.** After 1,021 changes of holder, the first 21 aren't sent to it. Neither NOTES.md nor README.md mentions the limit.
