# Notes

## Open questions
The brief is silent on these. Each says what the app does today.

- **When is a handover missed?** When its occasion ends and the receiver hasn't confirmed. There's no grace, since the visit may be the same afternoon. A late confirmation still counts, until the chain is replaced.
- **Which visits depended on it?** All that come after it, since there's one key and one chain. That includes a later visit whose guide happens to be the last confirmed holder, because nobody is sure where the key is.
- **Who repairs a broken chain?** The secretary, who sees the new handovers first. The app doesn't do it unasked, since the receiver may have the key and only have forgotten to say so.
- **Who has the key at the very start?** Nobody, until the secretary names someone and they confirm. Nothing can be booked before that.

## Rules that always hold
The key
- Once the key has a holder, it always has exactly one.
- The holder changes only when the receiver confirms. Nobody can confirm for someone else, not even the secretary.
- You can only confirm a handover to you from the person who holds the key, or one that the holder or the secretary has announced.
- Every change of holder is in the key's log, and the log is never altered.

Visits
- A visit is booked, or moved, only if the key can reach its guide before it starts.
- Booking, moving or cancelling a visit never strands another that the key was going to reach.
- No two visits overlap.
- A missed handover flags every visit that depended on it.
- A handover is only planned between two people who both expect to be at that occasion, and never takes the key from a guide during their visit.

Who may do what
- Only people who have been invited can see anything.
- A **volunteer** sees the calendar, the occasions, where the key is and will be, and the others' names and phone numbers. They add occasions, and change the ones that they added. They say which occasions they go to, and when they're away.
- Only you or the secretary can say where you'll be.
- Only a **secretary** books, moves and cancels visits, repairs the chain, changes the museum's settings and invites volunteers. They can change any occasion, and are a volunteer too.
- A visitor's contact details and notes are seen only by the secretary and that visit's guide.
- An **admin** is a secretary who also gives out roles.
