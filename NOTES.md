# Notes

## Open questions about the spec
None.

## Rules that must always hold
1. A session in my study, booked or attended, is excluded exactly while the record says that its volunteer had already seen pictures that I need to be unfamiliar. That may be by an attendance or an exposure, under any of the sign-ups merged into theirs. So no spoiled session counts, and no good one is thrown away.
2. Excluding a session that holds a place reopens exactly that one place, in its own task order. A spare has none to reopen.
3. Volunteers are spread evenly over my task orders, no order is overfull, and none has an open place while one of its spares waits.
4. Every excluded session has a reason that's true of the record as it now stands, and no other session has one.
5. A researcher never learns who a volunteer is, or their code in someone else's study.
6. Once I'm erased, the register keeps no name, address, session, exposure or former id of mine, nothing for undoing my merges, and nothing that links my codes.
7. A merge loses none of my addresses, sessions or exposures. Undoing it gives each of us back what was ours, and erasing one of us then removes nothing of the other's.
8. Whatever is merged or corrected, a session keeps its study, its task order and its code.
9. Only the present `MANAGER_TOKEN` signs in as account 1.
10. A search finds a name in every spelling that README.md's rule calls the same, and the catalog refuses a new set in each.
11. A retry never makes its change twice while its key lasts.

## Other rules
Spoiled sessions:
- An attended session spoils later ones even if it's excluded itself, or its own study didn't mind familiar pictures.
- The later session's own study decides what must be unfamiliar. So after a merge, one person can fill two places in a study that needs nothing unfamiliar, and the reply gives no warning.
- "Later" goes by when sessions start, and not by when they were entered. Of two at one moment, the one booked first comes first. An exposure spoils only what starts strictly after its `seen_at`.
- An exposure takes no place and has no code, and a researcher sees only the exclusions that it causes. It can be removed but not changed. A set may be recorded more than once.
- Two bookings that clash both keep their places, until one takes place and spoils the other.
- `at_risk` has each of the volunteer's bookings that still counts, and needs a set unfamiliar that an earlier booking of theirs, which also still counts, shows. They're in the order booked, whether or not that request brought the two together.
- Picture sets are taken not to share pictures. A set can't be renamed, or merged with another.

Sessions:
- A booking holds its place until it's canceled or excluded, even after its time has passed. So one that was missed can still get a later booking refused. A booking may be for a time in the past.
- A volunteer can't be booked into a study that they've attended, or in which they have a booking that counts.
- A new booking gets `already_exposed` if it would be spoiled, or if an earlier booking that counts shows its test pictures. Otherwise it gets `would_spoil` if it shows the test pictures of a later booking that counts. A clash between two other bookings doesn't refuse it.
- A booking is taken without warning if it shows the test pictures of a later session that's already attended. Recording its attendance then excludes that session.
- Attendance is recorded for a time that has come, even for an excluded booking. A session that's recorded as attended can't be canceled, or attended again, unless that's taken back first.
- Canceling a booking deletes it and its code, even if its attendance was taken back. So a code that a researcher saw as `attended` can vanish, and a later erasure won't mark it `withdrawn`.
- A code belongs to a session, so someone who was in a study under two sign-ups keeps both codes. Beyond what a `reason` shows, a researcher isn't told which codes are one person's, when a session was, or why its status changed.

Reasons:
- The session that a reason points to may be excluded itself, or be in another of the researcher's own studies. An exposure may be earlier still.
- If a researcher may not see that session, no later one of their own stands in for it. Their null `code` looks the same as an exposure's, but one that turns null can hint at another study, though not which.
- A reason can change while its session stays excluded, and no reply lists that.

Spares:
- A restored session waits as a spare even if another task order has room. It fills no place, and pushes nobody out.
- A place that reopens goes to a spare of its task order in the same request. A request makes all of its exclusions first. Then places go to the waiting sessions, newly restored or not: attended ones before bookings, and then the one booked first.
- A spare can be attended, canceled, excluded or withdrawn. Once it's excluded it's no longer a spare. Its researcher sees `spare`, whether it's booked or attended.
- For a new booking's refusals and for `at_risk`, a spare booking is one that counts.
- No reply lists an earlier spare that has just got a place.

Corrections:
- Taking back an attendance leaves a booking for the time that was recorded, which keeps any place that it had.
- No clash between bookings refuses a correction. So a restored booking can leave a volunteer with two in one study.
- A request with several faults gets the first of 404, 409 and 400, once its body has been read. A refusal changes nothing.
- An unmerged duplicate returns under its old id, with the sign-ups, sessions, exposures and merged ids that it brought, apart from any that have left since. That includes any that left and then came back in another merge. Merges can be undone in any order, even one inside a chain.
- What was entered after the merge stays, except for the sessions in `session_ids`. The reply doesn't say what stayed, and the duplicate counts as new to those pictures. To pass on such an exposure, remove it and record it again.
- `session_ids` may name any of the volunteer's sessions, even twice. One that the duplicate brought goes as it would have anyway. Any other becomes the duplicate's own.

The register:
- An address signs up once. Addresses, in a search too, and a study's task orders are compared without regard to case, white space at their ends or how an accent was typed. `ı` isn't `i` there, and each space inside one counts.
- Until a merge is undone, the duplicate's id gets 404, except in an erasure or as the one to unmerge. A search for either address finds the volunteer.
- In a name, a dot above an i never counts, even beside another accent, unless it sits on top of that accent.

Erasure:
- An erasure withdraws every session, spoiled or not. Each place that the volunteer held is listed as `reopened`, even if a spare takes it. Each study keeps only the code and its task order, marked `withdrawn`.
- Someone who was erased and returns starts afresh, as if they had seen no pictures.
- Whoever runs the database is trusted. They can tell which withdrawn codes were one person's by Postgres's `xmin`, and read deleted rows in its files and its write-ahead log until the space is reused.
- A reply that was kept for a retry stays in the database for its day, with a hash of its request. It has codes and ids but no name or address. It's encrypted only under its key and its request, which is why keys have to be random.

Studies and accounts:
- A study's design can't be changed. It has up to 100 picture sets, 720 task orders and 100,000 places in each. A name has up to 100 characters.
- Someone else's study gets 404 for a researcher.
- A researcher sees each change at once. So one who keeps looking can tell roughly when a session was recorded, and that two of their own codes were withdrawn together.
- A list that has an excluded code takes slightly longer if that volunteer attended other studies. So timing many calls can hint at those.
- A researcher has no quota of studies, and none can be deleted.
- A manager can't have a study, since they see every code.
- An ended token gets 401, even in a request that had begun to arrive. One whose work had already started counts as coming first.
