# Notes

## Open questions about the spec
None.

## Rules that must always hold
1. No session counts in my study if its volunteer had already seen pictures that I need to be unfamiliar, whether that's recorded as an attendance or an exposure, under any of the sign-ups merged into theirs.
2. A good session is never thrown away: booked or attended, it's only excluded while the record, as it now stands, says that its volunteer had really seen its test pictures before it.
3. Excluding a session that holds a place reopens exactly that one place, in its own task order. A spare has none to reopen.
4. Volunteers are spread evenly over my task orders, no order is overfull, and none has an open place while one of its spares waits.
5. A researcher never learns who a volunteer is, or their code in someone else's study.
6. Once I'm erased, the register keeps no name, address, session, exposure or former id of mine, nothing for undoing my merges, and nothing that links my codes.
7. A merge loses none of my addresses, sessions or exposures, and changes none of my codes.
8. Undoing a merge gives each of us back what was ours, and erasing one of us then removes nothing of the other's.
9. Whatever is corrected, a session keeps its study, its task order and its code.
10. Every excluded session has a reason, and no other session has one.
11. A reason is true of the record as it now stands.
12. Only the present `MANAGER_TOKEN` signs in as account 1.
13. A search finds a name in every spelling that README.md's rule calls the same, and the catalog refuses a new set in each.
14. A retry never makes its change twice while its key lasts.

## Other rules
Exposure:
- An attended session spoils each later session that needs one of its picture sets to be unfamiliar. That holds even if it's excluded itself, or its own study didn't mind familiar pictures.
- An exposure spoils each session, booked or attended, that needs its set unfamiliar and starts strictly after its `seen_at`.
- An exposure takes no place and has no code, and a researcher sees only the exclusions that it causes. It can be removed but not changed. It follows a merge, and goes in an erasure. A set may be recorded more than once.
- A booking spoils nothing. Two that clash after a merge both keep their places, until one takes place and spoils the other.
- In a merge's or a correction's reply, `at_risk` has each of the volunteer's bookings that still counts, and needs a set unfamiliar that an earlier booking of theirs, which also still counts, shows. They're in the order booked, whether or not that request brought the two together.
- An excluded session is restored by the correction or the attendance that leaves nothing to spoil it. One that an earlier version left without a cause is restored by the upgrade, and no reply lists it.
- "Later" goes by when sessions start, and not by when they were entered. In a tie, the one booked first comes first.
- The later session's own study decides what must be unfamiliar. So two sessions in a study that needs nothing unfamiliar both count.
- Picture sets are taken not to share pictures.

Sessions:
- A booking holds its place until it's canceled or excluded, even after its time has passed. It may be for a time in the past.
- Of the task orders with the most open places, a booking gets the one listed first.
- A volunteer can't be booked into a study that they've attended, or in which they have a booking that counts.
- A new booking gets `already_exposed` if it would be spoiled, or if an earlier booking that counts shows its test pictures. Otherwise it gets `would_spoil` if it shows the test pictures of a later booking that counts. A clash between two other bookings doesn't refuse it.
- Attendance is recorded for a time that has come, even for an excluded booking. A session that's recorded as attended can't be canceled, or attended again, unless that's taken back first.
- Canceling a booking deletes it and its code.
- A code belongs to a session, so someone who was in a study under two sign-ups keeps both codes. Beyond what a `reason` shows, a researcher isn't told which codes are one person's, when a session was, or why its status changed.

Reasons:
- A reason's `picture_set_id` is the lowest id among the sets that the session's study needs unfamiliar, and that its volunteer had seen before it, in any study or by an exposure.
- Its `code` is that of the volunteer's earliest attended session, before this one, that showed that set. That session may be excluded itself, and an exposure may be earlier still.
- The `code` is null if only an exposure records the viewing. For a researcher it's also null if that session is in someone else's study, and the two look the same. No later session of their own stands in for it, so a code that turns null can hint at another study, though not which. A manager gets the code. A researcher's may be from another study of their own.
- A reason can change while its session stays excluded, and no reply lists that. A withdrawn code has none.

Spares:
- A restored session takes a place in its own task order. If that's full it's a spare, even if another order has room. A spare fills no place, and pushes nobody out.
- A place that reopens goes to a spare of its task order in the same request. A request makes all of its exclusions first. Then places go to the waiting sessions, newly restored or not: attended ones before bookings, and then the one booked first.
- A spare can be attended, canceled, excluded or withdrawn. Once it's excluded it's no longer a spare. Its researcher sees `spare`, whether it's booked or attended.
- For a new booking's refusals and for `at_risk`, a spare booking is one that counts.
- No reply lists an earlier spare that has just got a place.

Corrections:
- Taking back an attendance leaves a booking for the time that was recorded, which keeps any place that it had.
- No clash between bookings refuses a correction. So a restored booking can leave a volunteer with two in one study.
- A request with several faults gets the first of 404, 409 and 400, once its body has been read. A refusal changes nothing.
- An unmerged duplicate returns under its old id, with the sign-ups, sessions, exposures and merged ids that it brought, apart from any that have left since. That includes any that left and then came back in another merge. Merges can be undone in any order, even one inside a chain.
- What was entered after the merge stays, except for the sessions in `session_ids`. To pass on such an exposure, remove it and record it again.
- `session_ids` may name any of the volunteer's sessions, even twice. One that the duplicate brought goes as it would have anyway. Any other becomes the duplicate's own.

The register:
- The manager enters sign-ups and sessions. Volunteers don't call the service.
- An address signs up once. Addresses, in a search too, and a study's task orders are compared without regard to case, white space at their ends or how an accent was typed. The rule for names doesn't apply to them, so `ı` isn't `i` there.
- Until a merge is undone, the duplicate's id gets 404, except in an erasure or as the one to unmerge. A search for either address finds the volunteer.
- In a name, a dot above an i never counts, even beside another accent, unless it sits on top of that accent.

Erasure:
- An erasure withdraws every session, spoiled or not. Each place that the volunteer held is listed as `reopened`, even if a spare takes it. Each study keeps only the code and its task order, marked `withdrawn`.
- Erasing a merged id changes nothing, and gets 409 `merged`, whose `error` gives the volunteer's present id, however many merges ago it was. Once that volunteer is erased, all their ids get 404.
- Someone who was erased and returns starts afresh, as if they had seen no pictures.
- Whoever runs the database is trusted. They can tell which withdrawn codes were one person's by Postgres's `xmin`, and read deleted rows in its files and its write-ahead log until the space is reused.
- Erasure doesn't reach backups. A reply that was kept for an idempotency key stays encrypted in the database, with a hash of its request, until it's deleted after its day. It has codes and ids but no name or address, and isn't sent again once its sessions or its exposure are erased or removed. It's encrypted only under its key and its request, so keys have to be random.
- A database from before the migration `keep_no_samples_of_session_times` keeps a sample of its sessions' times in `pg_stats`, tied to no volunteer or study.

Studies and accounts:
- A study's design can't be changed. It has up to 100 picture sets, 720 task orders and 100,000 places in each. A name has up to 100 characters.
- A researcher sees only their own studies, and anyone else's gets 404.
- A researcher sees each change at once. So one who keeps looking can tell roughly when a session was recorded, and that two of their own codes were withdrawn together.
- A researcher has no quota of studies, and none can be deleted.
- A manager can't have a study, since they see every code.
- An ended token gets 401, even in a request that had begun to arrive. One whose work had already started counts as coming first.
- Ending a manager's token doesn't end the tokens that they issued.
