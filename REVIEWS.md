# Reviews

The three bugs below have since been fixed, and the question about a reason's `code` is settled. An issued token no longer signs in as account 1, and the catalog refuses a name that differs only in its spaces.

## 2027-01-08, at 7a6249b

One small bug, in the search. None was found in exclusions, places, spares, reasons, merges, erasure or access.

### Bug: a search doesn't ignore case in names with a Turkish ı or İ
- **Input:** register `Ayşe Yılmaz`, `AYŞE YILMAZ` and `İpek Kaya`, each under its own address. Then call `GET /sign-ups?search=` with `Yılmaz`, `YILMAZ` and `ipek`.
- **Right answer:** each of the first two searches finds both of Ayşe's sign-ups, and the third finds İpek. They differ only in case, and NOTES.md says that a search ignores case. It's how a manager finds a repeat sign-up, and everything that has to be erased.
- **What it did:** `Yılmaz` found only `Ayşe Yılmaz`, `YILMAZ` found only `AYŞE YILMAZ`, and `ipek` found nobody.

### What was tried
All of it ran against the built server.
- A separate model, written for this review, in 120 random labs: about 13,000 bookings, attendances, exposures, merges, corrections and erasures, with many ties, few places, and task orders such as `NULL` and `{x}`. Every reply, open place, status and reason matched, for researchers and for the manager.
- Strangers, another researcher, ended tokens, bad paging, misspelled fields, odd names, and times at the ends of the calendar or finer than a microsecond.
- Repeats under an idempotency key: twelve at once, after an erasure, and with a reply of 118 KB.
- Twelve callers changing the same 30 volunteers for a minute. The exclusions were right afterward. Postgres reported deadlocks: 6 of 23,684 requests got 503, and the slowest took 11 s.
- Four kills during 200 merges that were retried. Each merge excluded one session and reopened one place.
- An upgrade from 16904a2, and a search of a dump and of `pg_stats` after an erasure.
- A study of 100 sets and 720 task orders, with 4,000 volunteers, 300 of them merged into one. A page of codes took about 0.2 s. Merging, unmerging or erasing a history of 800 sessions took under 0.3 s.

### For the owner to decide
README.md or NOTES.md names each of these. Each was tried, and could hurt someone.
1. **An erased volunteer who returns counts as new.** One attended a study, was erased, signed up with the same address, and was booked into that study again.
2. **One person can fill two places.** If a study needs nothing unfamiliar, both of their sessions still count after a merge, and its reply gives no warning.
3. **A booking can lead to the loss of finished data.** With a session attended on 10 March, a booking for 1 March that shows its test pictures was taken without warning. Recording that attendance excluded the 10 March session.
4. **A missed booking still counts until it's canceled.** It holds its place, and a later booking gets `already_exposed` though the volunteer saw nothing.
5. **An unmerge leaves later entries with the volunteer who was kept.** Sessions move only if they're named, and exposures never do. The duplicate could then be booked to see those pictures, and the reply didn't point out what had stayed.
6. **A reason's `code` can hint at another study.** It turned null for the researcher after a merge brought an earlier session from someone else's study. This is the open question in NOTES.md.
7. **A manager can keep access after their token is ended.** A token that they had issued for account 1 still read the register, until that account's token was replaced too.
8. **An id merged before `create_former_id` looks erased.** Erasing it got 404, while its name and address were still in the register.
9. **Whoever runs the database can link an erased volunteer's codes.** Both withdrawn codes had the same `xmin`.
10. **A researcher can add studies without limit,** and nobody can delete them. One added 1,000.

## 2027-01-08, at 12db444

A second look at the same code, where the review above didn't go. Two small bugs. Again none was found in exclusions, places, spares, reasons or access.

### Bug: looking up a merged id's sessions says that there are none
- **Input:** register volunteers 1 and 2, book 2 into a study, and merge 2 into 1. Then call `GET /sessions?volunteer_id=2`.
- **Right answer:** 404. NOTES.md says that a duplicate's id gets 404, except in an erasure or as the one to unmerge, and `GET /volunteers/2` does. A manager who still has the old id would otherwise take it that this person has no booking to attend or cancel.
- **What it did:** 200 with `{"items": []}`, while the booking still held its place under volunteer 1.

### Bug: a reply that's kept for a retry can stay long after its day, even after an erasure
- **Input:** book a volunteer with an `Idempotency-Key`, and erase them. To stand in for the wait, move that row's `at` and `until_ms` in `acted_once` back three days. Then go on using the service without that header.
- **Right answer:** the row goes. NOTES.md allows it as an exception to an erasure only "until it expires after a day". It holds the volunteer's id, code and session time, encrypted.
- **What it did:** the row was still there after 30 bookings, a restart and 12 more minutes of sign-ups. It only went on a later write that had a key: in eight trials, after 1 to 39 of those.

### What was tried
All of it ran against the built server.
- A lab of 100,000 volunteers, 2,000 studies and 300,000 sessions, loaded by SQL, with almost 100,000 in one task order. Bookings, merges, unmerges, erasures, searches, needs and pages of reasons each took under 0.3 s.
- Four callers on two copies of the server, for about 60,000 requests with retries, while the database's connections were cut every second. Nobody got 500, and no code was lost or made twice. Undoing every merge afterward gave each address and session back to its own volunteer. The deadlocks noted above came up with four callers too.
- 64 callers booking into one study, and a researcher adding 8,000 studies while the manager worked. Nothing was refused, and the task orders filled evenly.
- A dump and a restore, after which the lists were the same, and the database still refused a wrong exclusion.
- An upgrade from d385965, with a retry across it.
- One idempotency key from several accounts, and repeats after an unmerge or a cancellation.
- Empty and repeated filters, odd paths and methods, repeated JSON fields, time zones and a leap second. Searches in Greek, Korean, Hindi and Vietnamese, and for `%`, `_` and `\`. README.md's example, as written.

### For the owner to decide
README.md or NOTES.md names each of these, and the list above doesn't. Each was tried, and could hurt someone.
1. **The same pictures under two names hide a repeat.** The catalog took both `Faces A` and the same name with two spaces. One volunteer then counted in a study of each. A set can't be renamed or merged, and a study's design can't be changed.
2. **Restoring a backup undoes erasures and brings back ended tokens.** An erased name and address returned, a replaced token worked again, and an id that had been given out since went to someone else.
3. **A merge from before `add_former_id_can_unmerge` is final.** Undoing one got `not_merged`, so two people who were merged by mistake can only be erased together.
4. **An earlier version still starts on the upgraded database, and gives wrong answers.** It showed a spare as `attended`, and -1 places open. A merge and an erasure through it got 500.
5. **A code can vanish without being marked `withdrawn`.** Taking back an attendance and then canceling removed a code that its researcher had seen as `attended`. Erasing that volunteer afterward left the researcher no sign of which data to destroy.
6. **Nobody is told when a spare gets a place.** An erasure listed a place as `reopened`, but a spare booking had already taken it. A manager who had told that volunteer not to come wouldn't know to ask them back.
7. **The time that a list of codes takes hints at other studies.** With one excluded session listed, it took about 1.6 ms, and 0.1 ms more if that volunteer had attended ten of someone else's studies. That showed in the median of 1,000 calls on the same machine.
