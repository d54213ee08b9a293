# Reviews

## 2027-01-08, at 7a6249b

One small bug, in the search. None was found in exclusions, places, spares, reasons, merges, erasure or access.

### Bug: a search doesn't ignore case in names with a Turkish ı or İ
- **Input:** register `Ayşe Yılmaz`, `AYŞE YILMAZ` and `İpek Kaya`, each under its own address. Then call `GET /sign-ups?search=` with `Yılmaz`, `YILMAZ` and `ipek`.
- **Right answer:** each of the first two searches finds both of Ayşe's sign-ups, and the third finds İpek. They differ only in case, and NOTES.md says that a search ignores case. It's how a manager finds a repeat sign-up, and everything that has to be erased.
- **What it did:** `Yılmaz` found only `Ayşe Yılmaz`, `YILMAZ` found only `AYŞE YILMAZ`, and `ipek` found nobody.

### What was tried
All of it ran against the built server.
- A separate model, written for this review, in 120 random labs: about 13,000 bookings, attendances, exposures, merges, corrections and erasures, with many ties, few places, and task orders such as `NULL` and `{x}`. Every reply, open place, status and reason matched, for researchers and for the manager.
- Strangers, another researcher, ended tokens, bad paging, misspelled fields, odd names, and times at the ends of the calendar or finer than a microsecond.
- Repeats under an idempotency key: twelve at once, after an erasure, and with a reply of 118 KB.
- Twelve callers changing the same 30 volunteers for a minute. The exclusions were right afterward. Postgres reported deadlocks: 6 of 23,684 requests got 503, and the slowest took 11 s.
- Four kills during 200 merges that were retried. Each merge excluded one session and reopened one place.
- An upgrade from 16904a2, and a search of a dump and of `pg_stats` after an erasure.
- A study of 100 sets and 720 task orders, with 4,000 volunteers, 300 of them merged into one. A page of codes took about 0.2 s. Merging, unmerging or erasing a history of 800 sessions took under 0.3 s.

### For the owner to decide
README.md or NOTES.md names each of these. Each was tried, and could hurt someone.
1. **An erased volunteer who returns counts as new.** One attended a study, was erased, signed up with the same address, and was booked into that study again.
2. **One person can fill two places.** If a study needs nothing unfamiliar, both of their sessions still count after a merge, and its reply gives no warning.
3. **A booking can lead to the loss of finished data.** With a session attended on 10 March, a booking for 1 March that shows its test pictures was taken without warning. Recording that attendance excluded the 10 March session.
4. **A missed booking still counts until it's canceled.** It holds its place, and a later booking gets `already_exposed` though the volunteer saw nothing.
5. **An unmerge leaves later entries with the volunteer who was kept.** Sessions move only if they're named, and exposures never do. The duplicate could then be booked to see those pictures, and the reply didn't point out what had stayed.
6. **A reason's `code` can hint at another study.** It turned null for the researcher after a merge brought an earlier session from someone else's study. This is the open question in NOTES.md.
7. **A manager can keep access after their token is ended.** A token that they had issued for account 1 still read the register, until that account's token was replaced too.
8. **An id merged before `create_former_id` looks erased.** Erasing it got 404, while its name and address were still in the register.
9. **Whoever runs the database can link an erased volunteer's codes.** Both withdrawn codes had the same `xmin`.
10. **A researcher can add studies without limit,** and nobody can delete them. One added 1,000.
