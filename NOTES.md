# Notes

## Open questions about the spec
- **What if someone who was erased signs up again?** Erasure keeps nothing that could recognize them, so they count as never having seen any pictures. Catching them would mean keeping a trace of someone who asked to be forgotten.
- **Must an erased volunteer's codes be unlinkable even to whoever runs the database?** No column or reply links them. But Postgres marks each row with the transaction that wrote it (`xmin`) and stores such rows together, so someone who can query the database can tell which withdrawn codes were one person's, though not whose. We assume that they're trusted, as they are with backups. Hiding it would mean rewriting every withdrawn code at each erasure, or keeping none.
- **Do a withdrawn volunteer's unspoiled sessions still count?** We assume not, since their consent is gone. Every place that they held reopens, and each study keeps only the code and its task order, marked `withdrawn`, so that its researcher knows which data to destroy.
- **What if a merge puts one person in a study twice, and that study needs no unfamiliar pictures?** Both sessions still count, since the spec only excludes for earlier exposure.
- **Can a merge or an exclusion be undone?** We assume not, since the reopened place may have been filled. So an excluded booking stays excluded even if the booking that spoiled it is canceled or takes place later. The manager can book the volunteer again before they come.
- **May a researcher see the needs of other people's studies?** We assume not, since places that reopen together would hint at who took part in both. Such a study gets 404.
- **Who enters sign-ups and sessions?** We assume the lab manager does, since both need the volunteer's identity. Volunteers don't call the service.

## Rules that must always hold
1. No session counts in my study if its volunteer had already seen pictures that I need to be unfamiliar, under any of the sign-ups merged into theirs.
2. A good session is never thrown away: once it's recorded as attended, it can only become excluded if its volunteer really had seen the pictures before.
3. Each excluded session reopens exactly one place, in its own task order, and only once.
4. Volunteers are spread evenly over my task orders, and no order gets more of them than it has places.
5. A researcher never learns who a volunteer is, or their code in someone else's study.
6. Once I'm erased, the register keeps no name, address or session of mine, and nothing that links my codes.
7. A merge loses none of my addresses or sessions, and changes none of my codes.

## Other rules
Exposure:
- An attended session spoils each later session that needs one of its picture sets to be unfamiliar. That holds even if it's excluded itself, or its own study didn't mind familiar pictures.
- A booking that still counts spoils later bookings in the same way. It spoils an attended session only once its own attendance is recorded.
- "Later" goes by when sessions start, and not by when they were entered. In a tie, the one booked first comes first.
- Picture sets are taken not to share pictures.

Sessions:
- A booking holds its place until it's canceled or excluded, even after its time has passed. It may be for a time in the past.
- Of the task orders with the most open places, a booking gets the one listed first.
- A volunteer can't be booked into a study that they've attended, or in which they have a booking that counts.
- Attendance is recorded once, for a time that has come, and can't be changed or canceled. It can be recorded for an excluded booking, which stays excluded.
- Canceling a booking deletes it and its code.
- A code belongs to a session, so someone who was in a study under two sign-ups keeps both codes. A researcher isn't told which codes are one person's, when a session was, or what spoiled it.

The register:
- An address signs up once. Addresses, picture sets' names and a study's task orders are compared without regard to case.
- After a merge, the duplicate's id gets 404, even for an erasure. A search for either address finds the volunteer.
- Erasure doesn't reach backups. A reply that was kept for an idempotency key stays encrypted in the database until it expires after a day. It has codes and ids but no name or address, and isn't sent again once its sessions are erased.

Studies and accounts:
- A study's design can't be changed. It has up to 100 picture sets, 720 task orders and 100,000 places in each. A name has up to 100 characters.
- A manager can't have a study, since they see every code.
- `MANAGER_TOKEN` always signs in as account 1. To end it, change the setting.
