# Notes

## Open questions about the spec
- **What if someone who was erased signs up again?** Erasure keeps nothing that could recognize them, so they count as never having seen any pictures. Catching them would mean keeping a trace of someone who asked to be forgotten.
- **Do a withdrawn volunteer's unspoiled sessions still count?** We assume not, since their consent is gone. Every place that they held reopens, and each study keeps only the code and its task order, marked `withdrawn`, so that its researcher knows which data to destroy.
- **What if a merge puts one person in a study twice, and that study needs no unfamiliar pictures?** Both sessions still count, since the spec only excludes for earlier exposure.
- **Who enters sign-ups and sessions?** We assume the lab manager does, since both need the volunteer's identity. Volunteers don't call the service.

## Rules that must always hold
1. No session counts in my study if its volunteer had already seen pictures that I need to be unfamiliar, under any of the sign-ups merged into theirs.
2. A good session is never thrown away: one that took place is only excluded if its volunteer really had seen the pictures before.
3. Each excluded session reopens exactly one place, in its own task order, and only once.
4. Volunteers are spread evenly over my task orders, and no order gets more of them than it has places.
5. A researcher never learns who a volunteer is, or their code in someone else's study.
6. Once I'm erased, the register keeps no name, address or session of mine, and nothing that links my codes.
7. A merge loses none of my addresses or sessions, and changes none of my codes.
