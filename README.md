# The Returning Volunteer

This is a research lab's volunteer register. It's an HTTP service that keeps its data in Postgres, and it's written in Stet.

A memory experiment needs volunteers who have never seen its test pictures, spread evenly over its task orders. But a student may sign up twice under different addresses, and so see the same pictures twice. This service finds the sessions that were spoiled in that way, excludes them, and reopens their places.

- **A researcher** describes a study: the picture sets that it shows, which of those must be unfamiliar, and the task orders to fill. They see the places that are still open, and know volunteers only by random codes, which differ from study to study. Each excluded code comes with a reason.
- **The lab manager** registers volunteers, who never call the service themselves. The manager books their sessions, and records when they attended. If someone saw pictures outside any session, that's recorded as an *exposure*. The manager also merges two sign-ups that turn out to be one person, and erases a volunteer who withdraws.
- **The service** rechecks a volunteer whenever what they've seen changes. A session is *spoiled* if an earlier attendance or exposure showed its test pictures. A booking spoils nothing until it has taken place, so a merge only warns of two that clash.

The manager can also make a *correction*, by changing or taking back an attendance, removing an exposure, or undoing a merge. A session that nothing spoils any more is then restored. If its task order has filled in the meantime it's a *spare*, and waits for a place there to reopen.

NOTES.md has the rules that must always hold, and the finer points that this page leaves out.

## Running it

It needs Postgres 14 or later.

```sh
stet build
export MANAGER_TOKEN=$(openssl rand -hex 16)
kit/bin/with-database tmp/main &
```

`MANAGER_TOKEN` is the first manager's token, and the service doesn't start unless it has at least 16 bytes. The last line also starts a development database. To use your own, set `DATABASE_URL`; the service creates its tables, and several copies can share them. It listens on `HOST` and `PORT`, which are 127.0.0.1 and 8080 by default. If it's called by a domain name, list that in `HOSTS`.

Once it prints `ready`, try a student who takes part under two addresses:

```sh
api() { curl -s -w '\n' -H "Authorization: Bearer $1" "127.0.0.1:8080$3" -X "$2" ${4:+--json "$4"}; }
M=$MANAGER_TOKEN

api $M POST /accounts '{"name": "Ann", "role": "researcher"}'
ANN=$(api $M POST /accounts/2/token | cut -d'"' -f4)
api $M POST /picture-sets '{"name": "Faces"}'
api $ANN POST /studies '{"name": "Recall", "task_orders": ["AB", "BA"], "places_per_order": 1,
  "picture_sets": [{"picture_set_id": 1, "must_be_unfamiliar": true}]}'

api $M POST /volunteers '{"name": "Kim Park", "address": "kim@uni.example"}'
api $M POST /volunteers '{"name": "K. Park", "address": "kpark@mail.example"}'
api $M POST /sessions '{"volunteer_id": 1, "study_id": 1, "starts_at": "2026-11-02T09:00:00Z"}'
api $M POST /sessions '{"volunteer_id": 2, "study_id": 1, "starts_at": "2026-11-09T09:00:00Z"}'
api $M POST /sessions/1/attendance '{"started_at": "2026-11-02T09:05:00Z"}'
api $M POST /sessions/2/attendance '{"started_at": "2026-11-09T09:00:00Z"}'

api $M POST /volunteers/1/merge '{"duplicate_id": 2}'    # Session 2 is excluded.
api $ANN GET /studies/1/needs                            # BA has a place open again.
api $ANN GET /studies/1/sessions                         # One code is excluded, and its reason has the other.
api $M POST /volunteers/1/unmerge '{"duplicate_id": 2}'  # Session 2 is restored.
api $M DELETE /volunteers/1                              # AB's place reopens, and volunteer 2 stays.
```

## Routes

Every request but the health check needs a token, in the header `Authorization: Bearer …`.

| Route | Who | What it does |
|-|-|-|
| `POST /accounts`, `GET /accounts` | manager | Adds a `researcher` or a `manager`, or lists them |
| `POST /accounts/:id/token` | manager | Issues a bearer token, which ends the last one issued. Account 1 gets 409 `fixed_token` |
| `POST /picture-sets` | manager | Adds a set to the lab's catalog |
| `GET /picture-sets` | any account | Lists the catalog |
| `POST /studies` | researcher | Adds a study of their own |
| `GET /studies`, `GET /studies/:id` | its researcher, manager | Lists studies, or shows one's design |
| `GET /studies/:id/needs` | its researcher, manager | Counts each task order's `filled` and `open` places |
| `GET /studies/:id/sessions` | its researcher, manager | Lists codes, each `booked`, `attended`, `spare`, `excluded` or `withdrawn`, with a `reason` if it's excluded |
| `POST /volunteers`, `GET /volunteers/:id` | manager | Registers a sign-up, or shows a volunteer's `sign_ups`, `exposures` and `merged_ids` |
| `GET /sign-ups?search=` | manager | Searches names and addresses |
| `POST /volunteers/:id/exposures` | manager | Records that they saw `picture_set_id` at `seen_at`, outside any recorded session. Gives its `id`, and lists the sessions newly `excluded` |
| `DELETE /volunteers/:id/exposures/:exposure_id` | manager | A correction: removes an exposure |
| `POST /volunteers/:id/merge` | manager | Merges `duplicate_id` into `:id`. Lists the sessions newly `excluded`, and the bookings `at_risk` |
| `POST /volunteers/:id/unmerge` | manager | A correction: undoes the merge of `duplicate_id`, who also gets any `session_ids` |
| `DELETE /volunteers/:id` | manager | Erases a volunteer, and lists the places `reopened` |
| `POST /sessions` | manager | Books a volunteer, and assigns a task order and a code |
| `GET /sessions?volunteer_id=&study_id=&code=` | manager | Lists sessions, with whose they are, and whether each is a `spare`. A `volunteer_id` that was merged, erased or never given out gets 404, while an unknown `study_id` or `code` gets an empty list |
| `POST /sessions/:id/attendance` | manager | Records when it took place, and lists the sessions newly `excluded` and `restored` |
| `PUT /sessions/:id/attendance` | manager | A correction: changes the recorded time to `started_at` |
| `DELETE /sessions/:id/attendance` | manager | A correction: makes the session a booking again |
| `DELETE /sessions/:id` | manager | Cancels a booking |
| `GET /healthz` | anyone | Says that the server is up |

### Lists and refusals

A list has up to 100 `items`, or fewer if you pass a `?limit=` from 1 to 100. If it has a `next`, pass that as `?after=` for more.

A refusal is `{"error": …}`, often with a `code`.

| Request | Codes with 409 | Codes with 400 |
|-|-|-|
| A sign-up | `address_taken` | |
| A picture set | `name_taken` | |
| A study | | `unknown_picture_set` |
| A booking | `already_in_study`, `study_full`, `already_exposed`, `would_spoil` | |
| An attendance | `already_attended` | `in_the_future` |
| A cancellation | `already_attended` | |
| An exposure | | `unknown_picture_set`, `in_the_future` |
| A merge | | `same_volunteer` |
| A correction | `not_attended`, `not_merged` | `in_the_future`, `unknown_session` |
| An erasure | `merged` | |

### Reasons

A `reason` is null unless the session is excluded. Then its `picture_set_id` is the lowest of the sets that had to be unfamiliar but had been seen, and its `code` is that of the earliest attended session that showed that set. The `code` is null if only an exposure records the viewing. **For a researcher it's also null if that session is in someone else's study,** since they never learn those codes. A manager gets it.

### Corrections and erasure

A correction lists the sessions newly `excluded` and `restored`, and the bookings `at_risk`, in the order booked.

Erasing an id that was merged changes nothing, and gets 409 `merged`. Its `error` gives the volunteer's present id, however many merges ago that was. Once that volunteer is erased, all of their ids get 404.

### Names and times

One rule compares names, both in a search and when a new picture set gets `name_taken`. It ignores case, white space at the ends, and whether an accented letter was typed as one character or two. `I`, `i`, `İ` and `ı` are one letter, and any run of white space, including tabs and no-break spaces, is one space. Other accents count, so `jose` doesn't find José. A name is always shown as it was typed.

**Any other spelling makes a different set,** such as `FacesA` or `Faces-A` beside `Faces A`, and someone who has seen one counts as new to the other.

A `starts_at`, `started_at` or `seen_at` is an RFC 3339 time in any zone, and is shown in UTC. It gets 400 if it can't be read, or if its year in UTC is outside 0000 to 9999.

### Retries

To make a write safe to retry, send it with a random `Idempotency-Key` header. For a day, the same request with the same key gets its first reply, and changes nothing more. It gets 409 instead if a session or an exposure in that reply has since been deleted. A different request with that key gets 409 `key_reused`, and isn't carried out.

If many requests change the same volunteers at once, some can take several seconds, and a few get 503. Send those again.

Three writes ignore the header. A repeated sign-up gets 409 `address_taken`, a repeated erasure gets 404, and a repeated request for a token gets a new token, which ends the first.

A kept reply is deleted within ten minutes of expiring, even if no request arrives. If the service was stopped, it's deleted within ten minutes of the next start.

## Looking after it

### When a manager leaves

Account 1 signs in by `MANAGER_TOKEN` alone. Any other token works until it's replaced, whoever issued it. So when a manager leaves, end all of these:

1. **`MANAGER_TOKEN`,** if they could have known it. Change it, and restart every copy of the service.
2. **Their own token,** by `POST /accounts/:id/token`. Give the new one to nobody.
3. **Every token that they issued or saw,** in the same way, managers' first. That includes researchers' tokens, and those of accounts that they added. `GET /accounts` doesn't say who issued what, so if in doubt, replace them all.

Until the last manager's token that they hold is ended, they can issue more. So afterward, check that each new token still works, and that no account has been added. If either check fails, go round again.

### Backups

An erasure doesn't reach backups. **Restoring one brings back the volunteers who were erased since, and the tokens that were ended,** so erase and end those again. An id that was given out since the backup can also go to someone else.

### Upgrading from an earlier version

The service upgrades its database when it starts. **Stop the earlier version first, and don't start it again.** Nothing keeps it from running on the upgraded database, where it can give wrong answers, such as showing a spare as `attended`, or fail with 500.

Each warning below applies only to a database from before the migration that it names. src/database.stet lists those in order.

- **`keep_no_samples_of_session_times`:** The database keeps a sample of its sessions' times in `pg_stats`, even after an erasure. It's tied to no volunteer or study.
- **`create_former_id`:** An id that was merged before it gets 404 in an erasure, as if it had been erased already. So after a 404 for an old id, search for the address.
- **`restore_sessions_that_nothing_spoils`:** The upgrade restores each session that was left excluded without a cause. No reply lists those, so look over the bookings afterward.
- **`add_former_id_can_unmerge`:** A merge from before it can't be undone. Its id isn't in `merged_ids`, and gets `not_merged`. Two people who were merged by mistake back then can only be erased together.
- **`end_token_issued_for_account_1`:** A token that was issued for account 1 now gets 401.
- **`add_picture_set_spelling_key`:** The rule for names covers the names that were saved before it. But two sets that were both taken stay two sets, even if the rule calls their names the same.

An earlier version may also have taken a time outside the years 0000 to 9999. That's listed with a signed year, as in `+010000-01-01T04:00:00.000Z`, and can be put right like any other.

## What's proved, and what's only tested

`stet prove` runs the proofs, and `stet test --scripts` runs the tests.

The decisions are proved, the database checks what's saved, and tests cover the SQL in between. A proof can't see what SQL does. So each proof below takes it that the right rows were loaded or counted, and stops at the decision. **Loading the rows, saving the decision and putting it in the reply are only tested,** apart from the database's checks further down.

### Proved for every input

- Rechecking a volunteer finds a session spoiled exactly if they had seen its test pictures before it, whether it's booked or attended. It picks the spoiled sessions that still count to be excluded, and the excluded ones that aren't spoiled to be restored, and no others.
- A merge, an attendance, an exposure or a correction succeeds only once its volunteer has been rechecked, and an unmerge once both have. That all of its changes come before the recheck is only tested.
- A new booking is found to be `already_exposed` or `would_spoil` exactly as NOTES.md says, and it's only taken if it's neither. That a booking with no clash is taken is only tested.
- The bookings picked as `at_risk` are exactly those that NOTES.md describes. A merge or a correction picks them only after its recheck.
- Excluding a session that held a place reopens exactly one place in its own task order, and none in any other. A waiting spare may take that place at once. Excluding a spare reopens none.
- When a task order's open places are given out, as many spares get one as can: attended ones first, and then those booked first. That this happens whenever a place reopens, and after all of a request's exclusions, is only tested.
- The task order chosen for a booking is the one with the most open places, or the first listed in a tie. None is chosen only if all are full.
- Every route is marked as for managers only, apart from `/healthz`, reading the catalog, and the five under `/studies`. That a caller's token and role are checked correctly is only tested.
- A sign-in as account 1 never carries an issued token, and any other sign-in does. That only the present `MANAGER_TOKEN` gives a sign-in without one is only tested.
- When a researcher lists a study's sessions, the query is given only their own studies' rows, and a record of who saw which set when across the lab, for working out reasons. No other route gets that record.

**It isn't proved that a researcher never learns who a volunteer is, or their code in someone else's study.** That depends on the SQL behind each of their routes, including the counts in `/needs`, and is only tested.

### Checked as it runs

A listed session has a reason exactly if it's excluded. That's checked on every call, and otherwise the request fails.

The database checks these before each commit, whichever route made the change:

- A session is excluded exactly if an earlier attendance or exposure of its volunteer's showed its test pictures.
- An exposure keeps its set and its time, and a merge doesn't delete one. No exposure or former id outlasts its volunteer.
- A sign-up, session, exposure or former id is with whoever now has the id that it was entered under. The exception is a session that the same request first marks for someone else, as an unmerge does with `session_ids`. That the right ids and sessions leave in an unmerge is only tested.
- Taking back an attendance keeps its time. A session that's recorded as attended is only deleted along with its volunteer, and each session that goes with its volunteer leaves its code.
- A session keeps its study, its task order and its code.
- No task order is overfull, or has an open place while one of its spares waits. A session that holds a place doesn't become a spare.
- A study's researcher and number of places never change, and none of its picture sets is changed or removed.

### Only tested

Everything else is only tested. These are the main things that the tests show.

- **The service agrees with a plain model of the lab.** Random runs compare every open place, code, status and reason after each step. Whether a reason has the right set and the right code is only tested, by these runs and by examples.
- **A researcher sees no identity, and no code from someone else's study.** One test tries every route. Others run two labs that differ in one secret, such as who took part or when, and check that the researcher's replies are the same in both. They don't compare how long a reply takes.
- **A merge loses nothing, and an erasure leaves only codes with their task orders,** apart from what this page and NOTES.md list. The test of erasure searches every table, and Postgres's samples of them.
- **The rules hold when requests race,** and when a merge or an unmerge is cut off by a crash or a lost reply.
- **An ended token gives no access,** even to a request that had begun to arrive.
- **Names, times, retries and upgrades work as this page says.** Retries are also tried across restarts, and outages of the database.
