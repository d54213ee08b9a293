# The Returning Volunteer

A research lab's volunteer register, as an HTTP service on Postgres, written in Stet.

Researchers describe their studies: the picture sets shown, which of those must be unfamiliar, and the task orders to fill. The lab manager books volunteers into them. When two sign-ups turn out to be one person, the manager merges them, and the service excludes the sessions spoiled by earlier exposure and reopens their places. A booking spoils nothing until it has taken place, so the merge only warns of two that clash. Pictures that were seen in some other way can be recorded as an exposure, which spoils later sessions too. Erasing a volunteer reopens every place that they held. Researchers know volunteers only by random codes, which differ from study to study. Each excluded code comes with a reason.

The manager can put a mistake right: change or take back an attendance, remove an exposure, or undo a merge. A session that nothing spoils any more is then restored. If its task order has filled in the meantime it's a spare, and waits for a place there to reopen.

NOTES.md has the rules.

## Running it

It needs Postgres 14 or later.

```sh
stet build
export MANAGER_TOKEN=$(openssl rand -hex 16)
kit/bin/with-database tmp/main &
```

That starts a development database. To use your own, set `DATABASE_URL`; the service creates its tables, and several copies can share them. It listens on `HOST` and `PORT`, which are 127.0.0.1 and 8080 by default. If it's called by a domain name, list that in `HOSTS`.

Once it prints `ready`, try a student who takes part under two addresses:

```sh
api() { curl -s -w '\n' -H "Authorization: Bearer $1" "127.0.0.1:8080$3" -X "$2" ${4:+--json "$4"}; }
M=$MANAGER_TOKEN

api $M POST /accounts '{"name": "Ann", "role": "researcher"}'
ANN=$(api $M POST /accounts/2/token | cut -d'"' -f4)
api $M POST /picture-sets '{"name": "Faces"}'
api $ANN POST /studies '{"name": "Recall", "task_orders": ["AB", "BA"], "places_per_order": 1,
  "picture_sets": [{"picture_set_id": 1, "must_be_unfamiliar": true}]}'

api $M POST /volunteers '{"name": "Kim Park", "address": "kim@uni.example"}'
api $M POST /volunteers '{"name": "K. Park", "address": "kpark@mail.example"}'
api $M POST /sessions '{"volunteer_id": 1, "study_id": 1, "starts_at": "2026-11-02T09:00:00Z"}'
api $M POST /sessions '{"volunteer_id": 2, "study_id": 1, "starts_at": "2026-11-09T09:00:00Z"}'
api $M POST /sessions/1/attendance '{"started_at": "2026-11-02T09:05:00Z"}'
api $M POST /sessions/2/attendance '{"started_at": "2026-11-09T09:00:00Z"}'

api $M POST /volunteers/1/merge '{"duplicate_id": 2}'    # Session 2 is excluded.
api $ANN GET /studies/1/needs                            # BA has a place open again.
api $ANN GET /studies/1/sessions                         # One code is excluded, and its reason has the other.
api $M POST /volunteers/1/unmerge '{"duplicate_id": 2}'  # Session 2 is restored.
api $M DELETE /volunteers/1                              # AB's place reopens, and volunteer 2 stays.
```

## When a manager leaves

Account 1 signs in by `MANAGER_TOKEN` alone, and a token that an earlier version issued for it gets 401. Any other token works until it's replaced, whoever issued it. So end all of these:

1. **`MANAGER_TOKEN`,** if they could have known it. Change it, and restart every copy of the service.
2. **Their own token,** by `POST /accounts/:id/token`. Give the new one to nobody.
3. **Every token that they issued or saw,** in the same way, managers' first. That includes researchers' tokens, and those of accounts that they added. `GET /accounts` doesn't say who issued what, so if in doubt, replace them all.

Until the last manager's token that they hold is ended, they can issue more. So afterward, check that each new token still works, and that no account has been added. If either check fails, go round again.

## Routes

| Route | Who | What it does |
|-|-|-|
| `POST /accounts`, `GET /accounts` | manager | Adds a `researcher` or a `manager`, or lists them |
| `POST /accounts/:id/token` | manager | Issues a bearer token, which ends the last one issued. Account 1 gets 409 `fixed_token` |
| `POST /picture-sets` | manager | Adds a set to the lab's catalog |
| `GET /picture-sets` | any account | Lists the catalog |
| `POST /studies` | researcher | Adds a study of their own |
| `GET /studies`, `GET /studies/:id` | its researcher, manager | Lists studies, or shows one's design |
| `GET /studies/:id/needs` | its researcher, manager | Counts each task order's `filled` and `open` places |
| `GET /studies/:id/sessions` | its researcher, manager | Lists codes, each `booked`, `attended`, `spare`, `excluded` or `withdrawn`, with a `reason` if it's excluded |
| `POST /volunteers`, `GET /volunteers/:id` | manager | Registers a sign-up, or shows a volunteer's `sign_ups`, `exposures` and `merged_ids` |
| `GET /sign-ups?search=` | manager | Searches names and addresses |
| `POST /volunteers/:id/exposures` | manager | Records that they saw `picture_set_id` at `seen_at`, outside any recorded session. Gives its `id`, and lists the sessions newly `excluded` |
| `DELETE /volunteers/:id/exposures/:exposure_id` | manager | A correction: removes an exposure |
| `POST /volunteers/:id/merge` | manager | Merges `duplicate_id` into `:id`. Lists the sessions newly `excluded`, and the bookings `at_risk` |
| `POST /volunteers/:id/unmerge` | manager | A correction: undoes the merge of `duplicate_id`, who also gets any `session_ids` |
| `DELETE /volunteers/:id` | manager | Erases a volunteer, and lists the places `reopened` |
| `POST /sessions` | manager | Books a volunteer, and assigns a task order and a code |
| `GET /sessions?volunteer_id=&study_id=&code=` | manager | Lists sessions, with whose they are, and whether each is a `spare`. A `volunteer_id` that was merged, erased or never given out gets 404, while an unknown `study_id` or `code` gets an empty list |
| `POST /sessions/:id/attendance` | manager | Records when it took place, and lists the sessions newly `excluded` and `restored` |
| `PUT /sessions/:id/attendance` | manager | A correction: changes the recorded time to `started_at` |
| `DELETE /sessions/:id/attendance` | manager | A correction: makes the session a booking again |
| `DELETE /sessions/:id` | manager | Cancels a booking |
| `GET /healthz` | anyone | Says that the server is up |

A list has up to 100 `items`; pass its `next` as `?after=` for more. A refusal is `{"error": …}`, often with a `code`. A booking's are `already_in_study`, `study_full`, `already_exposed` and `would_spoil`, each with status 409. An exposure's are `unknown_picture_set` and `in_the_future`, with 400.

One rule compares names, both in a search and when a new picture set gets 409 `name_taken`. It ignores case, white space at the ends, and whether an accented letter was typed as one character or two. `I`, `i`, `İ` and `ı` are one letter, and any run of white space, including tabs and no-break spaces, is one space. Other accents count, so `jose` doesn't find José. The rule covers names that earlier versions saved, and a name is always shown as it was typed.

**Any other spelling makes a different set,** such as `FacesA` or `Faces-A` beside `Faces A`, and someone who has seen one counts as new to the other. Two sets that an earlier version took also stay two sets, even if the rule calls their names the same.

A `starts_at`, `started_at` or `seen_at` is an RFC 3339 time. It gets 400 if it can't be read, or if its year in UTC is outside 0000 to 9999. One that an earlier version took is listed with a signed year, as in `+010000-01-01T04:00:00.000Z`, and can be put right like any other.

A `reason` is null unless the session is excluded. Then its `picture_set_id` is the lowest of the sets that had to be unfamiliar but had been seen, and its `code` is that of the earliest attended session that showed that set. The `code` is null if only an exposure records the viewing. **For a researcher it's also null if that session is in someone else's study,** since they never learn those codes. A manager gets it.

A correction lists the sessions newly `excluded` and `restored`, and the bookings `at_risk`, in the order booked. Its refusals are `not_attended` and `not_merged`, with 409, and `in_the_future` and `unknown_session`, with 400.

**A merge from before the migration `add_former_id_can_unmerge` can't be undone.** Its id isn't in `merged_ids`, and gets `not_merged`. That upgrade also restores each session that an earlier version left excluded without a cause. No reply lists those, so look over the bookings afterward. Stop the earlier version before you upgrade, since it doesn't keep the database's new rules.

Erasing an id that was merged changes nothing, and gets 409 `merged`, whose `error` gives the volunteer's present id. **An id that was merged before the migration `create_former_id` still gets 404,** as if it had been erased, so after a 404 for an old id, search for the address.

A write that's sent again with the same `Idempotency-Key` header gets its first reply, for a day. Three ignore that header: a repeated sign-up gets 409, a repeated erasure gets 404, and a repeated request for a token gets a new one. The kept reply is deleted within ten minutes of expiring, even if no request arrives, or within ten minutes of the start if the service was stopped.

## What's proved, and what isn't

The decisions are proved, the database checks what's saved, and tests cover the SQL in between. A proof can't see what SQL does. So each rule below takes it that the right rows were loaded or counted, and stops at the decision. **Loading the rows, saving the decision and putting it in the reply are only tested,** apart from the database's checks further down.

**Proved, for every input:**
- Rechecking a volunteer finds a session spoiled exactly if they had seen its test pictures before it, whether it's booked or attended. It picks the spoiled sessions that still count to be excluded, and the excluded ones that aren't spoiled to be restored, and no others.
- A merge, an attendance, an exposure or a correction succeeds only once its volunteer has been rechecked, and an unmerge once both have. That all of its changes come before the recheck is only tested.
- A new booking is found to be `already_exposed` or `would_spoil` exactly as NOTES.md says, and it's only taken if it's neither. That a booking with no clash is taken is only tested.
- The bookings picked as `at_risk` are exactly those that NOTES.md describes. A merge or a correction picks them only after its recheck.
- Excluding a session that held a place reopens exactly one place in its own task order, and none in any other. A waiting spare may take that place at once. Excluding a spare reopens none.
- When a task order's open places are given out, as many spares get one as can: attended ones first, and then those booked first. That this happens whenever a place reopens, and after all of a request's exclusions, is only tested.
- The task order chosen for a booking is the one with the most open places, or the first listed in a tie. None is chosen only if all are full.
- Every route is marked as for managers only, apart from `/healthz`, reading the catalog, and the five under `/studies`. That a caller's token and role are checked correctly is only tested.
- A sign-in as account 1 never carries an issued token, and any other sign-in does. That only the present `MANAGER_TOKEN` gives a sign-in without one is only tested.
- When a researcher lists a study's sessions, the query is given only their own studies' rows, and a record of who saw which set when across the lab, for working out reasons. No other route gets that record.

**It isn't proved that a researcher never learns who a volunteer is, or their code in someone else's study.** That depends on the SQL behind each of their routes, including the counts in `/needs`, and is only tested.

**Checked by the database before each commit,** whichever route made the change:
- A session is excluded exactly if an earlier attendance or exposure of its volunteer's showed its test pictures.
- An exposure keeps its set and its time, and a merge doesn't delete one. No exposure or former id outlasts its volunteer.
- A sign-up, session, exposure or former id is with whoever now has the id that it was entered under. The exception is a session that the same request first marks for someone else, as an unmerge does with `session_ids`. That the right ids and sessions leave in an unmerge is only tested.
- Taking back an attendance keeps its time. A session that's recorded as attended is only deleted along with its volunteer, and each session that goes with its volunteer leaves its code.
- A session keeps its study, its task order and its code.
- No task order is overfull, or has an open place while one of its spares waits. A session that holds a place doesn't become a spare.
- A study's researcher and number of places never change, and none of its picture sets is changed or removed.

**Checked on every call:** a listed session has a reason exactly if it's excluded. Otherwise the request fails.

**Only tested:**
- A reason has the right set and the right code. It's worked out from the record each time it's read, and isn't stored.
- The whole service agrees with a plain model of the lab, in random runs of two labs, one with two researchers and one that's short of places. That compares every open place, code, status and reason after each step, both a researcher's and the manager's, and whose each address, code, exposure and merged id is after a merge, an unmerge or an erasure. It then also tries to erase, and to list sessions, by every id that has left the register.
- Researchers see no identity and no code from someone else's study. One test tries the routes for that, and a scene does the same for canceling, and for recording or correcting attendance.
- A researcher's replies, including each page's `next`, are the same in two labs that differ only in a booking, a cancellation, an attendance, an exposure, a merge, an unmerge or an erasure that concerns someone else's study, and changes no status or reason in theirs. With the same exception, so they are if the labs differ in who took part, when, or which codes are one person's. They can't tell which correction restored a session. For a set that no earlier session of their own showed, they can't tell whose study did, or whether it was an exposure. How long a reply takes isn't compared.
- A merge loses no address or exposure, and an erasure leaves only codes with their task orders, apart from what NOTES.md lists. The test searches every table, and Postgres's samples of them.
- An upgrade restores the sessions that nothing spoils, and gives them the open places in the right order.
- A search finds a name in every spelling that the rule calls the same, and the catalog refuses a new set in each, whichever version saved the name. Spellings are drawn from a table of letters and spaces.
- A retry gets its first reply and changes nothing until its key expires, and the reply is then deleted on time, across restarts and outages of the database.
- Each route that takes a time refuses one outside the years 0000 to 9999, in any time zone.
- A token that's ended while its request is arriving, or racing with the ending, gives no access afterward.
- Bookings, attendances, cancellations, exposures, merges, corrections and erasures that race, and a merge or an unmerge that's cut off by a crash or a lost reply.
