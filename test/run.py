#!/usr/bin/env python3
"""Runs two copies of the built server on one database, with races, odd input and the largest study.

PROGRAM is the server, PORT is the first of some free ports, and DATABASE_URL is an empty database.
"""
import http.client
import json
import os
import subprocess
import time
from collections import Counter
from concurrent.futures import ThreadPoolExecutor

PORT = int(os.environ["PORT"])
MANAGER = "the-manager-token-for-tests"
servers = []


def start_servers():
    for copy in range(2):
        settings = {**os.environ, "PORT": str(PORT + copy), "MANAGER_TOKEN": MANAGER}
        with open(f"server-{copy}.log", "a") as log:
            servers.append(subprocess.Popen(
                [os.environ["PROGRAM"]], env=settings, stdout=subprocess.PIPE, stderr=log))
    for server in servers:
        assert server.stdout.readline().startswith(b"ready"), "a server didn't start"


def kill_servers():
    while servers:
        server = servers.pop()
        server.kill()
        server.wait()


def send(method, path, body=None, token=MANAGER, copy=0, key=None):
    """Returns the reply's status and JSON."""
    connection = http.client.HTTPConnection("127.0.0.1", PORT + copy, timeout=60)
    headers = {"Content-Type": "application/json", "Authorization": f"Bearer {token}"}
    if key:
        headers["Idempotency-Key"] = key
    connection.request(method, path, None if body is None else json.dumps(body), headers)
    reply = connection.getresponse()
    text = reply.read()
    connection.close()
    return reply.status, json.loads(text or "null")


def call(method, path, body=None, **options):
    status, reply = send(method, path, body, **options)
    assert status < 300, (method, path, status, reply)
    return reply


def run_sql(statement):
    """Sends a statement around the server, and returns what it selects."""
    command = ["psql", "-XqAt", os.environ["DATABASE_URL"], "-c", statement]
    return subprocess.check_output(command, text=True).strip()


def add_set(name):
    return call("POST", "/picture-sets", {"name": name})["id"]


def sign_up(name):
    return call("POST", "/volunteers", {"name": name, "address": f"{name}@uni.example"})["id"]


def design(sets, orders, places):
    uses = [{"picture_set_id": each, "must_be_unfamiliar": True} for each in sets]
    return {"name": "Recall", "picture_sets": uses, "task_orders": orders, "places_per_order": places}


def add_study(researcher, sets, orders, places):
    return call("POST", "/studies", design(sets, orders, places), token=researcher)["id"]


def booking(volunteer, study, starts_at="2020-01-01T09:00:00Z"):
    return {"volunteer_id": volunteer, "study_id": study, "starts_at": starts_at}


def attend(session):
    call("POST", f"/sessions/{session['id']}/attendance", {"started_at": session["starts_at"]})


def take_part(volunteer, study):
    attend(call("POST", "/sessions", booking(volunteer, study)))


def expose(volunteer, picture_set, seen_at="2019-01-01T09:00:00Z"):
    body = {"picture_set_id": picture_set, "seen_at": seen_at}
    return call("POST", f"/volunteers/{volunteer}/exposures", body)["excluded"]


def merge(kept, duplicate, copy=0):
    reply = call("POST", f"/volunteers/{kept}/merge", {"duplicate_id": duplicate}, copy=copy)
    return reply["excluded"]


def unmerge(kept, duplicate, session_ids=(), copy=0):
    body = {"duplicate_id": duplicate, "session_ids": list(session_ids)}
    return call("POST", f"/volunteers/{kept}/unmerge", body, copy=copy)["restored"]


def open_places(study):
    needs = call("GET", f"/studies/{study}/needs")["task_orders"]
    return Counter({need["task_order"]: need["open"] for need in needs if need["open"]})


def reasons(researcher, study):
    """Returns the reason for each of the study's codes, from all of its pages."""
    path, found, query = f"/studies/{study}/sessions", {}, ""
    while query is not None:
        page = call("GET", path + query, token=researcher)
        found.update((item["code"], item["reason"]) for item in page["items"])
        query = f"?after={page['next']}" if page.get("next") else None
    return found


def test_a_rush_on_both_copies(researcher):
    study = add_study(researcher, [add_set("Faces")], ["ABC", "BCA", "CAB"], 20)
    people = [sign_up(f"rush{i}") for i in range(80)]
    with ThreadPoolExecutor(16) as pool:
        replies = list(pool.map(
            lambda person: send("POST", "/sessions", booking(person, study), copy=person % 2), people))
        statuses = Counter(status for status, _ in replies)
        assert statuses == {201: 60, 409: 20}, statuses
        assert open_places(study) == {}

        sessions = [reply for status, reply in replies if status == 201]
        list(pool.map(attend, sessions))
        booked = [session["volunteer_id"] for session in sessions]
        merges = list(pool.map(lambda i: merge(booked[i], booked[30 + i], copy=i % 2), range(30)))

    kill_servers()
    start_servers()
    assert open_places(study) == Counter(excluded["task_order"] for [excluded] in merges)


def test_the_largest_study(researcher):
    sets = [add_set(f"Large {i}") for i in range(101)]
    orders = [chr(0x20000 + i) * 100 for i in range(721)]
    for too_large in [design(sets, ["AB"], 1), design([], orders, 1), design([], ["AB"], 100_001)]:
        assert send("POST", "/studies", too_large, token=researcher)[0] == 400

    study = add_study(researcher, sets[:100], orders[:720], 100_000)
    assert call("GET", f"/studies/{study}")["task_orders"] == orders[:720]
    pair = [sign_up("large1"), sign_up("large2")]
    for person in pair:
        take_part(person, study)
    assert [session["task_order"] for session in merge(*pair)] == [orders[1]]
    assert call("GET", f"/studies/{study}/needs", token=researcher)["open"] == 720 * 100_000 - 1
    assert [session["task_order"] for session in expose(pair[0], sets[99])] == [orders[0]]
    assert [session["task_order"] for session in unmerge(*pair)] == [orders[1]]


def test_a_long_history(researcher, length=100):
    pair = [sign_up("keen1"), sign_up("keen2")]
    for i in range(length):
        study = add_study(researcher, [add_set(f"Long {i}")], ["AB", "BA"], 1)
        for person in pair:
            take_part(person, study)
    assert [session["task_order"] for session in merge(*pair)] == ["BA"] * length
    reopened = call("DELETE", f"/volunteers/{pair[0]}")["reopened"]
    assert [place["task_order"] for place in reopened] == ["AB"] * length


def test_many_exposures_and_bookings(researcher, length=100):
    kept, duplicate, seen = sign_up("busy1"), sign_up("busy2"), sign_up("busy3")
    sets = [add_set(f"Busy {i}") for i in range(length)]
    for each in sets:
        study = add_study(researcher, [each], ["AB", "BA"], 1)
        for person in [kept, duplicate]:
            call("POST", "/sessions", booking(person, study))
        expose(seen, each)
    at_risk = call("POST", f"/volunteers/{kept}/merge", {"duplicate_id": duplicate})["at_risk"]
    assert [session["task_order"] for session in at_risk] == ["BA"] * length
    assert len(merge(kept, seen)) == 2 * length
    assert [each["picture_set_id"] for each in call("GET", f"/volunteers/{kept}")["exposures"]] == sets
    assert send("DELETE", f"/volunteers/{seen}")[0] == 409
    assert call("DELETE", f"/volunteers/{kept}")["reopened"] == []


def test_a_rush_of_corrections(researcher):
    study = add_study(researcher, [add_set("Cars")], ["AB"], 40)
    pairs = [(sign_up(f"twin{i}a"), sign_up(f"twin{i}b")) for i in range(20)]
    for pair in pairs:
        for person in pair:
            take_part(person, study)
        merge(*pair)
    holders = [call("POST", "/sessions", booking(sign_up(f"holder{i}"), study)) for i in range(20)]

    with ThreadPoolExecutor(16) as pool:
        jobs = []
        for i, pair in enumerate(pairs):
            jobs.append(pool.submit(unmerge, *pair, copy=i % 2))
            if i < 15:
                jobs.append(pool.submit(call, "DELETE", f"/sessions/{holders[i]['id']}", copy=1 - i % 2))
        for job in jobs:
            job.result()

    codes = call("GET", f"/studies/{study}/sessions", token=researcher)["items"]
    assert Counter(code["status"] for code in codes) == {"attended": 35, "booked": 5, "spare": 5}
    assert open_places(study) == {}


def test_correcting_a_long_history(researcher, length=100):
    kept, duplicate, holder = sign_up("fixed1"), sign_up("fixed2"), sign_up("fixed3")
    sets = [add_set(f"Fixed {i}") for i in range(length)]
    studies = [add_study(researcher, [each], ["AB"], 2) for each in sets]
    for study in studies:
        for person in [kept, duplicate]:
            take_part(person, study)
    spoiled = [session["id"] for session in merge(kept, duplicate)]
    for study in studies:
        call("POST", "/sessions", booking(holder, study))

    restored = unmerge(kept, duplicate, spoiled)
    assert [(each["id"], each["spare"]) for each in restored] == [(id, True) for id in spoiled]
    assert len(call("DELETE", f"/volunteers/{holder}")["reopened"]) == length
    assert not any(each["spare"] for each in call("GET", f"/sessions?volunteer_id={duplicate}")["items"])

    # One session with as many sets as a study can have spoils that many others.
    rating = call("POST", "/sessions", booking(
        kept, add_study(researcher, sets[:100], ["AB"], 1), "2019-01-01T09:00:00Z"))
    path = f"/sessions/{rating['id']}/attendance"
    for method, started_at, change in [
        ("POST", "2019-01-01T09:00:00Z", "excluded"), ("PUT", "2021-01-01T09:00:00Z", "restored"),
        ("PUT", "2019-01-01T09:00:00Z", "excluded"), ("DELETE", None, "restored"),
    ]:
        assert len(call(method, path, started_at and {"started_at": started_at})[change]) == 100


def test_a_long_chain_of_merges(researcher, length=100):
    ids = [sign_up(f"chain{i}") for i in range(length)]
    for i in reversed(range(1, length)):
        merge(ids[i - 1], ids[i])
    middle = length // 2
    unmerge(ids[0], ids[middle])
    for part in [ids[:middle], ids[middle:]]:
        shown = call("GET", f"/volunteers/{part[0]}")
        assert shown["merged_ids"] == part[1:] and len(shown["sign_ups"]) == len(part)
        call("DELETE", f"/volunteers/{part[0]}")


def test_more_than_a_page_of_reasons(researcher, length=120):
    sets = [add_set(f"Repeated {i}") for i in range(100)]
    study = add_study(researcher, sets, ["AB"], length)
    people = [sign_up(f"again{i}") for i in range(length)]
    sessions = [call("POST", "/sessions", booking(person, study)) for person in people]
    for session in sessions:
        attend(session)
    for person in people[1:]:
        merge(people[0], person)

    first, *later = [session["code"] for session in sessions]
    reason = {"picture_set_id": sets[0], "code": first}
    assert reasons(researcher, study) == {first: None, **{code: reason for code in later}}


def test_retries_while_both_copies_delete_expired_replies(researcher, length=100):
    person, body = sign_up("retried"), {"picture_set_id": add_set("Retried"), "seen_at": "2019-01-01T09:00:00Z"}
    kill_servers()
    run_sql("""insert into acted_once (who, key, sum, until_ms)
               select '1', n::text, ''::bytea, n from generate_series(1, 200000) n""")
    start_servers()
    with ThreadPoolExecutor(8) as pool:
        replies = list(pool.map(
            lambda i: call("POST", f"/volunteers/{person}/exposures", body, key=f"key {i // 2}", copy=i % 2),
            range(2 * length)))
    assert replies[0::2] == replies[1::2]
    assert len(call("GET", f"/volunteers/{person}")["exposures"]) == length

    deadline = time.monotonic() + 600
    while run_sql("select count(*) from acted_once") != str(length):
        assert time.monotonic() < deadline, "expired replies are still kept"
        time.sleep(0.5)


def test_odd_input(researcher):
    study = add_study(researcher, [], ["AB"], 9)
    for i, moment in enumerate(["0000-01-01T00:00:00Z", "9999-12-31T23:59:59.999999Z"]):
        session = call("POST", "/sessions", booking(sign_up(f"odd{i}"), study, moment))
        assert session["starts_at"][:19] == moment[:19], session
    assert send("POST", "/sessions", booking(sign_up("odd"), study, "tomorrow"))[0] == 400
    assert send("POST", "/sessions", booking(2**63 - 1, study))[0] == 404
    assert send("POST", f"/volunteers/{session['volunteer_id']}/unmerge",
                {"duplicate_id": -2**63, "session_ids": None})[0] == 409
    assert send("POST", "/volunteers", {"name": "a\0b", "address": "nul@uni.example"})[0] == 400
    assert send("POST", "/studies", design([], ["a\0b"], 1), token=researcher)[0] == 400


try:
    start_servers()
    account = call("POST", "/accounts", {"name": "Ann", "role": "researcher"})["id"]
    ann = call("POST", f"/accounts/{account}/token")["token"]
    for test in [test_a_rush_on_both_copies, test_the_largest_study, test_a_long_history,
                 test_many_exposures_and_bookings, test_a_rush_of_corrections,
                 test_correcting_a_long_history, test_a_long_chain_of_merges,
                 test_more_than_a_page_of_reasons,
                 test_retries_while_both_copies_delete_expired_replies, test_odd_input]:
        began = time.monotonic()
        test(ann)
        print(f"{test.__name__}: {time.monotonic() - began:.1f} s")
finally:
    kill_servers()
