#!/usr/bin/env python3
# Runs the built server with 4,800 requests waiting, each with the longest reason. It reads every
# page of the desk, and answers the first request and the last. Then every singer asks for the
# longest time away, and is granted it. src/crowd.tests has the screens.
import collections, datetime, http.cookiejar, json, os, subprocess, time, urllib.request

browser = urllib.request.build_opener(
    urllib.request.ProxyHandler({}), urllib.request.HTTPCookieProcessor(http.cookiejar.CookieJar()))
costs = {}


def call(export, **arguments):
    request = urllib.request.Request(
        f"{os.environ['URL']}/_calls/{export}", json.dumps(arguments).encode(),
        {"content-type": "application/json"})
    began = time.monotonic()
    body = browser.open(request, timeout=60).read()
    seconds, size = costs.get(export, (0, 0))
    costs[export] = max(seconds, time.monotonic() - began), max(size, len(body))
    return json.loads(body)


def in_days(days):
    return str(datetime.date.today() + datetime.timedelta(days))


def add_crowd():
    voices = ["soprano", "alto", "tenor", "bass"]
    concert = call("concerts/add", details={"title": "Carols", "date": in_days(300)})
    pieces = [
        call("pieces/add", concert_id=concert,
             details={"title": f"Carol {number}", "composer": "", "needed": 10, "voices": voices})
        for number in range(30)]
    for week in range(40):
        for day, is_optional in [(3, False), (6, True)]:
            call("rehearsals/add", weeks=1, details={
                "date": in_days(7 * week + day), "starts": "19:00:00", "ends": "21:00:00",
                "place": "Parish hall", "is_optional": is_optional, "voices": voices,
                "program": [pieces[(7 * week + i) % 30] for i in range(7)]})
    for number in range(120):
        call("people/invite", email=f"singer{number}@example.com",
             profile={"name": f"Singer {number}", "role": "singer", "voice": voices[number % 4]})
    rehearsals = call("rehearsals/current")["rehearsals"]
    missed = [{"id": it["id"], "date": it["date"]} for it in rehearsals if not it["is_optional"]]
    singers = [it["id"] for it in call("roster/singers")]
    for singer in singers:
        call("absences/ask", singer_id=singer, missed=missed, offers=[], reason="é" * 500)
    return [(singer, it["id"]) for it in missed for singer in singers]


def read_desk():
    pages = range(1, call("desk/page", wanted=1)["page_count"] + 1)
    listed = [it["absence"] for number in pages for it in call("desk/page", wanted=number)["requests"]]
    return [(it["singer_id"], it["id"]) for it in listed]


def lines(case):
    return [(it["called"], it["left"], it["asked"]) for it in case["headcounts"]]


def asked_counts():
    return [it["count"] for it in call("turnout/asked_counts")]


def send_everyone_away():
    for singer in call("roster/singers"):
        call("time_away/ask", singer_id=singer["id"], first=in_days(1), last=in_days(366),
             offers=[], reason="é" * 500)
    granted = collections.Counter()
    for singer, stretch in read_desk()[:120]:
        case = call("desk/case_for", singer_id=singer, id=stretch)
        assert len(case["rehearsals"]) == 40 and len(case["outlook"]["shortfalls"]) == 30
        voice = case["outlook"]["singer"]["voice"]
        granted[voice] += 1
        left = 30 - granted[voice]
        assert lines(case) == [(30, left, left)] * 40
        assert asked_counts() == [121 - sum(granted.values())] * 40
        call("desk/answer", seen=case, given={"excuse": {"makeups": [], "sit_outs": []}}, reply="")
    assert read_desk() == [] and all(len(it["excused"]) == 40 for it in call("roster/singers"))
    assert [len(it["excused"]) for it in call("roster/roll")] == [40] * 120


def print_costs(most_bytes):
    for export, (seconds, size) in costs.items():
        print(f"{export}: at most {seconds * 1000:.0f} ms and {size} bytes")
    assert max(size for _, size in costs.values()) < most_bytes
    costs.clear()


def check():
    call("account/sign_in", email="secretary@example.com", password="a-long-password")
    waiting = add_crowd()
    assert len(waiting) == 4800 and call("desk/spare") == []
    for singer, rehearsal in [waiting[0], waiting[-1]]:
        case = call("desk/case_for", singer_id=singer, id=rehearsal)
        assert lines(case) == [(30, 29, 29)] and len(call("turnout/who_asked", id=rehearsal)) == 120
        call("desk/answer", seen=case, given="decline", reply="")
    assert asked_counts() == [119] + [120] * 38 + [119]
    assert read_desk() == waiting[1:-1]
    print_costs(most_bytes=250_000)

    # Each of these requests warns of all 30 pieces, and not just seven.
    send_everyone_away()
    print_costs(most_bytes=500_000)


settings = {
    "ADMIN_EMAIL": "secretary@example.com", "ADMIN_PASSWORD": "a-long-password", "SMTP": "log"}
with open("server.log", "w") as log:
    server = subprocess.Popen([os.environ["PROGRAM"]], env=os.environ | settings, stdout=log, stderr=log)
try:
    while "\nready " not in "\n" + open("server.log").read():
        assert server.poll() is None, open("server.log").read()
        time.sleep(0.1)
    check()
finally:
    server.terminate()
    server.wait()
