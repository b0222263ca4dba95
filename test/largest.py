#!/usr/bin/env python3
"""Takes the largest lot that's allowed to a decision, through the built server, on a busy desk."""
import http.cookiejar, json, os, re, subprocess, time, urllib.error, urllib.request

URL = os.environ["URL"]
DAY = "2020-02-18"
LONGEST = "\x01" * 2000  # In JSON, no character takes more than this one's six bytes.


def client():
    opener = urllib.request.build_opener(urllib.request.HTTPCookieProcessor(http.cookiejar.CookieJar()))

    def call(export, **arguments):
        body = json.dumps(arguments, ensure_ascii=False).encode()
        headers = {"content-type": "application/json", "origin": URL}
        try:
            reply = opener.open(urllib.request.Request(f"{URL}/_calls/{export}", body, headers)).read()
        except urllib.error.HTTPError as refusal:
            raise RuntimeError(f"{export}: {refusal.code} {refusal.read().decode()}") from None
        return json.loads(reply or "null")

    return call


def eventually(attempt):
    for _ in range(200):
        try:
            return attempt()
        except (OSError, IndexError):
            time.sleep(0.1)
    return attempt()


def mailed_codes():
    return re.findall(r'code to join"\n.*mail: +(\S+)\n', open("log").read())


def joined(email):
    call = client()
    details = dict(name="Basia", email=email, password="a-long-password")
    earlier = len(mailed_codes())
    call("account/join", **details)
    code = eventually(lambda: mailed_codes()[earlier])
    call("account/join", **details, code=code)
    return call


def seen(admin, complaint_id):
    return admin("case_file/one", id=complaint_id)["docket"]


def run():
    eventually(lambda: urllib.request.urlopen(f"{URL}/healthz"))
    admin, buyer = client(), joined("basia@example.com")
    admin("account/sign_in", email="admin@example.com", password="a-long-password")

    heading = dict(sale="Sztuka Dawna", held_on=DAY, number="14", title="Patrol")
    wording = dict(maker=LONGEST, date=LONGEST, material=LONGEST, condition=LONGEST)
    for number in range(25):
        other = joined(f"buyer{number}@example.com")
        for _ in range(40):
            said = dict(lot=heading, channel="room", found=dict(date="1950"), story="")
            other("complaints/withdraw", id=other("complaints/file", statement=said))

    lot_id = admin("lots/add", entry=dict(heading=heading, wording=wording))

    def add_notice(second):
        given = dict(day=DAY, clock=f"19:00:{second:02}")
        corrections = {**wording, "maker": f"{second:02}{LONGEST[2:]}"}
        typed = dict(given=given, channel="room", corrections=corrections, source=LONGEST[:300])
        admin("notices/add", lot_id=lot_id, typed=typed)

    for second in range(1, 51):
        add_notice(second)
    try:
        add_notice(51)
        raise AssertionError("a 51st notice was accepted")
    except RuntimeError as refusal:
        assert "at most 50" in str(refusal), refusal

    said = dict(lot=heading, channel="room", found=wording, story=LONGEST * 2)
    complaint_id = buyer("complaints/file", statement=said)
    admin("casework/match_lot", seen=seen(admin, complaint_id), lot_id=lot_id)
    bid = dict(placed=dict(day=DAY, clock="19:00:30"), channel="room", source=LONGEST[:300])
    admin("casework/record_bid", id=complaint_id, lot_id=lot_id, change=dict(now=bid))
    admin("casework/submit", seen=seen(admin, complaint_id))
    admin("decisions/decide", seen=seen(admin, complaint_id), outcome="upheld", reasons=LONGEST * 2)
    assert buyer("decisions/of", id=complaint_id)[0]["evidence"]["told"]["maker"] == f"29{LONGEST[2:]}"

    started = time.monotonic()
    assert len(admin("complaints/list")) == 1001
    print(f"The desk's list of 1,001 complaints took {time.monotonic() - started:.3f} s.")


settings = dict(os.environ, SMTP="log", ADMIN_EMAIL="admin@example.com", ADMIN_PASSWORD="a-long-password")
with open("log", "w") as log:
    server = subprocess.Popen([os.environ["PROGRAM"]], env=settings, stdout=log, stderr=log)
try:
    run()
finally:
    server.terminate()
    server.wait()
