"""Starts the built server and calls it, for the scripts beside this file."""
import contextlib, http.cookiejar, json, os, subprocess, time, urllib.error, urllib.request

URL = os.environ["URL"]


def client():
    opener = urllib.request.build_opener(urllib.request.HTTPCookieProcessor(http.cookiejar.CookieJar()))

    def call(export, **arguments):
        body = json.dumps(arguments, ensure_ascii=False).encode()
        headers = {"content-type": "application/json", "origin": URL}
        try:
            reply = opener.open(urllib.request.Request(f"{URL}/_calls/{export}", body, headers)).read()
        except urllib.error.HTTPError as refusal:
            raise RuntimeError(f"{export}: {refusal.code} {refusal.read().decode()}") from None
        return json.loads(reply or "null")

    return call


def eventually(attempt):
    for _ in range(200):
        try:
            return attempt()
        except (OSError, IndexError):
            time.sleep(0.1)
    return attempt()


def expect_refusal(words, attempt):
    try:
        attempt()
    except RuntimeError as refusal:
        assert words in str(refusal), refusal
    else:
        raise AssertionError(f"it was accepted, and not refused with {words!r}")


@contextlib.contextmanager
def serving():
    """Runs the server on the folder `data`, and gives the admin's client."""
    settings = dict(os.environ, SMTP="log", ADMIN_EMAIL="admin@example.com", ADMIN_PASSWORD="a-long-password")
    with open("log", "w") as log:
        server = subprocess.Popen([os.environ["PROGRAM"]], env=settings, stdout=log, stderr=log)
    try:
        eventually(lambda: urllib.request.urlopen(f"{URL}/healthz"))
        admin = client()
        admin("account/sign_in", email="admin@example.com", password="a-long-password")
        yield admin
    finally:
        server.terminate()
        server.wait()
