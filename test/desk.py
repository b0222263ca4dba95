"""Starts the built server and calls it, for the scripts beside this file."""
import contextlib, http.cookiejar, json, os, pathlib, re, subprocess, tempfile, time, urllib.error, urllib.request

URL = os.environ["URL"]


def client():
    opener = urllib.request.build_opener(urllib.request.HTTPCookieProcessor(http.cookiejar.CookieJar()))

    def call(export, **arguments):
        body = json.dumps(arguments, ensure_ascii=False).encode()
        headers = {"content-type": "application/json", "origin": URL}
        try:
            reply = opener.open(urllib.request.Request(f"{URL}/_calls/{export}", body, headers)).read()
        except urllib.error.HTTPError as refusal:
            raise RuntimeError(f"{export}: {refusal.code} {refusal.read().decode()}") from None
        return json.loads(reply or "null")

    return call


def eventually(attempt):
    for _ in range(200):
        try:
            return attempt()
        except (OSError, IndexError):
            time.sleep(0.1)
    return attempt()


def expect_refusal(words, attempt):
    try:
        attempt()
    except RuntimeError as refusal:
        assert words in str(refusal), refusal
    else:
        raise AssertionError(f"it was accepted, and not refused with {words!r}")


def code_mailed_for(request, pattern):
    def codes():
        return re.findall(pattern, open("log").read())

    earlier = len(codes())
    request()
    return eventually(lambda: codes()[earlier])


def joined(admin, email):
    call, login = client(), dict(email=email, password="a-long-password")
    try:
        code = code_mailed_for(lambda: call("account/join", name="Basia", **login), r'code to join"\n.*mail: +(\S+)\n')
        call("account/join", name="Basia", **login, code=code)
    except RuntimeError as refusal:
        # share/joining.stet may require invitations.
        assert "You need an invitation" in str(refusal), refusal
        code = code_mailed_for(lambda: admin("people/invite", name="Basia", email=email, role="buyer"), r"/reset#(\w+)")
        call("reset/set_password", code=code, password=login["password"])
        call("account/sign_in", **login)
    return call


def seen(admin, complaint_id):
    return admin("case_file/one", id=complaint_id)["docket"]


def unpack(name):
    """Moves to a new folder, whose `data` is what an earlier release saved in test/data/NAME.tar.gz."""
    os.chdir(tempfile.mkdtemp(dir="."))
    subprocess.run(["tar", "-xzf", pathlib.Path(__file__).parent / f"data/{name}.tar.gz"], check=True)


@contextlib.contextmanager
def serving():
    """Runs the server on the folder `data`, and gives the admin's client."""
    settings = dict(os.environ, SMTP="log", ADMIN_EMAIL="admin@example.com", ADMIN_PASSWORD="a-long-password")
    with open("log", "w") as log:
        server = subprocess.Popen([os.environ["PROGRAM"]], env=settings, stdout=log, stderr=log)
    try:
        eventually(lambda: urllib.request.urlopen(f"{URL}/healthz"))
        admin = client()
        admin("account/sign_in", email="admin@example.com", password="a-long-password")
        yield admin
    finally:
        server.terminate()
        server.wait()
