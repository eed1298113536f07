"""Starts the built server and calls it, for the scripts in this folder."""
import contextlib
import http.cookiejar
import json
import os
import pathlib
import subprocess
import time
import urllib.request
import uuid
import zipfile

URL = os.environ["URL"]
ADMIN = {"email": "admin@example.com", "password": "a-long-password"}
cookies = http.cookiejar.CookieJar()
http_client = urllib.request.build_opener(urllib.request.HTTPCookieProcessor(cookies))


def call(name, /, **arguments):
    headers = {"Content-Type": "application/json", "Idempotency-Key": str(uuid.uuid4()), "Origin": URL}
    request = urllib.request.Request(f"{URL}/_calls/{name}", json.dumps(arguments).encode(), headers)
    with http_client.open(request, timeout=30) as reply:
        return json.loads(reply.read() or "null")


@contextlib.contextmanager
def running_server(sign_in=True, log=subprocess.DEVNULL):
    """Starts the server and signs in as its admin. The server is killed when the block ends."""
    settings = {"ADMIN_EMAIL": ADMIN["email"], "ADMIN_PASSWORD": ADMIN["password"], "SMTP": "log"}
    server = subprocess.Popen([os.environ["PROGRAM"]], env=os.environ | settings, stderr=log)
    try:
        wait_until_serving()
        if sign_in:
            call("account/sign_in", **ADMIN)
        yield
    finally:
        server.kill()
        server.wait()


def wait_until_serving():
    for _ in range(300):
        try:
            urllib.request.urlopen(f"{URL}/healthz", timeout=5)
            return
        except OSError:
            time.sleep(0.1)
    raise SystemExit("The server didn't start.")


@contextlib.contextmanager
def first_release_bid():
    """Runs the server on the data in first_release.zip, and gives the id of its one bid.

    That's the journal that the first release wrote for `acknowledged_bid`, which is in
    src/workbench.tests, once an executive had signed it.
    """
    with zipfile.ZipFile(pathlib.Path(__file__).with_name("first_release.zip")) as journal:
        journal.extractall(os.environ.get("DATA", "data"))
    with running_server():
        [listed] = call("bids/list", is_archived=False)
        yield listed["id"]
