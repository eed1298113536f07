"""Starts the built server and calls it, for the scripts in this folder."""
import http.cookiejar
import json
import os
import subprocess
import time
import urllib.request
import uuid

URL = os.environ["URL"]
ADMIN = {"email": "admin@example.com", "password": "a-long-password"}
cookies = http.cookiejar.CookieJar()
browser = urllib.request.build_opener(urllib.request.HTTPCookieProcessor(cookies))


def call(name, /, **arguments):
    headers = {"Content-Type": "application/json", "Idempotency-Key": str(uuid.uuid4()), "Origin": URL}
    request = urllib.request.Request(f"{URL}/_calls/{name}", json.dumps(arguments).encode(), headers)
    with browser.open(request, timeout=30) as reply:
        return json.loads(reply.read() or "null")


def start_server(log=subprocess.DEVNULL):
    settings = {"ADMIN_EMAIL": ADMIN["email"], "ADMIN_PASSWORD": ADMIN["password"], "SMTP": "log"}
    server = subprocess.Popen(
        [os.environ["PROGRAM"]], env=os.environ | settings, stderr=log
    )
    for _ in range(300):
        try:
            urllib.request.urlopen(f"{URL}/healthz", timeout=5)
            return server
        except OSError:
            time.sleep(0.1)
    server.kill()
    raise SystemExit("The server didn't start.")
