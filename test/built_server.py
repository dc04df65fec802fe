"""Starts the built server and calls its exports, for the scripts in this folder."""
import json
import os
import re
import subprocess
import time
import urllib.request
import uuid
from contextlib import contextmanager
from pathlib import Path

URL = os.environ["URL"].rstrip("/")
LOG = Path("server.log")
PASSWORD = "a-password"


def eventually(attempt):
    for _ in range(600):
        try:
            return attempt()
        except (OSError, IndexError):
            time.sleep(0.1)
    return attempt()


@contextmanager
def server(**more_settings):
    """It's killed at the end. If anything fails, the end of its log is printed."""
    settings = {**os.environ, "SMTP": "log", **more_settings}
    with LOG.open("w") as log:
        process = subprocess.Popen([os.environ["PROGRAM"]], env=settings, stdout=log, stderr=log)
    try:
        eventually(lambda: urllib.request.urlopen(f"{URL}/healthz"))
        yield
    except Exception:
        print(LOG.read_text()[-2_000:])
        raise
    finally:
        process.kill()
        process.wait()


def post(cookie, export, **arguments):
    headers = {
        "Content-Type": "application/json",
        "Cookie": cookie,
        "Idempotency-Key": str(uuid.uuid4()),
        "Origin": URL,
    }
    body = json.dumps(arguments).encode()
    return urllib.request.urlopen(urllib.request.Request(f"{URL}/_calls/{export}", body, headers))


def call(cookie, export, **arguments):
    return json.load(post(cookie, export, **arguments))


def email_of(number):
    return f"person{number}@example.com"


def cookie_in(reply):
    return reply.headers["Set-Cookie"].split(";")[0]


def join(number):
    """Returns the session's cookie. People have to join in order from 0, since each one's code is
    found by its place in the mail that the server logs. Those who are 10 apart share a name."""
    account = {"name": f"Person {number % 10}", "email": email_of(number), "password": PASSWORD}
    call("", "account/join", **account, code=None)
    code = eventually(lambda: re.findall(r"\b\w{4}-\w{4}-\w{4}\b", LOG.read_text())[number])
    return cookie_in(post("", "account/join", **account, code=code))


def sign_in(number):
    return cookie_in(post("", "account/sign_in", email=email_of(number), password=PASSWORD))
