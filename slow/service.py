"""Runs the built program, and calls it as the admin."""
import json
import os
import secrets
import subprocess
import time
import urllib.error
import urllib.request
from datetime import datetime, timedelta, timezone

TOKEN = secrets.token_hex(16)
DAY = datetime.now(timezone.utc).replace(hour=0, minute=0, second=0, microsecond=0) - timedelta(3)


def call(method, path, body=None, status=200):
    request = urllib.request.Request(
        f"http://127.0.0.1:{os.environ['PORT']}{path}",
        data=None if body is None else json.dumps(body).encode(),
        method=method,
        headers={"Authorization": f"Bearer {TOKEN}", "Content-Type": "application/json"},
    )
    try:
        reply = urllib.request.urlopen(request, timeout=60)
    except urllib.error.HTTPError as refusal:
        reply = refusal
    text = reply.read()
    assert reply.status == status, (method, path, reply.status, text[:300])
    return json.loads(text)


def add(path, **body):
    return call("POST", path, body, 201)["id"]


def wait_until_up():
    for _ in range(300):
        try:
            return call("GET", "/activities")
        except OSError:
            time.sleep(0.1)
    raise SystemExit("the server didn't start")


def with_server(steps):
    settings = {**os.environ, "ADMIN_TOKEN": TOKEN, "TIME_ZONE": "UTC"}
    server = subprocess.Popen([os.environ["PROGRAM"]], env=settings)
    try:
        wait_until_up()
        return steps()
    finally:
        server.kill()
        server.wait()


def times(start, end):
    return {
        "starts_at": (DAY + timedelta(minutes=start)).isoformat(),
        "ends_at": (DAY + timedelta(minutes=end)).isoformat(),
    }
