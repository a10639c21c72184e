"""What the scripts here share: starting copies of the built server on one database, and calling them."""
import concurrent.futures
import contextlib
import json
import os
import subprocess
import time
import urllib.error
import urllib.request

ADMIN = "the-admin-token-for-these-scripts"
PORTS = [int(os.environ["PORT"]), int(os.environ["PORT"]) + 1]
slowest = (0, "")


@contextlib.contextmanager
def server(copy):
    settings = dict(os.environ, PORT=str(PORTS[copy]), ADMIN_TOKEN=ADMIN)
    process = subprocess.Popen([os.environ["PROGRAM"]], env=settings)
    try:
        for _ in range(300):
            with contextlib.suppress(urllib.error.URLError):
                if call("/healthz", copy=copy)[0] == 200:
                    break
            time.sleep(0.1)
        yield
    finally:
        process.terminate()
        process.wait()


def call(path, body=None, token=ADMIN, copy=0, key=None, method=None):
    """Sends a GET, or by default a POST if there's a body. Returns the status and the reply."""
    global slowest
    headers = {"authorization": f"Bearer {token}", "content-type": "application/json"}
    if key:
        headers["idempotency-key"] = key
    data = None if body is None else json.dumps(body).encode()
    request = urllib.request.Request(f"http://127.0.0.1:{PORTS[copy]}{path}", data, headers, method=method)
    began = time.monotonic()
    try:
        reply = urllib.request.urlopen(request, timeout=60)
    except urllib.error.HTTPError as refusal:
        reply = refusal
    text = reply.read()
    slowest = max(slowest, (time.monotonic() - began, path[:40]))
    return reply.status, json.loads(text) if text.startswith(b"{") else None


def ok(*arguments, **options):
    status, reply = call(*arguments, **options)
    assert status in (200, 201), (arguments[0], status, reply)
    return reply


def at_once(count, send):
    """Calls send(0), send(1) and so on at the same time, and returns their results in that order."""
    with concurrent.futures.ThreadPoolExecutor(count) as callers:
        return list(callers.map(send, range(count)))


def report_slowest():
    print(f"the slowest request was {slowest[1]}, at {slowest[0]:.2f} s")
