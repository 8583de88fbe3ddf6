"""Starts the built server, and calls it."""
import ctypes
import json
import os
import subprocess
import time
import urllib.error
import urllib.request
from decimal import Decimal

ADMIN = "the-admin-token-for-this-script"
server_clock = ctypes.c_int()


def call(method, path, body=None, token=ADMIN):
    data = None if body is None else json.dumps(body).encode()
    headers = {"authorization": f"Bearer {token}", "content-type": "application/json"}
    request = urllib.request.Request(os.environ["URL"] + path, data, headers, method=method)
    with urllib.request.urlopen(request, timeout=120) as reply:
        return json.loads(reply.read() or "null", parse_float=Decimal)


def timed_get(path):
    started = time.monotonic()
    reply = call("GET", path)
    print(f"GET {path}: {time.monotonic() - started:.2f} s", flush=True)
    return reply


# Since the server started. Other scripts run beside this one, and can make a request take several
# times as long by the clock, but they hardly change this.
def server_cpu_seconds():
    return time.clock_gettime(server_clock.value)


def wait_until_up():
    for _ in range(600):
        try:
            return call("GET", "/species")
        except urllib.error.URLError:
            time.sleep(0.1)
    raise SystemExit("the server didn't start")


def with_server(scene):
    server = subprocess.Popen([os.environ["PROGRAM"]], env={**os.environ, "ADMIN_TOKEN": ADMIN})
    try:
        error = ctypes.CDLL(None).clock_getcpuclockid(server.pid, ctypes.byref(server_clock))
        assert not error, os.strerror(error)
        wait_until_up()
        scene()
    finally:
        server.terminate()
        server.wait()
