"""Starts the built server for the scripts, and calls it."""
import contextlib, json, os, subprocess, time, urllib.error, urllib.request

TOKEN = "the-admin-token-for-this-script"

# This is far more than a request needs, so that a slow machine passes.
MAX_SECONDS = 5


def call(method, path, body=None):
    request = urllib.request.Request(
        os.environ["URL"] + path,
        None if body is None else json.dumps(body).encode(),
        {"authorization": f"Bearer {TOKEN}", "content-type": "application/json"},
        method=method,
    )
    try:
        with urllib.request.urlopen(request, timeout=60) as reply:
            return reply.status, json.load(reply)
    except urllib.error.HTTPError as reply:
        return reply.code, json.load(reply)


def expect(status, method, path, body=None):
    started = time.monotonic()
    got, reply = call(method, path, body)
    print(f"{method} {path}: {got} in {time.monotonic() - started:.2f} s")
    assert got == status, reply
    return reply


def quickly(status, method, path, body=None):
    started = time.monotonic()
    reply = expect(status, method, path, body)
    assert time.monotonic() - started < MAX_SECONDS, f"{method} {path} was slow"
    return reply


def wait_for_server():
    for _ in range(600):
        try:
            return urllib.request.urlopen(os.environ["URL"] + "/healthz", timeout=5).close()
        except OSError:
            time.sleep(0.1)
    raise SystemExit("the server didn't start")


@contextlib.contextmanager
def running_server():
    server = subprocess.Popen([os.environ["PROGRAM"]], env={**os.environ, "ADMIN_TOKEN": TOKEN})
    try:
        wait_for_server()
        yield
    finally:
        server.terminate()
        server.wait()
