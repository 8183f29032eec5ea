"""What the scripts share: two copies of the built server on one database, and ways to call them."""
import json
import os
import random
import subprocess
import time
import urllib.error
import urllib.request

TOKEN = "a token for this script alone"
PORTS = [int(os.environ["PORT"]), int(os.environ["PORT"]) + 1]
servers = []


def send(method, path, body=None, port=None, token=TOKEN):
    is_csv = isinstance(body, bytes)
    if body is not None and not is_csv:
        body = json.dumps(body, ensure_ascii=False, separators=",:").encode()
    request = urllib.request.Request(
        f"http://127.0.0.1:{port or random.choice(PORTS)}{path}",
        method=method,
        data=body,
        headers={"authorization": f"Bearer {token}", "content-type": "text/csv" if is_csv else "application/json"},
    )
    try:
        reply = urllib.request.urlopen(request, timeout=60)
    except urllib.error.HTTPError as refusal:
        reply = refusal
    text = reply.read()
    return reply.status, json.loads(text) if text.startswith(b"{") else None


def call(method, path, body=None):
    status, reply = send(method, path, body)
    assert status < 300, (method, path, status, reply)
    return reply


def expect_quick(method, path, body=None, *, tries, seconds):
    """Postgres may plan a statement differently once a connection has sent it five times."""
    times = []
    for _ in range(tries):
        started = time.monotonic()
        status, _ = send(method, path, body, PORTS[0])
        times.append(time.monotonic() - started)
        assert status < 300 and times[-1] < seconds, (method, path, status, times)
    print(f"  {method} {path}: {min(times):.2f} to {max(times):.2f} s", flush=True)


def wait_until_up(port):
    for _ in range(300):
        try:
            return send("GET", "/healthz", port=port)
        except OSError:
            time.sleep(0.1)
    raise TimeoutError("the server didn't start")


def add_contact(**fields):
    return call("POST", "/contacts", {"source": "web_form", **fields})["id"]


def add_manager():
    return call("POST", "/accounts", {"name": "Meg", "role": "manager"})["id"]


def sql(statements):
    subprocess.run(["psql", "-qv", "ON_ERROR_STOP=1", os.environ["DATABASE_URL"]],
                   input=statements, text=True, check=True)


def start():
    for port in PORTS:
        settings = {**os.environ, "PORT": str(port), "ADMIN_TOKEN": TOKEN}
        servers.append(subprocess.Popen([os.environ["PROGRAM"]], env=settings))
    for port in PORTS:
        wait_until_up(port)


def stop():
    for server in servers:
        server.terminate()
    while servers:
        servers.pop().wait()


def run(*checks):
    try:
        start()
        for check in checks:
            started = time.monotonic()
            check()
            print(f"{check.__name__}: {time.monotonic() - started:.1f} s")
    finally:
        stop()
