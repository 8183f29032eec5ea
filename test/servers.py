"""What the scripts share: two copies of the built server on one database, and ways to call them."""
import json
import math
import os
import random
import subprocess
import time
import urllib.error
import urllib.request

TOKEN = "a token for this script alone"
PORTS = [int(os.environ["PORT"]), int(os.environ["PORT"]) + 1]
servers = []


def send(method, path, body=None, port=None, token=TOKEN):
    is_csv = isinstance(body, bytes)
    if body is not None and not is_csv:
        body = json.dumps(body, ensure_ascii=False, separators=",:").encode()
    request = urllib.request.Request(
        f"http://127.0.0.1:{port or random.choice(PORTS)}{path}",
        method=method,
        data=body,
        headers={"authorization": f"Bearer {token}", "content-type": "text/csv" if is_csv else "application/json"},
    )
    try:
        reply = urllib.request.urlopen(request, timeout=60)
    except urllib.error.HTTPError as refusal:
        reply = refusal
    text = reply.read()
    return reply.status, json.loads(text) if text.startswith(b"{") else None


def call(method, path, body=None):
    status, reply = send(method, path, body)
    assert status < 300, (method, path, status, reply)
    return reply


def timed(method, path, body=None, port=None, *, status=200, tries=1, seconds=math.inf):
    """Prints how long the request takes, which has to be under `seconds`. Returns the last reply."""
    times = []
    for _ in range(tries):
        started = time.monotonic()
        actual, reply = send(method, path, body, port)
        times.append(time.monotonic() - started)
        assert actual == status, (method, path, actual, reply)
        assert times[-1] < seconds, (method, path, times)
    spread = f"{min(times):.2f} to " if tries > 1 else ""
    print(f"  {method} {path[:40]}: {spread}{max(times):.2f} s", flush=True)
    return reply


def expect_quick(method, path, body=None, **limits):
    """Keeps to one copy, since Postgres may change its plan after a connection's fifth try."""
    timed(method, path, body, PORTS[0], **limits)


def wait_until_up(port):
    for _ in range(300):
        try:
            return send("GET", "/healthz", port=port)
        except OSError:
            time.sleep(0.1)
    raise TimeoutError("the server didn't start")


def add_contact(**fields):
    return call("POST", "/contacts", {"source": "web_form", **fields})["id"]


def add_manager():
    return call("POST", "/accounts", {"name": "Meg", "role": "manager"})["id"]


def sql(statements):
    subprocess.run(["psql", "-qv", "ON_ERROR_STOP=1", os.environ["DATABASE_URL"]],
                   input=statements, text=True, check=True)


def insert_values(rows, collected_at="now()"):
    """Returns a statement for `sql`.

    `rows` is a query for a contact's id, a field, a text and a key. `collected_at` may use any later columns.
    """
    return f"""
        insert into field_value (contact_id, field, text, match_key, source, trust, collected_at, added_by)
          select contact_id, field, text, match_key, 'web_form', 'imported', {collected_at}, 1
          from ({rows}) given (contact_id, field, text, match_key)
        """


def start():
    for port in PORTS:
        settings = {**os.environ, "PORT": str(port), "ADMIN_TOKEN": TOKEN}
        servers.append(subprocess.Popen([os.environ["PROGRAM"]], env=settings))
    for port in PORTS:
        wait_until_up(port)


def stop():
    for server in servers:
        server.terminate()
    while servers:
        servers.pop().wait()


def run(*checks):
    try:
        start()
        for check in checks:
            started = time.monotonic()
            check()
            print(f"{check.__name__}: {time.monotonic() - started:.1f} s")
    finally:
        stop()
