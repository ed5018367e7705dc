"""What the scripts share: starting the built server, and calling it."""
import json
import os
import random
import subprocess
import time
import urllib.request
from contextlib import contextmanager

TOKEN = "a-token-for-this-test-alone"
ports = []


@contextmanager
def running(copies=1, seconds_to_start=300):
    """Runs that many copies of the server on one database. Each call goes to any of them."""
    ports[:] = [int(os.environ["PORT"]) + n for n in range(copies)]
    servers = [
        subprocess.Popen(os.environ["PROGRAM"], env={**os.environ, "PORT": str(port), "ADMIN_TOKEN": TOKEN})
        for port in ports
    ]
    try:
        wait_until(lambda: all(map(is_up, ports)), seconds_to_start)
        yield
    finally:
        for server in servers:
            server.terminate()
            server.wait()


def call(path, body=None, port=None, token=TOKEN, method=None):
    request = urllib.request.Request(
        f"http://127.0.0.1:{port or random.choice(ports)}{path}",
        data=None if body is None else json.dumps(body).encode(),
        headers={"Authorization": f"Bearer {token}", "Content-Type": "application/json"},
        method=method,
    )
    with urllib.request.urlopen(request, timeout=600) as reply:
        return None if reply.status == 204 else json.load(reply)


def wait_until(is_done, seconds=300):
    deadline = time.monotonic() + seconds
    while not is_done():
        assert time.monotonic() < deadline, f"gave up waiting after {seconds} s"
        time.sleep(0.2)


def is_up(port):
    try:
        return call("/places", port=port)
    except OSError:
        return False


def sql(statements):
    """Runs them in one transaction, for rows that would take too long to make by calls."""
    command = ["psql", "-Xq1", "-v", "ON_ERROR_STOP=1", "-f", "-", os.environ["DATABASE_URL"]]
    subprocess.run(command, input=statements, text=True, check=True)


def add_places(kind, role, count):
    keeper = call("/accounts", {"name": role, "role": role})["id"]
    names = [f"{kind} {n}" for n in range(count)]
    bodies = [{"kind": kind, "code": name, "name": name, "keeper_id": keeper} for name in names]
    return [call("/places", body)["id"] for body in bodies]


def send(report):
    """Returns its id."""
    place, movement, when, head = report
    body = {"movement": movement, "at": when.isoformat(), "tags": head}
    return call(f"/places/{place}/reports", body)["id"]


def open_case(tag, place, since, found_at):
    """Returns the path of a case that's traced from one time in both directions."""
    times = {"sources_from": since, "infectious_from": since, "found_at": found_at}
    body = {"tag": tag, "place_id": place, **{name: at.isoformat() for name, at in times.items()}}
    return "/cases/%d" % call("/cases", body)["id"]


def traced(cases, seconds=300):
    """Returns the cases once they're all current, which has to be within that time."""
    started = time.monotonic()
    wait_until(lambda: all(call(case)["case"]["is_current"] for case in cases), seconds)
    print(f"current in {time.monotonic() - started:.1f} s")
    return [call(case) for case in cases]


def current_notices(page_size):
    """Returns the notices of every page. Each page has to be current."""
    notices, after = [], ""
    while True:
        page = call(f"/notices?limit={page_size}{after}")
        assert page["is_current"]
        notices += page["items"]
        if not page.get("next"):
            return notices
        after = f"&after={page['next']}"
