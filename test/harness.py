"""What the scripts share. It runs two copies of the built server on one database, and calls them.

PROGRAM, PORT and DATABASE_URL have to be set.
"""
import contextlib
import http.client
import json
import os
import secrets
import subprocess
import sys
import threading
import time
from concurrent.futures import ThreadPoolExecutor
from decimal import Decimal

ADMIN = secrets.token_hex(16)
PORTS = [int(os.environ["PORT"]), int(os.environ["PORT"]) + 1]
local = threading.local()


def connection_to(port):
    """A thread can draw one copy for minutes, and the other closes a connection after five."""
    connection, last_used = vars(local).get(str(port), (None, None))
    if connection is None or time.monotonic() - last_used > 30:
        connection = http.client.HTTPConnection("127.0.0.1", port)
    vars(local)[str(port)] = connection, time.monotonic()
    return connection


def call(token, method, path, body=None, copy=0):
    connection = connection_to(PORTS[copy % 2])
    headers = {"authorization": f"Bearer {token}", "content-type": "application/json"}
    connection.request(method, path, None if body is None else json.dumps(body), headers)
    reply = connection.getresponse()
    return reply.status, json.loads(reply.read(), parse_float=Decimal)


def get(token, path):
    began = time.monotonic()
    status, body = call(token, "GET", path)
    assert status == 200, (path, status, body)
    print(f"GET {path}: {time.monotonic() - began:.2f} s", flush=True)
    return body


def read_list(token, path):
    """Returns each page's items."""
    pages, after = [], ""
    while True:
        status, page = call(token, "GET", f"{path}?limit=500{after}")
        assert status == 200, (path, status, page)
        pages.append(page["items"])
        if not page.get("next"):
            return pages
        after = f"&after={page['next']}"


def add(token, path, body=None, copy=0):
    status, added = call(token, "POST", path, body, copy)
    assert status == 201, (path, status, added)
    return added


def join(name, role):
    account = add(ADMIN, "/accounts", {"name": name, "role": role})["id"]
    return add(ADMIN, f"/accounts/{account}/token")["token"]


def at_once(label, count, step):
    began = time.monotonic()
    with ThreadPoolExecutor(12) as pool:
        results = list(pool.map(step, range(count)))
    print(f"{label}: {count} in {time.monotonic() - began:.1f} s", flush=True)
    return results


def accepted(replies, refusal, success=201):
    for status, body in replies:
        assert status == success or (status, body.get("code")) == (409, refusal), (status, body)
    return [body for status, body in replies if status == success]


def psql(statements):
    return subprocess.run(
        ["psql", "-XAtq", "-v", "ON_ERROR_STOP=1", os.environ["DATABASE_URL"]],
        input=statements, text=True, stdout=subprocess.PIPE, check=True).stdout


def analyze(tables):
    """This reads every row, since a sample could give each run different plans."""
    psql(f"set default_statistics_target = 1000; analyze {tables}")


def wait_until_up(port):
    for _ in range(600):
        try:
            connection = http.client.HTTPConnection("127.0.0.1", port)
            connection.request("GET", "/healthz")
            if connection.getresponse().status == 200:
                return
        except OSError:
            pass
        time.sleep(0.1)
    sys.exit("the server didn't start")


@contextlib.contextmanager
def serving():
    servers = [
        subprocess.Popen(
            [os.environ["PROGRAM"]], env={**os.environ, "PORT": str(port), "ADMIN_TOKEN": ADMIN},
            stderr=open(f"server-{port}.log", "w"))
        for port in PORTS
    ]
    try:
        for port in PORTS:
            wait_until_up(port)
        yield
    finally:
        vars(local).clear()
        for server in servers:
            server.terminate()
            server.wait()
