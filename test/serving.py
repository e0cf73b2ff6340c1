"""Starts the built server for a script, calls it, and reports each route's slowest call."""
import http.client
import json
import os
import subprocess
import time

ADMIN_TOKEN = "the-admin-token-for-this-script"
slowest = {}


def send(headers, method, path, body=None, status=None):
    """Expects the given status, or else any success."""
    connection = http.client.HTTPConnection("127.0.0.1", int(os.environ["PORT"]), timeout=60)
    started = time.monotonic()
    connection.request(method, path, body, headers)
    reply = connection.getresponse()
    text = reply.read()
    connection.close()

    route = method + " " + "".join(c for c in path.split("?")[0] if not c.isdigit())
    slowest[route] = max(slowest.get(route, 0), time.monotonic() - started)
    assert reply.status == status if status else reply.status < 300, (path, reply.status, text[:200])
    return reply, text


def call(token, method, path, body=None, status=None):
    headers = {"authorization": f"Bearer {token}", "content-type": "application/json"}
    reply, text = send(headers, method, path, None if body is None else json.dumps(body), status)
    return json.loads(text) if "json" in reply.getheader("content-type", "") else text


def hire_team():
    """Returns the tokens of an English editor, a French editor and a reviser."""
    return (
        call(ADMIN_TOKEN, "POST", "/accounts", {"name": role, "role": role})["token"]
        for role in ("english_editor", "french_editor", "reviser")
    )


def wait_for_server():
    for _ in range(600):
        try:
            return call(ADMIN_TOKEN, "GET", "/healthz")
        except ConnectionError:
            time.sleep(0.1)
    raise SystemExit("the server didn't start")


def with_server(run):
    settings = {**os.environ, "ADMIN_TOKEN": ADMIN_TOKEN}
    server = subprocess.Popen([os.environ["PROGRAM"]], env=settings)
    try:
        wait_for_server()
        run()
    finally:
        server.terminate()
        server.wait()
        for route, seconds in slowest.items():
            print(f"{seconds:6.3f} s  {route}")
