"""Starts the built server for the scripts in this folder, and sends it their requests."""
import contextlib
import http.client
import json
import os
import subprocess
import time

MAX_SEAMS = 10_000
ADMIN_TOKEN = "a token for these scripts only"


class Client:
    """It has one connection, so each thread needs its own."""

    def __init__(self, token=ADMIN_TOKEN):
        self.token = token
        self.connection = http.client.HTTPConnection("127.0.0.1", int(os.environ["PORT"]), timeout=60)

    def send(self, method, path, body=None, key=None):
        """Doesn't wait for the reply. A string is sent as CSV, and any other body as JSON."""
        is_csv = isinstance(body, str)
        headers = {
            "authorization": f"Bearer {self.token}",
            "content-type": "text/csv" if is_csv else "application/json",
        }
        if key:
            headers["idempotency-key"] = key
        self.connection.request(method, path, body.encode() if is_csv else body and json.dumps(body), headers)

    def text(self, method, path, body=None, status=200, key=None):
        """Returns the reply's body, and fails unless it has this status."""
        began = time.monotonic()
        self.send(method, path, body, key)
        reply = self.connection.getresponse()
        text = reply.read().decode()
        if isinstance(body, str) or len(text) > 100_000:
            print(f"{method} {path}: {reply.status}, {len(text)} characters in {time.monotonic() - began:.2f} s")
        assert reply.status == status, (method, path, reply.status, text[:300])
        return text

    def call(self, method, path, body=None, status=200, key=None):
        """The same, for a reply that's JSON."""
        return json.loads(self.text(method, path, body, status, key))


admin = Client()


def make_sequence(filter, sort="", status=201, **settings):
    selection = {"name": "Largest", "filter": filter, "sort": sort, **settings}
    id = admin.call("POST", "/selections", selection, 201)["id"]
    return admin.call("POST", f"/selections/{id}/sequences", status=status)


def welds(filter, sort=""):
    return [step for step in make_sequence(filter, sort)["steps"] if step["action"] == "weld"]


def wait_until_up():
    for _ in range(600):
        try:
            return admin.text("GET", "/healthz")
        except ConnectionError:
            admin.connection.close()
            time.sleep(0.1)
    raise TimeoutError("the server didn't start")


@contextlib.contextmanager
def running_server():
    server = subprocess.Popen(
        [os.environ["PROGRAM"]], env={**os.environ, "ADMIN_TOKEN": ADMIN_TOKEN}, stderr=open("log", "w")
    )
    try:
        wait_until_up()
        yield
    finally:
        server.terminate()
        server.wait()
