#!/usr/bin/env python3
"""Runs the largest sequence that's allowed, and the largest selections, through the built server."""
import contextlib
import csv
import http.client
import io
import json
import os
import select
import subprocess
import time
import urllib.parse

MAX_SEAMS = 10_000
TOKEN = "a token for this script only"
LONGEST_NAME = "\U00020000" * 100  # Each of these letters takes four bytes.


def connect():
    return http.client.HTTPConnection("127.0.0.1", int(os.environ["PORT"]), timeout=60)


connection = connect()


def call(method, path, body=None, status=200, key=None):
    headers = {"authorization": f"Bearer {TOKEN}", "content-type": "application/json"}
    if key:
        headers["idempotency-key"] = key
    began = time.monotonic()
    connection.request(method, path, body and json.dumps(body), headers)
    reply = connection.getresponse()
    text = reply.read().decode()
    if len(text) > 100_000:
        print(f"{method} {path}: {len(text)} characters in {time.monotonic() - began:.2f} s")
    assert reply.status == status, (method, path, reply.status, text[:300])
    return text


def wait_until_up():
    for _ in range(600):
        try:
            return call("GET", "/healthz")
        except ConnectionError:
            connection.close()
            time.sleep(0.1)
    raise TimeoutError("the server didn't start")


def make_sequence(filter, sort="", status=201, **settings):
    selection = {"name": "Largest", "filter": filter, "sort": sort, **settings}
    id = json.loads(call("POST", "/selections", selection, 201))["id"]
    return json.loads(call("POST", f"/selections/{id}/sequences", status=status))


def longest_label(number):
    return LONGEST_NAME[:-1] + chr(0x20000 + number)


def fill_library():
    """Adds one seam more than a sequence can have. The wrist flips at every one."""
    name = "".join(f"%{byte:02X}" for byte in LONGEST_NAME.encode())
    call("PUT", f"/fixtures/{name}", {"safe_height_mm": 1_000_000})
    seam = {
        "fixture": LONGEST_NAME, "process": LONGEST_NAME,
        "start_x_mm": -999_999.999, "start_y_mm": -999_999.999, "start_z_mm": -999_999.999,
        "end_x_mm": 999_999.999, "end_y_mm": 999_999.999, "end_z_mm": 999_999.999,
        "travel_angle_deg": -359.999, "work_angle_deg": -359.999,
    }
    seams = (
        {**seam, "wrist": ["flip", "no_flip"][n % 2], "label": longest_label(n)}
        for n in range(MAX_SEAMS + 1)
    )
    return [json.loads(call("POST", "/seams", each, 201))["id"] for each in seams]


def as_cell(value):
    return f"{value:.3f}" if isinstance(value, float) else str(value)


def check_largest_sequence(ids):
    assert make_sequence("true", status=422)["code"] == "too_many_seams"

    made = make_sequence(f"id < {ids[-1]}", "-length_mm")
    steps = made["steps"]
    assert [step["id"] for step in steps[::2]] == ids[:-1]
    assert [step["action"] for step in steps[1::2]] == ["retract"] * (MAX_SEAMS - 1)
    assert json.loads(call("GET", f"/sequences/{made['id']}")) == made

    rows = csv.DictReader(io.StringIO(call("GET", f"/sequences/{made['id']}/sheet.csv")))
    for number, (row, step) in enumerate(zip(rows, steps, strict=True), 1):
        cells = {"seam_id" if name == "id" else name: as_cell(value) for name, value in step.items()}
        assert {name: cell for name, cell in row.items() if cell} == {"step": str(number), **cells}


def check_largest_sequence_with_its_own_height(ids):
    """The fixture's safe height is the highest there is, so a lower one has to give way to it."""
    for height in [1_000_000, -1_000_000]:
        made = make_sequence(f"id < {ids[-1]}", retract_height_mm=height)
        assert made["retract_height_mm"] == height
        assert [step["id"] for step in made["steps"][::2]] == ids[:-1]
        assert json.loads(call("GET", f"/sequences/{made['id']}/changes"))["current"]
        rows = list(csv.DictReader(io.StringIO(call("GET", f"/sequences/{made['id']}/sheet.csv"))))
        assert [row["safe_height_mm"] for row in rows[1::2]] == ["1000000.000"] * (MAX_SEAMS - 1)


def check_sequence_that_outgrows_the_limit(ids):
    made = make_sequence(f"id != {ids[-1]}")
    path = f"/sequences/{made['id']}"
    no_changes = {"current": True, "added": [], "changed": [], "removed": []}
    assert json.loads(call("GET", f"{path}/changes")) == no_changes
    sheet = call("GET", f"{path}/sheet.csv")

    seam = {**made["steps"][0], "label": ""}
    for name in ["action", "id", "length_mm"]:
        del seam[name]
    extra = json.loads(call("POST", "/seams", seam, 201))["id"]
    assert json.loads(call("GET", f"{path}/changes", status=422))["code"] == "too_many_seams"
    assert json.loads(call("GET", f"{path}/sheet.csv", status=409))["code"] == "out_of_date"
    assert call("GET", f"{path}/sheet.csv?as_made=true") == sheet
    call("DELETE", f"/seams/{extra}", status=204)


def check_retry_of_large_sequence(ids):
    def count_sequences():
        return len(json.loads(call("GET", "/sequences"))["items"])

    selection = {"name": "Retried", "filter": f"id < {ids[2000]}"}
    path = f"/selections/{json.loads(call('POST', '/selections', selection, 201))['id']}/sequences"
    before = count_sequences()
    call("POST", path, status=201, key="k")
    assert json.loads(call("POST", path, status=409, key="k"))["code"] == "already_done"
    assert count_sequences() == before + 1


def check_largest_selections(ids):
    def welded(filter, sort=""):
        steps = make_sequence(filter, sort)["steps"]
        return [step["id"] for step in steps if step["action"] == "weld"]

    assert welded(f"id in ({','.join(map(str, ids[1:]))})") == ids[1:]
    assert welded(" or ".join(f"id = {id}" for id in ids[:499])) == ids[:499]

    wrists = "'flip'," * 9000
    assert welded(f"wrist in ({wrists}'flip') and id > {ids[0]}") == ids[2::2]
    call("POST", "/selections", {"name": "Mistyped", "filter": f"wrist in ({wrists}'flop')"}, 400)

    # Every seam ties on each of these keys, so none of them ends a comparison early.
    assert welded(f"id > {ids[0]}", ",".join(["fixture", "-process"] * 249)) == ids[1:]


def check_slow_searches_leave_room(ids):
    """Ann starts more searches than there are database connections, and each takes many seconds."""
    ann = json.loads(call("POST", "/accounts", {"name": "Ann"}, 201))["id"]
    token = json.loads(call("POST", f"/accounts/{ann}/token", status=201))["token"]
    filter = " or ".join(f'process like "%{LONGEST_NAME[0]}{"_" * 40}{n}"' for n in range(300))
    path = f"/seams?filter={urllib.parse.quote_plus(filter)}"
    searches = [connect() for _ in range(20)]
    for search in searches:
        search.request("GET", path, headers={"authorization": f"Bearer {token}"})

    time.sleep(1)
    call("GET", f"/seams/{ids[0]}")
    assert len(make_sequence(f"id = {ids[0]}")["steps"]) == 1
    ended, _, _ = select.select([search.sock for search in searches], [], [], 0)
    assert not ended, "another programmer wasn't answered until Ann's searches began to end"
    for search in searches:
        search.close()


@contextlib.contextmanager
def running_server():
    server = subprocess.Popen(
        [os.environ["PROGRAM"]], env={**os.environ, "ADMIN_TOKEN": TOKEN}, stderr=open("log", "w")
    )
    try:
        wait_until_up()
        yield
    finally:
        server.terminate()
        server.wait()


if __name__ == "__main__":
    with running_server():
        ids = fill_library()
        check_largest_sequence(ids)
        check_largest_sequence_with_its_own_height(ids)
        check_sequence_that_outgrows_the_limit(ids)
        check_largest_selections(ids)
        check_retry_of_large_sequence(ids)
        check_slow_searches_leave_room(ids)
