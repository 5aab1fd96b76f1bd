#!/usr/bin/env python3
"""Runs the largest sequence that's allowed, and the largest selections, through the built server."""
import csv
import io
import select
import time
import urllib.parse

from harness import MAX_SEAMS, Client, admin, make_sequence, running_server, welds

LONGEST_NAME = "\U00020000" * 100  # Each of these letters takes four bytes.


def longest_label(number):
    return LONGEST_NAME[:-1] + chr(0x20000 + number)


def fill_library():
    """Adds one seam more than a sequence can have. The wrist flips at every one."""
    name = "".join(f"%{byte:02X}" for byte in LONGEST_NAME.encode())
    admin.text("PUT", f"/fixtures/{name}", {"safe_height_mm": 1_000_000})
    seam = {
        "fixture": LONGEST_NAME, "process": LONGEST_NAME,
        "start_x_mm": -999_999.999, "start_y_mm": -999_999.999, "start_z_mm": -999_999.999,
        "end_x_mm": 999_999.999, "end_y_mm": 999_999.999, "end_z_mm": 999_999.999,
        "travel_angle_deg": -359.999, "work_angle_deg": -359.999,
    }
    seams = (
        {**seam, "wrist": ["flip", "no_flip"][n % 2], "label": longest_label(n)}
        for n in range(MAX_SEAMS + 1)
    )
    return [admin.call("POST", "/seams", each, 201)["id"] for each in seams]


def as_cell(value):
    return f"{value:.3f}" if isinstance(value, float) else str(value)


def sheet_rows(sequence):
    return list(csv.DictReader(io.StringIO(admin.text("GET", f"/sequences/{sequence['id']}/sheet.csv"))))


def check_largest_sequence(ids):
    assert make_sequence("true", status=422)["code"] == "too_many_seams"

    made = make_sequence(f"id < {ids[-1]}", "-length_mm")
    steps = made["steps"]
    assert [step["id"] for step in steps[::2]] == ids[:-1]
    assert [step["action"] for step in steps[1::2]] == ["retract"] * (MAX_SEAMS - 1)
    assert admin.call("GET", f"/sequences/{made['id']}") == made

    rows = sheet_rows(made)
    for number, (row, step) in enumerate(zip(rows, steps, strict=True), 1):
        cells = {"seam_id" if name == "id" else name: as_cell(value) for name, value in step.items()}
        assert {name: cell for name, cell in row.items() if cell} == {"step": str(number), **cells}


def check_largest_sequence_with_its_own_height(ids):
    """The fixture's safe height is the highest there is, so a lower one has to give way to it."""
    for height in [1_000_000, -1_000_000]:
        made = make_sequence(f"id < {ids[-1]}", retract_height_mm=height)
        assert made["retract_height_mm"] == height
        assert [step["id"] for step in made["steps"][::2]] == ids[:-1]
        assert admin.call("GET", f"/sequences/{made['id']}/changes")["current"]
        rows = sheet_rows(made)
        assert [row["safe_height_mm"] for row in rows[1::2]] == ["1000000.000"] * (MAX_SEAMS - 1)


def check_sequence_that_outgrows_the_limit(ids):
    made = make_sequence(f"id != {ids[-1]}")
    path = f"/sequences/{made['id']}"
    no_changes = {"current": True, "added": [], "changed": [], "removed": []}
    assert admin.call("GET", f"{path}/changes") == no_changes
    sheet = admin.text("GET", f"{path}/sheet.csv")

    seam = {**made["steps"][0], "label": ""}
    for name in ["action", "id", "length_mm"]:
        del seam[name]
    extra = admin.call("POST", "/seams", seam, 201)["id"]
    assert admin.call("GET", f"{path}/changes", status=422)["code"] == "too_many_seams"
    assert admin.call("GET", f"{path}/sheet.csv", status=409)["code"] == "out_of_date"
    assert admin.text("GET", f"{path}/sheet.csv?as_made=true") == sheet
    admin.text("DELETE", f"/seams/{extra}", status=204)


def check_retry_of_large_sequence(ids):
    def count_sequences():
        return len(admin.call("GET", "/sequences")["items"])

    selection = {"name": "Retried", "filter": f"id < {ids[2000]}"}
    path = f"/selections/{admin.call('POST', '/selections', selection, 201)['id']}/sequences"
    before = count_sequences()
    admin.text("POST", path, status=201, key="k")
    assert admin.call("POST", path, status=409, key="k")["code"] == "already_done"
    assert count_sequences() == before + 1


def check_largest_selections(ids):
    def welded(filter, sort=""):
        return [weld["id"] for weld in welds(filter, sort)]

    assert welded(f"id in ({','.join(map(str, ids[1:]))})") == ids[1:]
    assert welded(" or ".join(f"id = {id}" for id in ids[:499])) == ids[:499]

    wrists = "'flip'," * 9000
    assert welded(f"wrist in ({wrists}'flip') and id > {ids[0]}") == ids[2::2]
    admin.text("POST", "/selections", {"name": "Mistyped", "filter": f"wrist in ({wrists}'flop')"}, 400)

    # Every seam ties on each of these keys, so none of them ends a comparison early.
    assert welded(f"id > {ids[0]}", ",".join(["fixture", "-process"] * 249)) == ids[1:]


def check_slow_searches_leave_room(ids):
    """Ann starts more searches than there are database connections, and each takes many seconds."""
    ann = admin.call("POST", "/accounts", {"name": "Ann"}, 201)["id"]
    token = admin.call("POST", f"/accounts/{ann}/token", status=201)["token"]
    filter = " or ".join(f'process like "%{LONGEST_NAME[0]}{"_" * 40}{n}"' for n in range(300))
    path = f"/seams?filter={urllib.parse.quote_plus(filter)}"
    searches = [Client(token) for _ in range(20)]
    for search in searches:
        search.send("GET", path)

    time.sleep(1)
    admin.text("GET", f"/seams/{ids[0]}")
    assert len(make_sequence(f"id = {ids[0]}")["steps"]) == 1
    ended, _, _ = select.select([search.connection.sock for search in searches], [], [], 0)
    assert not ended, "another programmer wasn't answered until Ann's searches began to end"
    for search in searches:
        search.connection.close()


with running_server():
    ids = fill_library()
    check_largest_sequence(ids)
    check_largest_sequence_with_its_own_height(ids)
    check_sequence_that_outgrows_the_limit(ids)
    check_largest_selections(ids)
    check_retry_of_large_sequence(ids)
    check_slow_searches_leave_room(ids)
