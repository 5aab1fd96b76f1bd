#!/usr/bin/env python3
"""Runs the largest and the most awkward CAD sheets through the built server."""
import concurrent.futures
import decimal
import random

from harness import MAX_SEAMS, Client, admin, running_server, welds

MAX_BYTES = 4 << 20
NUMBERS = [
    "start_x_mm", "start_y_mm", "start_z_mm", "end_x_mm", "end_y_mm", "end_z_mm",
    "travel_angle_deg", "work_angle_deg",
]
HEADER = ",".join(["label", "process", "wrist", *NUMBERS])
ROW = "W1,mig,flip,1,2,3,4,5,6,7,8"


def load(sheet, query="", status=200):
    return Client().call("POST", f"/imports?fixture=F12&safe_height_mm=1000{query}", sheet, status)


def any_number(rng):
    """Many of these are a half, or just under one."""
    ending = rng.choice(["5", "4" + "9" * 20, f"{rng.getrandbits(70)}"])
    number = decimal.Decimal(f"{rng.randint(-359, 359)}.{rng.randrange(1000):03}{ending}")
    return format(number, rng.choice("feE"))


def revision(name, numbers=range(MAX_SEAMS)):
    """Each row has the revision's name in its process. The rows are in no order."""
    rng = random.Random(name)
    rows = [
        [f"W{n}".ljust(100, "x"), name * 100, ["flip", "no_flip"][n % 2]]
        + [any_number(rng) for _ in NUMBERS]
        for n in numbers
    ]
    rng.shuffle(rows)
    return rows


def sheet_of(rows):
    """Blank lines bring it up to the limit."""
    lines = [",".join([*row, "F12", "1e3"]) for row in rows]
    return "\n".join([f"{HEADER}, Fixture , SAFE_HEIGHT_MM", *lines]).ljust(MAX_BYTES, "\n")


def check_fixture_has(rows):
    def rounded(text):
        return float(decimal.Decimal(text).quantize(decimal.Decimal("0.001"), decimal.ROUND_HALF_UP))

    stored = [[weld[name] for name in HEADER.split(",")] for weld in welds("true")]
    assert stored == [row[:3] + list(map(rounded, row[3:])) for row in rows]


def check_largest_loads():
    def report(added=(), changed=(), removed=(), unchanged=0):
        lists = {"added": added, "changed": changed, "removed": removed}
        labels = {name: sorted(row[0] for row in rows) for name, rows in lists.items()}
        return {**labels, "unchanged": unchanged}

    first, second = revision("a"), revision("b")
    third = revision("c", range(MAX_SEAMS, 2 * MAX_SEAMS))
    assert load(sheet_of(first), "&dry_run=true") == load(sheet_of(first)) == report(added=first)
    check_fixture_has(first)
    assert load(sheet_of(first)) == report(unchanged=MAX_SEAMS)
    assert load(sheet_of(second)) == report(changed=second)
    assert load(sheet_of(third)) == report(added=third, removed=second)

    load(sheet_of(first) + "\n", status=413)
    assert load(sheet_of(first), "&dryrun=true", 400)["field"] == "dryrun"
    too_low = load("1e2".join(sheet_of(first).rsplit("1e3", 1)), status=422)
    assert [problem["line"] for problem in too_low["problems"]] == [MAX_SEAMS + 1]
    too_many = load(sheet_of(revision("d", range(MAX_SEAMS + 1))), status=422)
    assert [problem["line"] for problem in too_many["problems"]] == [MAX_SEAMS + 2]
    check_fixture_has(third)


def check_awkward_sheets():
    """Each of these takes far more memory or time to read than its size suggests."""
    def fill(start, filler, end=""):
        return start + filler * ((MAX_BYTES - len(start) - len(end)) // len(filler)) + end

    half = "," * (MAX_BYTES // 2 - 100)
    for sheet, status in [
        (f"{HEADER}{half}\n{ROW}{half}", 200),
        (fill(f"{HEADER}\n{ROW}.", "1"), 200),
        (fill(f'{HEADER},note\n{ROW},"', "\n", '"'), 200),
        (fill("", ","), 422),
        (fill("", "x,"), 422),
        (fill("", "label,"), 422),
        (fill("", " ", f"{HEADER}\n{ROW}"), 200),
        (fill("", "X,", "Step"), 422),
        (fill(f"{HEADER}\n", ","), 422),
        (fill(f"{HEADER}\n", "x\n"), 422),
        (fill(f"{HEADER}\n", "W", ROW), 422),
    ]:
        load(sheet, "&dry_run=true", status)


def check_loads_at_once():
    sheets = [sheet_of(revision(name)) for name in "efg"]
    with concurrent.futures.ThreadPoolExecutor() as pool:
        loads = [pool.submit(load, sheet) for sheet in sheets]
        is_last = False
        while not is_last:
            is_last = all(each.done() for each in loads)
            seams = welds("true")
            assert len(seams) == MAX_SEAMS and len({seam["process"] for seam in seams}) == 1
    assert all(each.result()["unchanged"] == 0 for each in loads)


with running_server():
    check_largest_loads()
    check_awkward_sheets()
    check_loads_at_once()
    admin.text("POST", "/seams", {"label": "x" * 65_536}, 413)
