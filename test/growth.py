#!/usr/bin/env python3
"""Checks that a long list in the account doesn't multiply the work for each reading."""
import json
import os
import resource
import subprocess
import tempfile
from datetime import datetime, timedelta, timezone

STEP = timedelta(minutes=15)


def interval_starts(months):
    start = datetime(2016, 1, 1, tzinfo=timezone.utc)
    end = start.replace(year=2016 + months // 12, month=1 + months % 12)
    return [start + STEP * index for index in range((end - start) // STEP)]


def rebill(starts, feeds=("A",), excusals=(), corrected=()):
    """Rebills readings of 1 kW at $1 a kW. Returns the total, and the CPU time for each byte."""
    account = {
        "contract": {
            "time_zone": "UTC",
            "interval_minutes": 15,
            "first_month": "2016-01",
            "feeds": feeds,
            "ratchet": {"percent": 80, "look_back_months": 11},
            "rates": {"2016-01": 1},
        },
        "paid_bills": {f"{start:%Y-%m}": 0 for start in starts[::96]},
        "corrections": {"excusals": excusals, "readings": corrected},
    }
    with open("account.json", "w") as file:
        json.dump(account, file)
    with open("readings.csv", "w") as file:
        file.write("start,feed,kw\n")
        for start in map(datetime.isoformat, starts):
            file.writelines(f"{start},{feed},1\n" for feed in feeds)

    files = ["account.json", "readings.csv"]
    before = resource.getrusage(resource.RUSAGE_CHILDREN).ru_utime
    output = subprocess.check_output([os.path.join(os.environ["BIN"], "rebill"), *files, "--json"])
    seconds = resource.getrusage(resource.RUSAGE_CHILDREN).ru_utime - before
    return json.loads(output)["total"], seconds / sum(map(os.path.getsize, files))


def check(name, expected_total, *arguments, **lists):
    """Compares CPU time with a plain account's, so that a slow or busy machine passes too."""
    total, cost = rebill(*arguments, **lists)
    print(f"{name}: {cost / plain_cost:.1f} times a plain account's time for each byte")
    return total == expected_total and cost < 5 * plain_cost


def excusals_of(starts):
    return [{"start": start.isoformat(), "end": (start + STEP).isoformat()} for start in starts]


scratch = tempfile.TemporaryDirectory()
os.chdir(scratch.name)

ten_years = interval_starts(120)
nights = [start for start in ten_years if not 8 <= start.hour < 20]
raised = [{"start": start.isoformat(), "feed": "A", "kw": 2} for start in nights]
racks = [f"rack-{number:04}" for number in range(8000)]
rest_of_january = {"start": ten_years[48].isoformat(), "end": "2016-02-01T00:00:00Z"}
_, plain_cost = rebill(ten_years, feeds=["A", "B"])

results = [
    check("every night's intervals excused", 120, ten_years, excusals=excusals_of(nights)),
    check("every night's readings corrected", 240, ten_years, corrected=raised),
    check("a feed for each rack", 8000, ten_years[:48], feeds=racks, excusals=[rest_of_january]),
]
assert all(results), results
