#!/usr/bin/env python3
"""Rebills ten years of 15-minute readings on eight feeds (2.8 million rows) with the built program,
and compares all that it prints with a calculation of its own."""
import json
import os
import random
import subprocess
import tempfile
import time
from datetime import datetime, timedelta, timezone
from decimal import ROUND_HALF_UP, Decimal
from zoneinfo import ZoneInfo

ZONE = ZoneInfo("America/Chicago")
STEP = timedelta(minutes=15)
FEEDS = [f"feed-{number}" for number in range(8)]
LOOK_BACK = 11
RATE = Decimal("18.4375")
PAID = 400_000


def rounded(value, places="1"):
    return value.quantize(Decimal(places), ROUND_HALF_UP)


def local_times():
    moment = datetime(2016, 1, 1, tzinfo=ZONE).astimezone(timezone.utc)
    while (local := moment.astimezone(ZONE)).year < 2026:
        yield local.isoformat(), (moment + STEP).isoformat()
        moment += STEP


def write_inputs():
    """Writes the files, and returns each month's peak as (kW, start)."""
    rng = random.Random(1)
    files = [open(f"{feed}.csv", "w") for feed in FEEDS]
    for file in files:
        file.write("start,feed,kw\n")

    peaks, excusals, corrected = {}, [], []
    for start, end in local_times():
        scale = 3 if rng.random() < 0.002 else 1
        tenths = [int(rng.random() * 25_000) * scale for _ in FEEDS]
        for file, feed, draw in zip(files, FEEDS, tenths):
            file.write(f"{start},{feed},{draw / 10}\n")

        if scale > 1 and rng.random() < 0.7:
            excusals.append({"start": start, "end": end})
            continue
        if scale > 1 and rng.random() < 0.3:
            tenths[0] = rng.randrange(90_000)
            corrected.append({"start": start, "feed": FEEDS[0], "kw": tenths[0] / 10})

        kw = (sum(tenths) + 5) // 10
        if kw > peaks.get(start[:7], (-1,))[0]:
            peaks[start[:7]] = (kw, start)

    for file in files:
        file.close()

    contract = {
        "time_zone": ZONE.key,
        "interval_minutes": 15,
        "first_month": "2016-01",
        "feeds": FEEDS,
        "ratchet": {"percent": 75, "look_back_months": LOOK_BACK},
        "rates": {"2016-01": float(RATE)},
    }
    account = {
        "contract": contract,
        "paid_bills": {month: PAID for month in peaks},
        "corrections": {"excusals": excusals, "readings": corrected},
    }
    with open("account.json", "w") as file:
        json.dump(account, file)
    return peaks


def expected_months(peaks):
    history = list(peaks.values())
    for index, (month, (kw, start)) in enumerate(peaks.items()):
        window = history[max(0, index - LOOK_BACK) : index]
        highest, highest_start = max(window, key=lambda peak: peak[0], default=(0, None))
        minimum = rounded(highest * Decimal("0.75"))
        due = rounded(max(kw, minimum) * RATE, "0.01")
        own = {"type": "peak", "start": start, "kw": kw}
        ratchet = {"type": "ratchet", "start": highest_start, "kw": highest}
        yield {
            "month": month,
            "peak_kw": kw,
            "minimum_kw": minimum,
            "billed_kw": max(kw, minimum),
            "due": due,
            "paid": PAID,
            "adjustment": due - PAID,
            "control": own if kw >= minimum else ratchet,
        }


scratch = tempfile.TemporaryDirectory()
os.chdir(scratch.name)

expected = list(expected_months(write_inputs()))
assert len(expected) == 120
assert {month["control"]["type"] for month in expected} == {"peak", "ratchet"}

began = time.monotonic()
rebill = os.path.join(os.environ["BIN"], "rebill")
command = [rebill, "account.json", *(f"{feed}.csv" for feed in FEEDS), "--json"]
statement = json.loads(subprocess.check_output(command), parse_float=Decimal)
print(f"rebilled in {time.monotonic() - began:.1f} s")

found = statement["months"]
assert found == expected, [pair for pair in zip(found, expected) if pair[0] != pair[1]]
assert statement["total"] == sum(month["adjustment"] for month in expected)
