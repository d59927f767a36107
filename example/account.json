{
  "contract": {
    "time_zone": "America/Chicago",
    "interval_minutes": 15,
    "first_month": "2026-01",
    "feeds": ["north", "south"],
    "ratchet": {"percent": 80, "look_back_months": 3, "minimum_kw": 3000},
    "rates": {"2026-01": 18.50, "2026-06": 21.25}
  },
  "paid_bills": {
    "2026-01": 55500.00,
    "2026-02": 111000.00,
    "2026-03": 88800.00,
    "2026-04": 88800.00,
    "2026-05": 88800.00,
    "2026-06": 82875.00
  },
  "corrections": {
    "excusals": [
      {"start": "2026-02-10T14:00:00-06:00", "end": "2026-02-10T14:30:00-06:00", "reason": "generator test"}
    ],
    "readings": [
      {"start": "2026-06-23T16:00:00-05:00", "feed": "south", "kw": 2100}
    ]
  }
}
