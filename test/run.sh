#!/bin/sh
# Tests the output and exit codes of the built command.
set -eu

rebill=$BIN/rebill
scratch=$(mktemp -d)
trap 'rm -rf "$scratch"' EXIT
cd "$scratch"

# Runs a command, saves what it prints in the files out and err, and checks its exit code.
expect_exit() {
  expected_code=$1
  shift
  code=0
  "$@" > out 2> err || code=$?
  if [ "$code" != "$expected_code" ]; then
    echo "$*: expected exit code $expected_code, but got $code: $(cat err)"
    exit 1
  fi
}

expect_text() {
  grep -qF -- "$2" "$1" || { echo "expected '$2' in $1, but got: $(cat "$1")"; exit 1; }
}

cat > account.json <<'JSON'
{
  "contract": {
    "time_zone": "UTC", "interval_minutes": 15, "first_month": "2026-01", "feeds": ["A", "B"],
    "ratchet": {"percent": 80, "look_back_months": 11}, "rates": {"2026-01": 10}
  },
  "paid_bills": {"2026-01": 1000}
}
JSON
printf 'start,feed,kw\n2026-01-05T12:00:00Z,A,40\n2026-01-05T12:00:00Z,B,35\n' > readings.csv

expect_exit 0 "$rebill" account.json readings.csv --allow-gaps
expect_text out 'Total: refund 250.00'

expect_exit 1 "$rebill" account.json readings.csv
expect_text err 'there are no readings at 2026-01-01T00:00:00+00:00'

expect_exit 2 "$rebill" account.json missing
expect_text err 'no such file or folder'

expect_exit 0 "$rebill" --help
expect_text out usage
