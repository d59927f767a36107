// These tests run the real main on a simulated machine.
import server/scenarios { CommandResult, run_command, start_command, write_file }

const account_bytes: [u8] = embed "../../example/account.json"
const readings_bytes: [u8] = embed "../../example/readings.csv"

fn account() -> Text { account_bytes.utf8_lossy() }
fn readings() -> Text { readings_bytes.utf8_lossy() }

fn with_tool(scene: fn()) {
  scenarios.run(
    main,
    autostart: false,
    files: [("account", account()), ("readings", readings())],
    scene,
  )
}

// Runs the example after a change to one of its files.
fn run_changed(file: Str, text: Str, replacement: Str) -> CommandResult {
  original = if file == "account" { account() } else { readings() }
  write_file(file, original.replace(text, replacement))
  result = run_command("account readings --allow-gaps")
  write_file(file, original)
  result
}

fn failure(exit_code: u8, message: Str) -> CommandResult {
  CommandResult { exit_code, stderr: "rebill: {message}\n" }
}

const example_table = """
  Month    Peak kW  Minimum kW  Billed kW        Due        Paid        Adjustment  Controlled by
  2026-01    2,750       3,000      3,000  55,500.00   55,500.00         no change  contract minimum
  2026-02    4,400       3,000      4,400  81,400.00  111,000.00  refund 29,600.00  peak at 2026-02-24T11:30:00-06:00
  2026-03    3,300       3,520      3,520  65,120.00   88,800.00  refund 23,680.00  ratchet on 4,400 kW at 2026-02-24T11:30:00-06:00
  2026-04    3,750       3,520      3,750  69,375.00   88,800.00  refund 19,425.00  peak at 2026-04-21T15:00:00-05:00
  2026-05    3,450       3,520      3,520  65,120.00   88,800.00  refund 23,680.00  ratchet on 4,400 kW at 2026-02-24T11:30:00-06:00
  2026-06    4,100       3,000      4,100  87,125.00   82,875.00   charge 4,250.00  peak at 2026-06-23T16:00:00-05:00

  Total: refund 92,135.00

  """

test "the example prints its statement" with scenarios {
  with_tool(() => {
    expect run_command("account readings --allow-gaps") == CommandResult { stdout: example_table }
  })
}

test "--json prints the same statement, with refunds below zero" with scenarios {
  february = `"start":"2026-02-24T11:30:00-06:00","kw":4400`
  months = [
    `{"month":"2026-01","peak_kw":2750,"minimum_kw":3000,"billed_kw":3000,"due":55500.00,`,
    `"paid":55500.00,"adjustment":0.00,"control":{"type":"contract_minimum"}},`,
    `{"month":"2026-02","peak_kw":4400,"minimum_kw":3000,"billed_kw":4400,"due":81400.00,`,
    `"paid":111000.00,"adjustment":-29600.00,"control":{"type":"peak",` + february + "}},",
    `{"month":"2026-03","peak_kw":3300,"minimum_kw":3520,"billed_kw":3520,"due":65120.00,`,
    `"paid":88800.00,"adjustment":-23680.00,"control":{"type":"ratchet",` + february + "}},",
  ]
  with_tool(() => {
    result = run_command("account readings --allow-gaps --json")
    expect result.exit_code == 0
    expect result.stdout.starts_with(`{"months":[` + months.join(""))
    expect result.stdout.ends_with(`"kw":4100}}],"total":-92135.00}` + "\n")
  })
}

test "a month that's wholly excused has no peak, and still pays its minimum" with scenarios {
  with_tool(() => {
    whole_march = `{"start": "2026-03-01T00:00:00-06:00", "end": "2026-04-01T00:00:00-05:00"},`
    write_file("outage", account().replace(`"excusals": [`, `"excusals": [` + whole_march))
    expect run_command("outage readings --allow-gaps").stdout
      .contains("2026-03        -       3,520      3,520")
    expect run_command("outage readings --allow-gaps --json").stdout
      .contains(`"2026-03","minimum_kw":3520`)
  })
}

test "readings can come in several files, which may overlap" with scenarios {
  with_tool(() => {
    write_file("north", readings().lines().filter(line => not line.contains("south")).join("\r\n"))
    write_file("south", readings().lines().filter(line => not line.contains("north")).join("\n"))
    expect run_command("account south north north --allow-gaps")
      == CommandResult { stdout: example_table }
  })
}

test "inputs that don't fit together exit with 1" with scenarios {
  with_tool(() => {
    expect run_command("account readings") == failure(
      1,
      "there are no readings at 2026-01-01T00:00:00-06:00; supply them, excuse the interval or allow gaps",
    )
    expect run_changed("readings", "south,1350", "west,1350")
      == failure(1, `the contract has no feed called "west"`)
  })
}

test "a file that can't be read exits with 2, and says where" with scenarios {
  with_tool(() => {
    expect run_command("account x") == failure(2, `"x": no such file or folder`)
    expect run_command("account").exit_code == 2
    expect run_changed("account", "excusals", "excused")
      == failure(2, `account: "corrections": line 19: the name at column 5 isn't allowed here`)
    expect run_changed("account", `"2026-03"`, `"2026-04"`)
      == failure(2, `account: "paid_bills.*, line 14": appears twice`)
    expect run_changed("account", `"percent": 80`, `"percent": 101`)
      == failure(2, `account: "contract.ratchet.percent": must be 0 to 100`)
    expect run_changed("account", `"north"`, `"south"`)
      == failure(2, `account: "contract.feeds": must name one or more feeds, each once`)
    expect run_changed("readings", "10:15:00-06:00", "10:15:00") == failure(
      2,
      `readings: start: must be a date and time, such as 2026-01-02T03:04:05Z, on line 2`,
    )
    expect run_changed("readings", "1350", "") == failure(
      2,
      `readings: kw: is empty, but must be a number with at most 6 decimal places, on line 3`,
    )
  })
}

test "a reader that goes away ends the tool with 141" with scenarios {
  with_tool(() => {
    process = start_command("account readings --allow-gaps")
    process.close_output()
    expect process.wait_for_exit(1m) == 141
  })
}
