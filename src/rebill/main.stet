// rebill ACCOUNT READINGS...
//
// Reads an account and its meter readings, passes them to the library, and prints the statement.
import cli
import csv
import io
import json
import rebilling { Account, Reading, rebill }
import system
import ./report

// Recalculates paid demand charges after past peaks are corrected or excused. ACCOUNT is a JSON
// file with the contract, the paid bills and the corrections. Each READINGS file is a CSV with the
// columns start, feed and kw.
data Options {
  account: cli.File,
  readings: Files,
  allow_gaps: Bool,  // take it that intervals with no readings weren't peaks
  json: Bool,        // print JSON in place of a table
}

type Files = List<cli.File> where not it.is_empty(), "needs at least one file"

Options is cli.Cli { account as "ACCOUNT", readings as "READINGS" }

// The ways that a run can fail. Each one holds the message for the user.
type Failure = refused(Text) | read_failed(Text) | write_failed(Text)

fn read_text(file: cli.File) -> Text {
  io.read_text(file.path()) catch e { fail Failure.read_failed("{e}") }
}

// The reading is strict, since a misspelled field would otherwise drop a term or a correction.
fn read_account(file: cli.File) -> Account {
  text = read_text(file)
  json.decode_strict<Account>(text) catch e { fail Failure.read_failed("{file.text()}: {e}") }
}

fn read_readings(file: cli.File) -> List<Reading> {
  text = read_text(file)
  csv.decode<Reading>(text, ',') catch e { fail Failure.read_failed("{file.text()}: {e}") }
}

fn write_statement(account: Account, readings: [Reading], options: Options) -> Text {
  statement = rebill(account, readings, if options.allow_gaps { :allowed } else { :refused })
  calendar = account.contract.calendar()
  if options.json {
    report.as_json(statement, calendar)
  } else {
    report.as_table(statement, calendar)
  }
}

fn run(options: Options) {
  account = read_account(options.account)
  var readings = List<Reading>()
  for file in options.readings { readings.append(read_readings(file)) }

  output = write_statement(account, readings, options) catch e { fail Failure.refused("{e}") }
  io.with_stdout(printer => printer(output)) catch e {
    fail Failure.write_failed("the output is incomplete: {e.text()}")
  }
}

// Prints the message on standard error, with any control characters escaped, and returns the code.
fn report_error(exit_code: u8, message: Str) -> u8 {
  io.report(exit_code, "rebill: {system.unquoted_line(message)}")
}

fn main() -> u8 {
  options = cli.read<Options>("rebill") catch e { return cli.report(e) }
  run(options) catch failure {
    return match failure {
      :refused(message) => report_error(1, message)
      :read_failed(message) => report_error(2, message)
      :write_failed(message) => report_error(3, message)
    }
  }

  0
}
