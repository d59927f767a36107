// Writes a statement out, with its times on the site's clock.
import json { Json }
import rebilling { Calendar, Control, Kw, Statement, Usd }
import time { YearMonth }
import unicode

pub fn as_table(statement: Statement, calendar: Calendar) -> Text {
  var rows: List<List<Text>> = [
    ["Month", "Peak kW", "Minimum kW", "Billed kW", "Due", "Paid", "Adjustment", "Controlled by"],
  ]
  for line in statement.lines {
    rows.push([
      "{line.bill.month}",
      line.demand.peak?.kw.with_commas() else "-",
      line.demand.minimum_kw.with_commas(),
      line.demand.billed_kw.with_commas(),
      line.due.text().with_commas(),
      line.bill.paid.text().with_commas(),
      describe_adjustment(line.adjustment),
      describe_control(line.demand.control, calendar),
    ])
  }

  columns = unicode.format_table(rows, [:left, :right, :right, :right, :right, :right, :right])
  "{columns}\nTotal: {describe_adjustment(statement.total)}\n"
}

fn describe_adjustment(adjustment: Usd) -> Text {
  if adjustment == 0 { return "no change" }
  direction = if adjustment < 0 { "refund" } else { "charge" }
  "{direction} {adjustment.abs().text().with_commas()}"
}

fn describe_control(control: Control, calendar: Calendar) -> Text {
  match control {
    :peak(own) => "peak at {calendar.text(own.start)}"
    :ratchet(earlier) =>
      "ratchet on {earlier.kw.with_commas()} kW at {calendar.text(earlier.start)}"
    :contract_minimum => "contract minimum"
  }
}

data JsonStatement { months: List<JsonMonth>, total: Usd }

data JsonMonth {
  month: YearMonth,
  peak_kw: Kw?,
  minimum_kw: Kw,
  billed_kw: Kw,
  due: Usd,
  paid: Usd,
  adjustment: Usd,
  control: JsonControl,
}

type JsonControl = peak(JsonInterval) | ratchet(JsonInterval) | contract_minimum
data JsonInterval { start: Text, kw: Kw }

JsonStatement is Json
JsonControl is Json { tag = :member("type") }

pub fn as_json(statement: Statement, calendar: Calendar) -> Text {
  months = statement.lines.map(line => JsonMonth {
    month: line.bill.month,
    peak_kw: line.demand.peak?.kw,
    minimum_kw: line.demand.minimum_kw,
    billed_kw: line.demand.billed_kw,
    due: line.due,
    paid: line.bill.paid,
    adjustment: line.adjustment,
    control: json_control(line.demand.control, calendar),
  })

  json.encode(JsonStatement { months, total: statement.total }) + "\n"
}

fn json_control(control: Control, calendar: Calendar) -> JsonControl {
  match control {
    :peak(own) => :peak(JsonInterval { start: calendar.text(own.start), kw: own.kw })
    :ratchet(earlier) =>
      :ratchet(JsonInterval { start: calendar.text(earlier.start), kw: earlier.kw })
    :contract_minimum => :contract_minimum
  }
}
