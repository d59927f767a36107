// Writes a statement out, with its times on the site's clock.
import unicode
import ./calendar { Calendar }
import ./ratchet { Control }
import ./rebilling { Statement }
import ./units { Usd }

pub fn as_table(statement: Statement, calendar: Calendar) -> Text {
  var rows: List<List<Text>> = [
    ["Month", "Peak kW", "Minimum kW", "Billed kW", "Due", "Paid", "Adjustment", "Controlled by"],
  ]
  for line in statement.lines {
    rows.push([
      "{line.bill.month}",
      line.demand.peak?.kw.with_commas() else "-",
      line.demand.minimum_kw.with_commas(),
      line.demand.billed_kw.with_commas(),
      line.due.text().with_commas(),
      line.bill.paid.text().with_commas(),
      describe_adjustment(line.adjustment),
      describe_control(line.demand.control, calendar),
    ])
  }

  columns = unicode.format_table(rows, [:left, :right, :right, :right, :right, :right, :right])
  "{columns}\nTotal: {describe_adjustment(statement.total)}\n"
}

fn describe_adjustment(adjustment: Usd) -> Text {
  if adjustment == 0 { return "no change" }
  direction = if adjustment < 0 { "refund" } else { "charge" }
  "{direction} {adjustment.abs().text().with_commas()}"
}

fn describe_control(control: Control, calendar: Calendar) -> Text {
  match control {
    :peak(own) => "peak at {calendar.text(own.start)}"
    :ratchet(earlier) =>
      "ratchet on {earlier.kw.with_commas()} kW at {calendar.text(earlier.start)}"
    :contract_minimum => "contract minimum"
  }
}
