import ./samples { moment }

type Hour = Int where 0 <= it <= 12

fn at(hour: Int) -> Moment { moment("2026-01-01T00:00:00Z") + 1h * hour }

fn excused_hours(spans: [(Hour, Hour)]) -> List<Int> {
  excused = ExcusedTime.of(spans.map(((start, end)) => Excusal { start: at(start), end: at(end) }))
  List.filled_by(13, hour => hour).filter(hour => excused.has(at(hour)))
}

test "a short excusal inside a long one doesn't end it" {
  expect excused_hours([(9, 10), (2, 3), (1, 6), (1, 2)]) == [1, 2, 3, 4, 5, 9]
  expect excused_hours([]) == []
}
