// Saving intervals and bars as JSON, as a caller sees it.

import json
import ../overlaps { Interval, fit_to_width }
import ./sites { pottery }

test "intervals are written, read back and fitted, and so are their bars" {
  saved = json.encode(pottery())
  expect saved == `[{"first":0,"last":0},{"first":0,"last":1},{"first":1,"last":1}]`

  bars = fit_to_width(json.decode<List<Interval>>(saved), 10)
  expect json.encode(bars) == `[{"first":0,"last":4},{"first":0,"last":9},{"first":5,"last":9}]`
}

test "any intervals are written as just their two ends, and read back as they were" (
  intervals: List<Interval>,
) {
  objects = intervals.map(each => "\{\"first\":{each.first},\"last\":{each.last}}")
  saved = json.encode(intervals)
  expect saved == "[{objects.join(",")}]"
  expect json.decode<List<Interval>>(saved) == intervals
}

test "a backward interval is read back, and only refused when it's fitted" {
  intervals = json.decode<List<Interval>>(`[{"first":0,"last":1},{"first":3,"last":2}]`)
  expect fit_to_width(intervals, 10) fails :bad_interval(1)
}

test "an empty list is written and read back" {
  expect json.encode(List<Interval>()) == "[]"
  expect json.decode<List<Interval>>("[]").is_empty()
}

test "an end that's missing or isn't a whole number is refused, and never guessed at" {
  saved = each(`{"first":1}`, `{"last":1}`, `{"first":1,"last":1.5}`, `{"first":null,"last":1}`)
  expect json.decode<Interval>(saved) fails json.Error { .. }
}
