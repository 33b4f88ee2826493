// Saving intervals and bars as JSON, as a caller sees it.

import json
import ../overlaps { Interval, arrange_named, fit_to_width }

test "intervals are written, read back and fitted, and so are their bars" {
  styles = ["plain", "corded", "glazed"]
  found_together = [("plain", "corded"), ("corded", "glazed")]
  :intervals(intervals) = arrange_named(styles, found_together) else panic("refused")
  saved = json.encode(intervals)
  expect saved == `[{"first":0,"last":0},{"first":0,"last":1},{"first":1,"last":1}]`

  bars = fit_to_width(json.decode<List<Interval>>(saved), 10)
  expect json.encode(bars) == `[{"first":0,"last":4},{"first":0,"last":9},{"first":5,"last":9}]`
}
