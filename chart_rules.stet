// What a chart or an error means when intervals are fitted to a width. A chart has a bar for each
// interval, whose ends are columns.

pub module

import ./links { max_size }

pub const max_width = 1 << 30

// `bad_interval` holds the position of the first interval that no arrangement could have, and
// `too_narrow` the least width that would do, which is a column for each point.
pub type ChartError = bad_width | bad_interval(Int) | too_narrow(Int)

ChartError is Shown {
  fn text(self) -> Text {
    match self {
      :bad_width => "the width isn't from 1 to {max_width}"
      :bad_interval(at) => "the interval at index {at} runs backward or outside 0 to {max_size - 1}"
      :too_narrow(needed) => "the chart needs a width of at least {needed}"
    }
  }
}
