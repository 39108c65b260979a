// What the library refuses, and the range of each number that it's given.

// The ranges are wider than any real sea needs. They keep the arithmetic finite, and catch the NaNs
// and fill values that data feeds send, so they have to stop short of marks such as 99 and -9999.
pub table Quantity  | low: F64 | high: F64 {
  cell_size         | 0.1      | 1e6
  depth             | -9000.0  | 20000.0
  coordinate        | -1e8     | 1e8
  width             | 1.0      | 1e8
  direction         | 0.0      | 360.0
  spread            | 0.0      | 80.0
  height            | 0.0      | 50.0
  period            | 1.0      | 50.0
  tide              | -50.0    | 50.0
  breaking_fraction | 0.01     | 10.0
  fade_height       | 1e-6     | 100.0
  halving_distance  | 1.0      | 1e12
  packets_per_hour  | 1.0      | 1e7
  radius            | 1.0      | 1e6
  period_below      | 0.0      | 49.0
  period_above      | 0.0      | 49.0
  scatter           | 0.0      | 80.0
  correction        | -80.0    | 80.0
}

// Why a call was refused. A call that's refused changes nothing.
pub type Problem =
  // This number is outside its range, or is NaN.
  | out_of_range(Quantity)
  // The depth at this index is out of range, or is NaN.
  | bad_depth(Int)
  // The map has no cells, or there isn't one depth for each.
  | wrong_map_size
  // The spot at this index is off the map, or its radius is out of range.
  | bad_spot(Int)
  // The pulse lasts for less than an hour, or its end is past what an integer can hold.
  | bad_duration
  // The pulse starts in an hour that has already been run, or before hour 0.
  | hour_is_past
  // The pulse's band reaches under the shortest period that's allowed, or over the longest.
  | band_too_short
  | band_too_long
  // The pulse's scatter and spread add up to more than either may be.
  | scatter_too_wide
  // The correction of the spot at this index is out of range, or is NaN.
  | bad_correction(Int)

Problem is Shown {
  fn text(self) -> Text {
    match self {
      :out_of_range(quantity) => "{quantity.name} must be {quantity.range_text()}"
      :bad_depth(index) => "depth {index} must be {Quantity.depth.range_text()}"
      :wrong_map_size => "the map must have at least one cell, and one depth for each"
      :bad_spot(index) =>
        "spot {index} must be on the map, with a radius {Quantity.radius.range_text()}"
      :bad_duration =>
        "a pulse must last for at least an hour, and end at an hour that fits in 64 bits"
      :hour_is_past => "a pulse can't start in an hour that's past"
      :band_too_short => "a pulse's band can't go under {Quantity.period.low} s"
      :band_too_long => "a pulse's band can't go over {Quantity.period.high} s"
      :scatter_too_wide =>
        "a pulse's scatter and spread can't add up to more than {Quantity.scatter.high} degrees"
      :bad_correction(index) =>
        "spot {index} must have a correction {Quantity.correction.range_text()}"
    }
  }
}

fn Quantity.range_text(self) -> Text { "from {@low} to {@high}" }

pub fn Quantity.allows(self, value: F64) -> Bool { @low <= value <= @high }

pub fn check(quantity: Quantity, value: F64) fails Problem {
  claim succeeds == quantity.allows(value)

  if not quantity.allows(value) { fail :out_of_range(quantity) }
}
