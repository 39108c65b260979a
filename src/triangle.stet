// The shape by which a pulse's swell is shared among its periods, or among its directions.

import ./vector { partway }

// It rises straight from nothing at `low` to its peak, and falls straight to nothing at `high`.
// Either side may be 0 wide.
pub data Triangle { low: F64, peak: F64, high: F64 }

// The value that has this share of the triangle below it.
pub fn Triangle.value_at(self, share: F64) -> F64 {
  claim if @low <= @peak <= @high { @low <= result <= @high }

  if @low == @high { return @peak }

  rising = @share_below_peak()
  if share < rising {
    partway(@low, @peak, (share / rising).sqrt())
  } else {
    partway(@high, @peak, ((1.0 - share) / (1.0 - rising)).sqrt())
  }
}

// The share of the triangle that's below a value.
pub fn Triangle.share_below(self, value: F64) -> F64 {
  if value <= @low { return 0.0 }
  if value >= @high { return 1.0 }

  rising = @share_below_peak()
  if value < @peak {
    rising * ((value - @low) / (@peak - @low)).powi(2)
  } else {
    1.0 - (1.0 - rising) * ((@high - value) / (@high - @peak)).powi(2)
  }
}

fn Triangle.share_below_peak(self) -> F64 { (@peak - @low) / (@high - @low) }
