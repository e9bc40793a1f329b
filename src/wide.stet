// Numbers with about 32 digits, each kept as a float and the error of rounding it to that.

pub data Wide { high: F64, low: F64 }

// Returns the exact sum.
pub fn Wide.new(a: F64, b: F64 = 0.0) -> Wide {
  high = a + b
  share = high - a
  Wide { high, low: (a - (high - share)) + (b - share) }
}

pub fn Wide.plus(self, other: Wide) -> Wide {
  sum = Wide(@high, other.high)
  Wide(sum.high, sum.low + @low + other.low)
}

pub fn Wide.times(self, other: Wide) -> Wide {
  high = @high * other.high
  Wide(high, @high.mul_add(other.high, -high) + @high * other.low + @low * other.high)
}

pub fn Wide.ldexp(self, exponent: Int) -> Wide {
  Wide { high: @high.ldexp(exponent), low: @low.ldexp(exponent) }
}
