// A temperature with about 32 digits, held as the sum of two floats.
//
// The ends of a rigid joint differ by less than one float can show, and yet that difference is what
// gives the heat that crosses it.

// `kelvin` is the nearest float, which will do for anything but a difference.
pub type Temperature { pub readonly kelvin: F64, remainder_k: F64 = 0.0 }

pub fn Temperature.new(kelvin: F64) -> Temperature { Temperature { kelvin } }

pub fn Temperature.minus(self, other: Temperature) -> F64 {
  (@kelvin - other.kelvin) + (@remainder_k - other.remainder_k)
}

pub fn Temperature.plus(self, change_k: F64) -> Temperature {
  sum = exact_sum(@kelvin, change_k)
  exact_sum(sum.kelvin, sum.remainder_k + @remainder_k)
}

// Knuth's TwoSum. The remainder is just what rounding took from the sum, so don't simplify it.
fn exact_sum(a: F64, b: F64) -> Temperature {
  kelvin = a + b
  from_b = kelvin - a
  Temperature { kelvin, remainder_k: (a - (kelvin - from_b)) + (b - from_b) }
}

expect Temperature(300.0).plus(1e-20).minus(Temperature(300.0)) == 1e-20
expect Temperature(300.0).plus(1e-20).plus(-100.0).minus(Temperature(200.0)) == 1e-20
