// Arithmetic on numbers as they're written in decimals, with the answer rounded to a float. So
// 0.3 - 0.1 - 0.2 is 0, and not a trace that would keep a link alive or make it impossible.
import big { Integer }

pub fn sum(a: F64, b: F64) -> F64 {
  (some(x), some(y)) = (Written.of(a), Written.of(b)) else return a + b
  exponent = min(x.exponent, y.exponent)
  Written { digits: x.digits_at(exponent).add(y.digits_at(exponent)), exponent }.to_float()
}

pub fn product(a: F64, b: F64) -> F64 {
  (some(x), some(y)) = (Written.of(a), Written.of(b)) else return a * b
  Written { digits: x.digits.mul(y.digits), exponent: x.exponent + y.exponent }.to_float()
}

// `from` and each further step that's below `to`, but no more than `max_count` numbers. Each is
// rounded just once, so no error builds up.
pub fn steps_below(from: F64, to: F64, step: F64, max_count: Size) -> List<F64> {
  (some(start), some(end), some(stride)) = (Written.of(from), Written.of(to), Written.of(step))
    else panic("only finite numbers have steps")
  exponent = min(start.exponent, min(end.exponent, stride.exponent))
  var steps = List<F64>(), next = Written { digits: start.digits_at(exponent), exponent }
  while steps.size < max_count and next.digits.compare(end.digits_at(exponent)) < 0 {
    steps.push(next.to_float())
    next.digits = next.digits.add(stride.digits_at(exponent))
  }

  steps
}

// A number with more than six decimals goes down to the next millionth, and any other is kept.
pub fn down_to_millionth(value: F64) -> F64 {
  claim result <= value or value.is_nan()

  (_, exponent) = value.decimal_digits() else return value
  if exponent >= -6 { return value }

  // The product may itself have been rounded up to a whole number.
  var millionths = (value * 1e6).floor()
  while millionths / 1e6 > value { millionths -= 1.0 }
  millionths / 1e6
}

// Subtracting from 0, unlike negating, never gives -0.
pub fn up_to_millionth(value: F64) -> F64 { 0.0 - down_to_millionth(-value) }

// The number digits × 10^exponent.
data Written { digits: Integer, exponent: Int }

// It's none for a number that isn't finite.
fn Written.of(value: F64) -> Written? {
  (digits, exponent) = try value.decimal_digits()
  Written { digits: Integer.from_int(digits), exponent }
}

fn Written.digits_at(self, lower_exponent: Int) -> Integer {
  @digits.mul(Integer.from_int(10).pow(@exponent - lower_exponent))
}

// It's infinite if it's too large for a float.
fn Written.to_float(self) -> F64 {
  "{@digits}e{@exponent}".to_float() else F64(@digits.sign()) * F64.infinity()
}

expect sum(0.1, 0.2) == 0.3 and product(0.1, 3.0) == 0.3
expect sum(1e308, 5e-324) == 1e308 and product(1e-300, 1e-300) == 0.0
expect sum(product(-1e300, 1e300), 1.0) == -F64.infinity()
expect down_to_millionth(-5e-324) == -0.000001 and "{up_to_millionth(-5e-324)}" == "0"
expect down_to_millionth(1e308) == 1e308 and up_to_millionth(F64.infinity()) == F64.infinity()
