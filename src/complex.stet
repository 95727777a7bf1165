// Complex numbers, with just what it takes to write down a loop's response.

pub data Complex { re: F64, im: F64 }

// This gives it + - * and /, with other Complex values and with floats.
pub Complex is vector (re as real)

// Returns s = jω, the point at which a transfer function gives its response to this frequency.
pub fn Complex.at_frequency(frequency: F64) -> Complex { Complex { re: 0.0, im: frequency } }

pub fn Complex.from_polar(size: F64, degrees: F64) -> Complex {
  radians = degrees.to_radians()
  Complex { re: size * radians.cos(), im: size * radians.sin() }
}

pub fn Complex.abs(self) -> F64 { @re.hypot(@im) }

// Returns the angle from the positive real axis, from -180 to 180.
pub fn Complex.degrees(self) -> F64 { @im.atan2(@re).to_degrees() }

pub fn Complex.times(self, other: Complex) -> Complex {
  Complex { re: @re * other.re - @im * other.im, im: @re * other.im + @im * other.re }
}

pub fn Complex.over(self, other: Complex) -> Complex {
  // The usual formula squares the divisor, which overflows for a high-order polynomial.
  size = other.abs()
  @times(Complex { re: other.re / size, im: -other.im / size }) / size
}

// Returns e to this power. A delay of t is `(-t * s).exp()`.
pub fn Complex.exp(self) -> Complex { Complex { re: @im.cos(), im: @im.sin() } * @re.exp() }

// Evaluates a polynomial here. The highest power comes first, so [1, 3, 2] is s² + 3s + 2.
pub fn Complex.polynomial(self, coefficients: [F64]) -> Complex {
  var value = Complex { re: 0.0, im: 0.0 }
  for coefficient in coefficients { value = value * self + coefficient }
  value
}
