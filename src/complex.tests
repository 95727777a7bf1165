import math { pi }

fn is_near(value: Complex, re: F64, im: F64) -> Bool {
  value.re.is_near(re, 1e-12) and value.im.is_near(im, 1e-12)
}

test "a transfer function can be written as it is on paper" {
  s = Complex.at_frequency(2.0)
  expect is_near(s + 1, 1.0, 2.0)
  expect is_near((s + 1) * (s - 3), -7.0, -4.0)
  expect is_near(5 / (s + 1), 1.0, -2.0)
  expect is_near(s.polynomial([1.0, 3.0, 2.0]), -2.0, 6.0)
  expect is_near(s.polynomial([]), 0.0, 0.0)
}

test "a delay turns the response clockwise" {
  expect is_near((-0.5 * Complex.at_frequency(pi)).exp(), 0.0, -1.0)
  expect is_near(Complex { re: 2.0.ln(), im: 0.0 }.exp(), 2.0, 0.0)
}

test "polar form reads back" {
  value = Complex.from_polar(2.0, -120.0)
  expect is_near(value, -1.0, -(3.0.sqrt()))
  expect value.abs().is_near(2.0, 1e-12) and value.degrees().is_near(-120.0, 1e-12)
}

test "dividing very large or very small numbers doesn't overflow" {
  scale = each(1e200, 1e-200)
  expect is_near(Complex { re: 0.0, im: 2.0 * scale } / Complex { re: scale, im: scale }, 1.0, 1.0)
}
