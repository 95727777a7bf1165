test "a problem names its delay" {
  expect "{DelayProblem.bad_delay(-0.1)}"
    == "a delay has to be finite and 0 or more, and -0.1 isn't"
  expect "{DelayProblem.not_whole_periods(20.0)}"
    == "a sampled loop's delay has to be a whole number of periods, and 20 isn't"
}

test "a delay may be a millionth of a period off, however many periods it is" {
  period = each(0.001, 0.1, 15.0)
  count = each(1.0, 3.0, 100_000.0)
  sign = each(1.0, -1.0)
  expect to_whole_periods((count + sign * 0.99e-6) * period, period) == count * period
  expect to_whole_periods((count + sign * 1.01e-6) * period, period) fails :not_whole_periods(_)
}

test "a delay that's just above 0 is no periods, but one that's just below is refused" {
  expect to_whole_periods(1e-7, 1.0) == 0.0
  expect to_whole_periods(-1e-7, 1.0) fails :bad_delay(_)
}

test "more periods than a float can hold are refused" {
  expect to_whole_periods(1e300, 1e-300) fails :not_whole_periods(_)
}
