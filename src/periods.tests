test "whole periods have to fall short of the delay by more than a millionth of it" {
  period = each(1.0, 0.001, 15.0)
  count = each(1, 3, 1000)
  expect short_of(F64(count) * period * each(0.9999, 1.0, 1.0 + 0.99e-6), period)
    == :at_most(count - 1)
  expect short_of(F64(count) * period * (1.0 + 1.01e-6), period) == :at_most(count)
}

test "a millionth of a long delay is more than one period" {
  expect short_of(10_000_000.5, 1.0) == :at_most(9_999_990)
}

test "no delay is no periods, and only an infinite one has no limit" {
  expect short_of(each(0.0, 5e-324), 2.0) == :at_most(0)
  expect short_of(F64.infinity(), 2.0) == :unlimited
  expect short_of(1e300, each(1.0, 1e-300)) == :at_most(Int.max_value())
}

test "a problem names its number" {
  expect "{PeriodProblem.bad_period(-1.5)}".contains("-1.5")
  expect "{PeriodProblem.frequency_too_high(3.2)}".contains("3.2")
}
