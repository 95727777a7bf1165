test "limits that could hide a turn around -1 can't be chosen" {
  expect Turn.of(90.0) is not none and Turn.of(each(0.0, 90.1, F64.nan())) is none
  expect SmallGain.of(each(-0.1, 1.0, F64.nan())) is none
}
