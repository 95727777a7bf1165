test "a problem names its delay" {
  expect "{DelayProblem.bad_delay(-0.1)}"
    == "a delay has to be finite and 0 or more, and -0.1 isn't"
}
