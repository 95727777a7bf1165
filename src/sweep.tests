import random
import ./helpers { given_of, steps_of }
import ./trail { follow }

const coarse = Sweep { low: 0.01, high: 100.0, per_decade: 10 }

test "no step turns by more than 5°, or by more than a smaller max_turn" {
  max_turn = each(0.5, 4.0, 5.0, 90.0)
  steps = steps_of(sample(s => 1.4 * (-s).exp() / s, coarse, Limits { max_turn }))
  limit = min(max_turn, 5.0)
  expect steps.all(
    step => step.turn().abs() <= limit and step.turn_around_minus_one().abs() <= limit
  )
  expect steps.any(step => step.turn().abs() > 0.9 * limit)
}

test "no step changes the gain by more than 1.1 times, even where the phase stands still" {
  power = each(-3.5, 3.5, 20.0)
  samples =
    sample(s => Complex { re: s.im.pow(power), im: 0.0 }, coarse, Limits { noise_floor: 0.0 })
  expect steps_of(samples).all(step => 1.0 / 1.1 <= step.to.gain / step.from.gain <= 1.1)
}

test "the gain is followed down to the floor or to 1e-6, whichever is lower, and no further" {
  noise_floor = each(1e-9, 1e-6, 1e-3, 0.5, 0.999)
  power = each(-6.0, 6.0)
  samples = sample(s => Complex { re: s.im.pow(power), im: 0.0 }, coarse, Limits { noise_floor })

  // The largest gain in any step that changes it by more than 1.1 times is just below that level.
  most = steps_of(samples)
      .filter(step => not (1.0 / 1.1 <= step.to.gain / step.from.gain <= 1.1))
      .map(step => max(step.from.gain, step.to.gain))
      .max()
    else panic("the smallest gains aren't followed")
  level = min(noise_floor, 1e-6)
  expect level / 4.0 < most <= level
}

test "a flat response is sampled from one end of the band to the other, at the stated density" {
  per_decade = each(10, 33, 500)
  gain = each(0.0, 0.5)
  samples = sample(_ => Complex { re: gain, im: 0.0 }, Sweep { ..coarse, per_decade }, Limits {})
  expect samples.first()?.frequency == 0.01 and samples.last()?.frequency == 100.0

  widest = steps_of(samples).map(Step.spacing).max() else panic("there are steps")
  expect widest.log10().is_near(1.0 / F64(per_decade), 1e-12)
}

test "a spin that's in the noise takes no more samples than a flat response" {
  spinning = sample(s => 0.01 * (-s).exp(), coarse, Limits { noise_floor: 0.1 })
  expect spinning.size == sample(_ => Complex { re: 0.5, im: 0.0 }, coarse, Limits {}).size
}

test "a crossover is pinned down to a millionth of its frequency" {
  steps = steps_of(sample(s => 0.5 * (-s).exp() / s, coarse, Limits {}))
  crossing = steps.filter(step => step.at_unit_gain() is not none or step.passage() is not none)
  expect crossing.size == 17 and crossing.all(step => step.spacing().ln() < 1.000001e-6)
}

test "a gain that's rounded to each side of the noise floor takes no more samples" {
  limits = Limits { noise_floor: 0.5 }
  on_floor = sample(s => 0.5 * (-0.001 * s).exp() * (s + 1) / (s + 1), coarse, limits)
  expect on_floor.any(found => found.gain > 0.5) and on_floor.any(found => found.gain < 0.5)
  expect on_floor.size == sample(_ => Complex { re: 0.5, im: 0.0 }, coarse, limits).size
}

test "no step of a smooth function is doubted, however its sharp modes crowd together" (
  seed: Int,
  is_floor_raised: Bool,
) {
  var rng = random.new(seed)
  modes = List.filled_by(20, _ => {
    pole = 1.0 + 0.3 * rng.float()
    (pole, pole * (0.997 + 0.006 * rng.float()))
  })

  limits = if is_floor_raised { Limits { noise_floor: 0.005 } } else { Limits {} }
  samples = sample(s => {
    var response = Complex { re: 0.01, im: 0.0 }
    for (pole, zero) in modes {
      response = response * (s * s + 2e-4 * s + zero * zero) / (s * s + 2e-4 * s + pole * pole)
    }

    response
  }, Sweep { low: 0.9, high: 1.5 }, limits)

  expect follow(given_of(samples, limits)).doubts == []
}
