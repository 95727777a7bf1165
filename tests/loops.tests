// Loops whose stability is known without a Nyquist plot.
import margins { Complex, Poles }

// A real pole or a complex pair, of about this size.
pub type Root = Int where 1 <= it <= 12
pub data Mode { is_unstable: Bool, decay: Root, ringing: Root? }
pub type Modes = List<Mode> where 1 <= it.size <= 3
pub type Integrators = Int where 0 <= it <= 3

// The poles of an open loop, and those that it has once it's closed.
pub data Design { open: Modes, integrators: Integrators, closed: Modes }

// Polynomials have their highest power first. A design's coefficients are exact whole numbers.
pub data Loop { numerator: List<F64>, denominator: List<F64>, poles: Poles }

pub fn Loop.of(numerator: [F64], denominator: [F64], poles: Poles) -> Loop {
  Loop {
    numerator: List.filled(denominator.size - numerator.size, 0.0) + numerator,
    denominator,
    poles,
  }
}

// If the open loop's poles are the roots of D and the closed loop's those of C, then L = (C - D) /
// D.
pub fn Design.loop_of(self) -> Loop {
  var open = with_roots(@open) + List.filled(@integrators, 0.0), closed = with_roots(@closed)
  while open.size < closed.size { open = product(open, [1.0, 5.0]) }
  while closed.size < open.size { closed = product(closed, [1.0, 7.0]) }
  numerator = List.filled_by(open.size, i => closed[i] - open[i])
  zeros_at_origin = numerator.reversed().find_where(coefficient => coefficient != 0.0) else 0
  Loop {
    numerator,
    denominator: open,
    poles: Poles { unstable: unstable_in(@open), integrators: @integrators - zeros_at_origin },
  }
}

pub fn Design.closed_unstable(self) -> Int { unstable_in(@closed) }

pub fn Loop.at(self, s: Complex) -> Complex {
  s.polynomial(@numerator) / s.polynomial(@denominator)
}

fn unstable_in(modes: [Mode]) -> Int {
  modes.sum(mode => if not mode.is_unstable { 0 } else if mode.ringing is none { 1 } else { 2 })
}

fn with_roots(modes: [Mode]) -> List<F64> {
  var polynomial: List<F64> = [1.0]
  for mode in modes {
    decay = if mode.is_unstable { -F64(mode.decay) } else { F64(mode.decay) }
    polynomial = match mode.ringing {
      some(ringing) =>
        product(polynomial, [1.0, 2.0 * decay, decay * decay + F64(ringing * ringing)])
      none => product(polynomial, [1.0, decay])
    }
  }

  polynomial
}

pub fn product(left: [F64], right: [F64]) -> List<F64> {
  var out = List.filled(left.size + right.size - 1, 0.0)
  for i, a in left {
    for j, b in right { out[i + j] += a * b }
  }

  out
}

// Says whether the loop is stable with its gain multiplied by a factor, by Routh's test.
pub fn Loop.passes_routh(self, factor: F64) -> Bool {
  closed = List.filled_by(@denominator.size, i => @denominator[i] + factor * @numerator[i])
  var upper = List<F64>(), lower = List<F64>()
  for i, coefficient in closed {
    if i % 2 == 0 { upper.push(coefficient) } else { lower.push(coefficient) }
  }

  for _ in 1..closed.size {
    if lower[0] <= 0.0 { return false }
    lower.grow_to(upper.size, 0.0)
    next = List.filled_by(upper.size - 1, i => upper[i + 1] - upper[0] * lower[i + 1] / lower[0])
    upper = lower
    lower = next
  }

  true
}

// Returns the same open loop with a controller that makes it stable.
pub fn Design.stabilized(self) -> Design {
  Design { ..self, closed: @closed.map(mode => Mode { ..mode, is_unstable: false }) }
}

// This is stable for gains up to 8.
pub fn three_lags(gain: F64, s: Complex) -> Complex { gain / s.polynomial([1.0, 3.0, 3.0, 1.0]) }

// Dividing by this adds a resonance, and multiplying by it adds a notch.
pub fn resonance(s: Complex, frequency: F64, damping: F64) -> Complex {
  s * s + 2.0 * damping * frequency * s + frequency * frequency
}

// An integrator that acts once a period. It's stable for gains up to 2.
pub fn summing(gain: F64, z: Complex) -> Complex { gain / (z - 1) }

// Returns the polynomial whose roots are a pair of poles or zeros. It's 1 at frequency 0.
pub fn pair_polynomial(frequency: F64, damping: F64) -> List<F64> {
  [1.0 / (frequency * frequency), 2.0 * damping / frequency, 1.0]
}
