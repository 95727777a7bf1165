import ./given { Given, Poles }
import ./limits { Limits }
import ./samples { Sample }
import ./steps { Step }

// Makes samples from (gain, phase) pairs, at the frequencies 1, 2, 4 and so on.
pub fn by_octaves(rows: [(F64, F64)]) -> List<Sample> {
  List.filled_by(rows.size, i => Sample {
    frequency: 2.0.powi(i),
    gain: rows[i].0,
    phase: rows[i].1,
  })
}

pub fn steps_of(samples: [Sample]) -> List<Step> {
  List.filled_by(samples.size - 1, i => Step { from: samples[i], to: samples[i + 1] })
}

// Makes samples from (gain, phase) pairs, at the frequencies 10, 11, 12 and so on.
pub fn closely(rows: [(F64, F64)]) -> List<Sample> {
  by_octaves(rows).map(sample => Sample { ..sample, frequency: 10.0 + sample.frequency.log2() })
}

// The poles play no part in whether a step can be followed.
pub fn given_of(rows: [Sample], limits: Limits = Limits {}) -> Given {
  Given(rows, Poles { unstable: 0 }, limits)
}
