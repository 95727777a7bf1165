// All that a caller has given, once it has been checked.
//
// Throughout src/, `rows` are as they were given, and so is any step that's passed with a `Given`.
// They don't have the delay in them. The `samples` of the curve that's judged do.

import ./delays { DeadTime }
import ./limits { Limits }
import ./samples { Sample, is_ascending, is_sound }
import ./sides { Phases, phases_of }

// What the response can't show about the open loop.
pub data Poles {
  // How many poles have a positive real part, or for a sampled loop are outside the unit circle. A
  // complex pair is two.
  unstable: Size,
  // How many poles are at the origin, or for a sampled loop at z = 1, less any zeros there. They
  // don't count as unstable.
  integrators: Int = 0,
}

pub type Given {
  pub readonly rows: List<Sample>,
  pub readonly phases: Phases,
  pub readonly poles: Poles,
  pub readonly limits: Limits,
  pub readonly period: F64?,  // Only a sampled loop has one.
  pub readonly dead_time: DeadTime,
}
  claim @rows.size >= 2 and is_ascending(@rows)
  claim every row in @rows { is_sound(row) }
  claim @phases == phases_of(@rows)

pub fn Given.new(
  take rows: List<Sample>,
  poles: Poles,
  limits: Limits,
  period: F64? = none,
  delay: F64 = 0.0,
) -> Given {
  proved require rows.size >= 2, is_ascending(rows), every row in rows { is_sound(row) }
  claim identical(result.rows, rows) and result.poles == poles
  claim identical(result.limits, limits) and identical(result.period, period)
  claim identical(result.dead_time, DeadTime(delay, rows, period))

  phases = phases_of(rows)
  dead_time = DeadTime(delay, rows, period)
  Given { rows, phases, poles, limits, period, dead_time }
}

// Returns the curve that's judged, which is the rows with the delay in them.
pub spec fn Given.samples(self) -> [Sample] {
  claim result.size == @rows.size
  claim every i, row in @rows {
    identical(result[i].frequency, row.frequency) and identical(result[i].gain, row.gain)
  }

  if @dead_time.delay == 0.0 { @rows } else { @rows.map(row => @dead_time.delayed_row(row)) }
}
