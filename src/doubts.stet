// The bands of frequencies that stand in the way of a verdict, and the reasons for them.

pub table Reason   | description: Str {
  turns_too_far    | "neighboring samples turn too far to follow"
  near_minus_one   | "the curve passes too near to -1 to tell on which side"
  gain_jumps       | "the gain changes by more than 20 dB between neighboring samples"
  wide_gap         | "neighboring samples are too far apart in frequency"
  sharp_peak       | "the gain peaks or dips too sharply between neighboring samples"
  unsettled_start  | "the samples start too high or not above the noise floor, or don't match the stated integrators"
  unsettled_end    | "the curve hasn't settled at the highest sample"
  out_of_samples   | "the sweep used up its max_samples before it got here"
  impossible_count | "the curve shows more unstable poles than were stated"
}

// A band of frequencies that stands in the way of a verdict.
pub data Doubt { low: F64, high: F64, reason: Reason }

// Adds a band, or widens the last one if the new one carries on from it for the same reason.
pub fn add_band(edit doubts: List<Doubt>, band: Doubt) {
  proved require band.low < band.high, every doubt in doubts { doubt.low < doubt.high }
  claim every doubt in doubts { doubt.low < doubt.high }
  claim doubts.size >= max(old doubts.size, 1)
  claim doubts[doubts.size - 1].low <= band.low and doubts[doubts.size - 1].high == band.high
  claim every i, before in old doubts {
    doubts[i].low == before.low and doubts[i].high >= before.high
  }

  if edit doubts.last() is some(last) and last.reason == band.reason and last.high == band.low {
    last.high = band.high
  } else {
    doubts.push(band)
  }
}
