// Finds the stability and the margins of a feedback loop from its frequency response.

pub module

import ./src/complex
import ./src/samples

pub type Complex = complex.Complex
pub type Sample = samples.Sample
pub type Problem = samples.Problem
