// Finds the stability and the margins of a feedback loop from its frequency response.

pub module

import ./src/complex

pub type Complex = complex.Complex
