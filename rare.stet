// Estimates the odds of rare failures by subset simulation.

pub module

import ./inputs

pub type Input = inputs.Input
pub type InvalidInput = inputs.InvalidInput
pub type Rank = inputs.Rank
