// Estimates the odds of rare failures by subset simulation.

pub module
