// The problems that generated tests draw: a climb of one severity, and a design of several ways.
import random
import ./rare { Input, Options }
import ./test/helpers/problems { normals }
import ./test/helpers/runs { Run, run }

pub type Shape = smooth | stepped | capped | plateau | two_sided | cliff
pub type BatchSize = Int where 2 <= it <= 40
pub type Percent = Int where 1 <= it <= 99
pub type Goal = Int where -2 <= it <= 8

pub data DrawnClimb { shape: Shape, seed: u32, batch_size: BatchSize, percent: Percent, goal: Goal }

pub fn DrawnClimb.severity(self, x: [F64]) -> F64 {
  match @shape {
    :smooth => x[0] + x[1]
    :stepped => (x[0] + x[1]).floor()
    :capped => min(x[0], 2.0)
    :plateau => max(x[0] - 1.0, 0.0)
    :two_sided => (x[0] * x[1]).abs()
    :cliff => if x[1] < 0.0 { -F64.infinity() } else if x[0] > 2.0 { F64.infinity() } else { x[0] }
  }
}

pub fn DrawnClimb.fails_at(self) -> F64 { F64(@goal) }

pub fn DrawnClimb.options(self) -> Options {
  Options { batch_size: @batch_size, keep_fraction: F64(@percent) / 100.0, give_up_below: 1e-6 }
}

pub fn DrawnClimb.run(self) -> Run { @run_with(normals(2), @options()) }

pub fn DrawnClimb.run_with(self, inputs: [Input], options: Options) -> Run {
  run(inputs, x => @severity(x), @fails_at(), options, random.new(@seed))
}
