// The problems that generated tests draw: a climb of one severity, and a design of several ways.
import random
import ./rare { Input, Options }
import ./test/helpers/one_way { run }
import ./test/helpers/problems { normals }
import ./test/helpers/runs { DesignRun, Run }
import ./test/helpers/several_ways { run_design }

pub type Shape = smooth | stepped | capped | plateau | two_sided | cliff
pub type BatchSize = Int where 2 <= it <= 40
pub type Percent = Int where 1 <= it <= 99
pub type Goal = Int where -2 <= it <= 8

pub data DrawnClimb { shape: Shape, seed: u32, batch_size: BatchSize, percent: Percent, goal: Goal }

pub fn DrawnClimb.severity(self, x: [F64]) -> F64 {
  match @shape {
    :smooth => x[0] + x[1]
    :stepped => (x[0] + x[1]).floor()
    :capped => min(x[0], 2.0)
    :plateau => max(x[0] - 1.0, 0.0)
    :two_sided => (x[0] * x[1]).abs()
    :cliff => cliff(x)
  }
}

pub fn DrawnClimb.fails_at(self) -> F64 { F64(@goal) }

pub fn DrawnClimb.options(self) -> Options {
  Options { batch_size: @batch_size, keep_fraction: F64(@percent) / 100.0, give_up_below: 1e-6 }
}

pub fn DrawnClimb.run(self) -> Run { @run_with(normals(2), @options()) }

pub fn DrawnClimb.run_with(self, inputs: [Input], options: Options) -> Run {
  run(inputs, x => @severity(x), @fails_at(), options, random.new(@seed))
}

pub type Mode = first | second | opposite | stepped | capped | cliff | constant
pub type Threshold = Int where -1 <= it <= 4
pub type WayCount = Int where 1 <= it <= 4
pub type SmallBatch = Int where 2 <= it <= 150
pub type SpareCalls = Int where 0 <= it <= 1000

pub data DrawnDesign {
  modes: [(Mode, Threshold); 4],
  way_count: WayCount,
  batch_size: SmallBatch,
  seed: u32,
}

fn Mode.severity(self, x: [F64]) -> F64 {
  match self {
    :first => x[0]
    :second => x[1]
    :opposite => -x[0]
    :stepped => (x[0] + x[1]).floor()
    :capped => min(x[0], 2.0)
    :cliff => cliff(x)
    :constant => 1.0
  }
}

pub fn DrawnDesign.severities(self, x: [F64]) -> List<F64> {
  @modes[..@way_count].map(mode => mode.0.severity(x))
}

pub fn DrawnDesign.thresholds(self) -> List<F64> { @modes[..@way_count].map(mode => F64(mode.1)) }

pub fn DrawnDesign.run(self, max_calls: Int?) -> DesignRun {
  options = Options { batch_size: @batch_size, give_up_below: 1e-3, max_calls }
  run_design(normals(2), x => @severities(x), @thresholds(), options, random.new(@seed))
}

// Returns the run with no limit, and then with one that may cut it short.
pub fn DrawnDesign.each_run(self, spare_calls: SpareCalls) -> DesignRun {
  @run(each(none, some(@batch_size + spare_calls)))
}

fn cliff(x: [F64]) -> F64 {
  if x[1] < 0.0 { -F64.infinity() } else if x[0] > 2.0 { F64.infinity() } else { x[0] }
}
