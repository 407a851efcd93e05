// A program that uses the package. How likely is a river to top its levee in any one year?
import random
import rare { Input, Report }

// How many meters the water stands above the levee's crest, by Manning's formula for a wide river.
fn overflow(values: [F64]) -> F64 {
  [flow, smoothness, width, bed, crest] = values else panic("there are five inputs")
  slope = 0.001
  depth = (flow / (width * smoothness * slope.sqrt())).pow(0.6)
  bed + depth - crest
}

fn print_report(report: Report) {
  Console.print("\nThe chance that the water reaches each height, measured from the crest:")
  for meters in -8..=0 by 2 {
    if report.odds_of(F64(meters)) is some(odds) {
      Console.print("  {column(F64(meters))} m  {odds}")
    }
  }

  Console.print("\nWhat marks the worst years:")
  for marker in report.markers() {
    usual = "usually {column(marker.usual)}"
    range = "here {column(marker.low)} to {column(marker.high)}"
    Console.print(
      "  {marker.name.pad_end(10)}  strength {marker.strength.to_fixed(1)}, {usual}, {range}"
    )
  }

  Console.print("\nThree such years (flow, smoothness, width, bed and crest):")
  for case in report.typical_cases(3) {
    values = case.values.map(column).join(" ")
    Console.print("  {values}  overflow by {case.severity.to_fixed(2)} m")
  }
}

fn column(number: F64) -> Text { number.to_fixed(1).pad_start(6) }

fn main() {
  inputs = [
    Input.lognormal("flow", log_mean: F64(1200).ln(), log_deviation: 0.4),
    Input.lognormal("smoothness", log_mean: F64(30).ln(), log_deviation: 0.2),
    Input.uniform("width", low: 295.0, high: 305.0),
    Input.normal("bed", mean: 50.0, deviation: 0.4),
    Input.normal("crest", mean: 59.0, deviation: 0.1),
  ]

  var rng = random.new(1)
  match rare.estimate(inputs, overflow, fails_at: 0.0, edit rng) {
    :reached(report) => {
      Console.print("The yearly chance of a flood is {report.odds()}.")
      print_report(report)
    }
    :stalled(report) =>
      Console.print("The water stopped rising at {report.last_level().threshold} m.")
    :too_rare(report) => Console.print("A flood is less likely than {report.odds()}.")
    :unsure(_) =>
      Console.print("The chance of a flood is too uncertain to give. Try a larger batch.")
    :out_of_calls(_) => Console.print("The estimate ran out of calls. Try a higher limit.")
  }
}
