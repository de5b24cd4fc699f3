// Measures README.md's figures for wide rows. It needs about 10 GB, so no script runs it.

import splitter { Dimension, Row, SurrogateKey }
import time { Date }
import unix

fn print_peak(stage: Str) {
  :ok(_, _, peak) = Process.resource_usage() else panic("the peak memory isn't known")
  Console.print("{stage}: {peak / 1_000_000} MB")
}

fn main() {
  rows = List.filled_by(1_000_000, number => {
    attributes =
      Map.of_pairs(List.filled_by(20, column => ("column {column}", "value {number % 1000}")))
    Row {
      key: SurrogateKey(number),
      natural_key: "member {number}",
      valid_from: Date.from_day_number(0),
      attributes,
    }
  })

  print_peak("the caller's list")
  started = Clock.monotonic()
  dimension = Dimension.load(rows, next_key: SurrogateKey(rows.size))
  print_peak("loaded in {Clock.monotonic() - started}")
  if dimension.versions_of("member 0") != rows[..1] { panic("a row should load as it was given") }
}
