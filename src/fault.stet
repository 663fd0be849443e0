// What can be wrong with a spark, whatever the cell's other candidates do.
//
// To add a fault, give it a row here and a test in `sweep.judge`. The claims spell out the faults
// for themselves, on purpose, and `stet prove` names those that need to hear of the new one.

// The rows are in the order that they're judged, listed and explained in a legend. A harmful spark
// could damage the engine, so no spark may pass the torque peak to get away from it.
pub table Fault | is_harmful: Bool | letter: Str | meaning: Str {
  knock         | true             | "K"         | "held by the knock margin"
  late_burn     | false            | "B"         | "held by a burn that ends too late"
  pressure      | true             | "P"         | "held by the pressure limit"
  exhaust       | true             | "E"         | "held by the exhaust limit"
}
