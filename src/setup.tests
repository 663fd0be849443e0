import ./limits { Limits }
import ./samples { boosted_file, boosted_setup, example_file, example_setup, number_spans }

// What the user is told of this setup file.
fn refusal(source: Str) -> Text {
  _ = parse(source) catch e { return "{e}" }
  "accepted"
}

// The example, with one piece replaced.
fn edited(piece: Str, replacement: Str) -> Text { example_file.replace(piece, replacement) }

// The boosted example, with this in place of its limits.
fn with_limits(part: Str) -> Text {
  boosted_file.replace(`{ "max_peak_kpa": 7500, "max_exhaust_k": 1650 }`, part)
}

test "the example is read" { expect parse(example_file) == example_setup }

test "a burn curve may be a list of points" {
  wiebe = `"wiebe": { "a": 5, "m": 2 }`
  expect refusal(edited(wiebe, `"points": [0, 0.4, 1]`)) == "accepted"
  expect refusal(edited(wiebe, `"points": [0, 40, 100]`))
    == `"engine.burn.curve.points": must go from 0 to 1, and never fall`
}

test "a number out of range is refused by name" {
  expect refusal(edited(`"bore_mm": 86`, `"bore_mm": 0`))
    == `"engine.cylinder.bore_mm": must be above 0`
  expect refusal(edited(`"gamma": 1.3`, `"gamma": 1`)) == `"engine.charge.gamma": must be above 1`
  expect refusal(edited(`"margin": 0.1`, each(`"margin": -0.1`, `"margin": 10`)))
    == `"engine.knock.margin": must be 0 or more, and below 1`
  expect refusal(edited("0.75", "0")) == `"controller.angle_step_deg": must be 0.01 to 180`
}

// Which of these values the example's field may take. Where two fields share a name, it's either.
fn accepted_values(field: Str) -> List<F64> {
  source = json.encode(parse(example_file))
  spans = number_spans(source).filter(((start, _)) => source[..start].ends_with("\"{field}\":"))
  [-0.5, 0.0, 0.5, 1.0, 1.5].filter(value => spans.any(((start, end)) => {
    _ = parse("{source[..start]}{value}{source[end..]}") catch _ { return false }
    true
  }))
}

test "each of the engine's constants has the range that its meaning allows" {
  for field in [
    "bore_mm", "stroke_mm", "gas_constant_j_per_kg_k", "air_fuel_ratio",
    "fuel_mj_per_kg", "a", "duration_deg", "reference_rpm", "reference_kpa",
    "scale_ms", "octane",
  ] {
    expect accepted_values(field) == [0.5, 1.0, 1.5]
  }

  for field in ["m", "delay_deg", "scale", "c1", "c2", "pressure_exponent", "activation_k"] {
    expect accepted_values(field) == [0.0, 0.5, 1.0, 1.5]
  }

  for field in ["speed_exponent", "load_exponent", "octane_exponent"] {
    expect accepted_values(field) == [-0.5, 0.0, 0.5, 1.0, 1.5]
  }

  for field in ["temperature_k", "wall_temperature_k"] { expect accepted_values(field).is_empty() }
  for field in ["compression_ratio", "gamma"] { expect accepted_values(field) == [1.5] }
  for field in ["residual_fraction", "margin"] { expect accepted_values(field) == [0.0, 0.5] }
  for field in ["combustion_efficiency", "watch_until_burned"] {
    expect accepted_values(field) == [0.5, 1.0]
  }
}

test "a valve event has to lie within its stroke" {
  angle = each("135,", "130\n")
  expect refusal(edited(angle, "180{angle[3..]}")) == "accepted"
  expect refusal(edited(angle, "181{angle[3..]}")).ends_with("must be above 0 and at most 180")
}

test "a step is never rounded" {
  expect refusal(edited("0.75", "0.087890625"))
    == `"controller.angle_step_deg": must have at most 8 digits after the point`
}

test "a misspelled name is refused" {
  expect refusal(edited(`"margin"`, `"margins"`))
    == `"engine.knock": line 40: margins isn't allowed here. Did you mean margin?`
}

test "a missing comma is found by its line" {
  expect refusal(edited("86,", "86")) == "the setup isn't valid JSON, at line 5, column 7"
}

test "an axis has to rise" {
  expect refusal(edited("[30, 50, 70, 90, 110, 130]", each("[]", "[30, 30]", "[50, 30]")))
    == `"loads_kpa": must have at least one value, with each above the one before`
}

test "values that contradict each other are refused" {
  expect refusal(edited("145", "45")).contains("rod_mm must be more than half of stroke_mm")
  range = `-6, "max_advance_deg": 42`
  expect refusal(edited(range, each(`1, "max_advance_deg": 1.25`, `9, "max_advance_deg": 3`)))
    .contains("no multiple of angle_step_deg")
  expect refusal(edited(range, each(`-6, "max_advance_deg": 135`, `-130, "max_advance_deg": 42`)))
    .contains("the controller's range must lie between")
}

test "the boosted example is read" { expect parse(boosted_file) == boosted_setup }

test "either limit may be left out, or both" {
  expect parse(with_limits(`{ "max_peak_kpa": 0.5 }`)).engine.limits == Limits { max_peak_kpa: 0.5 }
  expect parse(with_limits(`{ "max_exhaust_k": 0.5 }`)).engine.limits
    == Limits { max_exhaust_k: 0.5 }
  expect parse(with_limits(`{}`)).engine.limits
    == Limits { max_peak_kpa: none, max_exhaust_k: none }
}

test "a limit of 0 or less is refused by name" {
  name = each("max_peak_kpa", "max_exhaust_k")
  expect refusal(with_limits("\{ \"{name}\": {each("0", "-0.0", "-1")} }"))
    == "\"engine.limits.{name}\": must be above 0"
}

test "a slip in the limits is refused by name, and never drops a limit" {
  for (part, name) in [
    (`{ "max_exhaust_c": 900 }`, "max_exhaust_c"),
    (`{ "max_peak_kpa": null }`, "max_peak_kpa"),
    (`{ "max_peak_kpa": 1e999 }`, "max_peak_kpa"),
    (`{ "max_exhaust_k": "1650" }`, "max_exhaust_k"),
    (`{ "max_exhaust_k": 1650, "max_exhaust_k": 9000 }`, "max_exhaust_k"),
    ("null", "limits"),
  ] {
    expect refusal(with_limits(part)).contains(name)
  }
}
