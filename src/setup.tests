import ./samples { sample_engine, sample_file }

// What the user is told, if one piece of the example is replaced.
fn refusal(piece: Str, replacement: Str) -> Text {
  _ = parse(sample_file.replace(piece, replacement)) catch e { return "{e}" }
  "accepted"
}

test "the example is read" {
  setup = parse(sample_file)
  expect setup.engine == sample_engine
  expect setup.controller
    == Controller { angle_step_deg: 0.75, min_advance_deg: -6, max_advance_deg: 42 }
}

test "a burn curve may be a list of points" {
  wiebe = `"wiebe": { "a": 5, "m": 2 }`
  expect refusal(wiebe, `"points": [0, 0.4, 1]`) == "accepted"
  expect refusal(wiebe, `"points": [0, 40, 100]`)
    == `"engine.burn.curve.points": must go from 0 to 1, and never fall`
}

test "a number out of range is refused by name" {
  expect refusal(`"bore_mm": 86`, `"bore_mm": 0`) == `"engine.cylinder.bore_mm": must be above 0`
  expect refusal(`"gamma": 1.3`, `"gamma": 1`) == `"engine.charge.gamma": must be above 1`
  expect refusal(`"margin": 0.1`, each(`"margin": -0.1`, `"margin": 10`))
    == `"engine.knock.margin": must be 0 or more, and below 1`
  expect refusal("0.75", "0") == `"controller.angle_step_deg": must be 0.01 to 180`
}

test "a step is never rounded" {
  expect refusal("0.75", "0.087890625")
    == `"controller.angle_step_deg": must have at most 8 digits after the point`
}

test "a misspelled name is refused" {
  expect refusal(`"margin"`, `"margins"`)
    == `"engine.knock": line 40: margins isn't allowed here. Did you mean margin?`
}

test "a missing comma is found by its line" {
  expect refusal("86,", "86") == "the setup isn't valid JSON, at line 5, column 7"
}

test "an axis has to rise" {
  expect refusal("[30, 50, 70, 90, 110, 130]", each("[]", "[30, 30]", "[50, 30]"))
    == `"loads_kpa": must have at least one value, with each above the one before`
}

test "values that contradict each other are refused" {
  expect refusal("145", "45").contains("rod_mm must be more than half of stroke_mm")
  range = `-6, "max_advance_deg": 42`
  expect refusal(range, each(`1, "max_advance_deg": 1.25`, `9, "max_advance_deg": 3`))
    .contains("no multiple of angle_step_deg")
  expect refusal(range, each(`-6, "max_advance_deg": 135`, `-130, "max_advance_deg": 42`))
    .contains("the controller's range must lie between")
}
