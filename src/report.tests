import ./controller { Degrees }

expect angle_text(30, 10) == "30"
expect angle_text(0, 1) == "0"
expect angle_text(3, 0.75) == "3.00"
expect angle_text(-0.5, 0.5) == "-0.5"
expect angle_text(0.703125, 0.3515625) == "0.7031250"

test "a printed angle reads back exactly" (near: Advance, step: AngleStep) {
  advance = near - near % step
  expect Degrees.read(angle_text(advance, step)) == advance
}
