// The warning of entries that have too little torque.
import server/scenarios { CommandResult, run_command }
import ./controller { Controller, Retard }
import ./main { with_setup }
import ./samples { Pick, drawn_setup, example_at, unburned_setup }
import ./setup { Setup }
import ./sweep
import ./timing_map

test "an entry with negative torque is warned of, and keeps its angle and status" with scenarios {
  controller = Controller { angle_step_deg: 0.75, min_advance_deg: 62, max_advance_deg: 75 }
  stdout = """
    Spark advance, in degrees before top dead center

    kPa/rpm      500
        130  62.25 R

    R  at the end of the controller's range

    """
  stderr = "sparkmap: 500 rpm, 130 kPa: too little torque\n"
  with_setup(Setup { ..example_at([500.0], [130.0]), controller }, () => {
    expect run_command("build engine.json") == CommandResult { exit_code: 1, stdout, stderr }
    expect run_command("build engine.json --format csv")
      == CommandResult { exit_code: 1, stdout: "kPa/rpm,500\n130,62.25\n", stderr }

    ran = run_command("build engine.json --format cells")
    expect ran.stdout.lines()[1].starts_with("500,130,ok,range,62.25,-4.")
    expect ran.exit_code == 1 and ran.stderr == stderr
  })
}

test "torque is compared with the most of any candidate, even one that knocks" with scenarios {
  with_setup(unburned_setup([4000.0], [200.0]), () => {
    expect run_command("build engine.json --format csv") == CommandResult {
      exit_code: 1,
      stdout: "kPa/rpm,4000\n200,-97.5\n",
      stderr: "sparkmap: 4000 rpm, 200 kPa: too little torque\n",
    }
  })
}

test "standard error names exactly the entries with at most a quarter of their cell's most torque" (
  picks: [Pick; 5],
  retard: Retard,
) with scenarios {
  setup = drawn_setup(picks)
  cells = timing_map.build(setup, retard).flat_map(row => row)
  var expected = List<Text>()
  for cell in cells {
    entry = cell.entry else continue
    trials = sweep.run(setup.engine, cell.point, setup.controller.candidates())
    if trials.any(trial => entry.final.torque_nm() <= trial.torque_nm() / 4.0) {
      place = "{cell.point.speed_rpm} rpm, {cell.point.load_kpa} kPa"
      expected.push("sparkmap: {place}: too little torque")
    }
  }

  has_no_warning = expected.is_empty() and cells.all(cell => cell.entry?.is_rough == false)
  with_setup(setup, () => {
    ran = run_command("build engine.json --retard {retard}")
    warned = ran.stderr.lines().filter(line => line.contains("torque"))
    expect warned.map(line => Text(line)) == expected
    expect ran.exit_code == if has_no_warning { 0 } else { 1 }
  })
}
