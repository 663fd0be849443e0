// The command refuses bad input by name, and prints no table.
import server/scenarios { CommandResult, run_command }
import ./main { with_file, with_setup }
import ./samples { boosted_file, example_at, example_file, small_setup }

// Each command that reads the setup.
const commands: List<Text> = [
  "build engine.json",
  "sweep engine.json --rpm 1000 --kpa 130",
  "trace engine.json --rpm 1000 --kpa 130 --advance 3",
]

test "bad input prints no table" with scenarios {
  var setup = copy small_setup
  setup.engine.charge.gamma = 1e6
  with_setup(setup, () => {
    scenarios.write_file("empty.json", `{}`)
    for (file, message) in [
      ("missing.json", `"missing.json": no such file or folder`),
      ("empty.json", `"engine": is needed`),
      (
        "engine.json",
        "the simulation overflowed at 1000 rpm and 30 kPa: check the constants and their units",
      ),
    ] {
      expect run_command("build {file}")
        == CommandResult { exit_code: 2, stderr: "sparkmap: {message}\n" }
    }
  })
}

test "a setup that isn't JSON is refused, with the line and column" with scenarios {
  stderr = "sparkmap: the setup isn't valid JSON, at line 3, column 3\n"
  with_file("\{\n  \"speeds_rpm\": [1000]\n  \"loads_kpa\": [100]\n}\n", () => {
    expect run_command("build engine.json") == CommandResult { exit_code: 2, stderr }
  })
}

test "an overflow is refused, with the speed and load of its cell" with scenarios {
  var setup = example_at([2000.0], [100.0])
  setup.engine.charge.gamma = 1e6
  stderr = "sparkmap: the simulation overflowed at 2000 rpm and 100 kPa: "
    + "check the constants and their units\n"
  with_setup(setup, () => {
    expect run_command("build engine.json") == CommandResult { exit_code: 2, stderr }
  })
}

test "a limit of 0 prints no table" with scenarios {
  with_file(boosted_file.replace("1650", "0"), () => {
    stderr = "sparkmap: \"engine.limits.max_exhaust_k\": must be above 0\n"
    expect run_command("build engine.json") == CommandResult { exit_code: 2, stderr }
  })
}

test "a temperature below 200 K is refused by name, with its unit" with scenarios {
  (field, kelvin) = each(("charge.temperature_k", "330"), ("heat_loss.wall_temperature_k", "420"))
  stderr = "sparkmap: \"engine.{field}\": must be 200 or more, in kelvin (K)\n"
  with_file(example_file.replace(kelvin, each("57", "199.999", "0", "-20")), () => {
    for command in commands {
      expect run_command(command) == CommandResult { exit_code: 2, stderr }
    }
  })
}

test "a load below 5 kPa is refused by name, with its unit" with scenarios {
  stderr = "sparkmap: \"loads_kpa[0]\": must be 5 or more, in kPa\n"
  loads = each("[0.9, 1.3]", "[4.999, 130]", "[0, 130]")
  with_file(example_file.replace("[30, 50, 70, 90, 110, 130]", loads), () => {
    for command in commands {
      expect run_command(command) == CommandResult { exit_code: 2, stderr }
    }
  })
}

test "exactly 200 K and 5 kPa are accepted" with scenarios {
  var setup = example_at([1000.0], [5.0, 130.0])
  setup.engine.charge.temperature_k = 200.0
  setup.engine.heat_loss.wall_temperature_k = 200.0
  setup.controller.angle_step_deg = 6
  setup.smoothing.max_load_jump_deg = 360
  with_setup(setup, () => {
    expect run_command("build engine.json --format csv")
      == CommandResult { exit_code: 0, stdout: "kPa/rpm,1000\n5,30\n130,12\n" }
  })
}

test "--kpa is refused below 5, with its unit, and accepted at 5" with scenarios {
  command = each("sweep engine.json --rpm 1000", "trace engine.json --rpm 1000 --advance 3")
  stderr = "sparkmap: --kpa: must be 5 or more, in kPa (see --help)\n"
  with_setup(small_setup, () => {
    for kpa in ["1.3", "4.999", "0", "-30"] {
      expect run_command("{command} --kpa {kpa}") == CommandResult { exit_code: 2, stderr }
    }

    expect run_command("{command} --kpa 5").exit_code == 0
  })
}

test "an impossible speed or spark is refused" with scenarios {
  with_setup(small_setup, () => {
    expect run_command("sweep engine.json --rpm 0 --kpa 130").exit_code == 2
    stderr = "sparkmap: --advance would fire the spark while a valve is open\n"
    for advance in [135, -130] {
      expect run_command("trace engine.json --rpm 3000 --kpa 130 --advance {advance}")
        == CommandResult { exit_code: 2, stderr }
    }
  })
}

test "the example can't be swept at a load in bar, or traced from an open valve" with scenarios {
  with_file(example_file, () => {
    for (command, message) in [
      ("sweep engine.json --kpa 1.1", "--kpa: must be 5 or more, in kPa (see --help)"),
      (
        "trace engine.json --kpa 110 --advance 135",
        "--advance would fire the spark while a valve is open",
      ),
    ] {
      expect run_command("{command} --rpm 2000")
        == CommandResult { exit_code: 2, stderr: "sparkmap: {message}\n" }
    }
  })
}

test "a retard is from 0 to 30, with at most 8 decimal places" with scenarios {
  with_setup(example_at([6000.0], [30.0]), () => {
    for retard in [
      "-1.5", "-0.00000001", "30.00000001", "30.75", "0.000000001", "nan", "late", "",
    ] {
      ran = run_command("build engine.json --retard={retard}")
      expect ran.exit_code == 2 and ran.stdout == "" and ran.stderr.contains("--retard")
    }

    expect run_command("build engine.json --retard 30 --format csv")
      == CommandResult { exit_code: 0, stdout: "kPa/rpm,6000\n30,12.00\n" }
  })
}

test "a sweep and a trace take no retard" with scenarios {
  stderr = "sparkmap: unknown option --retard (see --help)\n"
  with_setup(small_setup, () => {
    for command in ["sweep engine.json", "trace engine.json --advance 21"] {
      expect run_command("{command} --rpm 3000 --kpa 130 --retard 3")
        == CommandResult { exit_code: 2, stderr }
    }
  })
}
