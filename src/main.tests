// These tests run the real main on a simulated machine. Those here cover what each command prints,
// and each main_*.tests has one more subject.
import json
import server/scenarios { CommandResult, run_command, start_command }
import ./samples { example_at, rough_setup, slow_burn_setup, small_setup, unburned_setup }

// The machine has these contents in engine.json.
pub fn with_file(contents: Str, scene: fn()) {
  scenarios.run(main, autostart: false, files: [("engine.json", contents)], scene)
}

pub fn with_setup(setup: Setup, scene: fn()) { with_file(json.encode(setup), scene) }

pub const rough_warning = "sparkmap: cells with no acceptable angle: 0; cells left rough: 1\n"

test "a complete table has no warning" with scenarios {
  with_setup(Setup { ..small_setup, speeds_rpm: [6000.0], loads_kpa: [30.0] }, () => {
    ran = run_command("build engine.json")
    expect ran.stdout.ends_with("30  39 R\n\nR  at the end of the controller's range\n")
    expect ran.exit_code == 0 and ran.stderr == ""
  })
}

test "a table is built from a measured burn curve" with scenarios {
  var setup = example_at([1000.0, 2000.0, 3000.0], [60.0, 120.0])
  setup.engine.burn.curve = :points([0.0, 0.1, 0.5, 0.9, 1.0])
  setup.controller.angle_step_deg = 1.5
  stdout = """
    Spark advance, in degrees before top dead center

    kPa/rpm    1000    2000    3000
         60  10.5 S  16.5 S  22.5 S
        120   3.0 K   9.0 S  15.0 S

    K  held by the knock margin
    S  delayed by smoothing

    """
  with_setup(setup, () => {
    expect run_command("build engine.json") == CommandResult { exit_code: 0, stdout }
  })
}

test "a table with a marked cell is printed, with a warning" with scenarios {
  stdout = """
    Spark advance, in degrees before top dead center

    kPa/rpm    1000  3000  6000
         30    18 T  27 S  36 S
         80    12 S  21 S  30 S
        130     0 K   9 S  18 S
        220  none K   6 K  15 S

    T     at the torque peak
    K     held by the knock margin
    S     delayed by smoothing
    none  no angle is acceptable

    """
  stderr = "sparkmap: cells with no acceptable angle: 1; cells left rough: 0\n"
  with_setup(small_setup, () => {
    expect run_command("build engine.json") == CommandResult { exit_code: 1, stdout, stderr }
  })
}

test "the bare table has no number in a marked cell" with scenarios {
  with_setup(small_setup, () => {
    ran = run_command("build engine.json --format csv")
    expect ran.stdout
      == "kPa/rpm,1000,3000,6000\n30,18,27,36\n80,12,21,30\n130,0,9,18\n220,none,6,15\n"
    expect ran.exit_code == 1
  })
}

test "the list of cells shows what smoothing gave up" with scenarios {
  with_setup(small_setup, () => {
    ran = run_command("build engine.json --format cells")
    lines = ran.stdout.lines()
    expect lines.size == 13
    expect lines[0]
      == "speed_rpm,load_kpa,status,limit,advance_deg,torque_nm,knock_integral,peak_kpa,exhaust_k,"
        + "best_limit,best_advance_deg,best_torque_nm,best_knock_integral,best_peak_kpa,best_exhaust_k,"
        + "held_by"
    expect lines[10] == "1000,220,marked,knock,,,,,,knock,,,,,,knock"
    expect lines[8]
      == "3000,130,ok,smoothing,9,54.143,0.3326,4436,1687.5,knock,21,58.359,0.7536,6393,1549.8,"
  })
}

test "a cell reads B if a better spark would burn too late, whether it's marked or not"
    with scenarios {
  stdout = """
    Spark advance, in degrees before top dead center

    kPa/rpm  1000  4000    6000
         40  48 T  84 B  none B

    T     at the torque peak
    B     held by a burn that ends too late
    none  no angle is acceptable

    """
  stderr = "sparkmap: cells with no acceptable angle: 1; cells left rough: 0\n"
  with_setup(slow_burn_setup([1000.0, 4000.0, 6000.0]), () => {
    expect run_command("build engine.json") == CommandResult { exit_code: 1, stdout, stderr }
  })
}

test "a burn that never finishes in time is marked, though it doesn't knock" with scenarios {
  var setup = Setup { ..small_setup, speeds_rpm: [6000.0], loads_kpa: [30.0] }
  setup.engine.burn.duration_deg = 200.0
  with_setup(setup, () => {
    ran = run_command("build engine.json")
    expect ran.stdout.contains("30  none B\n")
    expect ran.stdout.contains("\nB     held by a burn that ends too late\n")
    expect ran.exit_code == 1
    expect run_command("build engine.json --format cells").stdout.lines()[1..]
      == ["6000,30,marked,late_burn,,,,,,late_burn,,,,,,late_burn"]
  })
}

test "a rough cell is flagged, with a warning" with scenarios {
  stdout = """
    Spark advance, in degrees before top dead center

    kPa/rpm   1000  4000
        100  !21 S  15 T

    T  at the torque peak
    S  delayed by smoothing
    !  rough: too far ahead of a neighbor, but no later angle is acceptable

    """
  with_setup(rough_setup(), () => {
    expect run_command("build engine.json")
      == CommandResult { exit_code: 1, stdout, stderr: rough_warning }
  })
}

test "the bare table can't flag a rough cell, but still warns of it" with scenarios {
  stdout = "kPa/rpm,1000,4000\n100,21,15\n"
  with_setup(rough_setup(), () => {
    expect run_command("build engine.json --format csv")
      == CommandResult { exit_code: 1, stdout, stderr: rough_warning }
  })
}

test "the list of cells calls a rough cell rough, and its neighbor ok" with scenarios {
  with_setup(rough_setup(), () => {
    ran = run_command("build engine.json --format cells")
    expect ran.stdout.lines()[1..] == [
      "1000,100,rough,smoothing,21,38.966,0.8887,3239,1553.9,torque_peak,30,40.106,0.8432,4235,1431.4,knock",
      "4000,100,ok,torque_peak,15,46.312,0.1906,6139,1509.9,torque_peak,15,46.312,0.1906,6139,1509.9,",
    ]
    expect ran.exit_code == 1 and ran.stderr == rough_warning
  })
}

test "a sweep shows where knock begins, and agrees with the table" with scenarios {
  with_setup(small_setup, () => {
    ran = run_command("sweep engine.json --rpm 3000 --kpa 130")
    lines = ran.stdout.lines()
    expect ran.exit_code == 0 and lines.size == 17
    expect lines[0] == "advance_deg,torque_nm,knock_integral,peak_kpa,exhaust_k,verdict"
    expect lines[10] == "21,58.359,0.7536,6393,1549.8,acceptable"
    expect lines[11].starts_with("24,") and lines[11].ends_with(",knock")
  })
}

test "a trace runs from valve to valve, and ends with the sweep's numbers" with scenarios {
  with_setup(small_setup, () => {
    ran = run_command("trace engine.json --rpm 3000 --kpa 130 --advance 21")
    lines = ran.stdout.lines()
    expect lines[0]
      == "crank_deg,volume_cm3,pressure_kpa,temperature_k,end_gas_k,burned,knock_integral"
    expect lines[1] == "-135.000,524.850,130.0,330.0,330.0,0.0000,0.0000"
    last = lines[lines.size - 1]
    expect last.starts_with("130.000,") and last.ends_with(",1549.8,,1.0000,0.7536")
  })
}

test "the retard's lines come first, then those on torque, and then the counts" with scenarios {
  stderr = """
    sparkmap: entries that can't be delayed as far as --retard asks: 3
    sparkmap: 1000 rpm, 160 kPa: delayed by 0.0, not 3.0
    sparkmap: 6000 rpm, 160 kPa: delayed by 0.0, not 3.0
    sparkmap: 6000 rpm, 400 kPa: delayed by 0.0, not 3.0
    sparkmap: 6000 rpm, 160 kPa: too little torque
    sparkmap: 6000 rpm, 400 kPa: too little torque
    sparkmap: cells with no acceptable angle: 1; cells left rough: 1

    """
  with_setup(unburned_setup([1000.0, 6000.0], [160.0, 400.0]), () => {
    ran = run_command("build engine.json --retard 3 --format {each("text", "csv", "cells")}")
    expect ran.exit_code == 1 and ran.stderr == stderr
  })
}

test "lost output gives exit code 3, even if the table has a marked cell" with scenarios {
  command = each(
    "build engine.json",
    "sweep engine.json --rpm 3000 --kpa 130",
    "trace engine.json --rpm 3000 --kpa 130 --advance 21",
  )
  with_setup(small_setup, () => {
    process = start_command(command)
    process.close_output()
    expect process.wait_for_exit(1m) == 3
    expect process.stderr().starts_with("sparkmap: the output is incomplete: ")
  })
}
