// What --retard does to the table, and what standard error says of the entries that miss it.
import server/scenarios { CommandResult, run_command }
import ./controller { Controller, Degrees, Retard }
import ./main { rough_warning, with_setup }
import ./samples {
  Pick, boosted_setup, drawn_setup, example_at, example_setup, gap_setup, rough_setup,
  unburned_setup,
}
import ./setup { Setup }

// The line of standard error that counts the entries which fall short.
fn short_count(entries: Int) -> Text {
  "sparkmap: entries that can't be delayed as far as --retard asks: {entries}\n"
}

// The fields of each line of CSV that a command prints, below the heading.
fn printed_rows(command: Str) -> List<List<Text>> {
  run_command(command).stdout.lines()[1..].map(line => line.split(',').map(field => Text(field)))
}

fn degrees_of(field: Str) -> Degrees { Degrees.read(field) else panic("it's an angle") }

test "a retard delays every entry, and gives it the letter D" with scenarios {
  stdout = """
    Spark advance, in degrees before top dead center

    kPa/rpm     1000     2000     3000
         50  13.50 D  19.50 D  25.50 D
         90   6.75 D  12.75 D  18.75 D
        130  -0.75 D   5.25 D  11.25 D

    D  delayed by --retard

    """
  with_setup(example_at([1000.0, 2000.0, 3000.0], [50.0, 90.0, 130.0]), () => {
    expect run_command("build engine.json --retard 3") == CommandResult { exit_code: 0, stdout }
  })
}

test "a retard of 0 changes nothing" with scenarios {
  stdout = """
    Spark advance, in degrees before top dead center

    kPa/rpm     1000     2000     3000
         50  16.50 T  22.50 S  28.50 S
         90   9.75 S  15.75 S  21.75 S
        130   2.25 K   8.25 S  14.25 S

    T  at the torque peak
    K  held by the knock margin
    S  delayed by smoothing

    """
  with_setup(example_at([1000.0, 2000.0, 3000.0], [50.0, 90.0, 130.0]), () => {
    expect run_command("build engine.json --retard 0") == CommandResult { exit_code: 0, stdout }
    expect run_command("build engine.json") == CommandResult { exit_code: 0, stdout }
  })
}

test "a retard is rounded up to whole steps" with scenarios {
  stdout = "kPa/rpm,1000,2000\n90,7.50,13.50\n130,0.00,6.00\n140,-2.25,3.75\n"
  with_setup(example_at([1000.0, 2000.0], [90.0, 130.0, 140.0]), () => {
    for retard in ["1.50000001", "2", "2.25"] {
      expect run_command("build engine.json --retard {retard} --format csv")
        == CommandResult { exit_code: 0, stdout }
    }
  })
}

test "a retard that's a whole number of steps isn't rounded, though a float would be"
    with scenarios {
  controller = Controller { angle_step_deg: 0.3, min_advance_deg: 0, max_advance_deg: 24 }
  with_setup(Setup { ..example_at([1000.0], [110.0]), controller }, () => {
    expect run_command("build engine.json --retard 2.1 --format csv")
      == CommandResult { exit_code: 0, stdout: "kPa/rpm,1000\n110,4.8\n" }
  })
}

test "the list of cells has each entry's numbers at its retarded angle" with scenarios {
  stdout = """
    speed_rpm,load_kpa,status,limit,advance_deg,torque_nm,knock_integral,peak_kpa,exhaust_k,best_limit,best_advance_deg,best_torque_nm,best_knock_integral,best_peak_kpa,best_exhaust_k,held_by
    1000,70,ok,retard,12.00,28.284,0.5100,3039,1411.3,torque_peak,15.00,28.373,0.6186,3312,1369.5,
    2000,70,ok,retard,18.00,29.978,0.3063,3036,1524.0,torque_peak,24.00,30.333,0.4458,3609,1457.3,
    1000,110,ok,retard,4.50,44.083,0.7491,4217,1505.9,knock,6.75,44.615,0.8733,4510,1472.4,
    2000,110,ok,retard,10.50,46.429,0.4603,4243,1595.5,knock,20.25,48.312,0.8750,5667,1480.4,

    """
  with_setup(example_at([1000.0, 2000.0], [70.0, 110.0]), () => {
    expect run_command("build engine.json --retard 2.25 --format cells")
      == CommandResult { exit_code: 0, stdout }
  })
}

test "a retard leaves a marked cell as it is" with scenarios {
  stdout = """
    Spark advance, in degrees before top dead center

    kPa/rpm    1000     2000
        110  6.00 D   1.50 D
        260  none K  -6.00 D

    K     held by the knock margin
    D     delayed by --retard
    none  no angle is acceptable

    """
  stderr = "sparkmap: cells with no acceptable angle: 1; cells left rough: 0\n"
  with_setup(example_at([1000.0, 2000.0], [110.0, 260.0]), () => {
    expect run_command("build engine.json --retard 0.01")
      == CommandResult { exit_code: 1, stdout, stderr }
  })
}

test "a retard stops short of the exhaust limit, and an entry that can't move keeps its letter"
    with scenarios {
  stdout = """
    Spark advance, in degrees before top dead center

    kPa/rpm    1000    2000     4000    6000
         90   9.0 D  18.0 D   27.0 D  33.0 D
        120   1.5 D  10.5 D   19.5 D  28.5 D
        160  -4.5 K  !6.0 S  !16.5 S  22.5 D
        200  none K  none K   none K  none K

    K     held by the knock margin
    S     delayed by smoothing
    D     delayed by --retard
    none  no angle is acceptable
    !     rough: too far ahead of a neighbor, but no later angle is acceptable

    """
  stderr = short_count(4)
    + "sparkmap: 1000 rpm, 160 kPa: delayed by 0.0, not 3.0\n"
    + "sparkmap: 2000 rpm, 160 kPa: delayed by 0.0, not 3.0\n"
    + "sparkmap: 4000 rpm, 160 kPa: delayed by 0.0, not 3.0\n"
    + "sparkmap: 6000 rpm, 160 kPa: delayed by 1.5, not 3.0\n"
    + "sparkmap: cells with no acceptable angle: 4; cells left rough: 2\n"
  with_setup(boosted_setup, () => {
    expect run_command("build engine.json --retard 3")
      == CommandResult { exit_code: 1, stdout, stderr }
  })
}

test "a retard that's cut short by the range is reported, though the table is ready"
    with scenarios {
  with_setup(example_at([1000.0, 2000.0], [130.0]), () => {
    expect run_command("build engine.json --retard 8.25 --format csv")
      == CommandResult { exit_code: 0, stdout: "kPa/rpm,1000,2000\n130,-6.00,0.00\n" }
    expect run_command("build engine.json --retard 8.26 --format csv") == CommandResult {
      exit_code: 0,
      stdout: "kPa/rpm,1000,2000\n130,-6.00,-0.75\n",
      stderr: short_count(1) + "sparkmap: 1000 rpm, 130 kPa: delayed by 8.25, not 9.00\n",
    }
  })
}

test "an entry that a retard leaves short is named, in every format" with scenarios {
  stderr = short_count(1) + "sparkmap: 1000 rpm, 130 kPa: delayed by 8.25, not 12.00\n"
  stdout = "kPa/rpm,1000,2000\n110,-5.25,0.75\n130,-6.00,-3.75\n"
  with_setup(example_at([1000.0, 2000.0], [110.0, 130.0]), () => {
    expect run_command("build engine.json --retard 12 --format csv")
      == CommandResult { exit_code: 0, stdout, stderr }
    for format in ["text", "cells"] {
      ran = run_command("build engine.json --retard 12 --format {format}")
      expect ran.exit_code == 0 and ran.stderr == stderr
    }
  })
}

test "a retard passes over angles that knock, and each entry that goes further is named"
    with scenarios {
  stdout = "kPa/rpm,4000\n70,87\n100,81\n130,75\n"
  stderr = """
    sparkmap: 4000 rpm, 70 kPa: delayed by 21, not 3
    sparkmap: 4000 rpm, 100 kPa: delayed by 21, not 3
    sparkmap: 4000 rpm, 130 kPa: delayed by 21, not 3

    """
  with_setup(Setup { ..gap_setup(), smoothing: example_setup.smoothing }, () => {
    expect run_command("build engine.json --retard 3 --format csv")
      == CommandResult { exit_code: 0, stdout, stderr }
  })
}

test "an entry that's delayed by more than the retard is named, and isn't counted as short"
    with scenarios {
  stderr = "sparkmap: 6000 rpm, 160 kPa: delayed by 117.0, not 3.0\n"
    + "sparkmap: 6000 rpm, 160 kPa: too little torque\n"
  with_setup(unburned_setup([6000.0], [160.0]), () => {
    expect run_command("build engine.json --retard 2 --format csv")
      == CommandResult { exit_code: 1, stdout: "kPa/rpm,6000\n160,-93.0\n", stderr }
  })
}

test "a cell that a retard leaves rough says what holds it" with scenarios {
  var setup = rough_setup()
  setup.smoothing.max_speed_jump_deg = 15
  with_setup(setup, () => {
    expect run_command("build engine.json").exit_code == 0
    ran = run_command("build engine.json --retard 12 --format cells")
    expect ran.stdout.lines()[1]
      == "1000,100,rough,retard,21,38.966,0.8887,3239,1553.9,torque_peak,30,40.106,0.8432,4235,1431.4,knock"
    named = "sparkmap: 1000 rpm, 100 kPa: delayed by 9, not 12\n"
    expect ran.exit_code == 1 and ran.stderr == short_count(1) + named + rough_warning
  })
}

test "standard error names exactly the entries that didn't move by the rounded retard" (
  picks: [Pick; 5],
  retard: Retard,
) with scenarios {
  setup = drawn_setup(picks)
  step = setup.controller.angle_step_deg
  var shift = Degrees(0)
  while shift < retard { shift += step }
  places = [1, 2, 0][picks[2]]

  with_setup(setup, () => {
    plain = printed_rows("build engine.json --format cells")
    var expected = List<Text>(), short = 0
    for at, cell in printed_rows("build engine.json --format cells --retard {retard}") {
      if cell[2] == "marked" { continue }
      moved = degrees_of(plain[at][4]) - degrees_of(cell[4])
      if moved < shift { short += 1 }
      if moved == shift { continue }
      amounts = "{F64(moved).to_fixed(places)}, not {F64(shift).to_fixed(places)}"
      expected.push("sparkmap: {cell[0]} rpm, {cell[1]} kPa: delayed by {amounts}\n")
    }

    if short > 0 { expected.insert(0, short_count(short)) }
    stderr = run_command("build engine.json --format csv --retard {retard}").stderr
    expect stderr.lines().filter(line => line.contains("delayed")).map(line => "{line}\n")
      == expected
  })
}
