// These tests run the real main on a simulated machine.
import json
import server/scenarios { CommandResult, run_command, start_command }
import ./controller { Controller, Degrees }
import ./limits { Limits }
import ./samples {
  Pick, boosted_file, boosted_setup, constant_delay, drawn_setup, example_at, example_file,
  rough_setup, small_setup, unburned_setup, wide_setup,
}
import ./smoothing { Smoothing }

// The machine has the setup in engine.json.
fn with_setup(setup: Setup, scene: fn()) {
  scenarios.run(main, autostart: false, files: [("engine.json", json.encode(setup))], scene)
}

test "a table with a marked cell is printed, with a warning" with scenarios {
  stdout = """
    Spark advance, in degrees before top dead center

    kPa/rpm    1000  3000  6000
         30    18 T  27 S  36 S
         80    12 S  21 S  30 S
        130     0 K   9 S  18 S
        220  none K   6 K  15 S

    T     at the torque peak
    K     held by the knock margin
    S     delayed by smoothing
    none  no angle is acceptable

    """
  stderr = "sparkmap: cells with no acceptable angle: 1; cells left rough: 0\n"
  with_setup(small_setup, () => {
    expect run_command("build engine.json") == CommandResult { exit_code: 1, stdout, stderr }
  })
}

const rough_warning = "sparkmap: cells with no acceptable angle: 0; cells left rough: 1\n"

test "a rough cell is flagged, with a warning" with scenarios {
  stdout = """
    Spark advance, in degrees before top dead center

    kPa/rpm   1000  4000
        100  !21 S  15 T

    T  at the torque peak
    S  delayed by smoothing
    !  rough: too far ahead of a neighbor, but no later angle is acceptable

    """
  with_setup(rough_setup(), () => {
    expect run_command("build engine.json")
      == CommandResult { exit_code: 1, stdout, stderr: rough_warning }
  })
}

test "the list of cells calls a rough cell rough, and its neighbor ok" with scenarios {
  with_setup(rough_setup(), () => {
    ran = run_command("build engine.json --format cells")
    expect ran.stdout.lines()[1..] == [
      "1000,100,rough,smoothing,21,38.966,0.8887,3239,1553.9,torque_peak,30,40.106,0.8432,4235,1431.4,knock",
      "4000,100,ok,torque_peak,15,46.312,0.1906,6139,1509.9,torque_peak,15,46.312,0.1906,6139,1509.9,",
    ]
    expect ran.exit_code == 1 and ran.stderr == rough_warning
  })
}

test "the bare table can't flag a rough cell, but still warns of it" with scenarios {
  stdout = "kPa/rpm,1000,4000\n100,21,15\n"
  with_setup(rough_setup(), () => {
    expect run_command("build engine.json --format csv")
      == CommandResult { exit_code: 1, stdout, stderr: rough_warning }
  })
}

test "a complete table has no warning" with scenarios {
  with_setup(Setup { ..small_setup, speeds_rpm: [6000.0], loads_kpa: [30.0] }, () => {
    ran = run_command("build engine.json")
    expect ran.stdout.ends_with("30  39 R\n\nR  at the end of the controller's range\n")
    expect ran.exit_code == 0 and ran.stderr == ""
  })
}

test "a burn that never finishes in time is marked, though it doesn't knock" with scenarios {
  var setup = Setup { ..small_setup, speeds_rpm: [6000.0], loads_kpa: [30.0] }
  setup.engine.burn.duration_deg = 200.0
  with_setup(setup, () => {
    ran = run_command("build engine.json")
    expect ran.stdout.contains("30  none B\n")
    expect ran.stdout.contains("\nB     held by a burn that ends too late\n")
    expect ran.exit_code == 1
    expect run_command("build engine.json --format cells").stdout.lines()[1..]
      == ["6000,30,marked,late_burn,,,,,,late_burn,,,,,,late_burn"]
  })
}

test "bad input prints no table" with scenarios {
  var setup = copy small_setup
  setup.engine.charge.gamma = 1e6
  with_setup(setup, () => {
    scenarios.write_file("empty.json", `{}`)
    for (file, message) in [
      ("missing.json", `"missing.json": no such file or folder`),
      ("empty.json", `"engine": is needed`),
      (
        "engine.json",
        "the simulation overflowed at 1000 rpm and 30 kPa: check the constants and their units",
      ),
    ] {
      expect run_command("build {file}")
        == CommandResult { exit_code: 2, stderr: "sparkmap: {message}\n" }
    }
  })
}

test "lost output gives exit code 3, even if the table has a marked cell" with scenarios {
  command = each(
    "build engine.json",
    "sweep engine.json --rpm 3000 --kpa 130",
    "trace engine.json --rpm 3000 --kpa 130 --advance 21",
  )
  with_setup(small_setup, () => {
    process = start_command(command)
    process.close_output()
    expect process.wait_for_exit(1m) == 3
    expect process.stderr().starts_with("sparkmap: the output is incomplete: ")
  })
}

test "the bare table has no number in a marked cell" with scenarios {
  with_setup(small_setup, () => {
    ran = run_command("build engine.json --format csv")
    expect ran.stdout
      == "kPa/rpm,1000,3000,6000\n30,18,27,36\n80,12,21,30\n130,0,9,18\n220,none,6,15\n"
    expect ran.exit_code == 1
  })
}

test "the list of cells shows what smoothing gave up" with scenarios {
  with_setup(small_setup, () => {
    ran = run_command("build engine.json --format cells")
    lines = ran.stdout.lines()
    expect lines.size == 13
    expect lines[0]
      == "speed_rpm,load_kpa,status,limit,advance_deg,torque_nm,knock_integral,peak_kpa,exhaust_k,"
        + "best_limit,best_advance_deg,best_torque_nm,best_knock_integral,best_peak_kpa,best_exhaust_k,"
        + "held_by"
    expect lines[10] == "1000,220,marked,knock,,,,,,knock,,,,,,knock"
    expect lines[8]
      == "3000,130,ok,smoothing,9,54.143,0.3326,4436,1687.5,knock,21,58.359,0.7536,6393,1549.8,"
  })
}

test "a sweep shows where knock begins, and agrees with the table" with scenarios {
  with_setup(small_setup, () => {
    ran = run_command("sweep engine.json --rpm 3000 --kpa 130")
    lines = ran.stdout.lines()
    expect ran.exit_code == 0 and lines.size == 17
    expect lines[0] == "advance_deg,torque_nm,knock_integral,peak_kpa,exhaust_k,verdict"
    expect lines[10] == "21,58.359,0.7536,6393,1549.8,acceptable"
    expect lines[11].starts_with("24,") and lines[11].ends_with(",knock")
  })
}

test "a trace runs from valve to valve, and ends with the sweep's numbers" with scenarios {
  with_setup(small_setup, () => {
    ran = run_command("trace engine.json --rpm 3000 --kpa 130 --advance 21")
    lines = ran.stdout.lines()
    expect lines[0]
      == "crank_deg,volume_cm3,pressure_kpa,temperature_k,end_gas_k,burned,knock_integral"
    expect lines[1] == "-135.000,524.850,130.0,330.0,330.0,0.0000,0.0000"
    last = lines[lines.size - 1]
    expect last.starts_with("130.000,") and last.ends_with(",1549.8,,1.0000,0.7536")
  })
}

test "an impossible speed or spark is refused" with scenarios {
  with_setup(small_setup, () => {
    expect run_command("sweep engine.json --rpm 0 --kpa 130").exit_code == 2
    stderr = "sparkmap: --advance would fire the spark while a valve is open\n"
    for advance in [135, -130] {
      expect run_command("trace engine.json --rpm 3000 --kpa 130 --advance {advance}")
        == CommandResult { exit_code: 2, stderr }
    }
  })
}

test "a cell is marked if only a spark far past the torque peak is clear of knock" with scenarios {
  with_setup(wide_setup, () => {
    stdout = "kPa/rpm,500,1000,2000\n100,-3.00,3.00,9.00\n130,none,2.25,8.25\n"
    stderr = "sparkmap: cells with no acceptable angle: 1; cells left rough: 0\n"
    expect run_command("build engine.json --format csv")
      == CommandResult { exit_code: 1, stdout, stderr }
    expect run_command("build engine.json").stdout.contains("130   none K  2.25 K  8.25 S\n")
  })
}

test "cells whose clear sparks are all too early put no limit on their neighbors" with scenarios {
  var setup = Setup { ..wide_setup, loads_kpa: [100.0, 130.0, 160.0, 190.0] }
  setup.controller.max_advance_deg = 63.75
  stdout = """
    kPa/rpm,500,1000,2000
    100,-3.00,3.00,9.00
    130,none,2.25,8.25
    160,none,-3.75,2.25
    190,none,none,3.75

    """
  stderr = "sparkmap: cells with no acceptable angle: 4; cells left rough: 0\n"
  with_setup(setup, () => {
    expect run_command("build engine.json --format csv")
      == CommandResult { exit_code: 1, stdout, stderr }
  })
}

test "a fast burn can be too early within an ordinary range" with scenarios {
  var setup = example_at([500.0], [130.0])
  setup.engine.burn.duration_deg = 30.0
  with_setup(setup, () => {
    ran = run_command("build engine.json --format cells")
    expect ran.stdout.lines()[1..] == ["500,130,marked,knock,,,,,,knock,,,,,,knock"]
    expect ran.exit_code == 1
  })
}

test "a spark doesn't pass the torque peak even if every advance lessens knock" with scenarios {
  var setup = Setup { ..wide_setup, speeds_rpm: [1000.0, 1200.0], loads_kpa: [100.0] }
  setup.engine.knock.delay = constant_delay(26.0)
  setup.controller = Controller { angle_step_deg: 3, min_advance_deg: -6, max_advance_deg: 40 }
  with_setup(setup, () => {
    ran = run_command("build engine.json --format csv")
    expect ran.stdout == "kPa/rpm,1000,1200\n100,none,15\n"
    expect ran.exit_code == 1
  })
}

test "a spark may pass the torque peak so that the burn ends in time" with scenarios {
  var setup = Setup { ..wide_setup, speeds_rpm: [1000.0, 3000.0, 4000.0], loads_kpa: [40.0] }
  setup.engine.cylinder.exhaust_opens_deg_atdc = 80.0
  setup.engine.burn.duration_deg = 110.0
  setup.engine.knock.watch_until_burned = 1.0
  setup.controller = Controller { angle_step_deg: 3, min_advance_deg: -6, max_advance_deg: 90 }
  setup.smoothing.max_speed_jump_deg = 360
  with_setup(setup, () => {
    expect run_command("build engine.json --format csv")
      == CommandResult { exit_code: 0, stdout: "kPa/rpm,1000,3000,4000\n40,48,72,84\n" }
    expect run_command("build engine.json").stdout.contains("40  48 T  72 T  84 B\n")
  })
}

test "a sweep names the sparks that are too early, beyond a peak that knocks" with scenarios {
  controller = Controller { angle_step_deg: 15, min_advance_deg: -15, max_advance_deg: 75 }
  stdout = """
    advance_deg,torque_nm,knock_integral,peak_kpa,exhaust_k,verdict
    -15,42.849,0.7369,3404,1605.4,acceptable
    0,48.232,1.7384,5182,1348.4,knock
    15,45.805,4.1168,7696,1118.1,knock
    30,33.508,5.0173,9566,962.2,knock
    45,16.060,2.5311,9587,892.5,knock
    60,-1.623,0.7879,9134,872.7,too_early
    75,-17.575,0.2351,9084,870.4,too_early

    """
  with_setup(Setup { ..wide_setup, controller }, () => {
    expect run_command("sweep engine.json --rpm 500 --kpa 130")
      == CommandResult { exit_code: 0, stdout }
  })
}

test "a sweep names the sparks that are too early, though the peak is clear" with scenarios {
  controller = Controller { angle_step_deg: 10, min_advance_deg: 0, max_advance_deg: 70 }
  stdout = """
    advance_deg,torque_nm,knock_integral,peak_kpa,exhaust_k,verdict
    0,30.356,0.2962,2505,1587.7,acceptable
    10,32.351,0.5815,3372,1435.5,acceptable
    20,32.153,1.0622,4449,1302.0,knock
    30,29.205,1.5018,5495,1199.6,knock
    40,23.825,1.4478,6206,1134.6,knock
    50,17.004,0.9392,6470,1103.8,knock
    60,9.709,0.4630,6464,1096.4,too_early
    70,2.542,0.2040,6509,1101.1,too_early

    """
  with_setup(Setup { ..wide_setup, controller }, () => {
    expect run_command("sweep engine.json --rpm 1000 --kpa 80")
      == CommandResult { exit_code: 0, stdout }
  })
}

test "smoothing stops short of the exhaust limit, and leaves the cell rough" with scenarios {
  stdout = """
    Spark advance, in degrees before top dead center

    kPa/rpm    1000    2000     4000    6000
         90  12.0 K  21.0 S   30.0 S  36.0 T
        120   4.5 K  13.5 S   22.5 S  31.5 S
        160  -4.5 K  !6.0 S  !16.5 S  24.0 P
        200  none K  none K   none K  none K

    T     at the torque peak
    K     held by the knock margin
    P     held by the pressure limit
    S     delayed by smoothing
    none  no angle is acceptable
    !     rough: too far ahead of a neighbor, but no later angle is acceptable

    """
  stderr = "sparkmap: cells with no acceptable angle: 4; cells left rough: 2\n"
  with_setup(boosted_setup, () => {
    expect run_command("build engine.json") == CommandResult { exit_code: 1, stdout, stderr }
  })
}

test "a pressure limit alone delays a cell, and its neighbors with it" with scenarios {
  var setup = example_at([4000.0, 5000.0, 6000.0], [100.0, 130.0, 160.0])
  setup.engine.limits = Limits { max_peak_kpa: 6450.0 }
  stdout = """
    kPa/rpm,4000,5000,6000
    100,30.00,32.25,34.50
    130,22.50,24.75,27.00
    160,15.00,17.25,19.50

    """
  with_setup(setup, () => {
    expect run_command("build engine.json --format csv") == CommandResult { exit_code: 0, stdout }
  })
}

test "a sweep names the limit that each spark breaks" with scenarios {
  controller = Controller { angle_step_deg: 6, min_advance_deg: 0, max_advance_deg: 60 }
  stdout = """
    advance_deg,torque_nm,knock_integral,peak_kpa,exhaust_k,verdict
    0,57.248,0.1095,3563,1914.2,exhaust
    6,62.083,0.1551,4227,1832.6,exhaust
    12,66.472,0.2316,5077,1755.4,exhaust
    18,70.142,0.3531,6129,1685.6,exhaust
    24,72.796,0.5308,7369,1626.4,acceptable
    30,74.160,0.7620,8745,1580.9,pressure
    36,74.034,1.0131,10173,1551.0,knock
    42,72.344,1.2120,11552,1537.6,knock
    48,69.161,1.2707,12786,1540.1,knock
    54,64.686,1.1491,13810,1556.8,knock
    60,59.203,0.8992,14610,1584.7,pressure

    """
  with_setup(Setup { ..boosted_setup, controller }, () => {
    expect run_command("sweep engine.json --rpm 6000 --kpa 160")
      == CommandResult { exit_code: 0, stdout }
  })
}

test "a late burn comes before the limits, and pressure before exhaust" with scenarios {
  var setup = copy boosted_setup
  setup.engine.knock.watch_until_burned = 1.0
  setup.engine.limits = Limits { max_peak_kpa: 4000.0, max_exhaust_k: 1500.0 }
  setup.controller = Controller { angle_step_deg: 20, min_advance_deg: -60, max_advance_deg: 40 }
  stdout = """
    advance_deg,torque_nm,knock_integral,peak_kpa,exhaust_k,verdict
    -60,7.124,0.0209,1740,2649.8,late_burn
    -40,14.303,0.0224,1740,2471.3,exhaust
    -20,23.403,0.0271,1740,2229.4,exhaust
    0,33.763,0.0500,1970,1956.6,exhaust
    20,42.906,0.1784,3574,1697.8,exhaust
    40,45.586,0.6724,6278,1543.5,pressure

    """
  with_setup(setup, () => {
    expect run_command("sweep engine.json --rpm 6000 --kpa 100")
      == CommandResult { exit_code: 0, stdout }
  })
}

test "a limit of 0 prints no table" with scenarios {
  with_setup(boosted_setup, () => {
    scenarios.write_file("zero.json", boosted_file.replace("1650", "0"))
    stderr = "sparkmap: \"engine.limits.max_exhaust_k\": must be above 0\n"
    expect run_command("build zero.json") == CommandResult { exit_code: 2, stderr }
  })
}

test "the limits don't change a trace, even one that breaks them" with scenarios {
  with_setup(boosted_setup, () => {
    scenarios.write_file("plain.json", json.encode(small_setup))
    options = "--rpm 6000 --kpa 200 --advance 24"
    ran = run_command("trace engine.json {options}")
    expect ran.exit_code == 0 and ran == run_command("trace plain.json {options}")
  })
}

test "a sweep names the sparks that only get inside the pressure limit by being early"
    with scenarios {
  var setup = copy wide_setup
  setup.engine.knock.delay.octane = 170.0
  setup.engine.limits = Limits { max_peak_kpa: 9300.0 }
  setup.controller = Controller { angle_step_deg: 15, min_advance_deg: -15, max_advance_deg: 75 }
  stdout = """
    advance_deg,torque_nm,knock_integral,peak_kpa,exhaust_k,verdict
    -15,43.202,0.1032,3434,1605.3,acceptable
    0,48.621,0.2436,5229,1348.3,acceptable
    15,46.162,0.5764,7765,1118.2,acceptable
    30,33.757,0.7008,9646,962.5,pressure
    45,16.173,0.3528,9661,893.0,pressure
    60,-1.646,0.1097,9207,873.3,too_early
    75,-17.719,0.0327,9159,871.1,too_early

    """
  with_setup(setup, () => {
    expect run_command("sweep engine.json --rpm 500 --kpa 131")
      == CommandResult { exit_code: 0, stdout }
  })
}

test "a cell that's too hot at its torque peak is marked, though an earlier spark is cooler"
    with scenarios {
  var setup = Setup { ..wide_setup, speeds_rpm: [3000.0, 6000.0], loads_kpa: [40.0] }
  setup.engine.limits = Limits { max_exhaust_k: 1545.0 }
  setup.controller = Controller { angle_step_deg: 3, min_advance_deg: 12, max_advance_deg: 60 }
  stdout = """
    Spark advance, in degrees before top dead center

    kPa/rpm  3000    6000
         40  33 T  none E

    T     at the torque peak
    E     held by the exhaust limit
    none  no angle is acceptable

    """
  stderr = "sparkmap: cells with no acceptable angle: 1; cells left rough: 0\n"
  with_setup(setup, () => {
    expect run_command("build engine.json") == CommandResult { exit_code: 1, stdout, stderr }
    expect run_command("sweep engine.json --rpm 6000 --kpa 40").stdout.contains(",too_early\n")
  })
}

test "the list of cells says what holds each marked or rough cell" with scenarios {
  setup = Setup { ..boosted_setup, speeds_rpm: [1000.0, 2000.0, 6000.0], loads_kpa: [160.0, 200.0] }
  stdout = """
    speed_rpm,load_kpa,status,limit,advance_deg,torque_nm,knock_integral,peak_kpa,exhaust_k,best_limit,best_advance_deg,best_torque_nm,best_knock_integral,best_peak_kpa,best_exhaust_k,held_by
    1000,160,ok,knock,-4.5,60.962,0.8569,5077,1631.8,knock,-4.5,60.962,0.8569,5077,1631.8,
    2000,160,rough,smoothing,6.0,66.812,0.7145,5869,1636.7,knock,9.0,68.355,0.8805,6432,1597.1,exhaust
    6000,160,rough,smoothing,22.5,72.244,0.4809,7044,1640.1,pressure,24.0,72.796,0.5308,7369,1626.4,exhaust
    1000,200,marked,knock,,,,,,knock,,,,,,knock+exhaust
    2000,200,marked,knock,,,,,,knock,,,,,,knock+exhaust
    6000,200,marked,knock,,,,,,knock,,,,,,knock+pressure+exhaust

    """
  stderr = "sparkmap: cells with no acceptable angle: 3; cells left rough: 2\n"
  with_setup(setup, () => {
    expect run_command("build engine.json --format cells")
      == CommandResult { exit_code: 1, stdout, stderr }
  })
}

test "a rough cell isn't held by the faults of earlier sparks" with scenarios {
  var setup = Setup { ..boosted_setup, speeds_rpm: [1000.0, 6000.0], loads_kpa: [160.0] }
  setup.controller.min_advance_deg = -90
  with_setup(setup, () => {
    sweep = run_command("sweep engine.json --rpm 6000 --kpa 160").stdout
    expect sweep.contains(",pressure\n") and sweep.contains(",knock\n")
    line = run_command("build engine.json --format cells").stdout.lines()[2]
    expect line.starts_with("6000,160,rough,") and line.ends_with(",late_burn+exhaust")
  })
}

test "a retard delays every entry, and gives it the letter D" with scenarios {
  stdout = """
    Spark advance, in degrees before top dead center

    kPa/rpm     1000     2000     3000
         50  13.50 D  19.50 D  25.50 D
         90   6.75 D  12.75 D  18.75 D
        130  -0.75 D   5.25 D  11.25 D

    D  delayed by --retard

    """
  with_setup(example_at([1000.0, 2000.0, 3000.0], [50.0, 90.0, 130.0]), () => {
    expect run_command("build engine.json --retard 3") == CommandResult { exit_code: 0, stdout }
  })
}

test "a retard of 0 changes nothing" with scenarios {
  stdout = """
    Spark advance, in degrees before top dead center

    kPa/rpm     1000     2000     3000
         50  16.50 T  22.50 S  28.50 S
         90   9.75 S  15.75 S  21.75 S
        130   2.25 K   8.25 S  14.25 S

    T  at the torque peak
    K  held by the knock margin
    S  delayed by smoothing

    """
  with_setup(example_at([1000.0, 2000.0, 3000.0], [50.0, 90.0, 130.0]), () => {
    expect run_command("build engine.json --retard 0") == CommandResult { exit_code: 0, stdout }
    expect run_command("build engine.json") == CommandResult { exit_code: 0, stdout }
  })
}

test "a retard is rounded up to whole steps" with scenarios {
  stdout = "kPa/rpm,1000,2000\n90,7.50,13.50\n130,0.00,6.00\n140,-2.25,3.75\n"
  with_setup(example_at([1000.0, 2000.0], [90.0, 130.0, 140.0]), () => {
    for retard in ["1.50000001", "2", "2.25"] {
      expect run_command("build engine.json --retard {retard} --format csv")
        == CommandResult { exit_code: 0, stdout }
    }
  })
}

test "a retard that's a whole number of steps isn't rounded, though a float would be"
    with scenarios {
  controller = Controller { angle_step_deg: 0.3, min_advance_deg: 0, max_advance_deg: 24 }
  with_setup(Setup { ..example_at([1000.0], [110.0]), controller }, () => {
    expect run_command("build engine.json --retard 2.1 --format csv")
      == CommandResult { exit_code: 0, stdout: "kPa/rpm,1000\n110,4.8\n" }
  })
}

test "the list of cells has each entry's numbers at its retarded angle" with scenarios {
  stdout = """
    speed_rpm,load_kpa,status,limit,advance_deg,torque_nm,knock_integral,peak_kpa,exhaust_k,best_limit,best_advance_deg,best_torque_nm,best_knock_integral,best_peak_kpa,best_exhaust_k,held_by
    1000,70,ok,retard,12.00,28.284,0.5100,3039,1411.3,torque_peak,15.00,28.373,0.6186,3312,1369.5,
    2000,70,ok,retard,18.00,29.978,0.3063,3036,1524.0,torque_peak,24.00,30.333,0.4458,3609,1457.3,
    1000,110,ok,retard,4.50,44.083,0.7491,4217,1505.9,knock,6.75,44.615,0.8733,4510,1472.4,
    2000,110,ok,retard,10.50,46.429,0.4603,4243,1595.5,knock,20.25,48.312,0.8750,5667,1480.4,

    """
  with_setup(example_at([1000.0, 2000.0], [70.0, 110.0]), () => {
    expect run_command("build engine.json --retard 2.25 --format cells")
      == CommandResult { exit_code: 0, stdout }
  })
}

test "a retard leaves a marked cell as it is" with scenarios {
  stdout = """
    Spark advance, in degrees before top dead center

    kPa/rpm    1000     2000
        110  6.00 D   1.50 D
        260  none K  -6.00 D

    K     held by the knock margin
    D     delayed by --retard
    none  no angle is acceptable

    """
  stderr = "sparkmap: cells with no acceptable angle: 1; cells left rough: 0\n"
  with_setup(example_at([1000.0, 2000.0], [110.0, 260.0]), () => {
    expect run_command("build engine.json --retard 0.01")
      == CommandResult { exit_code: 1, stdout, stderr }
  })
}

test "a retard stops short of the exhaust limit, and an entry that can't move keeps its letter"
    with scenarios {
  stdout = """
    Spark advance, in degrees before top dead center

    kPa/rpm    1000    2000     4000    6000
         90   9.0 D  18.0 D   27.0 D  33.0 D
        120   1.5 D  10.5 D   19.5 D  28.5 D
        160  -4.5 K  !6.0 S  !16.5 S  22.5 D
        200  none K  none K   none K  none K

    K     held by the knock margin
    S     delayed by smoothing
    D     delayed by --retard
    none  no angle is acceptable
    !     rough: too far ahead of a neighbor, but no later angle is acceptable

    """
  stderr = "sparkmap: entries that can't be delayed as far as --retard asks: 4\n"
    + "sparkmap: 1000 rpm, 160 kPa: delayed by 0.0, not 3.0\n"
    + "sparkmap: 2000 rpm, 160 kPa: delayed by 0.0, not 3.0\n"
    + "sparkmap: 4000 rpm, 160 kPa: delayed by 0.0, not 3.0\n"
    + "sparkmap: 6000 rpm, 160 kPa: delayed by 1.5, not 3.0\n"
    + "sparkmap: cells with no acceptable angle: 4; cells left rough: 2\n"
  with_setup(boosted_setup, () => {
    expect run_command("build engine.json --retard 3")
      == CommandResult { exit_code: 1, stdout, stderr }
  })
}

const one_short = "sparkmap: entries that can't be delayed as far as --retard asks: 1\n"

test "a retard that's cut short by the range is reported, though the table is ready"
    with scenarios {
  with_setup(example_at([1000.0, 2000.0], [130.0]), () => {
    expect run_command("build engine.json --retard 8.25 --format csv")
      == CommandResult { exit_code: 0, stdout: "kPa/rpm,1000,2000\n130,-6.00,0.00\n" }
    expect run_command("build engine.json --retard 8.26 --format csv") == CommandResult {
      exit_code: 0,
      stdout: "kPa/rpm,1000,2000\n130,-6.00,-0.75\n",
      stderr: one_short + "sparkmap: 1000 rpm, 130 kPa: delayed by 8.25, not 9.00\n",
    }
  })
}

test "an entry that a retard leaves short is named, in every format" with scenarios {
  stderr = one_short + "sparkmap: 1000 rpm, 130 kPa: delayed by 8.25, not 12.00\n"
  stdout = "kPa/rpm,1000,2000\n110,-5.25,0.75\n130,-6.00,-3.75\n"
  with_setup(example_at([1000.0, 2000.0], [110.0, 130.0]), () => {
    expect run_command("build engine.json --retard 12 --format csv")
      == CommandResult { exit_code: 0, stdout, stderr }
    for format in ["text", "cells"] {
      ran = run_command("build engine.json --retard 12 --format {format}")
      expect ran.exit_code == 0 and ran.stderr == stderr
    }
  })
}

test "an entry that's delayed by more than the retard is named, and isn't counted as short"
    with scenarios {
  stderr = "sparkmap: 6000 rpm, 160 kPa: delayed by 117.0, not 3.0\n"
    + "sparkmap: 6000 rpm, 160 kPa: too little torque\n"
  with_setup(unburned_setup([6000.0], [160.0]), () => {
    expect run_command("build engine.json --retard 2 --format csv")
      == CommandResult { exit_code: 1, stdout: "kPa/rpm,6000\n160,-93.0\n", stderr }
  })
}

test "a cell that a retard leaves rough says what holds it" with scenarios {
  var setup = rough_setup()
  setup.smoothing.max_speed_jump_deg = 15
  with_setup(setup, () => {
    expect run_command("build engine.json").exit_code == 0
    ran = run_command("build engine.json --retard 12 --format cells")
    expect ran.stdout.lines()[1]
      == "1000,100,rough,retard,21,38.966,0.8887,3239,1553.9,torque_peak,30,40.106,0.8432,4235,1431.4,knock"
    named = "sparkmap: 1000 rpm, 100 kPa: delayed by 9, not 12\n"
    expect ran.exit_code == 1 and ran.stderr == one_short + named + rough_warning
  })
}

// The fields of each line of CSV that a command prints, below the heading.
fn printed_rows(command: Str) -> List<List<Text>> {
  run_command(command).stdout.lines()[1..].map(line => line.split(',').map(field => Text(field)))
}

fn degrees_of(field: Str) -> Degrees { Degrees.read(field) else panic("it's an angle") }

test "standard error names exactly the entries that didn't move by the rounded retard" (
  picks: [Pick; 5],
  retard: Retard,
) with scenarios {
  setup = drawn_setup(picks)
  step = setup.controller.angle_step_deg
  var asked = Degrees(0)
  while asked < retard { asked += step }
  places = [1, 2, 0][picks[2]]

  with_setup(setup, () => {
    plain = printed_rows("build engine.json --format cells")
    var expected = List<Text>(), short = 0
    for at, cell in printed_rows("build engine.json --format cells --retard {retard}") {
      if cell[2] == "marked" { continue }
      moved = degrees_of(plain[at][4]) - degrees_of(cell[4])
      if moved < asked { short += 1 }
      if moved == asked { continue }
      amounts = "{F64(moved).to_fixed(places)}, not {F64(asked).to_fixed(places)}"
      expected.push("sparkmap: {cell[0]} rpm, {cell[1]} kPa: delayed by {amounts}")
    }

    if short > 0 { expected.insert(0, one_short.replace("1\n", "{short}")) }
    stderr = run_command("build engine.json --format csv --retard {retard}").stderr
    expect stderr.lines().filter(line => line.contains("delayed")).map(line => Text(line))
      == expected
  })
}

test "a retard is from 0 to 30, with at most 8 decimal places" with scenarios {
  with_setup(example_at([6000.0], [30.0]), () => {
    for retard in [
      "-1.5", "-0.00000001", "30.00000001", "30.75", "0.000000001", "nan", "late", "",
    ] {
      ran = run_command("build engine.json --retard={retard}")
      expect ran.exit_code == 2 and ran.stdout == "" and ran.stderr.contains("--retard")
    }

    expect run_command("build engine.json --retard 30 --format csv")
      == CommandResult { exit_code: 0, stdout: "kPa/rpm,6000\n30,12.00\n" }
  })
}

test "a sweep and a trace take no retard" with scenarios {
  stderr = "sparkmap: unknown option --retard (see --help)\n"
  with_setup(small_setup, () => {
    for command in ["sweep engine.json", "trace engine.json --advance 21"] {
      expect run_command("{command} --rpm 3000 --kpa 130 --retard 3")
        == CommandResult { exit_code: 2, stderr }
    }
  })
}

// Each command that reads the setup.
const commands: List<Text> = [
  "build engine.json",
  "sweep engine.json --rpm 1000 --kpa 130",
  "trace engine.json --rpm 1000 --kpa 130 --advance 3",
]

// The machine has the first example in engine.json, with one piece replaced.
fn with_slip(piece: Str, replacement: Str, scene: fn()) {
  with_setup(small_setup, () => {
    scenarios.write_file("engine.json", example_file.replace(piece, replacement))
    scene()
  })
}

test "a temperature below 200 K is refused by name, with its unit" with scenarios {
  (field, kelvin) = each(("charge.temperature_k", "330"), ("heat_loss.wall_temperature_k", "420"))
  stderr = "sparkmap: \"engine.{field}\": must be 200 or more, in kelvin (K)\n"
  with_slip(kelvin, each("57", "199.999", "0", "-20"), () => {
    for command in commands {
      expect run_command(command) == CommandResult { exit_code: 2, stderr }
    }
  })
}

test "a load below 5 kPa is refused by name, with its unit" with scenarios {
  stderr = "sparkmap: \"loads_kpa[0]\": must be 5 or more, in kPa\n"
  with_slip("[30, 50, 70, 90, 110, 130]", each("[0.9, 1.3]", "[4.999, 130]", "[0, 130]"), () => {
    for command in commands {
      expect run_command(command) == CommandResult { exit_code: 2, stderr }
    }
  })
}

test "--kpa is refused below 5, with its unit, and accepted at 5" with scenarios {
  command = each("sweep engine.json --rpm 1000", "trace engine.json --rpm 1000 --advance 3")
  stderr = "sparkmap: --kpa: must be 5 or more, in kPa (see --help)\n"
  with_setup(small_setup, () => {
    for kpa in ["1.3", "4.999", "0", "-30"] {
      expect run_command("{command} --kpa {kpa}") == CommandResult { exit_code: 2, stderr }
    }

    expect run_command("{command} --kpa 5").exit_code == 0
  })
}

test "exactly 200 K and 5 kPa are accepted" with scenarios {
  var setup = example_at([1000.0], [5.0, 130.0])
  setup.engine.charge.temperature_k = 200.0
  setup.engine.heat_loss.wall_temperature_k = 200.0
  setup.controller.angle_step_deg = 6
  setup.smoothing.max_load_jump_deg = 360
  with_setup(setup, () => {
    expect run_command("build engine.json --format csv")
      == CommandResult { exit_code: 0, stdout: "kPa/rpm,1000\n5,30\n130,12\n" }
  })
}

test "a cell that pressure holds reads P, though its torque peak knocks" with scenarios {
  var setup = Setup { ..boosted_setup, speeds_rpm: [2000.0, 4000.0], loads_kpa: [160.0, 200.0] }
  setup.smoothing = Smoothing { max_speed_jump_deg: 360, max_load_jump_deg: 360 }
  stdout = """
    Spark advance, in degrees before top dead center

    kPa/rpm    2000    4000
        160   9.0 K  19.5 P
        200  none K  none K

    K     held by the knock margin
    P     held by the pressure limit
    none  no angle is acceptable

    """
  stderr = "sparkmap: cells with no acceptable angle: 2; cells left rough: 0\n"
  with_setup(setup, () => {
    expect run_command("build engine.json") == CommandResult { exit_code: 1, stdout, stderr }
  })
}

test "the list of cells names the limit that holds a best choice, even once it's smoothed"
    with scenarios {
  with_setup(Setup { ..boosted_setup, speeds_rpm: [2000.0, 4000.0], loads_kpa: [160.0] }, () => {
    ran = run_command("build engine.json --format cells")
    expect ran.stdout.lines()[1..] == [
      "2000,160,ok,knock,9.0,68.355,0.8805,6432,1597.1,knock,9.0,68.355,0.8805,6432,1597.1,",
      "4000,160,ok,smoothing,18.0,71.463,0.6362,6968,1620.4,pressure,19.5,72.033,0.7035,7292,1605.3,",
    ]
    expect ran.exit_code == 0 and ran.stderr == ""
  })
}

test "an entry with negative torque is warned of, and keeps its angle and status" with scenarios {
  controller = Controller { angle_step_deg: 0.75, min_advance_deg: 62, max_advance_deg: 75 }
  stdout = """
    Spark advance, in degrees before top dead center

    kPa/rpm      500
        130  62.25 R

    R  at the end of the controller's range

    """
  stderr = "sparkmap: 500 rpm, 130 kPa: too little torque\n"
  with_setup(Setup { ..example_at([500.0], [130.0]), controller }, () => {
    expect run_command("build engine.json") == CommandResult { exit_code: 1, stdout, stderr }
    expect run_command("build engine.json --format csv")
      == CommandResult { exit_code: 1, stdout: "kPa/rpm,500\n130,62.25\n", stderr }

    ran = run_command("build engine.json --format cells")
    expect ran.stdout.lines()[1].starts_with("500,130,ok,range,62.25,-4.")
    expect ran.exit_code == 1 and ran.stderr == stderr
  })
}

test "torque is compared with the most of any candidate, even one that knocks" with scenarios {
  with_setup(unburned_setup([4000.0], [200.0]), () => {
    expect run_command("build engine.json --format csv") == CommandResult {
      exit_code: 1,
      stdout: "kPa/rpm,4000\n200,-97.5\n",
      stderr: "sparkmap: 4000 rpm, 200 kPa: too little torque\n",
    }
  })
}

test "standard error names exactly the entries with at most a quarter of their cell's most torque" (
  picks: [Pick; 5],
  retard: Retard,
) with scenarios {
  setup = drawn_setup(picks)
  cells = timing_map.build(setup, retard).flat_map(row => row)
  var expected = List<Text>()
  for cell in cells {
    entry = cell.entry else continue
    trials = sweep.run(setup.engine, cell.point, setup.controller.candidates())
    if trials.any(trial => entry.final.torque_nm() <= trial.torque_nm() / 4.0) {
      place = "{cell.point.speed_rpm} rpm, {cell.point.load_kpa} kPa"
      expected.push("sparkmap: {place}: too little torque")
    }
  }

  is_ready = expected.is_empty() and cells.all(cell => cell.entry?.is_rough == false)
  with_setup(setup, () => {
    ran = run_command("build engine.json --retard {retard}")
    warned = ran.stderr.lines().filter(line => line.contains("torque"))
    expect warned.map(line => Text(line)) == expected
    expect ran.exit_code == if is_ready { 0 } else { 1 }
  })
}

test "the retard's lines come first, then those on torque, and then the counts" with scenarios {
  stderr = """
    sparkmap: entries that can't be delayed as far as --retard asks: 3
    sparkmap: 1000 rpm, 160 kPa: delayed by 0.0, not 3.0
    sparkmap: 6000 rpm, 160 kPa: delayed by 0.0, not 3.0
    sparkmap: 6000 rpm, 400 kPa: delayed by 0.0, not 3.0
    sparkmap: 6000 rpm, 160 kPa: too little torque
    sparkmap: 6000 rpm, 400 kPa: too little torque
    sparkmap: cells with no acceptable angle: 1; cells left rough: 1

    """
  with_setup(unburned_setup([1000.0, 6000.0], [160.0, 400.0]), () => {
    ran = run_command("build engine.json --retard 3 --format {each("text", "csv", "cells")}")
    expect ran.exit_code == 1 and ran.stderr == stderr
  })
}
