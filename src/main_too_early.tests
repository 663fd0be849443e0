// A spark may not pass the torque peak to get away from knock or from a limit.
import server/scenarios { CommandResult, run_command }
import ./controller { Controller }
import ./limits { Limits }
import ./main { with_setup }
import ./samples { constant_delay, example_at, slow_burn_setup, wide_setup }
import ./setup { Setup }

test "a cell is marked if only a spark far past the torque peak is clear of knock" with scenarios {
  with_setup(wide_setup, () => {
    stdout = "kPa/rpm,500,1000,2000\n100,-3.00,3.00,9.00\n130,none,2.25,8.25\n"
    stderr = "sparkmap: cells with no acceptable angle: 1; cells left rough: 0\n"
    expect run_command("build engine.json --format csv")
      == CommandResult { exit_code: 1, stdout, stderr }
    expect run_command("build engine.json").stdout.contains("130   none K  2.25 K  8.25 S\n")
  })
}

test "cells whose clear sparks are all too early delay no neighbor" with scenarios {
  var setup = Setup { ..wide_setup, loads_kpa: [100.0, 130.0, 160.0, 190.0] }
  setup.controller.max_advance_deg = 63.75
  stdout = """
    kPa/rpm,500,1000,2000
    100,-3.00,3.00,9.00
    130,none,2.25,8.25
    160,none,-3.75,2.25
    190,none,none,3.75

    """
  stderr = "sparkmap: cells with no acceptable angle: 4; cells left rough: 0\n"
  with_setup(setup, () => {
    expect run_command("build engine.json --format csv")
      == CommandResult { exit_code: 1, stdout, stderr }
  })
}

test "a fast burn can be too early within an ordinary range" with scenarios {
  var setup = example_at([500.0], [130.0])
  setup.engine.burn.duration_deg = 30.0
  with_setup(setup, () => {
    ran = run_command("build engine.json --format cells")
    expect ran.stdout.lines()[1..] == ["500,130,marked,knock,,,,,,knock,,,,,,knock"]
    expect ran.exit_code == 1
  })
}

test "a spark doesn't pass the torque peak even if every advance lessens knock" with scenarios {
  var setup = Setup { ..wide_setup, speeds_rpm: [1000.0, 1200.0], loads_kpa: [100.0] }
  setup.engine.knock.delay = constant_delay(26.0)
  setup.controller = Controller { angle_step_deg: 3, min_advance_deg: -6, max_advance_deg: 40 }
  with_setup(setup, () => {
    ran = run_command("build engine.json --format csv")
    expect ran.stdout == "kPa/rpm,1000,1200\n100,none,15\n"
    expect ran.exit_code == 1
  })
}

test "a cell that's too hot at its torque peak is marked, though an earlier spark is cooler"
    with scenarios {
  var setup = Setup { ..wide_setup, speeds_rpm: [3000.0, 6000.0], loads_kpa: [40.0] }
  setup.engine.limits = Limits { max_exhaust_k: 1545.0 }
  setup.controller = Controller { angle_step_deg: 3, min_advance_deg: 12, max_advance_deg: 60 }
  stdout = """
    Spark advance, in degrees before top dead center

    kPa/rpm  3000    6000
         40  33 T  none E

    T     at the torque peak
    E     held by the exhaust limit
    none  no angle is acceptable

    """
  stderr = "sparkmap: cells with no acceptable angle: 1; cells left rough: 0\n"
  with_setup(setup, () => {
    expect run_command("build engine.json") == CommandResult { exit_code: 1, stdout, stderr }
    expect run_command("sweep engine.json --rpm 6000 --kpa 40").stdout.contains(",too_early\n")
  })
}

test "a spark may pass the torque peak so that the burn ends in time" with scenarios {
  with_setup(slow_burn_setup([1000.0, 3000.0, 4000.0]), () => {
    expect run_command("build engine.json --format csv")
      == CommandResult { exit_code: 0, stdout: "kPa/rpm,1000,3000,4000\n40,48,72,84\n" }
    expect run_command("build engine.json").stdout.contains("40  48 T  72 T  84 B\n")
  })
}

test "a sweep names the sparks that are too early, beyond a peak that knocks" with scenarios {
  controller = Controller { angle_step_deg: 15, min_advance_deg: -15, max_advance_deg: 75 }
  stdout = """
    advance_deg,torque_nm,knock_integral,peak_kpa,exhaust_k,verdict
    -15,42.849,0.7369,3404,1605.4,acceptable
    0,48.232,1.7384,5182,1348.4,knock
    15,45.805,4.1168,7696,1118.1,knock
    30,33.508,5.0173,9566,962.2,knock
    45,16.060,2.5311,9587,892.5,knock
    60,-1.623,0.7879,9134,872.7,too_early
    75,-17.575,0.2351,9084,870.4,too_early

    """
  with_setup(Setup { ..wide_setup, controller }, () => {
    expect run_command("sweep engine.json --rpm 500 --kpa 130")
      == CommandResult { exit_code: 0, stdout }
  })
}

test "a sweep names the sparks that are too early, though the peak is clear" with scenarios {
  controller = Controller { angle_step_deg: 10, min_advance_deg: 0, max_advance_deg: 70 }
  stdout = """
    advance_deg,torque_nm,knock_integral,peak_kpa,exhaust_k,verdict
    0,30.356,0.2962,2505,1587.7,acceptable
    10,32.351,0.5815,3372,1435.5,acceptable
    20,32.153,1.0622,4449,1302.0,knock
    30,29.205,1.5018,5495,1199.6,knock
    40,23.825,1.4478,6206,1134.6,knock
    50,17.004,0.9392,6470,1103.8,knock
    60,9.709,0.4630,6464,1096.4,too_early
    70,2.542,0.2040,6509,1101.1,too_early

    """
  with_setup(Setup { ..wide_setup, controller }, () => {
    expect run_command("sweep engine.json --rpm 1000 --kpa 80")
      == CommandResult { exit_code: 0, stdout }
  })
}

test "a sweep names the sparks that only get inside the pressure limit by being early"
    with scenarios {
  var setup = copy wide_setup
  setup.engine.knock.delay.octane = 170.0
  setup.engine.limits = Limits { max_peak_kpa: 9300.0 }
  setup.controller = Controller { angle_step_deg: 15, min_advance_deg: -15, max_advance_deg: 75 }
  stdout = """
    advance_deg,torque_nm,knock_integral,peak_kpa,exhaust_k,verdict
    -15,43.202,0.1032,3434,1605.3,acceptable
    0,48.621,0.2436,5229,1348.3,acceptable
    15,46.162,0.5764,7765,1118.2,acceptable
    30,33.757,0.7008,9646,962.5,pressure
    45,16.173,0.3528,9661,893.0,pressure
    60,-1.646,0.1097,9207,873.3,too_early
    75,-17.719,0.0327,9159,871.1,too_early

    """
  with_setup(setup, () => {
    expect run_command("sweep engine.json --rpm 500 --kpa 131")
      == CommandResult { exit_code: 0, stdout }
  })
}
