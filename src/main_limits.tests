// The pressure and exhaust limits, and how the command says which of them is in the way.
import json
import server/scenarios { CommandResult, run_command }
import ./controller { Controller }
import ./limits { Limits }
import ./main { with_setup }
import ./samples { boosted_setup, example_at, small_setup }
import ./setup { Setup }
import ./smoothing { Smoothing }

test "a sweep names the limit that each spark breaks" with scenarios {
  controller = Controller { angle_step_deg: 6, min_advance_deg: 0, max_advance_deg: 60 }
  stdout = """
    advance_deg,torque_nm,knock_integral,peak_kpa,exhaust_k,verdict
    0,57.248,0.1095,3563,1914.2,exhaust
    6,62.083,0.1551,4227,1832.6,exhaust
    12,66.472,0.2316,5077,1755.4,exhaust
    18,70.142,0.3531,6129,1685.6,exhaust
    24,72.796,0.5308,7369,1626.4,acceptable
    30,74.160,0.7620,8745,1580.9,pressure
    36,74.034,1.0131,10173,1551.0,knock
    42,72.344,1.2120,11552,1537.6,knock
    48,69.161,1.2707,12786,1540.1,knock
    54,64.686,1.1491,13810,1556.8,knock
    60,59.203,0.8992,14610,1584.7,pressure

    """
  with_setup(Setup { ..boosted_setup, controller }, () => {
    expect run_command("sweep engine.json --rpm 6000 --kpa 160")
      == CommandResult { exit_code: 0, stdout }
  })
}

test "a late burn comes before the limits, and pressure before exhaust" with scenarios {
  var setup = copy boosted_setup
  setup.engine.knock.watch_until_burned = 1.0
  setup.engine.limits = Limits { max_peak_kpa: 4000.0, max_exhaust_k: 1500.0 }
  setup.controller = Controller { angle_step_deg: 20, min_advance_deg: -60, max_advance_deg: 40 }
  stdout = """
    advance_deg,torque_nm,knock_integral,peak_kpa,exhaust_k,verdict
    -60,7.124,0.0209,1740,2649.8,late_burn
    -40,14.303,0.0224,1740,2471.3,exhaust
    -20,23.403,0.0271,1740,2229.4,exhaust
    0,33.763,0.0500,1970,1956.6,exhaust
    20,42.906,0.1784,3574,1697.8,exhaust
    40,45.586,0.6724,6278,1543.5,pressure

    """
  with_setup(setup, () => {
    expect run_command("sweep engine.json --rpm 6000 --kpa 100")
      == CommandResult { exit_code: 0, stdout }
  })
}

test "the limits don't change a trace, even one that breaks them" with scenarios {
  with_setup(boosted_setup, () => {
    scenarios.write_file("plain.json", json.encode(small_setup))
    options = "--rpm 6000 --kpa 200 --advance 24"
    ran = run_command("trace engine.json {options}")
    expect ran.exit_code == 0 and ran == run_command("trace plain.json {options}")
  })
}

test "a pressure limit alone delays a cell, and its neighbors with it" with scenarios {
  var setup = example_at([4000.0, 5000.0, 6000.0], [100.0, 130.0, 160.0])
  setup.engine.limits = Limits { max_peak_kpa: 6450.0 }
  stdout = """
    kPa/rpm,4000,5000,6000
    100,30.00,32.25,34.50
    130,22.50,24.75,27.00
    160,15.00,17.25,19.50

    """
  with_setup(setup, () => {
    expect run_command("build engine.json --format csv") == CommandResult { exit_code: 0, stdout }
  })
}

test "smoothing stops short of the exhaust limit, and leaves the cell rough" with scenarios {
  stdout = """
    Spark advance, in degrees before top dead center

    kPa/rpm    1000    2000     4000    6000
         90  12.0 K  21.0 S   30.0 S  36.0 T
        120   4.5 K  13.5 S   22.5 S  31.5 S
        160  -4.5 K  !6.0 S  !16.5 S  24.0 P
        200  none K  none K   none K  none K

    T     at the torque peak
    K     held by the knock margin
    P     held by the pressure limit
    S     delayed by smoothing
    none  no angle is acceptable
    !     rough: too far ahead of a neighbor, but no later angle is acceptable

    """
  stderr = "sparkmap: cells with no acceptable angle: 4; cells left rough: 2\n"
  with_setup(boosted_setup, () => {
    expect run_command("build engine.json") == CommandResult { exit_code: 1, stdout, stderr }
  })
}

test "a cell that pressure holds reads P, though its torque peak knocks" with scenarios {
  var setup = Setup { ..boosted_setup, speeds_rpm: [2000.0, 4000.0], loads_kpa: [160.0, 200.0] }
  setup.smoothing = Smoothing { max_speed_jump_deg: 360, max_load_jump_deg: 360 }
  stdout = """
    Spark advance, in degrees before top dead center

    kPa/rpm    2000    4000
        160   9.0 K  19.5 P
        200  none K  none K

    K     held by the knock margin
    P     held by the pressure limit
    none  no angle is acceptable

    """
  stderr = "sparkmap: cells with no acceptable angle: 2; cells left rough: 0\n"
  with_setup(setup, () => {
    expect run_command("build engine.json") == CommandResult { exit_code: 1, stdout, stderr }
  })
}

test "a cell reads K if its next angle knocks, though that also breaks the pressure limit"
    with scenarios {
  stdout = """
    Spark advance, in degrees before top dead center

    kPa/rpm    3500
        140  24.0 K

    K  held by the knock margin

    """
  with_setup(Setup { ..boosted_setup, speeds_rpm: [3500.0], loads_kpa: [140.0] }, () => {
    expect run_command("build engine.json") == CommandResult { exit_code: 0, stdout }

    // The limit is 7500 kPa.
    next = run_command("sweep engine.json --rpm 3500 --kpa 140").stdout.lines()[28]
    expect next.starts_with("25.5,") and next.contains(",7625,") and next.ends_with(",knock")
  })
}

test "the list of cells names the limit that holds a best choice, even once it's smoothed"
    with scenarios {
  with_setup(Setup { ..boosted_setup, speeds_rpm: [2000.0, 4000.0], loads_kpa: [160.0] }, () => {
    ran = run_command("build engine.json --format cells")
    expect ran.stdout.lines()[1..] == [
      "2000,160,ok,knock,9.0,68.355,0.8805,6432,1597.1,knock,9.0,68.355,0.8805,6432,1597.1,",
      "4000,160,ok,smoothing,18.0,71.463,0.6362,6968,1620.4,pressure,19.5,72.033,0.7035,7292,1605.3,",
    ]
    expect ran.exit_code == 0 and ran.stderr == ""
  })
}

test "the list of cells says what holds each marked or rough cell" with scenarios {
  setup = Setup { ..boosted_setup, speeds_rpm: [1000.0, 2000.0, 6000.0], loads_kpa: [160.0, 200.0] }
  stdout = """
    speed_rpm,load_kpa,status,limit,advance_deg,torque_nm,knock_integral,peak_kpa,exhaust_k,best_limit,best_advance_deg,best_torque_nm,best_knock_integral,best_peak_kpa,best_exhaust_k,held_by
    1000,160,ok,knock,-4.5,60.962,0.8569,5077,1631.8,knock,-4.5,60.962,0.8569,5077,1631.8,
    2000,160,rough,smoothing,6.0,66.812,0.7145,5869,1636.7,knock,9.0,68.355,0.8805,6432,1597.1,exhaust
    6000,160,rough,smoothing,22.5,72.244,0.4809,7044,1640.1,pressure,24.0,72.796,0.5308,7369,1626.4,exhaust
    1000,200,marked,knock,,,,,,knock,,,,,,knock+exhaust
    2000,200,marked,knock,,,,,,knock,,,,,,knock+exhaust
    6000,200,marked,knock,,,,,,knock,,,,,,knock+pressure+exhaust

    """
  stderr = "sparkmap: cells with no acceptable angle: 3; cells left rough: 2\n"
  with_setup(setup, () => {
    expect run_command("build engine.json --format cells")
      == CommandResult { exit_code: 1, stdout, stderr }
  })
}

test "a rough cell isn't held by the faults of earlier sparks" with scenarios {
  var setup = Setup { ..boosted_setup, speeds_rpm: [1000.0, 6000.0], loads_kpa: [160.0] }
  setup.controller.min_advance_deg = -90
  with_setup(setup, () => {
    sweep = run_command("sweep engine.json --rpm 6000 --kpa 160").stdout
    expect sweep.contains(",pressure\n") and sweep.contains(",knock\n")
    line = run_command("build engine.json --format cells").stdout.lines()[2]
    expect line.starts_with("6000,160,rough,") and line.ends_with(",late_burn+exhaust")
  })
}
