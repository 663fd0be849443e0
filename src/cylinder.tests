import ./samples { is_close, sample_cylinder }

test "the dead centers give the displacement and the compression ratio" {
  top = sample_cylinder.volume_m3(0.0)
  bottom = sample_cylinder.volume_m3(each(-180.0, 180.0))
  expect is_close(sample_cylinder.displacement_m3(), 522.792e-6, 1e-6)
  expect is_close(bottom - top, sample_cylinder.displacement_m3())
  expect is_close(bottom / top, 10.0)
}

test "at a quarter turn, the rod's tilt has pulled the piston past half of its stroke" {
  // The crank and the rod make a 3-4-5 triangle, so the piston is down 40 mm of 60.
  short_rod = Cylinder { ..sample_cylinder, stroke_mm: 60.0, rod_mm: 50.0 }
  swept = short_rod.volume_m3(each(-90.0, 90.0)) - short_rod.volume_m3(0.0)
  expect is_close(swept, short_rod.displacement_m3() * 40.0 / 60.0)
}

test "the wall is two discs and the liner between them" {
  // At the bottom, the gas is 100 mm tall: 90 of stroke and 10 of clearance.
  area = sample_cylinder.wall_area_m2(sample_cylinder.volume_m3(180.0))
  expect is_close(area, 2.0 * pi * 0.043 * 0.043 + pi * 0.086 * 0.1)
}

expect is_close(sample_cylinder.mean_piston_speed_m_s(3000.0), 9.0)
