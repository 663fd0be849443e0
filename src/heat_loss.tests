import ./samples { is_close, sample_heat_loss }

test "the correlation matches a worked example" {
  expect is_close(sample_heat_loss.gas_speed_m_s(10.0, 5000.0), 39.0)
  expect is_close(sample_heat_loss.coefficient(0.086, 4000.0, 2400.0, 39.0), 1051.24, 1e-5)
}
