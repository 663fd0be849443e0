import ./samples { is_close, sample_knock }

test "the delay matches Douaud and Eyzat's formula, at 40 atmospheres and 850 K" {
  expect is_close(sample_knock.delay.seconds(40.0 * 101.325, 850.0), 2.45328e-3, 1e-5)
}

test "the margin is measured down from 1" {
  knock = Knock { ..sample_knock, margin: 0.25 }
  expect knock.keeps_margin(0.75)
  expect not knock.keeps_margin(each(0.7500001, F64.infinity(), F64.nan()))
}

test "even with no margin, an integral of 1 is knock" {
  knock = Knock { ..sample_knock, margin: 0.0 }
  expect knock.keeps_margin(0.9999999)
  expect not knock.keeps_margin(1.0)
}
