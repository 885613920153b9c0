import ./samples { no_reserve, tool }

const flat = tool(1, "flat", 1000)  // Its rated load is 40, and its greatest 90.

expect wear_rate(flat, 0) == 100 and wear_rate(flat, 40) == 100
expect wear_rate(flat, 41) == 103 and wear_rate(flat, 80) == 200

test "life is what's left above the reserve, at the load of the cut" {
  var cutter = Cutter {}
  cutter.charge(100, wear_rate(flat, 80))
  expect cutter.seconds_left(flat, 40, no_reserve) == 800
  expect cutter.seconds_left(flat, 40, Policy {}) == 700
  expect cutter.seconds_left(flat, 60, Policy {}) == 466
  expect cutter.seconds_left(flat, 91, Policy {}) == 0

  cutter.charge(800, wear_rate(flat, 40))
  expect cutter.is_worn_out(flat, Policy {}) and not cutter.is_past_rated_life(flat)
  cutter.charge(900, wear_rate(flat, 40))
  expect not cutter.is_past_rated_life(flat)
  cutter.charge(901, wear_rate(flat, 40))
  expect cutter.is_past_rated_life(flat)
}

test "a reading is charged once, and one that runs backward is refused" {
  var cutter = Cutter {}
  for reading in [10, 10, 25] { cutter.charge(reading, 100) }
  expect cutter.charge(24, 100) fails BadMeter.ran_backward
  expect cutter == Cutter { meter: 25, total_seconds: 25, wear: 2500 }
}

test "wear that can't be counted is refused" {
  var cutter = Cutter { wear: 1 << 56 }
  expect cutter.charge(1, 100) fails BadMeter.too_large
  expect cutter == Cutter { wear: 1 << 56 }
}

test "a break is measured from the first length, so small losses add up" {
  var cutter = Cutter {}
  for length in [75_900, 75_840, 75_800] { expect cutter.check_length(length, flat, Policy {}) }
  expect not cutter.check_length(75_799, flat, Policy {})
  expect cutter.fault == :broken and cutter.seconds_left(flat, 40, Policy {}) == 0
}

test "a first length has to be near the plan's" {
  var cutter = Cutter {}
  expect not cutter.check_length(each(0, 73_999, 76_001), flat, Policy {})
  expect cutter.fault == :wrong_length
}

test "a new cutter has no fault, and isn't charged for its pocket's earlier seconds" {
  var cutter = Cutter { meter: 500, total_seconds: 900, wear: 90_000, first_length_um: 75_000 }
  cutter.fault = :broken
  cutter.replace(30)
  cutter.charge(501, 100)
  expect cutter == Cutter { meter: 501, total_seconds: 901, wear: 3100 }
}
