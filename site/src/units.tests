import ./steps { number_in }

const us = Units.us

test "a load is rounded up and a limit down, whichever tenth is nearer" {
  // These are 22.05 and 37.48 tons.
  expect us.load(20_000) == "22.1 tons" and us.limit(20_000) == "22.0 tons"
  expect us.load(34_000) == "37.5 tons" and us.limit(34_000) == "37.4 tons"
  expect us.load(0) == "0.0 tons" and us.limit(0) == "0.0 tons"
}

// The kilograms themselves would give 25.1 and 63.1 tons.
test "the weight that's converted is the one on the metric sheet" {
  expect Units.metric.load(22_730) == "22.8 t" and us.load(22_730) == "25.2 tons"
  expect Units.metric.limit(57_270) == "57.2 t" and us.limit(57_270) == "63.0 tons"
}

test "a range is rounded inward, and isn't written backward" {
  expect us.range(3_700, 28_400) == "4.1 tons to 31.3 tons"
  expect us.range(28_300, 28_400) == "31.2 tons to 31.3 tons"
  expect us.range(28_400, 28_400) is none
  expect Units.metric.range(28_400, 28_400) == "28.4 t to 28.4 t"
}

test "a clearance is rounded down, and what's lacking is rounded up" {
  expect [2, 0, -1, 126, 127, -127, -128].map(it => us.clearance(it))
    == ["0.0 in", "0.0 in", "−0.1 in", "4.9 in", "5.0 in", "−5.0 in", "−5.1 in"]
  expect [-1, -127, -128].map(it => us.shortfall(it)) == ["0.1 in", "5.0 in", "5.1 in"]
}

test "a size is rounded to the nearest" {
  expect us.millimeters_or_inches(1_150) == "45.3 in"
    and us.millimeters_or_inches(1_100) == "43.3 in"
    and us.millimeters_or_inches(50) == "2.0 in"
  expect us.meters_or_feet(12_800) == "42.0 ft" and us.meters_or_feet(8_600) == "28.2 ft"
  expect us.whole_meters_or_feet(28_000) == "91.9 ft"
    and Units.metric.whole_meters_or_feet(28_000) == "28 m"
  expect us.curve(:right(250_000)) == "820 ft right" and us.curve(:left(60_000)) == "197 ft left"
  expect us.curve(:left(2_000_000)) == "6562 ft left" and us.curve(:straight) == "Straight"
}

test "every weight is within a tenth of the metric figure, on the safe side" {
  for kilograms in 0..=200_000 by 50 {
    load = number_in(Units.metric.load(kilograms)) / 0.90718474
    limit = number_in(Units.metric.limit(kilograms)) / 0.90718474
    expect load <= number_in(us.load(kilograms)) < load + 0.1
    expect limit - 0.1 < number_in(us.limit(kilograms)) <= limit
  }
}
