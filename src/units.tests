test "quantities are read in their units" {
  expect distance("1.25km") == 1_250_000
  expect length("46m") == 46_000
  expect speed_limit("72km/h") == 20_000
  expect speed_limit("50mph") == 22_352
  expect rate("0.65m/s2") == 650
  expect power("5.5kW/t") == 5500
  expect grade("-1.2%") == -12_000
  expect span("1.5min") == 90
  expect clock("32:05") == 32 * 3600 + 300
}

test "a quantity needs its unit, and has to be in range" {
  expect length(each("46", "m", "0m", "-5m", "1001km", "1e99km", "nanm", "infm")) fails BadValue {
    ..,
  }

  expect speed_limit(each("0km/h", "2000km/h", "50")) fails BadValue { .. }
  expect span(each("-1s", "5m")) fails BadValue { .. }
  expect clock(
    each("8", "8:5", "08:60", "08:00:", "-1:00", "1000:00", "1:00:00:00")
  ) fails BadValue { .. }
}

test "a printed time reads back" (time: Seconds) { expect clock(clock_text(time)) == time }

test "a printed distance reads back" (at: Distance) { expect distance(distance_text(at)) == at }

expect [0, 59, 60, -61, 6000].map(seconds => span_text(seconds)).join(" ")
  == "0s 59s 1m00s -1m01s 100m00s"
