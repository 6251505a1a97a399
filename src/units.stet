// The quantities in a plan, and how they're written. All are whole numbers of small units, so that
// a run is exact and a train stops on the very spot. The ranges are far beyond any real railway's.

pub type Distance = Int where 0 <= it <= 1_000_000_000  // mm
pub type Length = Int where 1000 <= it <= 1_000_000_000  // mm
pub type Speed = Int where 0 <= it <= 300_000  // mm/s
pub type SpeedLimit = Int where 250 <= it <= 300_000  // mm/s
pub type Rate = Int where 10 <= it <= 5000  // mm/s², of acceleration or braking
pub type Power = Int where 250 <= it <= 1_000_000  // W per tonne
pub type Grade = Int where -100_000 <= it <= 100_000  // mm of rise per km
pub type Seconds = Int where 0 <= it < 1000 * 3600  // a span, or a time since the first midnight

// A word that isn't the quantity that its place calls for.
pub data BadValue { word: Text, expected: Text }

// One of this unit is `times / over` of the unit that the program counts in.
data Unit { suffix: Text, times: Int, over: Int = 1 }

const distance_units: List<Unit> = [
  Unit { suffix: "km", times: 1_000_000 },
  Unit { suffix: "m", times: 1000 },
]

const speed_units: List<Unit> = [
  Unit { suffix: "km/h", times: 1_000_000, over: 3600 },
  Unit { suffix: "mph", times: 1_609_344, over: 3600 },
]

const span_units: List<Unit> = [Unit { suffix: "min", times: 60 }, Unit { suffix: "s", times: 1 }]

// Reads a number with its unit, such as 1.5km, to the nearest of the program's units.
fn quantity(word: Str, units: [Unit]) -> Int? {
  unit = try units.first_where(unit => word.ends_with(unit.suffix))
  number = try word.trim_suffix(unit.suffix).to_float()
  (number * F64(unit.times) / F64(unit.over)).round().to_int()
}

pub fn distance(word: Str) -> Distance {
  if quantity(word, distance_units) is some(n) and Distance.of(n) is some(value) { return value }
  fail BadValue { word, expected: "a distance from 0m to 1000km" }
}

pub fn length(word: Str) -> Length {
  if quantity(word, distance_units) is some(n) and Length.of(n) is some(value) { return value }
  fail BadValue { word, expected: "a length from 1m to 1000km" }
}

pub fn speed_limit(word: Str) -> SpeedLimit {
  if quantity(word, speed_units) is some(n) and SpeedLimit.of(n) is some(value) { return value }
  fail BadValue { word, expected: "a speed from 0.9km/h to 1080km/h, or the same in mph" }
}

pub fn rate(word: Str) -> Rate {
  unit = Unit { suffix: "m/s2", times: 1000 }
  if quantity(word, [unit]) is some(n) and Rate.of(n) is some(value) { return value }
  fail BadValue { word, expected: "a rate from 0.01m/s2 to 5m/s2" }
}

pub fn power(word: Str) -> Power {
  unit = Unit { suffix: "kW/t", times: 1000 }
  if quantity(word, [unit]) is some(n) and Power.of(n) is some(value) { return value }
  fail BadValue { word, expected: "a power from 0.25kW/t to 1000kW/t" }
}

pub fn grade(word: Str) -> Grade {
  unit = Unit { suffix: "%", times: 10_000 }
  if quantity(word, [unit]) is some(n) and Grade.of(n) is some(value) { return value }
  fail BadValue { word, expected: "a gradient from -10% to 10%" }
}

pub fn span(word: Str) -> Seconds {
  if quantity(word, span_units) is some(n) and Seconds.of(n) is some(value) { return value }
  fail BadValue { word, expected: "a duration such as 45s or 6min, of under 1000 hours" }
}

// Reads HH:MM or HH:MM:SS. The hours run on past midnight, so 32:00 is 08:00 on the second day.
pub fn clock(word: Str) -> Seconds {
  clock_seconds(word) else fail BadValue { word, expected: "a time from 00:00 to 999:59:59" }
}

fn clock_seconds(word: Str) -> Seconds? {
  (hour_digits, rest) = word.cut(':')
  (minute_digits, second_digits) = (try rest).cut(':')
  hours = try hour_digits.parse_digits(10)
  if hours > 999 { return none }
  minutes = try sixtieths(minute_digits)
  seconds = try sixtieths(second_digits else "00")
  Seconds.of(Int(hours) * 3600 + minutes * 60 + seconds)
}

fn sixtieths(digits: Str) -> Int? {
  number = try digits.parse_digits(10)
  if digits.size == 2 and number < 60 { Int(number) } else { none }
}

pub fn minute_text(time: Int) -> Text {
  "{(time / 3600).zero_pad(2)}:{(time / 60 % 60).zero_pad(2)}"
}

pub fn clock_text(time: Int) -> Text { "{minute_text(time)}:{(time % 60).zero_pad(2)}" }

pub fn span_text(seconds: Int) -> Text {
  sign = if seconds < 0 { "-" } else { "" }
  size = seconds.abs()
  if size < 60 { "{sign}{size}s" } else { "{sign}{size / 60}m{(size % 60).zero_pad(2)}s" }
}

pub fn distance_text(millimeters: Int) -> Text {
  meters = F64(millimeters) / 1000.0
  if meters < 1000.0 { "{meters}m" } else { "{F64(millimeters) / 1_000_000.0}km" }
}
