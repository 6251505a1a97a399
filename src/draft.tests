test "each kind of statement is read" {
  draft = Draft.parse("""
    from Great Ash  # a comment

    section S1 2km 72km/h shared
    gradient 0m 1km -1%
    limit 1km 1.5km 36km/h up
    train unit brake=0.7m/s2 accel=0.5m/s2 length=46m speed=108km/h power=5kW/t
    service 2B01 down unit 08:00 returns=2A02 late=2min
    clear-by 10:00
    """)

  expect draft.first_station == "Great Ash"
  section = Section { name: "S1", length: 2_000_000, speed: 20_000 }
  expect draft.sections
    == [Numbered { line_number: 3, value: SectionEntry { section, is_shared: true } }]
  expect draft.gradients[0].value == Gradient { from: 0, to: 1_000_000, grade: -10_000 }
  expect draft.limits[0].value
    == Limit { from: 1_000_000, to: 1_500_000, speed: 10_000, direction: :up }
  expect draft.stocks.get("unit") == Stock {
    name: "unit",
    length: 46_000,
    top_speed: 30_000,
    acceleration: 500,
    braking: 700,
    power: 5000,
  }

  expect draft.services[0].value == ServiceEntry {
    name: "2B01",
    direction: :down,
    stock: "unit",
    departure: 28_800,
    arrival: none,
    returns_as: "2A02",
    late_start: 120,
  }

  expect draft.clear_by == [Numbered { line_number: 8, value: 36_000 }]
}

test "a mistake is reported with its line" {
  (line, message) = each(
    ("from Bay", "'from' is given twice"),
    ("to", "the line ends too soon; write: to STATION"),
    ("tolerance 1min 2min", "didn't expect '2min'; write: tolerance DURATION"),
    ("section A 2 50mph", "expected a length from 1m to 1000km, but found '2'"),
    ("service A east unit 08:00", "expected down or up, but found 'east'"),
    ("limit 2km 2km 20mph", "the second distance has to be greater than the first"),
    ("train unit", "length= is missing; write: train {Keyword.train.operands}"),
    ("keep", "the line ends too soon; write: keep SERVICE"),
    ("gap unit", "the line ends too soon; write: gap TRAIN DURATION"),
    ("gap unit 1h", "expected a duration such as 45s or 6min, of under 1000 hours, but found '1h'"),
    ("balance unit 5min", "didn't expect '5min'; write: balance TRAIN"),
    ("priority", "the line ends too soon; write: priority TRAIN"),
    ("priority unit tram", "didn't expect 'tram'; write: priority TRAIN"),
    ("to \u{1b}[2J", "the line has a control character"),
  )

  expect Draft.parse("from Ash\n{line}") fails Mistake { line_number: 2, message }
}
