// The lines, trains and timetables that several files of tests use. A timetable that only one file
// needs is at the top of that file.
import ./plan { Plan }
import ./railway { Line, Section, Stock }

// A level line at 20 m/s, with sections of these lengths in meters.
pub fn level_line(meters: [Int], shared_from: Size, shared_to: Size) -> Line {
  sections = List.filled_by(meters.size, index => {
    Section { name: "S{index}", length: meters[index] * 1000, speed: 20_000 }
  })

  Line { first_station: "Ash", second_station: "Bay", sections, shared_from, shared_to }
}

pub fn short_line() -> Line { level_line([1000, 2000, 900], 1, 2) }

// On the level, it takes 40 s and 400 m to reach 20 m/s, and the same to stop.
pub fn railcar() -> Stock {
  Stock { name: "railcar", length: 100_000, top_speed: 30_000, acceleration: 500, braking: 500 }
}

// The first nine lines of a plan. The railcar takes 390 s from end to end, to within a second.
pub const plan_head = """
  from Ash
  to Bay
  section A1 1km 72km/h
  section A2 1km 72km/h
  section S1 1450m 72km/h shared
  section S2 1450m 72km/h shared
  section B2 1km 72km/h
  section B1 1km 72km/h
  train railcar length=100m speed=108km/h accel=0.5m/s2 brake=0.5m/s2
  """

pub fn plan_with(statements: Str) -> Plan { Plan.parse("{plan_head}\n{statements}") }

// Another line, where the train takes 5m52s from end to end.
pub const local_head = """
  from Ash
  to Bay
  section A1 1200m 100km/h
  section A2 1200m 100km/h
  section S1 1500m 80km/h shared
  section S2 1500m 80km/h shared
  section B2 1200m 100km/h
  section B1 1200m 100km/h
  train local length=69m speed=120km/h accel=0.7m/s2 brake=0.7m/s2
  """

pub const quarry_head = """
  {local_head}
  train stone length=520m speed=75km/h accel=0.22m/s2 brake=0.35m/s2
  """

pub const harden_plan: Str = embed "../examples/harden.plan"

// The example's line and trains without its timetable, and with a very slow train.
pub fn harden_head() -> Text {
  lines = harden_plan.lines().filter(line => line.words().first() is not "service" | "clear-by")
  "{lines.join("\n")}\ntrain crane length=200m speed=15km/h accel=0.2m/s2 brake=0.3m/s2"
}

pub const round_trip = "service D down railcar 08:00 returns=U\nservice U up railcar 08:20"

// U loses 200 s to D, and arrives at 08:09:49.
pub const meeting = "service D down railcar 08:00\nservice U up railcar 08:00"

// U passes its delay on to R.
pub const meeting_and_return = "{meeting} returns=R\nservice R down railcar 08:12"

// E is early. The others queue at both ends behind a long train, and meet every kind of wait.
pub const busy_morning = """
  train freight length=1100m speed=72km/h accel=0.5m/s2 brake=0.5m/s2
  limit 3km 3.4km 36km/h up
  service E up railcar 07:00 arrives=07:09
  service F down freight 08:00 late=1min
  service U up railcar 08:03
  service A down railcar 08:04
  service V up railcar 08:05
  service B down railcar 08:06
  service W up railcar 08:07
  tolerance 5min
  clear-by 08:25
  """

// D1 makes U1 miss the deadline, and each has a return working.
pub const two_round_trips = """
  service D1 down local 08:00 returns=U2
  service U1 up local 08:01 returns=D2
  service U2 up local 08:30
  service D2 down local 08:45
  tolerance 1min
  clear-by 08:05
  """

// D3 makes U2 miss the deadline. The gap lets either D2 or D3 go, but not both.
pub const hourly_at_least = """
  service D1 down local 07:00
  service U1 up local 07:15
  service D2 down local 07:30
  service D3 down local 08:00
  service U2 up local 08:01
  service U3 up local 08:15
  service D4 down local 08:30
  tolerance 1min
  clear-by 08:05
  gap local 60min
  """

// For quarry_head. Two single cancellations tie, and so do the orders that they clear.
pub const two_equal_ways = """
  service U1 up local 08:05 returns=D1
  service D1 down local 08:19
  service D2 down stone 08:06 returns=U2
  service U2 up stone 08:24
  service U3 up local 08:09 returns=D3
  service D3 down local 08:22
  service U4 up local 08:10
  service U5 up local 08:19
  tolerance 3min
  """
