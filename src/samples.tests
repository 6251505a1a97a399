// Lines and trains that several modules' tests use.
import ./plan { Plan }
import ./railway { Line, Section, Stock }

// A level line at 20 m/s, with sections of these lengths in meters.
pub fn level_line(meters: [Int], shared_from: Size, shared_to: Size) -> Line {
  sections = List.filled_by(meters.size, index => {
    Section { name: "S{index}", length: meters[index] * 1000, speed: 20_000 }
  })

  Line { first_station: "Ash", second_station: "Bay", sections, shared_from, shared_to }
}

pub fn short_line() -> Line { level_line([1000, 2000, 900], 1, 2) }

// On the level, it takes 40 s and 400 m to reach 20 m/s, and the same to stop.
pub fn railcar() -> Stock {
  Stock { name: "railcar", length: 100_000, top_speed: 30_000, acceleration: 500, braking: 500 }
}

// The first nine lines of a plan. The railcar takes 390 s from end to end, to within a second.
pub const plan_head = """
  from Ash
  to Bay
  section A1 1km 72km/h
  section A2 1km 72km/h
  section S1 1450m 72km/h shared
  section S2 1450m 72km/h shared
  section B2 1km 72km/h
  section B1 1km 72km/h
  train railcar length=100m speed=108km/h accel=0.5m/s2 brake=0.5m/s2
  """

pub fn plan_with(statements: Str) -> Plan { Plan.parse("{plan_head}\n{statements}") }
