// Lines and trains that several modules' tests use.
import ./railway { Line, Section, Stock }

// A level line at 20 m/s, with sections of these lengths in meters.
pub fn level_line(meters: [Int], shared_from: Size, shared_to: Size) -> Line {
  sections = List.filled_by(meters.size, index => {
    Section { name: "S{index}", length: meters[index] * 1000, speed: 20_000 }
  })

  Line { first_station: "Ash", second_station: "Bay", sections, shared_from, shared_to }
}

pub fn short_line() -> Line { level_line([1000, 2000, 900], 1, 2) }

// On the level, it takes 40 s and 400 m to reach 20 m/s, and the same to stop.
pub fn railcar() -> Stock {
  Stock { name: "railcar", length: 100_000, top_speed: 30_000, acceleration: 500, braking: 500 }
}
