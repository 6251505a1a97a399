// What happened when a timetable was run under one passing order.
import ./delays { Ledger }
import ./passing { Group }

// One service's run. `positions` has its distance from its origin after each second, and `admitted`
// is when it was given the shared track. The delay is negative if it arrived early.
pub data Run {
  service: Size,
  departed: Int,
  admitted: Int,
  positions: List<Int>,
  delay: Int,
  ledger: Ledger,
} where delay == ledger.total()

pub fn Run.arrived(self) -> Int { @departed + @positions.size }

// The runs are in the order that they took the shared track, so a train is only ever delayed by
// those before it.
pub data Outcome { group: Group, runs: List<Run> }

// An early train doesn't make up for a late one.
pub fn Outcome.total_delay(self) -> Int { @runs.sum(run => max(run.delay, 0)) }
