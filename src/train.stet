// A train that's out on the line. It compares its progress with a clear run's. Time that it loses
// at a red signal is charged to whatever keeps that red, and time lost in getting back to speed is
// charged to what made it brake.
import ./delays { Cause, Ledger }
import ./motion { Motion }
import ./outcome { Run }
import ./timetable { Journey, Service }

pub type Train {
  pub readonly service: Size,
  pub readonly journey: Frozen<Journey>,
  departed: Int,
  pub readonly motion: Motion,
  ledger: Ledger,
  positions: List<Int> = [],
  clear_seconds: Size = 0,   // how long a clear run takes to get this far
  losses: List<Cause> = [],  // one for each second that it's behind a clear run
  pub admitted: Int? = none,
  refused_for: Cause? = none,
  slowed_by: Cause? = none,
}

// `ledger` has the delay before departure, and `stop` is the first red signal.
pub fn Train.new(
  service: Size,
  take journey: Frozen<Journey>,
  now: Int,
  take ledger: Ledger,
  stop: Int,
) -> Train {
  Train { service, motion: Motion(journey.route, stop), journey, departed: now, ledger }
}

pub fn Train.has_priority(self) -> Bool { @journey.route.stock.has_priority }

pub fn Train.needs_next_section(self) -> Bool { @motion.is_checked(@journey.route) }

// Records why it can't have the section that it has asked for.
pub fn Train.refuse(edit self, cause: Cause) {
  if @refused_for is none { @slowed_by = cause }
  @refused_for = cause
}

// Whether it has asked for its next section, and has yet to be given it.
pub fn Train.is_refused(self) -> Bool { @refused_for is not none }

// With no signal to stop at, the train may run into the far station.
pub fn Train.authorize(edit self, signal: Int?) {
  @refused_for = none
  @motion.authorize(@journey.route, signal else @journey.route.finish)
}

pub fn Train.tail(self) -> Int { @motion.position - @journey.route.stock.length }

pub fn Train.has_arrived(self) -> Bool { @motion.position == @journey.route.finish }

pub fn Train.step(edit self) {
  // The position that's recorded is the one that the safety rules are about.
  claim @positions == old @positions + [@motion.position]

  // It only moves forward, and toward the same signal.
  claim @motion.position >= old @motion.position and @motion.stop() == (old self).motion.stop()

  @motion.step(@journey.route)
  @positions.push(@motion.position)

  while @journey.clear_run.get(@clear_seconds) is some(position) and position <= @motion.position {
    @clear_seconds += 1
  }

  // Rounding can win back a second, which cancels the latest loss.
  lost = @positions.size - @clear_seconds
  @losses.truncate(max(lost, 0))
  if lost > @losses.size {
    @losses.push(@refused_for else @slowed_by else panic("time was lost on green signals"))
  }
}

pub fn Train.into_run(take self, booked: Service) -> Run {
  var ledger = take @ledger
  for spell in @losses.chunks_by(cause => cause) { ledger.charge(spell[0], spell.size) }

  // Moving in whole seconds can make a run with the limits a little quicker. That counts as slack.
  limited = max(booked.journey.clear_run.size - booked.journey.normal_seconds, 0)
  unhindered = @positions.size - @losses.size - limited
  ledger.charge(:speed_limits, limited)
  ledger.charge(:schedule, unhindered - (booked.arrival - booked.departure))
  Run {
    service: @service,
    departed: @departed,
    admitted: @admitted else panic("a train arrived without using the shared track"),
    delay: @departed + @positions.size - booked.arrival,
    positions: take @positions,
    ledger,
  }
}
