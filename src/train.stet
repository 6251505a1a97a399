// A train that's out on the line. It compares its progress with a clear run's, and charges the time
// that it loses to whatever last checked it. So braking and getting back to speed are counted too.
import ./delays { Cause, Ledger }
import ./motion { Motion }
import ./outcome { Run }
import ./plan { Journey, Service }

pub type Train {
  service: Size,
  journey: Frozen<Journey>,
  departed: Int,
  motion: Motion,
  ledger: Ledger,
  positions: List<Int> = [],
  clear_seconds: Size = 0,  // how long a clear run takes to get this far
  pub admitted: Int? = none,
  pub checked_by: Cause? = none,
}

// `ledger` has the delay before departure, and `stop` is the first red signal.
pub fn Train.new(
  service: Size,
  take journey: Frozen<Journey>,
  now: Int,
  take ledger: Ledger,
  stop: Int,
) -> Train {
  Train { service, motion: Motion(journey.route, stop), journey, departed: now, ledger }
}

pub fn Train.needs_next_section(self) -> Bool { @motion.is_checked(@journey.route.stock) }

// With no signal to stop at, the train may run into the far station.
pub fn Train.authorize(edit self, signal: Int?) {
  @motion.authorize(@journey.route, signal else @journey.route.finish)
}

pub fn Train.tail(self) -> Int { @motion.position - @journey.route.stock.length }

pub fn Train.has_arrived(self) -> Bool { @motion.position == @journey.route.finish }

pub fn Train.step(edit self) {
  @motion.step(@journey.route.stock)
  @positions.push(@motion.position)

  var lost = 1
  while @journey.clear_run.get(@clear_seconds) is some(position) and position <= @motion.position {
    @clear_seconds += 1
    lost -= 1
  }

  if lost != 0 {
    @ledger.charge(@checked_by else panic("time was lost on green signals"), lost)
  }
}

pub fn Train.into_run(take self, booked: Service) -> Run {
  var ledger = take @ledger
  normal_seconds = booked.journey.normal_seconds
  ledger.charge(:speed_limits, booked.journey.clear_run.size - normal_seconds)
  ledger.charge(:schedule, normal_seconds - (booked.arrival - booked.departure))
  Run {
    service: @service,
    departed: @departed,
    admitted: @admitted else panic("a train arrived without using the shared track"),
    delay: @departed + @positions.size - booked.arrival,
    positions: take @positions,
    ledger,
  }
}
