// Which train works which services, and what a cancellation does to that.
import ./railway { Direction }

pub data Working { service: Size, direction: Direction }

// The services that one train works, in order. Each is the return working of the one before.
pub type Diagram { pub readonly outward: Direction, pub readonly workings: List<Working> = [] }
  // Every service starts at the station where its train is.
  claim every index, working in @workings { (working.direction == @outward) == (index % 2 == 0) }

// A train that starts the day at the origin of the `outward` direction.
pub fn Diagram.new(outward: Direction) -> Diagram { Diagram { outward } }

// The direction that the train would leave in after its last service.
pub fn Diagram.next_direction(self) -> Direction {
  if @workings.size % 2 == 0 { @outward } else { @outward.opposite() }
}

pub fn Diagram.add(edit self, working: Working) {
  require working.direction == @next_direction()

  @workings.push(working)
}

// A service that's canceled, with its return working. If it has none, its train ends the day at the
// wrong station.
pub data Cancellation { service: Size, return_working: Size? }

pub fn Cancellation.service_count(self) -> Int {
  if @return_working is none { 1 } else { 2 }
}

pub fn Cancellation.services(self) -> List<Size> {
  if @return_working is some(back) { [@service, back] } else { [@service] }
}

fn Diagram.cancel(edit self, index: Size) -> Cancellation {
  require index < @workings.size

  // The service goes, its return working goes with it, and the rest are kept.
  claim result.service == (old @workings)[index].service
  claim result.return_working == (old @workings).get(index + 1)?.service
  claim @workings
    == (old @workings)[..index] + (old @workings)[min(index + 2, old @workings.size)..]

  // A canceled round trip leaves the train to end the day where it would have.
  claim if result.return_working is not none { @next_direction() == (old self).next_direction() }

  cancellation = Cancellation {
    service: @workings[index].service,
    return_working: @workings.get(index + 1)?.service,
  }

  @workings.remove_range(index, index + cancellation.service_count())
  cancellation
}

pub data Roster { diagrams: List<Diagram> }

// Works through each train's day from its start, so the order of `services` doesn't matter, and
// naming a return working along with its service cancels nothing more.
pub fn Roster.cancel_all(edit self, services: [Size]) -> List<Cancellation> {
  var cancellations = List<Cancellation>()
  for edit diagram in @diagrams {
    while diagram.workings.find_where(working => services.has(working.service)) is some(index) {
      cancellations.push(diagram.cancel(index))
    }
  }

  cancellations
}
