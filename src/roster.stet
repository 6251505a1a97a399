// Which train works which services, and what a cancellation does to that.
import ./railway { Direction }

pub data Working { service: Size, direction: Direction }

// The services that one train works, in order. Each is the return working of the one before.
pub type Diagram { pub readonly outward: Direction, pub readonly workings: List<Working> = [] }
  // Every service starts at the station where its train is.
  claim every index, working in @workings { (working.direction == @outward) == (index % 2 == 0) }

// A train that starts at the origin of the `outward` direction.
pub fn Diagram.new(outward: Direction) -> Diagram { Diagram { outward } }

// The direction that the train would leave in after its last service.
pub fn Diagram.next_direction(self) -> Direction {
  if @workings.size % 2 == 0 { @outward } else { @outward.opposite() }
}

pub fn Diagram.add(edit self, working: Working) {
  require working.direction == @next_direction()

  @workings.push(working)
}

// A service that's canceled, with its return working. If it has none, its train is left at the
// wrong station.
pub data Cancellation { service: Size, return_working: Size? }

pub fn Cancellation.service_count(self) -> Int {
  if @return_working is none { 1 } else { 2 }
}

pub fn Cancellation.services(self) -> List<Size> {
  if @return_working is some(back) { [@service, back] } else { [@service] }
}

fn Diagram.cancel(edit self, index: Size) -> Cancellation {
  require index < @workings.size

  // The service goes, its return working goes with it, and the rest are kept.
  claim result.service == (old @workings)[index].service
  claim result.return_working == (old @workings).get(index + 1)?.service
  claim @workings
    == (old @workings)[..index] + (old @workings)[min(index + 2, old @workings.size)..]

  // A canceled round trip leaves the train to finish where it would have.
  claim if result.return_working is not none { @next_direction() == (old self).next_direction() }

  cancellation = Cancellation {
    service: @workings[index].service,
    return_working: @workings.get(index + 1)?.service,
  }

  @workings.remove_range(index, index + cancellation.service_count())
  cancellation
}

pub data Roster { diagrams: List<Diagram> }

pub spec fn Roster.works(self, service: Size) -> Bool {
  any diagram in @diagrams {
    any working in diagram.workings { working.service == service }
  }
}

pub fn Roster.services(self) -> List<Size> {
  claim every service: Size { result.has(service) == @works(service) }

  @diagrams.flat_map(diagram => diagram.workings.map(working => working.service))
}

// The service that brings this one's train in, unless it's the train's first.
pub fn Roster.inbound_of(self, service: Size) -> Size? {
  for diagram in @diagrams {
    index = diagram.workings.find_where(working => working.service == service) else continue
    return diagram.workings.get(index - 1)?.service
  }

  none
}

// Works through each train's diagram from its start, so the order of `named` doesn't matter, and
// naming a return working along with its service cancels nothing more.
pub fn Roster.cancel_all(edit self, named: [Size]) -> List<Cancellation> {
  // Each train loses the named services and their return workings, and the result lists those.
  claim @diagrams.size == old @diagrams.size
  claim every train, diagram in @diagrams { diagram.is_left_of((old @diagrams)[train], named) }
  claim result == (old @diagrams).flat_map(diagram => canceled(diagram.workings, named))

  // No named service still runs.
  claim every diagram in @diagrams {
    every working in diagram.workings { not named.has(working.service) }
  }

  // A service stays unless it's named, or it's the return working of one that is.
  claim every train, before in old @diagrams {
    every index, working in before.workings {
      is_at_risk(before.workings, index, named) or @diagrams[train].workings.has(working)
    }
  }

  // No service goes without being listed, and none is listed without going.
  claim every service: Size {
    times_worked(@diagrams, service) + times_listed(result, service)
      == times_worked(old @diagrams, service)
  }

  var cancellations = List<Cancellation>()
  for edit diagram in @diagrams { cancellations.append(diagram.cancel_all(named)) }
  cancellations
}

fn Diagram.cancel_all(edit self, named: [Size]) -> List<Cancellation> {
  claim @is_left_of(old self, named)
  claim result == canceled(old @workings, named)
  claim every working in @workings { not named.has(working.service) }
  claim every service: Size {
    @times_worked(service) + times_listed(result, service) == (old self).times_worked(service)
  }

  var cancellations = List<Cancellation>()
  while @workings.find_where(working => named.has(working.service)) is some(index) {
    invariant @outward == old @outward
    invariant kept(@workings, named) == kept(old @workings, named)
    invariant cancellations + canceled(@workings, named) == canceled(old @workings, named)
    invariant every service: Size {
      @times_worked(service) + times_listed(cancellations, service)
        == (old self).times_worked(service)
    }

    proof unnamed_start_is_kept(@workings, index, named)
    cancellations.push(@cancel(index))
    proof unnamed_start_is_kept(@workings, index, named)
  }

  proof unnamed_start_is_kept(@workings, @workings.size, named)
  cancellations
}

spec fn Diagram.is_left_of(self, before: Diagram, named: [Size]) -> Bool {
  @outward == before.outward and @workings == kept(before.workings, named)
}

// What's left of a train's diagram, if each named service takes the one after it.
spec fn kept(workings: [Working], named: [Size]) -> [Working] {
  claim every index, working in workings {
    is_at_risk(workings, index, named) or result.has(working)
  }

  first = workings.first() else return []
  if not named.has(first.service) { return [first] + kept(workings[1..], named) }
  kept(workings[min(2, workings.size)..], named)
}

spec fn canceled(workings: [Working], named: [Size]) -> [Cancellation] {
  claim if named.is_empty() { result.is_empty() }

  first = workings.first() else return []
  if not named.has(first.service) { return canceled(workings[1..], named) }
  [Cancellation { service: first.service, return_working: workings.get(1)?.service }]
    + canceled(workings[min(2, workings.size)..], named)
}

spec fn is_at_risk(workings: [Working], index: Int, named: [Size]) -> Bool {
  require 0 <= index < workings.size

  named.has(workings[index].service) or (index > 0 and named.has(workings[index - 1].service))
}

spec fn Diagram.times_worked(self, service: Size) -> Int {
  @workings.count(working => working.service == service)
}

spec fn times_worked(diagrams: [Diagram], service: Size) -> Int {
  diagrams.sum(diagram => diagram.times_worked(service))
}

spec fn times_listed(cancellations: [Cancellation], service: Size) -> Int {
  cancellations.count(each => each.service == service)
    + cancellations.count(each => each.return_working == service)
}

proof fn unnamed_start_is_kept(workings: [Working], count: Int, named: [Size]) {
  require 0 <= count <= workings.size
  require every index in 0..count { not named.has(workings[index].service) }
  claim kept(workings, named) == workings[..count] + kept(workings[count..], named)
  claim canceled(workings, named) == canceled(workings[count..], named)

  if count > 0 { unnamed_start_is_kept(workings[1..], count - 1, named) }
}
