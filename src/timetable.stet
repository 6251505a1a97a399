// A plan's services, each with the journey that its train would make on a clear line.
import ./draft { Draft, Numbered, ServiceEntry, blame, lacks }
import ./interlocking
import ./motion
import ./railway { Direction, Line, Stock }
import ./route { Route }
import ./units { Seconds }

// How one kind of train runs in one direction when it has the line to itself. `clear_run` has its
// position after each second. `normal_seconds` is its time without the temporary limits.
pub data Journey { route: Route, clear_run: List<Int>, normal_seconds: Int }

// The departure and the arrival are the booked ones.
pub data Service {
  name: Text,
  direction: Direction,
  journey: Frozen<Journey>,
  departure: Int,
  arrival: Int,
  late_start: Seconds,
}

pub fn Service.kind(self) -> Str { @journey.route.stock.name }

pub fn services_of(given: Draft, line: Line) -> List<Service> {
  stocks = stocks_of(given)
  if given.services.is_empty() { fail lacks("a service") }

  var journeys = Map<(Text, Direction), Frozen<Journey>>(), services = List<Service>()
  for entry in given.services {
    ServiceEntry { name, direction, departure, late_start, .. } = entry.value
    stock =
      stocks.get(entry.value.stock) else fail blame(entry, "there's no train {entry.value.stock}")
    journey = journeys.get_or_insert_by(
      (stock.name, direction),
      () => Frozen.of(journey_of(entry, line, stock)),
    )
    arrival = entry.value.arrival else (departure + journey.normal_seconds)
    if arrival <= departure { fail blame(entry, "{name} has to arrive after it departs") }
    services.push(Service { name, direction, journey, departure, arrival, late_start })
  }

  services
}

// The kinds of train, with priority given to those that the plan names.
fn stocks_of(given: Draft) -> Map<Text, Stock> {
  var stocks = given.stocks
  for entry in given.priorities {
    name = entry.value
    edit stock = stocks.get(name) else fail blame(entry, "there's no train {name}")
    if stock.has_priority { fail blame(entry, "'priority' is given twice for {name}") }
    stock.has_priority = true
  }

  stocks
}

fn journey_of(entry: Numbered<ServiceEntry>, line: Line, stock: Stock) -> Journey {
  direction = entry.value.direction
  train = "going {direction.name}, train {stock.name}"
  signals = line.signals(direction)
  if interlocking.berth_at(signals, signals.last(), stock.length) is none {
    fail blame(entry, "{train} is too long to stand clear beyond the shared track")
  }

  {
    restricted = Route(line, stock, direction)
    normal = Route(Line { ..line, limits: [] }, stock, direction)
    Journey {
      clear_run: motion.clear_run(restricted),
      normal_seconds: motion.clear_run(normal).size,
      route: restricted,
    }
  } catch too_steep {
    (action, place) = match too_steep {
      :to_start(at) => ("start on the climb", at)
      :to_stop(at) => ("stop on the descent", at)
    }

    fail blame(entry, "{train} couldn't {action} at {units.distance_text(place)}")
  }
}
