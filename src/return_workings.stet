// Chains a plan's services into each train's diagram, by what they return as.
import ./draft { Numbered, ServiceEntry, blame }
import ./roster { Diagram, Roster, Working }

pub fn roster_of(entries: [Numbered<ServiceEntry>]) -> Roster {
  returns = returns_of(entries)
  var diagrams = List<Diagram>()
  for first, entry in entries {
    if returns.has(first) { continue }
    var diagram = Diagram(entry.value.direction), next: Size? = first
    while next is some(service) {
      diagram.add(Working { service, direction: entries[service].value.direction })
      next = returns[service]
    }

    diagrams.push(diagram)
  }

  Roster { diagrams }
}

// Returns each service's return working.
fn returns_of(entries: [Numbered<ServiceEntry>]) -> List<Size?> {
  var by_name = Map<Text, Size>()
  for index, entry in entries {
    name = entry.value.name
    if by_name.has(name) { fail blame(entry, "there's already a service {name}") }
    by_name[name] = index
  }

  var returns: List<Size?> = List.filled(entries.size, none)
  for index, entry in entries {
    name = entry.value.returns_as else continue
    next = by_name.get(name) else fail blame(entry, "there's no service {name}")
    if returns.has(next) {
      fail blame(entry, "another service already returns as {name}")
    }

    if mismatch(entry.value, entries[next].value) is some(need) {
      fail blame(entry, "the return working {name} has to {need}")
    }

    returns[index] = next
  }

  returns
}

// Since a return working departs later, no chain of them can be a loop.
fn mismatch(outward: ServiceEntry, back: ServiceEntry) -> Text? {
  if back.direction == outward.direction { return "run the other way" }
  if back.stock != outward.stock { return "use the same kind of train" }
  if back.departure <= outward.departure { return "depart after {outward.name}" }
  none
}
