import random
import ./draft { Draft, ServiceEntry }
import ./random_plans
import ./samples { plan_with }

// Returns the first commitment that canceling these services breaks, or "".
fn broken_by(names: Str, statements: Str) -> Text {
  var plan = plan_with(statements)
  named = names.words().map(name => plan.find_service(name) else panic("no such service"))
  _ = plan.roster.cancel_all(named)
  first_broken(plan, plan.roster)?.title else ""
}

const shuttle = """
  service A down railcar 25:00 returns=B
  service B up railcar 26:59:59 returns=C
  service C down railcar 27:00 returns=D
  service D up railcar 28:00 returns=E
  service E down railcar 29:00
  """

test "a kept service can't go by name or as a return working" {
  (names, broken) = each(("C", "keep C"), ("B", "keep C"), ("A B", ""), ("D", ""))
  expect broken_by(names, "{shuttle}\nkeep C") == broken
}

test "balance allows a round trip within a day" {
  expect broken_by(each("", "A", "C", "D", "A D", "D E"), "{shuttle}\nbalance railcar") == ""
}

test "balance forbids a last service alone, and a round trip that spans two days" {
  expect broken_by(each("E", "C E", "B", "B D", "B E"), "{shuttle}\nbalance railcar")
    == "balance railcar"
}

test "of several that are broken, the first in the plan is named" {
  expect broken_by("B", "keep A\nkeep C\nbalance railcar\n{shuttle}\nkeep B") == "keep C"
  expect broken_by("B", "balance railcar\n{shuttle}\nkeep B") == "balance railcar"
}

// U, T and N would cover for D4, but for their direction, their kind and their day.
const evening = """
  train tram length=30m speed=70km/h accel=1m/s2 brake=1m/s2
  service D3 down railcar 26:20
  service D0 down railcar 08:00
  service D1 down railcar 25:20 late=20min
  service D2 down railcar 25:50
  service D4 down railcar 26:50:01
  service U up railcar 26:55
  service T down tram 26:55
  service N down railcar 27:00
  gap railcar 60min
  """

test "a gap may be as long as its limit, and any length in the plan as written" {
  expect broken_by(each("", "D2", "T"), evening) == ""
}

test "a gap can't be too long, or be at either end of a day" {
  expect broken_by(each("D3", "D2 D3", "D1", "D0", "D4", "U", "N"), evening) == "gap railcar"
}

test "a service is covered by one that's booked for the same second" {
  twins = "service A down railcar 999:00\nservice B down railcar 999:00\ngap railcar 0s"
  expect broken_by(each("A", "B"), twins) == ""
  expect broken_by("A B", twins) == "gap railcar"
}

test "on any plan, commitments are judged as a plain reading of the file would" (seed: u32) {
  text = random_plans.committed_plan_text(seed)
  (given, plan) = (Draft.parse(text), Plan.parse(text))
  var rng = random.new(seed)
  for _ in 0..20 {
    var remaining = copy plan.roster, gone = List<Text>()
    for _ in 0..3 {
      for listed in remaining.cancel_all([rng.below(plan.services.size)]) {
        gone.append(listed.services().map(service => plan.services[service].name))
      }

      expect first_broken(plan, remaining)?.line_number == model_broken_line(given, gone)
    }
  }
}

// This shares nothing with the code. It knows only of days 1 and 2.
fn model_broken_line(given: Draft, gone: [Text]) -> Int? {
  for entry in given.commitments {
    of_kind = given.services.map(each => each.value).filter(each => each.stock == entry.value.name)
    is_kept = match entry.value.promise {
      :keep => not gone.has(entry.value.name)
      :gap(longest) => model_keeps_gap(of_kind, gone, longest)
      :balance => model_keeps_balance(of_kind, gone)
    }

    if not is_kept { return entry.line_number }
  }

  none
}

fn model_day(service: ServiceEntry) -> Size {
  if service.departure < 27 * 3600 { 0 } else { 1 }
}

fn model_keeps_gap(services: [ServiceEntry], gone: [Text], longest: Int) -> Bool {
  services.filter(each => gone.has(each.name)).all(lost => {
    times = services
      .filter(each => not gone.has(each.name))
      .filter(each => each.direction == lost.direction and model_day(each) == model_day(lost))
      .map(each => each.departure)
    times.any(from => times.any(to => from <= lost.departure <= to <= from + longest))
  })
}

// With two stations, a train ends each day in its place if it loses an even number of trips in
// each.
fn model_keeps_balance(services: [ServiceEntry], gone: [Text]) -> Bool {
  for first in services {
    if services.any(each => each.returns_as == first.name) { continue }
    var lost = [0, 0], next: Text? = first.name
    while services.first_where(each => next == each.name) is some(trip) {
      if gone.has(trip.name) { lost[model_day(trip)] += 1 }
      next = trip.returns_as
    }

    if lost.any(count => count % 2 == 1) { return false }
  }

  true
}
