// How commitments are read and judged, and how they limit `--cancel` and the suggestions.
import random
import server/scenarios { CommandResult, run_command }
import ./draft { Mistake, ServiceEntry }
import ./main { part_of, with_line }
import ./random_plans
import ./samples { hourly_at_least, plan_head, plan_with, quarry_head, round_trip, two_round_trips }

const shuttle = """
  service A down railcar 25:00 returns=B
  service B up railcar 26:59:59 returns=C
  service C down railcar 27:00 returns=D
  service D up railcar 28:00 returns=E
  service E down railcar 29:00
  """

// U, T and N would cover for D4, but for their direction, their kind and their day.
const evening = """
  train tram length=30m speed=70km/h accel=1m/s2 brake=1m/s2
  service D3 down railcar 26:20
  service D0 down railcar 08:00
  service D1 down railcar 25:20 late=20min
  service D2 down railcar 25:50
  service D4 down railcar 26:50:01
  service U up railcar 26:55
  service T down tram 26:55
  service N down railcar 27:00
  gap railcar 60min
  """

const nothing_to_spare = """
  service D1 down local 26:20
  service F1 up stone 26:48 returns=F2
  service D2 down local 26:50
  service D3 down local 27:10
  service F2 down stone 27:30
  tolerance 1min
  gap local 60min
  balance stone
  """

// Returns the first commitment that canceling these services breaks, or "".
fn broken_by(names: Str, statements: Str) -> Text {
  var plan = plan_with(statements)
  named = names.words().map(name => plan.find_service(name) else panic("no such service"))
  _ = plan.roster.cancel_all(named)
  first_broken(plan, plan.roster)?.title else ""
}

test "a commitment may come before what it names" {
  plan = Plan.parse("gap  railcar 60min\nkeep U\n{plan_head}\n{round_trip}\nbalance railcar")
  expect plan.commitments == [
    Commitment { line_number: 1, title: "gap railcar", rule: :gap("railcar", 3600) },
    Commitment { line_number: 2, title: "keep U", rule: :keep(1) },
    Commitment { line_number: 14, title: "balance railcar", rule: :balance("railcar") },
  ]
}

test "a commitment needs a known name, and can't be given twice" {
  (statements, line_number, message) = each(
    ("keep railcar", 12, "there's no service railcar"),
    ("keep X\nkeep X", 12, "there's no service X"),
    ("gap D 5min", 12, "there's no train D"),
    ("balance tram", 12, "there's no train tram"),
    ("keep D\nkeep U\nkeep D", 14, "'keep' is given twice for D"),
    ("gap railcar 60min\ngap railcar 30min", 13, "'gap' is given twice for railcar"),
    ("balance railcar\nbalance railcar", 13, "'balance' is given twice for railcar"),
  )

  expect plan_with("{round_trip}\n{statements}") fails Mistake { line_number, message }
}

test "one name may have a commitment of each kind" {
  statements = "service railcar down railcar 08:00\nkeep railcar\ngap railcar 5min\nbalance railcar"
  expect plan_with(statements).commitments.size == 3
}

test "a kind of train can't have two gaps" with scenarios {
  with_line(quarry_head, "{hourly_at_least}\ngap local 30min", () => {
    stderr = "singletrack: plan:21: 'gap' is given twice for local\n"
    expect run_command("plan") == CommandResult { exit_code: 1, stderr }
  })
}

test "a kept service can't go by name or as a return working" {
  (names, broken) = each(("C", "keep C"), ("B", "keep C"), ("A B", ""), ("D", ""))
  expect broken_by(names, "{shuttle}\nkeep C") == broken
}

test "balance allows a round trip within a day" {
  expect broken_by(each("", "A", "C", "D", "A D", "D E"), "{shuttle}\nbalance railcar") == ""
}

test "balance forbids a last service alone, and a round trip that spans two days" {
  expect broken_by(each("E", "C E", "B", "B D", "B E"), "{shuttle}\nbalance railcar")
    == "balance railcar"
}

test "of several that are broken, the first in the plan is named" {
  expect broken_by("B", "keep A\nkeep C\nbalance railcar\n{shuttle}\nkeep B") == "keep C"
  expect broken_by("B", "balance railcar\n{shuttle}\nkeep B") == "balance railcar"
}

test "a gap may be as long as its limit, and any length in the plan as written" {
  expect broken_by(each("", "D2", "T"), evening) == ""
}

test "a gap can't be too long, or be at either end of a day" {
  expect broken_by(each("D3", "D2 D3", "D1", "D0", "D4", "U", "N"), evening) == "gap railcar"
}

test "a service is covered by one that's booked for the same second" {
  twins = "service A down railcar 999:00\nservice B down railcar 999:00\ngap railcar 0s"
  expect broken_by(each("A", "B"), twins) == ""
  expect broken_by("A B", twins) == "gap railcar"
}

test "the planner's own cancellations can't break a commitment" with scenarios {
  with_line(quarry_head, "{two_round_trips}\nkeep U2", () => {
    stderr = "singletrack: --cancel breaks 'keep U2' on line 17\n"
    expect run_command("plan --cancel D1") == CommandResult { exit_code: 2, stderr }
    expect run_command("plan --cancel U1 --cancel U2") == CommandResult { exit_code: 2, stderr }
    expect run_command("plan --cancel U2 --cancel X").stderr.contains("there's no service X")
    expect part_of("plan --cancel U1", "SUGGESTED").contains("None, since")
  })
}

test "a suggestion doesn't take a kept service as its return working" with scenarios {
  with_line(quarry_head, "{two_round_trips}\nkeep U2", () => {
    expect part_of("plan --group 2", "SUGGESTED") == """
      SUGGESTED CANCELLATIONS (alternating)
      The backlog won't clear: 1 train arrives after 08:05:00 with delay and knock-on delay both over 1m00s.
        Cancel U1 (08:01 from Bay), and its return working D2 (08:45 from Ash).
      With 2 services canceled it clears, and the total delay goes from 2m04s to 0s.
      To try it, use --show 1 --cancel U1 --cancel D2
      """
  })
}

test "a service that delayed nobody goes, to take its return working with it" with scenarios {
  timetable = """
    service F1 down stone 07:30 returns=F2
    service F2 up stone 08:00
    service D1 down local 08:02
    tolerance 1min
    balance stone
    keep D1
    """

  with_line(quarry_head, timetable, () => {
    expect part_of("plan --group 2", "SUGGESTED") == """
      SUGGESTED CANCELLATIONS (alternating)
      The backlog won't clear: 1 train arrives after 08:02:00 with delay and knock-on delay both over 1m00s.
        Cancel F1 (07:30 from Ash), and its return working F2 (08:00 from Bay).
      With 2 services canceled it clears, and the total delay goes from 2m31s to 0s.
      To try it, use --show 1 --cancel F1 --cancel F2
      """
  })
}

test "a gap is judged on the planner's cancellations and the suggestions together" with scenarios {
  with_line(quarry_head, hourly_at_least, () => {
    expect part_of("plan --group 2", "SUGGESTED").contains("Cancel D3")
    expect part_of("plan --group 2 --cancel D2", "SUGGESTED") == """
      SUGGESTED CANCELLATIONS (alternating)
      The backlog won't clear: 1 train arrives after 08:05:00 with delay and knock-on delay both over 1m00s.
        Cancel U2 (08:01 from Bay), which has no return working, so its train is left at Bay.
      With 1 service canceled it clears, and the total delay goes from 2m04s to 0s.
      To try it, use --show 1 --cancel D2 --cancel U2
      """
  })
}

test "commitments may leave no way to clear the backlog" with scenarios {
  with_line(quarry_head, nothing_to_spare, () => {
    expect part_of("plan --group 2", "SUGGESTED") == """
      SUGGESTED CANCELLATIONS (alternating)
      The backlog won't clear on day 1: 1 train arrives after 26:50:00 with delay and knock-on delay both over 1m00s.
      No cancellations were found that clear it and keep every commitment.
      """
  })
}

test "on any plan, commitments are judged as a plain reading of the file would" (seed: u32) {
  drawn = random_plans.draw(seed, :committed)
  (given, plan) = (Draft.parse(drawn.text), drawn.plan)
  var rng = random.new(seed)
  for _ in 0..20 {
    var remaining = copy plan.roster, gone = List<Text>()
    for _ in 0..3 {
      for listed in remaining.cancel_all([rng.below(plan.services.size)]) {
        gone.append(listed.services().map(service => plan.services[service].name))
      }

      expect first_broken(plan, remaining)?.line_number == model_broken_line(given, gone)
    }
  }
}

// This shares nothing with the code. It knows only of days 1 and 2.
fn model_broken_line(given: Draft, gone: [Text]) -> Int? {
  for entry in given.commitments {
    of_kind = given.services.map(each => each.value).filter(each => each.stock == entry.value.name)
    is_kept = match entry.value.promise {
      :keep => not gone.has(entry.value.name)
      :gap(longest) => model_keeps_gap(of_kind, gone, longest)
      :balance => model_keeps_balance(of_kind, gone)
    }

    if not is_kept { return entry.line_number }
  }

  none
}

fn model_day(service: ServiceEntry) -> Size {
  if service.departure < 27 * 3600 { 0 } else { 1 }
}

fn model_keeps_gap(services: [ServiceEntry], gone: [Text], longest: Int) -> Bool {
  services.filter(each => gone.has(each.name)).all(lost => {
    times = services
      .filter(each => not gone.has(each.name))
      .filter(each => each.direction == lost.direction and model_day(each) == model_day(lost))
      .map(each => each.departure)
    times.any(from => times.any(to => from <= lost.departure <= to <= from + longest))
  })
}

// With two stations, a train ends each day in its place if it loses an even number of trips in
// each.
fn model_keeps_balance(services: [ServiceEntry], gone: [Text]) -> Bool {
  for first in services {
    if services.any(each => each.returns_as == first.name) { continue }
    var lost = [0, 0], next: Text? = first.name
    while services.first_where(each => next == each.name) is some(trip) {
      if gone.has(trip.name) { lost[model_day(trip)] += 1 }
      next = trip.returns_as
    }

    if lost.any(count => count % 2 == 1) { return false }
  }

  true
}
