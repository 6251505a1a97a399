import ./draft { Mistake }
import ./samples { local_head, meeting_and_return, plan_head, plan_with, round_trip }
import ./simulation

test "a service is booked for its normal running time, unless its arrival is given" {
  plan = plan_with("{round_trip} arrives=08:30\nlimit 2km 3km 20km/h")
  expect (plan.services[0].arrival - units.clock("08:06:30")).abs() <= 1
  expect plan.services[1].arrival == units.clock("08:30")
  expect plan.deadline(1) == units.clock("08:20")
}

test "the normal running time allows for gradients" {
  service = plan_with("{round_trip}\ngradient 0km 2km 3%").services[0]
  expect service.arrival - service.departure == service.journey.clear_run.size
  expect service.arrival > plan_with(round_trip).services[0].arrival
}

test "return workings are chained into diagrams, in whatever order they're written" {
  plan =
    plan_with("service E down railcar 09:00\n{round_trip} returns=E\nservice X up railcar 07:00")
  diagrams = plan.roster.diagrams.map(diagram => {
    diagram.workings.map(working => plan.services[working.service].name).join(" ")
  })

  expect diagrams.join(", ") == "D U E, X"
}

test "parts that don't fit together are refused" {
  (statements, line_number, message) = each(
    ("service D up railcar 09:00", 12, "there's already a service D"),
    ("service X up tram 09:00", 12, "there's no train tram"),
    ("service X up railcar 09:00 arrives=09:00", 12, "X has to arrive after it departs"),
    ("service X up railcar 07:00 returns=Y", 12, "there's no service Y"),
    ("service X down railcar 07:00 returns=U", 12, "another service already returns as U"),
    ("service X up railcar 07:00 returns=X", 12, "the return working X has to run the other way"),
    ("service X up railcar 08:00 returns=D", 12, "the return working D has to depart after X"),
    ("limit 6km 7km 20mph", 12, "the line ends at 6.9km"),
    ("gradient 6km 7km 1%", 12, "the line ends at 6.9km"),
    ("gradient 2km 4km 1%\ngradient 1km 3km 1%", 12, "this overlaps the gradient on line 13"),
    ("gradient 1km 2km 6%", 10, "going down, train railcar couldn't start on the climb at 1.1km"),
    ("gradient 1km 2km -6%", 10, "going down, train railcar couldn't stop on the descent at 1.1km"),
    ("section C 1km 50mph shared", 12, "the shared sections have to be next to each other"),
  )

  expect plan_with("{round_trip}\n{statements}") fails Mistake { line_number, message }
}

fn plan_with_freight(length: Str, options: Str) -> Plan {
  plan_with("""
    train freight length={length} speed=60mph accel=0.2m/s2 brake=0.3m/s2
    service F up freight 07:00 {options}
    {round_trip}
    """)
}

test "a train has to fit beyond the shared track" {
  expect plan_with_freight("2000m", "").services.size == 3
  message = "going up, train freight is too long to stand clear beyond the shared track"
  expect plan_with_freight("2001m", "") fails Mistake { line_number: 11, message }
}

test "a return working can't change its train" {
  message = "the return working D has to use the same kind of train"
  expect plan_with_freight("500m", "returns=D") fails Mistake { line_number: 11, message }
}

test "a plan with a part missing is refused" {
  expect Plan.parse("") fails Mistake { message: "the plan needs a 'from' station", .. }
  expect Plan.parse(plan_head) fails Mistake { message: "the plan needs a service", .. }
  expect Plan.parse(plan_head.replace("shared", "")) fails Mistake {
    message: "the plan needs a shared section",
    ..,
  }

  message = "the plan needs a double-track section at each end, where trains can wait and pass"
  expect Plan.parse("from A\nto B\nsection S 1km 50mph shared") fails Mistake {
    line_number: none,
    message,
  }
}

test "the shared sections are one stretch, with double track at both ends" {
  pattern = each(0..32).to_radix(2, 5)
  var text = "from A\nto B\n"
  for index, mark in pattern.bytes {
    text.add("section S{index} 1km 50mph {if mark == '1' { "shared" } else { "" }}\n")
  }

  stretch = pattern.trim_chars("0")
  if pattern.starts_with("0")
      and pattern.ends_with("0")
      and stretch.has('1')
      and not stretch.has('0') {
    line = line_of(Draft.parse(text))
    expect line.shared_from == pattern.find('1')
    expect line.shared_to == line.shared_from + stretch.size
  } else {
    expect line_of(Draft.parse(text)) fails Mistake { .. }
  }
}

// Each mistake is written above those that are reported ahead of it.
test "of several mistakes, the one that's reported goes by its kind, and not by its line" {
  mistakes = [
    ("keep X", "there's no service X"),
    ("clear-by 09:00\nclear-by 09:30", "'clear-by' is given twice for day 1"),
    ("service A up railcar 07:00 returns=Y", "there's no service Y"),
    ("service B up tram 07:00", "there's no train tram"),
    ("priority sleeper", "there's no train sleeper"),
    ("limit 6km 7km 20mph", "the line ends at 6.9km"),
    ("tolerance", "the line ends too soon; write: tolerance DURATION"),
  ]

  last = each(0..mistakes.size)
  statements = mistakes[..last + 1].map(mistake => mistake.0).join("\n")
  message = mistakes[last].1
  expect plan_with("{round_trip}\n{statements}") fails Mistake { message, .. }
}

test "a second clear-by is reported ahead of a commitment that's written before it" {
  statements = """
    keep Ghost
    clear-by 09:00
    clear-by 32:00
    service D1 down local 08:00
    service D2 down local 32:00
    """

  expect Plan.parse("{local_head}\n{statements}") fails Mistake {
    line_number: 12,
    message: "'clear-by' is given twice for day 1",
  }
}

test "a priority is reported ahead of a return working or a commitment that's written before it" {
  statements = """
    service D1 down local 08:00 returns=U9
    balance tram
    priority sleeper
    """

  expect Plan.parse("{local_head}\n{statements}") fails Mistake {
    line_number: 12,
    message: "there's no train sleeper",
  }
}

test "a damaged plan is either refused or run to the end" (position: u16, new_byte: u8?) {
  var bytes =
    copy "{plan_head}\ngradient 1km 2km 1%\nlimit 2km 3km 30mph up\n{meeting_and_return}".bytes
  index = Int(position) % bytes.size
  if new_byte is some(byte) { bytes[index] = byte } else { bytes.truncate(index) }
  damaged = Plan.parse(bytes.utf8_lossy()) catch _ { return }
  expect simulation.run(damaged, damaged.roster, 2).runs.size == damaged.services.size
}
