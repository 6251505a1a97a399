// Builds the line from a plan's sections, gradients and limits, and checks that they fit together.
import ./draft { Draft, blame, lacks }
import ./railway { Line }
import ./units

pub fn line_of(given: Draft) -> Line {
  first_station = given.first_station else fail lacks("a 'from' station")
  second_station = given.second_station else fail lacks("a 'to' station")
  sections = given.sections
  shared_from =
    sections.find_where(entry => entry.value.is_shared) else fail lacks("a shared section")
  var shared_to = shared_from
  for index, entry in sections {
    if not entry.value.is_shared { continue }
    if index > shared_to {
      fail blame(entry, "the shared sections have to be next to each other")
    }

    shared_to = index + 1
  }

  if shared_from == 0 or shared_to == sections.size {
    fail lacks("a double-track section at each end, where trains can wait and pass")
  }

  line = Line {
    first_station,
    second_station,
    sections: sections.map(entry => entry.value.section),
    shared_from,
    shared_to,
    gradients: given.gradients.map(entry => entry.value),
    limits: given.limits.map(entry => entry.value),
  }

  check_extents(given, line.length())
  line
}

fn check_extents(given: Draft, length: Int) {
  too_far = "the line ends at {units.distance_text(length)}"
  for limit in given.limits {
    if limit.value.to > length { fail blame(limit, too_far) }
  }

  gradients = given.gradients.sorted_by(entry => entry.value.from)
  for index, gradient in gradients {
    if gradient.value.to > length { fail blame(gradient, too_far) }
    if index > 0 and gradient.value.from < gradients[index - 1].value.to {
      fail blame(gradient, "this overlaps the gradient on line {gradients[index - 1].line_number}")
    }
  }
}
