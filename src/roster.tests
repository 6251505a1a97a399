// One train that shuttles to and fro as the services 0 to 4.
fn shuttle() -> Roster {
  var diagram = Diagram(:down)
  for service in 0..5 {
    diagram.add(Working { service, direction: diagram.next_direction() })
  }

  Roster { diagrams: [diagram] }
}

fn Roster.running(self) -> List<Size> { @diagrams[0].workings.map(working => working.service) }

test "a cancellation takes the return working, and the train carries on afterward" {
  var roster = shuttle()
  expect roster.cancel_all([1]) == [Cancellation { service: 1, return_working: 2 }]
  expect roster.running() == [0, 3, 4]
  expect roster.cancel_all([0]) == [Cancellation { service: 0, return_working: 3 }]
  expect roster.running() == [4]
}

test "a train's last service is canceled alone" {
  var roster = shuttle()
  expect roster.cancel_all([4]) == [Cancellation { service: 4, return_working: none }]
  expect roster.running() == [0, 1, 2, 3]
}

test "naming a service and its return working cancels just those two" {
  var roster = shuttle()
  expect roster.cancel_all(each([0, 1, 0], [1, 0, 1])).size == 1
  expect roster.running() == [2, 3, 4]
}

fn services_in(mask: Int) -> List<Size> {
  shuttle().running().filter(service => (mask >> service) % 2 == 1)
}

// Suggestions are worked out after the planner's own cancellations, and then tried along with them.
test "naming all that two rounds of cancellations listed leaves the same services" {
  var in_turn = shuttle(), at_once = shuttle()
  own = in_turn.cancel_all(services_in(each(0..32)))
  suggested = in_turn.cancel_all(services_in(each(0..32)))
  _ = at_once.cancel_all((own + suggested).flat_map(listed => listed.services()))
  expect at_once.running() == in_turn.running()
}
