// One train that shuttles to and fro as the services 0 to 4.
fn shuttle() -> Roster {
  var diagram = Diagram(:down)
  for service in 0..5 {
    diagram.add(Working { service, direction: diagram.next_direction() })
  }

  Roster { diagrams: [diagram] }
}

fn Roster.running(self) -> List<Size> { @diagrams[0].workings.map(working => working.service) }

test "a cancellation takes the return working, and the train carries on afterward" {
  var roster = shuttle()
  expect roster.cancel_all([1]) == [Cancellation { service: 1, return_working: 2 }]
  expect roster.running() == [0, 3, 4]
  expect roster.cancel_all([0]) == [Cancellation { service: 0, return_working: 3 }]
  expect roster.running() == [4]
}

test "a train's last service is canceled alone" {
  var roster = shuttle()
  expect roster.cancel_all([4]) == [Cancellation { service: 4, return_working: none }]
  expect roster.running() == [0, 1, 2, 3]
}

test "naming a service and its return working cancels just those two" {
  var roster = shuttle()
  expect roster.cancel_all(each([0, 1, 0], [1, 0, 1])).size == 1
  expect roster.running() == [2, 3, 4]
}
