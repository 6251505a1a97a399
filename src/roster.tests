import server/scenarios { CommandResult, run_command }
import ./main { part_of, with_line, with_plan }
import ./samples { local_head, meeting_and_return }

// One train that shuttles to and fro as the services 0 to 4.
fn shuttle() -> Roster {
  var diagram = Diagram(:down)
  for service in 0..5 {
    diagram.add(Working { service, direction: diagram.next_direction() })
  }

  Roster { diagrams: [diagram] }
}

fn Roster.running(self) -> List<Size> { @diagrams[0].workings.map(working => working.service) }

test "a cancellation takes the return working, and the train carries on afterward" {
  var roster = shuttle()
  expect roster.cancel_all([1]) == [Cancellation { service: 1, return_working: 2 }]
  expect roster.running() == [0, 3, 4]
  expect roster.cancel_all([0]) == [Cancellation { service: 0, return_working: 3 }]
  expect roster.running() == [4]
}

test "a train's last service is canceled alone" {
  var roster = shuttle()
  expect roster.cancel_all([4]) == [Cancellation { service: 4, return_working: none }]
  expect roster.running() == [0, 1, 2, 3]
}

test "naming a service and its return working cancels just those two" {
  var roster = shuttle()
  expect roster.cancel_all(each([0, 1, 0], [1, 0, 1])).size == 1
  expect roster.running() == [2, 3, 4]
}

fn services_in(mask: Int) -> List<Size> {
  shuttle().running().filter(service => (mask >> service) % 2 == 1)
}

// Suggestions are worked out after the planner's own cancellations, and then tried along with them.
test "naming all that two rounds of cancellations listed leaves the same services" {
  var in_turn = shuttle(), at_once = shuttle()
  own = in_turn.cancel_all(services_in(each(0..32)))
  suggested = in_turn.cancel_all(services_in(each(0..32)))
  _ = at_once.cancel_all((own + suggested).flat_map(listed => listed.services()))
  expect at_once.running() == in_turn.running()
}

test "the planner's own cancellation takes the return working too" with scenarios {
  with_plan(meeting_and_return, () => {
    expect part_of("plan --cancel U", "Ash")
      .ends_with("Cancel U (08:00 from Bay), and its return working R (08:12 from Ash).")
    expect part_of("plan --cancel U", "DELAYS").lines()[2..]
      == ["D        Ash   08:00:00  08:00:00  08:06:29  08:06:29     0s"]
    expect part_of("plan --cancel U --cancel D", "HOW").ends_with("No train delays another.")
    expect run_command("plan --cancel X")
      == CommandResult { exit_code: 2, stderr: "singletrack: there's no service X to cancel\n" }
  })
}

test "with every service canceled, there's still a report" with scenarios {
  timetable = """
    service D1 down local 08:00 returns=U1
    service U1 up local 08:15
    service D2 down local 32:00
    """

  with_line(local_head, timetable, () => {
    printed = run_command("plan --width 24 --minutes 10 --group 2 --cancel D2 --cancel D1")
    expect (printed.exit_code, printed.stderr) == (0, "")
    expect printed.stdout.trim() == """
      Ash to Bay: 7.8km, with one track from 2.4km to 5.4km, and 3 services
      With these changes:
        Cancel D1 (08:00 from Ash), and its return working U1 (08:15 from Bay).
        Cancel D2 (32:00 from Ash), which has no return working, so its train is left at Ash.

      PASSING ORDERS
      Order        Late trains  Total delay  Worst  Backlog
      alternating            0           0s     0s  none     <- best
      groups of 2            0           0s     0s  none

      TIME AND DISTANCE (alternating)
      The shared track is between the ┊ lines. > and < are departures, and +N is minutes late.
              A1 A2   S1  S2  B2  B1
        Ash  ═══╪═══╡────┼───╞═══╪═══  Bay

      DELAYS (alternating)
      Service  From  Booked  Left  Due  Arrived  Delay  Causes

      HOW DELAYS SPREAD (alternating)
      No train delays another.

      SUGGESTED CANCELLATIONS (alternating)
      None, since no train arrives after its day's deadline (08:15:00, 32:00:00) with delay and knock-on delay both over 10m00s.
      """
  })
}

test "a suggestion says where it leaves a train" with scenarios {
  with_plan("{meeting_and_return}\ntolerance 1min", () => {
    expect part_of("plan", "SUGGESTED") == """
      SUGGESTED CANCELLATIONS (alternating)
      The backlog won't clear: 1 train arrives after 08:12:00 with delay and knock-on delay both over 1m00s.
        Cancel D (08:00 from Ash), which has no return working, so its train is left at Ash.
      With 1 service canceled it clears, and the total delay goes from 6m09s to 0s.
      To try it, use --show 1 --cancel D
      """
  })
}
