// These tests run the real main on a simulated machine.
import server/scenarios { CommandResult, run_command }
import ./samples { plan_head }

const meeting = """
  service D down railcar 08:00
  service U up railcar 08:00 returns=R
  service R down railcar 08:12
  """

// Runs a test's commands on a machine where the file `plan` has the sample line and these
// statements.
fn with_plan(statements: Str, scene: fn()) {
  scenarios.run(main, autostart: false, files: [("plan", "{plan_head}\n{statements}")], scene)
}

// Returns the part of the report that starts with this heading.
fn part_of(arguments: Str, heading: Str) -> Text {
  printed = run_command(arguments)
  expect (printed.exit_code, printed.stderr) == (0, "")
  found = printed.stdout.split_text("\n\n").first_where(each => each.starts_with(heading))
  (found else panic("the report has no such part")).trim()
}

test "the orders are compared, and the delays are explained" with scenarios {
  with_plan(meeting, () => {
    expect part_of("plan", "Ash")
      == "Ash to Bay: 6.9km, with one track from 2km to 4.9km, and 3 services"
    expect part_of("plan --group 5", "PASSING") == """
      PASSING ORDERS
      Order        Late trains  Total delay  Worst  Backlog
      alternating            2        6m10s  3m20s  none     <- best
      groups of 5            2        6m10s  3m20s  none
      """
    expect part_of("plan --show 7", "DELAYS") == """
      DELAYS (groups of 7)
      Service  From  Booked    Left      Due       Arrived   Delay  Causes
      D        Ash   08:00:00  08:00:00  08:06:30  08:06:30     0s
      U        Bay   08:00:00  08:00:00  08:06:30  08:09:50  3m20s   2m50s  opposing D
                                                                       30s  changeover after D
      R        Ash   08:12:00  08:14:50  08:18:30  08:21:20  2m50s   2m50s  waiting for its train off U
      """
  })
}

test "a delay is traced through the trains that passed it on" with scenarios {
  with_plan(meeting, () => {
    expect part_of("plan", "HOW") == """
      HOW DELAYS SPREAD (alternating)
      Service  Received  Passed on  To
      D              0s      3m20s  U 3m20s
      U           3m20s      2m50s  R 2m50s
      The worst knock-on delay, traced back to its start:
        D cost U 3m20s
      """
  })
}

test "the trace follows a delay onto a return working" with scenarios {
  with_plan("{meeting}\nturnaround 10min", () => {
    expect part_of("plan", "HOW").ends_with("start:\n  D cost U 3m20s\n  U cost R 7m50s")
  })
}

test "no cancellation is suggested for a backlog that clears" with scenarios {
  with_plan(meeting, () => {
    expect part_of("plan", "SUGGESTED") == """
      SUGGESTED CANCELLATIONS (alternating)
      None, since no train arrives after 08:12:00 with over 10m00s of knock-on delay.
      """
  })
}

test "a suggestion says where it leaves a train" with scenarios {
  with_plan("{meeting}\ntolerance 1min", () => {
    expect part_of("plan", "SUGGESTED") == """
      SUGGESTED CANCELLATIONS (alternating)
      The backlog won't clear: 1 train arrives after 08:12:00 with over 1m00s of knock-on delay.
        Cancel D (08:00 from Ash), which has no return working, so its train is left at Ash.
      With 1 service canceled it clears, and the total delay goes from 6m10s to 0s.
      """
  })
}

test "the planner's own cancellation takes the return working too" with scenarios {
  with_plan(meeting, () => {
    expect part_of("plan --cancel U", "Ash")
      .ends_with("Cancel U (08:00 from Bay), and its return working R (08:12 from Ash).")
    expect part_of("plan --cancel U", "DELAYS").lines()[2..]
      == ["D        Ash   08:00:00  08:00:00  08:06:30  08:06:30     0s"]
    expect part_of("plan --cancel U --cancel D", "HOW").ends_with("No train delays another.")
    expect run_command("plan --cancel X")
      == CommandResult { exit_code: 2, stderr: "singletrack: there's no service X to cancel\n" }
  })
}

test "a mistake is reported with its own exit code, and no report" with scenarios {
  with_plan("service D down tram 08:00", () => {
    expect run_command("plan")
      == CommandResult { exit_code: 1, stderr: "singletrack: plan:10: there's no train tram\n" }
    expect run_command("x")
      == CommandResult { exit_code: 2, stderr: "singletrack: \"x\": no such file or folder\n" }
    expect run_command("plan --group 0").exit_code == 2
  })
}

test "a reader that goes away ends the tool with 141" with scenarios {
  with_plan(meeting, () => {
    process = scenarios.start_command("plan")
    process.close_output()
    expect process.wait_for_exit(1m) == 141
  })
}

test "a damaged plan is either refused or run to the end" (position: u16, new_byte: u8?) {
  var bytes = copy "{plan_head}\ngradient 1km 2km 1%\nlimit 2km 3km 30mph up\n{meeting}".bytes
  index = Int(position) % bytes.size
  if new_byte is some(byte) { bytes[index] = byte } else { bytes.truncate(index) }
  damaged = Plan.parse(bytes.utf8_lossy()) catch _ { return }
  expect simulation.run(damaged, damaged.roster, 2).runs.size == damaged.services.size
}
