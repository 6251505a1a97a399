// The helpers that run the real main on a simulated machine, and the tests of the command as a
// whole. A test of one rule is with that rule's others, even if it runs the command.
import server/scenarios { CommandResult, run_command }
import ./samples { meeting_and_return, plan_head }

// Runs a test's commands on a machine where the file `plan` has the sample line and these
// statements.
pub fn with_plan(statements: Str, scene: fn()) { with_line(plan_head, statements, scene) }

pub fn with_line(head: Str, statements: Str, scene: fn()) {
  scenarios.run(main, autostart: false, files: [("plan", "{head}\n{statements}")], scene)
}

// Returns the part of the report that starts with this heading.
pub fn part_of(arguments: Str, heading: Str) -> Text {
  printed = run_command(arguments)
  expect (printed.exit_code, printed.stderr) == (0, "")
  found = printed.stdout.split_text("\n\n").first_where(each => each.starts_with(heading))
  (found else panic("the report has no such part")).trim()
}

test "a plan with comments, miles and CR LF gets a whole report with no options" with scenarios {
  text = """
    # Saturday's works
    from Great Ash
    to Bay Road

    section A1 1.2km 60mph
    section S1 3km 50mph shared  # the worksite
    section B1 1.2km 60mph
    limit 2km 2.5km 20mph down
    train local length=69m speed=75mph accel=0.7m/s2 brake=0.7m/s2
    service D1 down local 08:00 late=90s
    service U1 up local 08:02:30
    """

  scenarios.run(main, autostart: false, files: [("plan", "{text}\n".replace("\n", "\r\n"))], () => {
    printed = run_command("plan")
    expect (printed.exit_code, printed.stderr) == (0, "")
    expect printed.stdout.trim() == """
      Great Ash to Bay Road: 5.4km, with one track from 1.2km to 4.2km, and 2 services

      PASSING ORDERS
      Order        Late trains  Total delay  Worst  Backlog
      alternating            2        5m13s  2m53s  none     <- best
      groups of 2            2        5m13s  2m53s  none
      groups of 3            2        5m13s  2m53s  none
      groups of 4            2        5m13s  2m53s  none

      TIME AND DISTANCE (alternating)
      The shared track is between the ┊ lines. > and < are departures, and +N is minutes late.
                              A1                       S1                      B1
             Great Ash  ══════════════╡──────────────────────────────────╞══════════════  Bay Road
      08:00        D1>  ⣀⣀⣀⣀          ┊                                  ┊
      08:02                ⠈⠉⠉⠉⠉⠉⠉⠉⠉⠉⠒⠒⠒⠒⠒⠒⠒⠒⠤⠤⠤⠤⣄⣀⣀⡀                    ⢀⣀⣀⠤⠤⠤⠤⠤⠤⠤⠤⠖⠒⠒⠒  <U1
      08:04                           ┊             ⠉⠉⠉⠉⠒⠒⠒⠒⠒⠒⠒⠢⠤⠤⠤⠤⠤⠤⠤⢄⣀⣸⣀⣀⣀⣀⣀⣀⡀
      08:06                           ┊          ⢀⣀⣀⣀⣀⣀⣀⣀⡤⠤⠤⠤⠤⠤⠤⠤⠖⠒⠒⠒⠒⠒⠒⠊⠉      ⠉⠉⠉⠉⠉⠉⠉⠙  D1+2
      08:08       U1+2  ⣠⠤⠤⠤⠤⠤⠤⠤⠤⠒⠒⠒⠒⠒⠒⠒⠒⠊⠉⠉⠉⠉⠉⠉⠉⠁                       ┊

      DELAYS (alternating)
      Service  From       Booked    Left      Due       Arrived   Delay  Causes
      D1       Great Ash  08:00:00  08:01:30  08:04:26  08:06:46  2m20s   1m30s  late start
                                                                            50s  temporary speed limits
      U1       Bay Road   08:02:30  08:02:30  08:06:56  08:09:49  2m53s   2m23s  opposing D1
                                                                            30s  changeover after D1

      HOW DELAYS SPREAD (alternating)
      Service  Received  Passed on  To
      D1             0s      2m53s  U1 2m53s
      The worst knock-on delay, traced back to its start:
        D1 cost U1 2m53s

      SUGGESTED CANCELLATIONS (alternating)
      None, since no train arrives after 08:02:30 with delay and knock-on delay both over 10m00s.
      """
  })
}

test "a mistake is reported with its own exit code, and no report" with scenarios {
  with_plan("service D down tram 08:00", () => {
    expect run_command("plan")
      == CommandResult { exit_code: 1, stderr: "singletrack: plan:10: there's no train tram\n" }
    expect run_command("x")
      == CommandResult { exit_code: 2, stderr: "singletrack: \"x\": no such file or folder\n" }
    expect run_command("plan --group 0").exit_code == 2
  })
}

test "a reader that goes away ends the tool with 141" with scenarios {
  with_plan(meeting_and_return, () => {
    process = scenarios.start_command("plan")
    process.close_output()
    expect process.wait_for_exit(1m) == 141
  })
}
