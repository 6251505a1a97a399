// The helpers that run the real main on a simulated machine, and the tests of its exit codes. A
// test of one rule is with that rule's others, even if it runs the command.
import server/scenarios { CommandResult, run_command }
import ./samples { meeting_and_return, plan_head }

// Runs a test's commands on a machine where the file `plan` has the sample line and these
// statements.
pub fn with_plan(statements: Str, scene: fn()) { with_line(plan_head, statements, scene) }

pub fn with_line(head: Str, statements: Str, scene: fn()) {
  scenarios.run(main, autostart: false, files: [("plan", "{head}\n{statements}")], scene)
}

// Returns the part of the report that starts with this heading.
pub fn part_of(arguments: Str, heading: Str) -> Text {
  printed = run_command(arguments)
  expect (printed.exit_code, printed.stderr) == (0, "")
  found = printed.stdout.split_text("\n\n").first_where(each => each.starts_with(heading))
  (found else panic("the report has no such part")).trim()
}

test "a mistake is reported with its own exit code, and no report" with scenarios {
  with_plan("service D down tram 08:00", () => {
    expect run_command("plan")
      == CommandResult { exit_code: 1, stderr: "singletrack: plan:10: there's no train tram\n" }
    expect run_command("x")
      == CommandResult { exit_code: 2, stderr: "singletrack: \"x\": no such file or folder\n" }
    expect run_command("plan --group 0").exit_code == 2
  })
}

test "a reader that goes away ends the tool with 141" with scenarios {
  with_plan(meeting_and_return, () => {
    process = scenarios.start_command("plan")
    process.close_output()
    expect process.wait_for_exit(1m) == 141
  })
}
