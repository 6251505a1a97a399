// These tests run the real main on a simulated machine.
import server/scenarios { CommandResult, run_command }
import ./random_plans
import ./samples {
  busy_morning, harden_head, harden_plan, hourly_at_least, local_head, meeting_and_return,
  plan_head, quarry_head, two_equal_ways, two_round_trips,
}
import ./units { minute_text }

// Runs a test's commands on a machine where the file `plan` has the sample line and these
// statements.
pub fn with_plan(statements: Str, scene: fn()) { with_line(plan_head, statements, scene) }

pub fn with_line(head: Str, statements: Str, scene: fn()) {
  scenarios.run(main, autostart: false, files: [("plan", "{head}\n{statements}")], scene)
}

// Returns the part of the report that starts with this heading.
pub fn part_of(arguments: Str, heading: Str) -> Text {
  printed = run_command(arguments)
  expect (printed.exit_code, printed.stderr) == (0, "")
  found = printed.stdout.split_text("\n\n").first_where(each => each.starts_with(heading))
  (found else panic("the report has no such part")).trim()
}

test "the options to try take the place of the planner's own, and clear the backlog"
    with scenarios {
  with_line(harden_plan, "", () => {
    expect part_of("plan --show 1 --cancel 2B11", "SUGGESTED") == """
      SUGGESTED CANCELLATIONS (alternating)
      The backlog won't clear: 3 trains arrive after 10:00:00 with delay and knock-on delay both over 10m00s.
        Cancel 2A04 (08:35 from Brigg), which has no return working, so its train is left at Brigg.
      With 1 service canceled it clears, and the total delay goes from 243m02s to 116m24s.
      To try it, use --show 1 --cancel 2A04 --cancel 2B11 --cancel 2A12
      """
    advice = "plan --show 1 --cancel 2A04 --cancel 2B11 --cancel 2A12"
    expect part_of(advice, "PASSING")
      .contains("alternating           23      116m24s  13m15s  none")
    expect part_of(advice, "SUGGESTED") == """
      SUGGESTED CANCELLATIONS (alternating)
      None, since no train arrives after 10:00:00 with delay and knock-on delay both over 10m00s.
      """
  })
}

test "the options go by booked time and then as written, and a dashed name is joined"
    with scenarios {
  timetable = """
    service Z down local 09:00
    service A up local 09:00
    service -X down local 08:00
    service U1 up local 08:01
    service it's up local 07:00 returns=B
    service B down local 09:00
    tolerance 1min
    clear-by 08:05
    keep U1
    """

  with_line(local_head, timetable, () => {
    expect part_of(`plan --show 7 --cancel A --cancel "it's" --cancel Z`, "SUGGESTED").ends_with(
      "\nTo try it, use --show 7 --cancel it's --cancel=-X --cancel Z --cancel A --cancel B"
    )
  })
}

// Every service that a report lists as canceled, by the planner or in its suggestions.
fn canceled_in(printed: Str) -> Set<Text> {
  var names = Set<Text>()
  for line in printed.lines() {
    words = line.words().list()
    if words is ["Cancel", name, ..] { names.add(name) }
    if words is ["Cancel", _, _, _, _, "and", "its", "return", "working", name, ..] {
      names.add(name)
    }
  }

  names
}

test "on any plan, the advice cancels just what it names, keeps every commitment and clears" (
  seed: u32,
  own: u8?,
  has_commitments: Bool,
) with scenarios {
  set_time_limit(120s)
  drawn = if has_commitments {
    random_plans.committed_plan_text(seed)
  } else {
    random_plans.plan_text(seed)
  }

  text = drawn.replace("T1.", "-T1.")
  services = Plan.parse(text).services
  cancel = own.map(pick => "--cancel={services[Int(pick) % services.size].name}") else ""
  with_line(text, "", () => {
    before = run_command("plan --group 1 --show {1 + Int(seed) % 3} {cancel}")
    if before.exit_code != 0 { expect before.stderr.contains("--cancel breaks") }
    expect before.stdout.contains("To try it") == before.stdout.contains("canceled it clears")
    (_, some(advice)) = before.stdout.cut_text("To try it, use ") else return
    options = advice.trim()

    after = run_command("plan --group 1 {options}")
    expect (after.exit_code, after.stderr) == (0, "")
    expect after.stdout.contains("\nNone, since")

    named = options.replace("--cancel=", "--cancel ").split_text(" --cancel ").list()[1..]
    expect canceled_in(before.stdout) == Set.of(named.map(name => "{name}"))
    expect canceled_in(after.stdout) == canceled_in(before.stdout)
  })
}

// Five units work a local each way every 8 minutes, and a crane gets in among them.
fn crane_among_locals() -> Text {
  var text = "service X up crane 07:42\n"
  for n in 0..20 {
    departure = (6 * 60 + 8 * n) * 60
    text.add("service D{n} down local {minute_text(departure)} returns=U{n}\n")
    text.add("service U{n} up local {minute_text(departure + 15 * 60)}")
    text.add(if n < 15 { " returns=D{n + 5}\n" } else { "\n" })
  }

  text
}

test "if one cancellation would do, no more are suggested" with scenarios {
  with_line(harden_head(), crane_among_locals(), () => {
    expect part_of("plan --group 3 --show 3", "WITH") == """
      WITH CANCELLATIONS
      Order        Canceled  Total delay
      alternating         9      191m33s
      groups of 3         1      306m01s
      """
    expect part_of("plan --group 3 --show 3", "SUGGESTED") == """
      SUGGESTED CANCELLATIONS (groups of 3)
      The backlog won't clear: 8 trains arrive after 08:47:00 with delay and knock-on delay both over 10m00s.
        Cancel X (07:42 from Brigg), which has no return working, so its train is left at Brigg.
      With 1 service canceled it clears, and the total delay goes from 605m49s to 306m01s.
      To try it, use --show 3 --cancel X
      """
  })
}

test "of single cancellations, the one with fewer services beats the one with less delay"
    with scenarios {
  timetable = """
    service D1 down local 08:01
    service U1 up local 08:09
    service D2 down local 08:11
    service D3 down stone 08:12 returns=U2
    service U2 up stone 08:29
    service U3 up stone 08:13 returns=D4
    service D4 down stone 08:26
    service D5 down local 08:14
    tolerance 3min
    """

  with_line(quarry_head, timetable, () => {
    expect part_of("plan --group 2", "SUGGESTED") == """
      SUGGESTED CANCELLATIONS (alternating)
      The backlog won't clear: 1 train arrives after 08:29:00 with delay and knock-on delay both over 3m00s.
        Cancel D4 (08:26 from Ash), which has no return working, so its train is left at Ash.
      With 1 service canceled it clears, and the total delay goes from 19m49s to 12m42s.
      To try it, use --show 1 --cancel D4
      """
  })
}

test "of single cancellations that tie, the one that's written first is suggested" with scenarios {
  with_line(quarry_head, two_equal_ways, () => {
    expect part_of("plan --group 2 --show 1", "SUGGESTED") == """
      SUGGESTED CANCELLATIONS (alternating)
      The backlog won't clear: 3 trains arrive after 08:24:00 with delay and knock-on delay both over 3m00s.
        Cancel D1 (08:19 from Ash), which has no return working, so its train is left at Ash.
      With 1 service canceled it clears, and the total delay goes from 18m21s to 11m05s.
      To try it, use --show 1 --cancel D1
      """
  })
}

test "the one that's booked first beats the one that's written first" with scenarios {
  timetable = """
    service U1 up local 08:01
    service D1 down local 08:00
    tolerance 1min
    """

  with_line(local_head, timetable, () => {
    expect part_of("plan", "SUGGESTED").ends_with("--show 1 --cancel D1")
  })
}

test "a mistake is reported with its own exit code, and no report" with scenarios {
  with_plan("service D down tram 08:00", () => {
    expect run_command("plan")
      == CommandResult { exit_code: 1, stderr: "singletrack: plan:10: there's no train tram\n" }
    expect run_command("x")
      == CommandResult { exit_code: 2, stderr: "singletrack: \"x\": no such file or folder\n" }
    expect run_command("plan --group 0").exit_code == 2
  })
}

test "a reader that goes away ends the tool with 141" with scenarios {
  with_plan(meeting_and_return, () => {
    process = scenarios.start_command("plan")
    process.close_output()
    expect process.wait_for_exit(1m) == 141
  })
}
