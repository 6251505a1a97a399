// These tests run the real main on a simulated machine.
import server/scenarios { CommandResult, run_command }
import ./random_plans
import ./samples {
  busy_morning, express_head, harden_head, harden_plan, hourly_at_least, local_head,
  meeting_and_return, plan_head, quarry_head, two_equal_ways, two_round_trips,
}
import ./units { minute_text }

// Runs a test's commands on a machine where the file `plan` has the sample line and these
// statements.
pub fn with_plan(statements: Str, scene: fn()) { with_line(plan_head, statements, scene) }

pub fn with_line(head: Str, statements: Str, scene: fn()) {
  scenarios.run(main, autostart: false, files: [("plan", "{head}\n{statements}")], scene)
}

// Returns the part of the report that starts with this heading.
pub fn part_of(arguments: Str, heading: Str) -> Text {
  printed = run_command(arguments)
  expect (printed.exit_code, printed.stderr) == (0, "")
  found = printed.stdout.split_text("\n\n").first_where(each => each.starts_with(heading))
  (found else panic("the report has no such part")).trim()
}

test "an express goes after its own direction's group is full" with scenarios {
  timetable = """
    service D1 down local 08:00
    service U1 up local 08:01
    service X1 down express 08:02
    """

  with_line(express_head, timetable, () => {
    expect part_of("plan --group 2 --show 1", "PASSING") == """
      PASSING ORDERS
      Order        Late trains  Total delay  Worst  Backlog
      alternating            1        4m11s  4m11s  none     <- best
      groups of 2            1        4m11s  4m11s  none
      """
    expect part_of("plan --group 2 --show 1", "DELAYS") == """
      DELAYS (alternating)
      Service  From  Booked    Left      Due       Arrived   Delay  Causes
      D1       Ash   08:00:00  08:00:00  08:05:52  08:05:52     0s
      U1       Bay   08:01:00  08:01:00  08:06:52  08:11:03  4m11s     55s  opposing D1
                                                                     2m46s  opposing X1
                                                                       30s  changeover after X1
      X1       Ash   08:02:00  08:02:00  08:07:59  08:07:59     0s
      """
  })
}

test "an express cuts the other direction's group short" with scenarios {
  timetable = """
    service D1 down local 08:00
    service X1 up express 08:01
    service D2 down local 08:02
    service U1 up local 08:03
    service U2 up local 08:05
    """

  with_line(express_head, timetable, () => {
    expect part_of("plan --group 2 --show 2", "PASSING") == """
      PASSING ORDERS
      Order        Late trains  Total delay  Worst  Backlog
      alternating            4       18m18s  6m19s  none
      groups of 2            4       14m52s  5m40s  none     <- best
      """
    expect part_of("plan --group 2 --show 2", "DELAYS") == """
      DELAYS (groups of 2)
      Service  From  Booked    Left      Due       Arrived   Delay  Causes
      D1       Ash   08:00:00  08:00:00  08:05:52  08:05:52     0s
      X1       Bay   08:01:00  08:01:00  08:06:59  08:09:03  2m04s   1m34s  opposing D1
                                                                       30s  changeover after D1
      D2       Ash   08:02:00  08:02:00  08:07:52  08:13:28  5m36s   2m39s  opposing X1
                                                                     2m27s  opposing U1
                                                                       30s  changeover after U1
      U1       Bay   08:03:00  08:03:00  08:08:52  08:10:24  1m32s   1m32s  following X1
      U2       Bay   08:05:00  08:05:15  08:10:52  08:16:32  5m40s     58s  following U1
                                                                     1m34s  no room to clear behind U1
                                                                     2m38s  opposing D2
                                                                       30s  changeover after D2
      """
  })
}

test "an express that hasn't asked yet holds nobody up" with scenarios {
  timetable = """
    service D1 down local 08:00
    service D2 down local 08:02
    service X1 up express 08:03
    """

  with_line(express_head, timetable, () => {
    expect part_of("plan --group 2 --show 2", "PASSING") == """
      PASSING ORDERS
      Order        Late trains  Total delay  Worst  Backlog
      alternating            1        2m04s  2m04s  none     <- best
      groups of 2            1        2m04s  2m04s  none
      """
    expect part_of("plan --group 2 --show 2", "DELAYS") == """
      DELAYS (groups of 2)
      Service  From  Booked    Left      Due       Arrived   Delay  Causes
      D1       Ash   08:00:00  08:00:00  08:05:52  08:05:52     0s
      D2       Ash   08:02:00  08:02:00  08:07:52  08:07:52     0s
      X1       Bay   08:03:00  08:03:00  08:08:59  08:11:03  2m04s   1m34s  opposing D2
                                                                       30s  changeover after D2
      """
  })
}

test "an express doesn't overtake the local ahead of it" with scenarios {
  timetable = """
    service D1 down local 08:00
    service U1 up local 08:01
    service X1 up express 08:02
    service D2 down local 08:02
    """

  with_line(express_head, timetable, () => {
    expect part_of("plan --group 2 --show 1", "PASSING") == """
      PASSING ORDERS
      Order        Late trains  Total delay  Worst  Backlog
      alternating            3       10m05s  5m36s  none
      groups of 2            2        8m29s  4m25s  none     <- best
      """
    expect part_of("plan --group 2 --show 1", "DELAYS") == """
      DELAYS (alternating)
      Service  From  Booked    Left      Due       Arrived   Delay  Causes
      D1       Ash   08:00:00  08:00:00  08:05:52  08:05:52     0s
      U1       Bay   08:01:00  08:01:00  08:06:52  08:08:56  2m04s   1m34s  opposing D1
                                                                       30s  changeover after D1
      X1       Bay   08:02:00  08:02:06  08:07:59  08:10:24  2m25s   2m25s  following U1
      D2       Ash   08:02:00  08:02:00  08:07:52  08:13:28  5m36s   2m31s  opposing U1
                                                                     2m35s  opposing X1
                                                                       30s  changeover after X1
      """
  })
}

test "an express lends no priority to the local ahead of it" with scenarios {
  timetable = """
    service D1 down local 08:00
    service U1 up local 08:00:30
    service X1 up express 08:01
    service D2 down local 08:02
    """

  with_line(express_head, timetable, () => {
    expect part_of("plan --show 2", "DELAYS")
      .contains("D2       Ash   08:02:00  08:02:00  08:07:52  08:07:52     0s")
  })
}

test "in a tie, a down local still asks before an up express" with scenarios {
  timetable = """
    service X1 up express 08:00
    service D1 down local 08:00
    """

  with_line(express_head, timetable, () => {
    expect part_of("plan --group 2", "PASSING") == """
      PASSING ORDERS
      Order        Late trains  Total delay  Worst  Backlog
      alternating            1        3m04s  3m04s  none     <- best
      groups of 2            1        3m04s  3m04s  none
      """
    expect part_of("plan --group 2", "DELAYS") == """
      DELAYS (alternating)
      Service  From  Booked    Left      Due       Arrived   Delay  Causes
      D1       Ash   08:00:00  08:00:00  08:05:52  08:05:52     0s
      X1       Bay   08:00:00  08:00:00  08:05:59  08:09:03  3m04s   2m34s  opposing D1
                                                                       30s  changeover after D1
      """
  })
}

test "priority applies in the search for cancellations" with scenarios {
  timetable = """
    service D1 down local 08:05 returns=U1
    service U1 up local 08:12
    service X1 down express 08:04
    service U2 up local 08:04
    service U3 up local 08:02
    service D2 down local 08:16
    tolerance 3min
    keep X1
    keep U2
    """

  with_line(express_head, timetable, () => {
    expect part_of("plan --group 2", "PASSING") == """
      PASSING ORDERS
      Order        Late trains  Total delay   Worst  Backlog
      alternating            4       21m49s  10m11s  overruns to 08:28:03
      groups of 2            4       15m16s   7m04s  overruns to 08:24:56  <- best
      """
    expect part_of("plan --group 2", "WITH") == """
      WITH CANCELLATIONS
      Order        Canceled  Total delay
      alternating         2        5m19s
      groups of 2         1        8m12s
      """
    expect part_of("plan --group 2", "SUGGESTED") == """
      SUGGESTED CANCELLATIONS (groups of 2)
      The backlog won't clear: 1 train arrives after 08:16:00 with delay and knock-on delay both over 3m00s.
        Cancel U1 (08:12 from Bay), which has no return working, so its train is left at Bay.
      With 1 service canceled it clears, and the total delay goes from 15m16s to 8m12s.
      To try it, use --show 2 --cancel U1
      """
  })
}

test "priority doesn't protect a service" with scenarios {
  timetable = """
    service X1 down express 08:00
    service U1 up local 08:01 returns=D1
    service D1 down local 09:00
    tolerance 1min
    clear-by 08:05
    """

  with_line(express_head, timetable, () => {
    expect part_of("plan", "SUGGESTED").contains("Cancel X1")
    expect part_of("plan --cancel X1", "SUGGESTED").contains("None, since")
    expect part_of("plan", "WITH").contains("alternating         1           0s")
  })
}

test "a priority for an unknown train, or a second for the same one, is a mistake" with scenarios {
  (statement, message) = each(
    ("priority sleeper", "plan:1: there's no train sleeper"),
    ("priority express", "plan:12: 'priority' is given twice for express"),
  )

  with_line("{statement}\n{express_head}", "service D1 down local 08:00", () => {
    expect run_command("plan") == CommandResult { exit_code: 1, stderr: "singletrack: {message}\n" }
  })
}

test "the options to try take the place of the planner's own, and clear the backlog"
    with scenarios {
  with_line(harden_plan, "", () => {
    expect part_of("plan --show 1 --cancel 2B11", "SUGGESTED") == """
      SUGGESTED CANCELLATIONS (alternating)
      The backlog won't clear: 3 trains arrive after 10:00:00 with delay and knock-on delay both over 10m00s.
        Cancel 2A04 (08:35 from Brigg), which has no return working, so its train is left at Brigg.
      With 1 service canceled it clears, and the total delay goes from 243m02s to 116m24s.
      To try it, use --show 1 --cancel 2A04 --cancel 2B11 --cancel 2A12
      """
    advice = "plan --show 1 --cancel 2A04 --cancel 2B11 --cancel 2A12"
    expect part_of(advice, "PASSING")
      .contains("alternating           23      116m24s  13m15s  none")
    expect part_of(advice, "SUGGESTED") == """
      SUGGESTED CANCELLATIONS (alternating)
      None, since no train arrives after 10:00:00 with delay and knock-on delay both over 10m00s.
      """
  })
}

test "the options go by booked time and then as written, and a dashed name is joined"
    with scenarios {
  timetable = """
    service Z down local 09:00
    service A up local 09:00
    service -X down local 08:00
    service U1 up local 08:01
    service it's up local 07:00 returns=B
    service B down local 09:00
    tolerance 1min
    clear-by 08:05
    keep U1
    """

  with_line(local_head, timetable, () => {
    expect part_of(`plan --show 7 --cancel A --cancel "it's" --cancel Z`, "SUGGESTED").ends_with(
      "\nTo try it, use --show 7 --cancel it's --cancel=-X --cancel Z --cancel A --cancel B"
    )
  })
}

// Every service that a report lists as canceled, by the planner or in its suggestions.
fn canceled_in(printed: Str) -> Set<Text> {
  var names = Set<Text>()
  for line in printed.lines() {
    words = line.words().list()
    if words is ["Cancel", name, ..] { names.add(name) }
    if words is ["Cancel", _, _, _, _, "and", "its", "return", "working", name, ..] {
      names.add(name)
    }
  }

  names
}

test "on any plan, the advice cancels just what it names, keeps every commitment and clears" (
  seed: u32,
  own: u8?,
  has_commitments: Bool,
) with scenarios {
  set_time_limit(120s)
  drawn = if has_commitments {
    random_plans.committed_plan_text(seed)
  } else {
    random_plans.plan_text(seed)
  }

  text = drawn.replace("T1.", "-T1.")
  services = Plan.parse(text).services
  cancel = own.map(pick => "--cancel={services[Int(pick) % services.size].name}") else ""
  with_line(text, "", () => {
    before = run_command("plan --group 1 --show {1 + Int(seed) % 3} {cancel}")
    if before.exit_code != 0 { expect before.stderr.contains("--cancel breaks") }
    expect before.stdout.contains("To try it") == before.stdout.contains("canceled it clears")
    (_, some(advice)) = before.stdout.cut_text("To try it, use ") else return
    options = advice.trim()

    after = run_command("plan --group 1 {options}")
    expect (after.exit_code, after.stderr) == (0, "")
    expect after.stdout.contains("\nNone, since")

    named = options.replace("--cancel=", "--cancel ").split_text(" --cancel ").list()[1..]
    expect canceled_in(before.stdout) == Set.of(named.map(name => "{name}"))
    expect canceled_in(after.stdout) == canceled_in(before.stdout)
  })
}

// Five units work a local each way every 8 minutes, and a crane gets in among them.
fn crane_among_locals() -> Text {
  var text = "service X up crane 07:42\n"
  for n in 0..20 {
    departure = (6 * 60 + 8 * n) * 60
    text.add("service D{n} down local {minute_text(departure)} returns=U{n}\n")
    text.add("service U{n} up local {minute_text(departure + 15 * 60)}")
    text.add(if n < 15 { " returns=D{n + 5}\n" } else { "\n" })
  }

  text
}

test "if one cancellation would do, no more are suggested" with scenarios {
  with_line(harden_head(), crane_among_locals(), () => {
    expect part_of("plan --group 3 --show 3", "WITH") == """
      WITH CANCELLATIONS
      Order        Canceled  Total delay
      alternating         9      191m33s
      groups of 3         1      306m01s
      """
    expect part_of("plan --group 3 --show 3", "SUGGESTED") == """
      SUGGESTED CANCELLATIONS (groups of 3)
      The backlog won't clear: 8 trains arrive after 08:47:00 with delay and knock-on delay both over 10m00s.
        Cancel X (07:42 from Brigg), which has no return working, so its train is left at Brigg.
      With 1 service canceled it clears, and the total delay goes from 605m49s to 306m01s.
      To try it, use --show 3 --cancel X
      """
  })
}

test "of single cancellations, the one with fewer services beats the one with less delay"
    with scenarios {
  timetable = """
    service D1 down local 08:01
    service U1 up local 08:09
    service D2 down local 08:11
    service D3 down stone 08:12 returns=U2
    service U2 up stone 08:29
    service U3 up stone 08:13 returns=D4
    service D4 down stone 08:26
    service D5 down local 08:14
    tolerance 3min
    """

  with_line(quarry_head, timetable, () => {
    expect part_of("plan --group 2", "SUGGESTED") == """
      SUGGESTED CANCELLATIONS (alternating)
      The backlog won't clear: 1 train arrives after 08:29:00 with delay and knock-on delay both over 3m00s.
        Cancel D4 (08:26 from Ash), which has no return working, so its train is left at Ash.
      With 1 service canceled it clears, and the total delay goes from 19m49s to 12m42s.
      To try it, use --show 1 --cancel D4
      """
  })
}

test "of single cancellations that tie, the one that's written first is suggested" with scenarios {
  with_line(quarry_head, two_equal_ways, () => {
    expect part_of("plan --group 2 --show 1", "SUGGESTED") == """
      SUGGESTED CANCELLATIONS (alternating)
      The backlog won't clear: 3 trains arrive after 08:24:00 with delay and knock-on delay both over 3m00s.
        Cancel D1 (08:19 from Ash), which has no return working, so its train is left at Ash.
      With 1 service canceled it clears, and the total delay goes from 18m21s to 11m05s.
      To try it, use --show 1 --cancel D1
      """
  })
}

test "the one that's booked first beats the one that's written first" with scenarios {
  timetable = """
    service U1 up local 08:01
    service D1 down local 08:00
    tolerance 1min
    """

  with_line(local_head, timetable, () => {
    expect part_of("plan", "SUGGESTED").ends_with("--show 1 --cancel D1")
  })
}

test "a mistake is reported with its own exit code, and no report" with scenarios {
  with_plan("service D down tram 08:00", () => {
    expect run_command("plan")
      == CommandResult { exit_code: 1, stderr: "singletrack: plan:10: there's no train tram\n" }
    expect run_command("x")
      == CommandResult { exit_code: 2, stderr: "singletrack: \"x\": no such file or folder\n" }
    expect run_command("plan --group 0").exit_code == 2
  })
}

test "a reader that goes away ends the tool with 141" with scenarios {
  with_plan(meeting_and_return, () => {
    process = scenarios.start_command("plan")
    process.close_output()
    expect process.wait_for_exit(1m) == 141
  })
}
