// The options that a report ends with, after "To try it".
import server/scenarios { run_command }
import ./main { part_of, with_line }
import ./plan { Plan }
import ./random_plans
import ./samples { harden_plan, local_head }

test "the options to try take the place of the planner's own, and clear the backlog"
    with scenarios {
  with_line(harden_plan, "", () => {
    expect part_of("plan --show 1 --cancel 2B11", "SUGGESTED") == """
      SUGGESTED CANCELLATIONS (alternating)
      The backlog won't clear: 3 trains arrive after 10:00:00 with delay and knock-on delay both over 10m00s.
        Cancel 2A04 (08:35 from Brigg), which has no return working, so its train is left at Brigg.
      With 1 service canceled it clears, and the total delay goes from 243m02s to 116m24s.
      To try it, use --show 1 --cancel 2A04 --cancel 2B11 --cancel 2A12
      """
    advice = "plan --show 1 --cancel 2A04 --cancel 2B11 --cancel 2A12"
    expect part_of(advice, "PASSING")
      .contains("alternating           23      116m24s  13m15s  none")
    expect part_of(advice, "SUGGESTED") == """
      SUGGESTED CANCELLATIONS (alternating)
      None, since no train arrives after 10:00:00 with delay and knock-on delay both over 10m00s.
      """
  })
}

test "the options go by booked time and then as written, and a dashed name is joined"
    with scenarios {
  timetable = """
    service Z down local 09:00
    service A up local 09:00
    service -X down local 08:00
    service U1 up local 08:01
    service it's up local 07:00 returns=B
    service B down local 09:00
    tolerance 1min
    clear-by 08:05
    keep U1
    """

  with_line(local_head, timetable, () => {
    expect part_of(`plan --show 7 --cancel A --cancel "it's" --cancel Z`, "SUGGESTED").ends_with(
      "\nTo try it, use --show 7 --cancel it's --cancel=-X --cancel Z --cancel A --cancel B"
    )
  })
}

test "a last service is listed alone, and the options name it with the rest" with scenarios {
  timetable = """
    service B down local 09:00
    service C up local 09:00
    service A up local 07:00 returns=B
    service -X down local 08:00
    service U1 up local 08:01
    service Z down local 09:00
    tolerance 1min
    clear-by 08:05
    keep U1
    """

  with_line(local_head, timetable, () => {
    arguments = "plan --group 2 --cancel Z --cancel B --cancel C"
    expect part_of(arguments, "Ash") == """
      Ash to Bay: 7.8km, with one track from 2.4km to 5.4km, and 6 services
      With these changes:
        Cancel C (09:00 from Bay), which has no return working, so its train is left at Bay.
        Cancel B (09:00 from Ash), which has no return working, so its train is left at Ash.
        Cancel Z (09:00 from Ash), which has no return working, so its train is left at Ash.
      """
    expect part_of(arguments, "SUGGESTED") == """
      SUGGESTED CANCELLATIONS (alternating)
      The backlog won't clear: 1 train arrives after 08:05:00 with delay and knock-on delay both over 1m00s.
        Cancel -X (08:00 from Ash), which has no return working, so its train is left at Ash.
      With 1 service canceled it clears, and the total delay goes from 2m04s to 0s.
      To try it, use --show 1 --cancel=-X --cancel B --cancel C --cancel Z
      """
  })
}

// Every service that a report lists as canceled, by the planner or in its suggestions.
fn canceled_in(printed: Str) -> Set<Text> {
  var names = Set<Text>()
  for line in printed.lines() {
    words = line.words().list()
    if words is ["Cancel", name, ..] { names.add(name) }
    if words is ["Cancel", _, _, _, _, "and", "its", "return", "working", name, ..] {
      names.add(name)
    }
  }

  names
}

test "on any plan, the advice cancels just what it names, keeps every commitment and clears" (
  seed: u32,
  own: u8?,
  has_commitments: Bool,
) with scenarios {
  set_time_limit(120s)
  drawn = random_plans.draw(seed, if has_commitments { :committed } else { :ordinary })
  text = drawn.text.replace("T1.", "-T1.")
  services = Plan.parse(text).services
  cancel = own.map(pick => "--cancel={services[Int(pick) % services.size].name}") else ""
  with_line(text, "", () => {
    before = run_command("plan --group 1 --show {drawn.group} {cancel}")
    if before.exit_code != 0 { expect before.stderr.contains("--cancel breaks") }
    expect before.stdout.contains("To try it") == before.stdout.contains("canceled it clears")
    (_, some(advice)) = before.stdout.cut_text("To try it, use ") else return
    options = advice.trim()

    after = run_command("plan --group 1 {options}")
    expect (after.exit_code, after.stderr) == (0, "")
    expect after.stdout.contains("\nNone, since")

    named = options.replace("--cancel=", "--cancel ").split_text(" --cancel ").list()[1..]
    expect canceled_in(before.stdout) == Set.of(named.map(name => "{name}"))
    expect canceled_in(after.stdout) == canceled_in(before.stdout)
  })
}
