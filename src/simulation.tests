import server/scenarios
import ./audit
import ./delays { Charge }
import ./main { part_of, with_line }
import ./model
import ./random_plans { Drawn, Shape }
import ./samples { local_head, meeting, plan_head, plan_with }

pub fn runs_of(statements: Str, group: Group = 1) -> List<Run> {
  plan = plan_with(statements)
  run(plan, plan.roster, group).runs
}

pub fn causes_of(ran: Run) -> List<Cause> { ran.ledger.charges.map(charge => charge.cause) }

test "trains that don't meet run to time" {
  runs = runs_of("service D down railcar 08:00\nservice U up railcar 32:00")
  expect runs.map(each => each.departed) == [8 * 3600, 32 * 3600]
  expect runs.all(each => each.delay == 0 and causes_of(each).is_empty())
}

test "a lone train's delay is its late start and the limits, less its slack" {
  runs = runs_of("service D down railcar 08:00 arrives=08:07:30 late=2min\nlimit 3km 3.4km 36km/h")
  expect causes_of(runs[0]) == [:late_start, :speed_limits, :schedule]
  for index, seconds in [120, 35, -60] {
    expect (runs[0].ledger.charges[index].seconds - seconds).abs() <= 1
  }
}

// D's tail clears at 5 km, after 270 s. U would have passed its signal after 120 s, and loses 20 s
// more in starting from rest.
test "an opposing train waits for the tail to clear, and then for the changeover" {
  runs = runs_of("{meeting}\nchangeover 45s")
  expect runs[0].delay == 0
  expect causes_of(runs[1]) == [:opposing(0), :changeover(0)]
  expect runs[1].ledger.charges[1].seconds == 45
  expect runs[1].admitted == 8 * 3600 + 270 + 45
  expect (runs[1].delay - (150 + 45 + 20)).abs() <= 1
}

test "the changeover is kept in both directions" {
  (first, second) = each(("down", "up"), ("up", "down"))
  runs = runs_of("service A {first} railcar 08:00\nservice B {second} railcar 08:01")
  expect runs[1].admitted == 8 * 3600 + 270 + 30
  expect runs[1].ledger.charges.last() == Charge { cause: :changeover(0), seconds: 30 }
}

// After A, it's U's turn. Each train is given the section before the shared track 50 s after it
// leaves, and asks for the shared track 50 s later.
test "a free track goes to the train that asks first, and a tie to the down train" {
  (departure, is_up_first) =
    each(("07:59:59", true), ("08:00:00", false), ("08:00:45", false), ("08:00:55", false))
  runs = runs_of("""
    service A down railcar 07:00
    service B down railcar 08:00
    service U up railcar {departure}
    """)

  (first, second) = if is_up_first { (2, 1) } else { (1, 2) }
  expect runs.map(each => each.service) == [0, first, second]
  expect runs[1].delay == 0
  expect causes_of(runs[2]) == [:opposing(first), :changeover(first)]
}

// B is kept from the shared track until F arrives and gives up its berth, at 08:07:19. It's U's
// turn then, but U has to wait for a long changeover. It asks 100 s after it leaves.
test "a train gives way to one that's waiting, and not to one that's still on its way" {
  (departure, order) = each(("08:05:38", [0, 2, 1]), ("08:05:39", [0, 1, 2]))
  runs = runs_of("""
    train freight length=1100m speed=72km/h accel=0.5m/s2 brake=0.5m/s2
    service F down freight 08:00
    service B down railcar 08:04
    service U up railcar {departure}
    changeover 5min
    """)

  expect runs.map(each => each.service) == order
}

test "no train gives way to a distant one, whatever the order" (meters: u16, lead: u8) {
  (way, other_way, approach) = each(("down", "up", "B2"), ("up", "down", "A2"))
  line = plan_head.replace("{approach} 1km", "{approach} {7000 + Int(meters) / 8}m")
  plan = Plan.parse("""
    {line}
    service Earlier {each(way, other_way)} railcar 07:00
    service Near {way} railcar 08:00 late={lead}s
    service Far {other_way} railcar 08:00
    """)

  near = run(plan, plan.roster, each(1, 2)).runs[1]
  expect near.service == 1 and near.delay == Int(lead)
}

test "the shared track isn't kept for a train that's 15 km away" with scenarios {
  timetable = """
    service D1 down local 08:00
    service U1 up local 08:18
    service D2 down local 08:20
    """

  with_line(local_head.replace("B2 1200m 100km/h", "B2 15000m 60km/h"), timetable, () => {
    expect part_of("plan --group 2", "PASSING") == """
      PASSING ORDERS
      Order        Late trains  Total delay  Worst  Backlog
      alternating            0           0s     0s  none     <- best
      groups of 2            0           0s     0s  none
      """
    expect part_of("plan --group 2", "DELAYS") == """
      DELAYS (alternating)
      Service  From  Booked    Left      Due       Arrived   Delay  Causes
      D1       Ash   08:00:00  08:00:00  08:20:13  08:20:13     0s
      U1       Bay   08:18:00  08:18:00  08:38:13  08:38:13     0s
      D2       Ash   08:20:00  08:20:00  08:40:13  08:40:13     0s
      """
  })
}

test "a wait for a group is blamed on the train that will be last off the shared track" {
  timetable = """
    service A down railcar 08:00
    service B down railcar 08:02
    service U up railcar 08:02:10
    """

  expect causes_of(runs_of(timetable, group: 2)[2]) == [:opposing(1), :changeover(1)]
}

test "a return working waits for its train to come in and turn around" {
  runs = runs_of("service D down railcar 08:00 late=10min returns=U\nservice U up railcar 08:15")
  expect runs[1].departed == runs[0].arrived() + 300
  expect runs[1].ledger.charges == [Charge { cause: :inbound(0), seconds: runs[1].delay }]
}

test "a train that's ready goes ahead of one that's late" {
  runs = runs_of("service A down railcar 08:00 late=20min\nservice B down railcar 08:05")
  expect runs.map(each => each.delay) == [0, 1200]
}

// D arrives at 08:06:29, so its train has turned around at 08:11:29.
test "a turnaround is kept to the second" {
  (departure, delay) = each(("08:11:28", 1), ("08:11:29", 0))
  runs = runs_of("service D down railcar 08:00 returns=U\nservice U up railcar {departure}")
  expect runs[1].delay == delay
}

test "a tie at the origin goes to the service that's written first" {
  returning = "service A up railcar 07:00 returns=R\nservice R down railcar 08:00"
  starting = "service S down railcar 08:00"
  runs = runs_of(each("{returning}\n{starting}", "{starting}\n{returning}"))
  expect runs[1].service < runs[2].service
}

fn queues(downs: Int, ups: Int) -> Text {
  List
    .filled_by(
      downs + ups,
      n => "service T{n} {if n < downs { "down" } else { "up" }} railcar 08:00",
    )
    .join("\n")
}

test "the passing order decides between queues, and waits for no train that isn't there" {
  (group, order) =
    each((1, "0 5 1 6 2 3 4"), (2, "0 1 5 6 2 3 4"), (3, "0 1 2 5 6 3 4"), (9, "0 1 2 3 4 5 6"))
  expect runs_of(queues(5, 2), group).map(each => "{each.service}").join(" ") == order
}

test "a group goes ahead of a waiting train, and then gives way" with scenarios {
  timetable = """
    service D1 down local 08:00
    service U1 up local 08:00:20
    service D2 down local 08:01:30
    service D3 down local 08:03
    """

  with_line(local_head, timetable, () => {
    expect part_of("plan --group 2", "PASSING") == """
      PASSING ORDERS
      Order        Late trains  Total delay  Worst  Backlog
      alternating            3       11m51s  4m38s  none
      groups of 2            2        8m52s  4m38s  none     <- best
      """
    expect part_of("plan --group 2", "DELAYS") == """
      DELAYS (groups of 2)
      Service  From  Booked    Left      Due       Arrived   Delay  Causes
      D1       Ash   08:00:00  08:00:00  08:05:52  08:05:52     0s
      U1       Bay   08:00:20  08:00:20  08:06:12  08:10:26  4m14s   1m07s  opposing D1
                                                                     2m37s  opposing D2
                                                                       30s  changeover after D2
      D2       Ash   08:01:30  08:01:30  08:07:22  08:07:22     0s
      D3       Ash   08:03:00  08:03:00  08:08:52  08:13:30  4m38s     16s  following D2
                                                                     1m05s  no room to clear behind D2
                                                                     2m47s  opposing U1
                                                                       30s  changeover after U1
      """
  })
}

test "a train waits at the entry until the long train ahead gives up its berth" {
  runs = runs_of("""
    train freight length=1100m speed=72km/h accel=0.5m/s2 brake=0.5m/s2
    service F down freight 08:00
    service D down railcar 08:04
    """)

  expect causes_of(runs[1]) == [:no_room(0)]
  expect runs[1].admitted == runs[0].arrived()
}

fn audit_random_plan(seed: u32) {
  drawn = random_plans.draw(seed)
  audit.check_rules(drawn.plan, drawn.plan.roster, drawn.run())
}

test "any plan is run to the end within the rules" (seed: u32) { audit_random_plan(seed) }

test "a second that rounding wins back isn't credited to another train" { audit_random_plan(784) }

test "a second that rounding wins counts as slack" {
  audit_random_plan(each(14_851, 54_970, 4_175_304_220))
}

test "a signal's curve that dips below the last one's doesn't make a train brake too hard" {
  audit_random_plan(2_629_485_280)
}

test "trains move and are blamed just as a plain signaler would have them" (seed: u32) {
  set_time_limit(120s)
  drawn = random_plans.draw(seed)
  compare_with_model(drawn.plan, drawn.run())
}

test "a plan at the ends of the ranges is run by the same rules" (seed: u32) {
  set_time_limit(120s)
  audit_and_compare(random_plans.draw(seed, :extreme))
}

test "a plan with priority is run within the rules, and as a plain signaler would" (
  seed: u32,
  is_extreme: Bool,
) {
  set_time_limit(120s)
  shape = if is_extreme { Shape.extreme } else { Shape.ordinary }
  audit_and_compare(random_plans.draw(seed, shape, has_priority: true))
}

fn audit_and_compare(drawn: Drawn) {
  actual = drawn.run()
  audit.check_rules(drawn.plan, drawn.plan.roster, actual)
  compare_with_model(drawn.plan, actual)
}

fn compare_with_model(plan: Plan, actual: Outcome) {
  expected = model.runs(plan, plan.roster, actual.group)
  expect actual.runs.map(each => each.summary()) == expected.map(each => each.summary())
  expect actual.runs == expected
}

// All but the positions, which would bury a difference.
fn Run.summary(self) -> Text {
  "{(@service, @departed, @admitted, @delay, @ledger.charges)}"
}
