// Makes up small, crowded plans, with ties, tiny sections, long trains and abrupt gradients.
import random { Rng }
import ./outcome { Outcome }
import ./passing { Group }
import ./plan { Plan }
import ./simulation
import ./units { minute_text }

pub const second_day = 27 * 3600
const end_of_first_day = second_day - 10 * 60

pub type Shape =
  | ordinary
  | overnight  // It runs on into day 2.
  | committed  // It has at least one commitment.
  | extreme    // Its values are at the ends of their ranges.

// A random plan, and a passing order to run it under.
pub data Drawn { text: Text, plan: Plan, group: Group }

// Some tests name seeds that once found a fault, so a seed has to keep drawing the same plan.
pub fn draw(seed: u32, shape: Shape = :ordinary, has_priority: Bool = false) -> Drawn {
  plain = match shape {
    :ordinary => plan_text(seed)
    :overnight => plan_text(seed, end_of_first_day)
    :committed => committed_plan_text(seed)
    :extreme => extreme_plan_text(seed)
  }

  text = if has_priority { with_priority(plain, seed) } else { plain }
  Drawn { text, plan: Plan.parse(text), group: 1 + Int(seed) % 3 }
}

pub fn Drawn.run(self) -> Outcome { simulation.run(@plan, @plan.roster, @group) }

pub fn pick(edit rng: Rng, choices: [Int]) -> Int { choices[rng.below(choices.size)] }

// The services are booked in the 40 minutes from `start`.
fn plan_text(seed: u32, start: Int = 0) -> Text {
  var rng = random.new(seed), lines: List<Text> = ["from Ash", "to Bay"], lengths = [0, 0, 0]
  for part, track in ["", "shared", ""] {
    for _ in 0..=rng.below(4) {
      meters = pick(edit rng, [1, 15, 120, 400, 400, 900])
      lengths[part] += meters
      lines.push("section S{lines.size} {meters}m {pick(edit rng, [40, 90, 200])}km/h {track}")
    }
  }

  total = lengths.sum()
  var at = 0
  while at < total {
    to = min(at + 1 + rng.below(1200), total)
    lines.push("gradient {at}m {to}m {pick(edit rng, [-3, -1, 0, 1, 3])}%")
    at = to
  }

  for direction in ["", "down", "up"] {
    from = rng.below(total)
    to = min(from + 1 + rng.below(600), total)
    lines.push("limit {from}m {to}m {pick(edit rng, [10, 30, 250])}km/h {direction}")
  }

  for kind in 0..2 {
    length = 1 + rng.below(min(min(lengths[0], lengths[2]), pick(edit rng, [100, 1000])))
    rates = "accel=0.{pick(edit rng, [31, 50, 99])}m/s2 brake=0.{pick(edit rng, [31, 50, 99])}m/s2"
    lines.push("train K{kind} length={length}m speed=160km/h {rates} power={1 + rng.below(12)}kW/t")
  }

  for diagram in 0..=rng.below(5) { lines.append(diagram_lines(edit rng, diagram, start)) }
  for setting in ["turnaround", "changeover", "tolerance"] {
    lines.push("{setting} {pick(edit rng, [0, 40, 200])}s")
  }

  lines.join("\n")
}

// A plan with at least one commitment. Half of them run past 27:00.
fn committed_plan_text(seed: u32) -> Text {
  var rng = random.new(~seed), promises = List<Text>()
  text = plan_text(seed, start: pick(edit rng, [0, end_of_first_day]))
  for line in text.lines() {
    if line.words().list() is ["service", name, ..] and rng.chance(0.15) {
      promises.push("keep {name}")
    }
  }

  for kind in 0..2 {
    if rng.chance(0.25) {
      promises.push("gap K{kind} {pick(edit rng, [0, 5, 12, 40])}min")
    }

    if rng.chance(0.4) { promises.push("balance K{kind}") }
  }

  if promises.is_empty() { promises.push("keep T0.0") }
  rng.shuffle(edit promises)
  "{text}\n{promises.join("\n")}"
}

// Gives priority to one of a random plan's two kinds of train, or sometimes to both.
fn with_priority(text: Str, seed: u32) -> Text {
  var rng = random.new(~seed)
  if rng.chance(0.1) { return "priority K1\n{text}\npriority K0" }
  "{text}\npriority K{rng.below(2)}"
}

fn diagram_lines(edit rng: Rng, diagram: Int, start: Int = 0) -> List<Text> {
  (kind, first_way, last) = (rng.below(2), rng.below(2), rng.below(4))
  var lines = List<Text>(), minute = rng.below(4)
  for leg in 0..=last {
    direction = if (first_way + leg) % 2 == 0 { "down" } else { "up" }
    var line = "service T{diagram}.{leg} {direction} K{kind} {minute_text(start + minute * 60)}"
    if rng.chance(0.2) { line.add(" late={rng.below(600)}s") }
    if rng.chance(0.3) {
      line.add(" arrives={minute_text(start + (minute + 1 + rng.below(15)) * 60)}")
    }

    if leg < last { line.add(" returns=T{diagram}.{leg + 1}") }
    lines.push(line)
    minute += 1 + rng.below(12)
  }

  lines
}

// A short line whose values are at the ends of their ranges, with gradients that its train can only
// just start and stop on.
fn extreme_plan_text(seed: u32) -> Text {
  var rng = random.new(seed), lines: List<Text> = ["from Ash", "to Bay"], lengths = [0, 0, 0]
  for part, track in ["", "shared", ""] {
    for _ in 0..=rng.below(3) {
      meters = pick(edit rng, [1, 1, 2, 30, 300])
      speed = if meters < 300 { pick(edit rng, [1, 20, 1080]) } else { 1080 }
      lengths[part] += meters
      lines.push("section S{lines.size} {meters}m {speed}km/h {track}")
    }
  }

  longest = min(lengths[0], lengths[2])
  length = pick(edit rng, [1, 1 + rng.below(longest), longest])
  accel = pick(edit rng, [10, 200, 981, 5000])
  brake = pick(edit rng, [10, 200, 981, 5000])
  rates = "accel={F64(accel) / 1000.0}m/s2 brake={F64(brake) / 1000.0}m/s2"
  power = ["", "power=0.25kW/t", "power=1000kW/t"][rng.below(3)]
  for kind, speed in [10, 1080] {
    lines.push("train K{kind} length={length}m speed={speed}km/h {rates} {power}")
  }

  steepest = min((min(accel, brake) - 1) * 1_000_000 / 9807, 100_000)
  var at = 0
  while at < lengths.sum() {
    to = min(at + pick(edit rng, [1, 10, 200]), lengths.sum())
    lines.push("gradient {at}m {to}m {F64(pick(edit rng, [-steepest, 0, steepest])) / 10_000.0}%")
    at = to
  }

  from = rng.below(lengths.sum())
  lines.push("limit {from}m {from + 1}m {pick(edit rng, [1, 1080])}km/h")
  for diagram in 0..=rng.below(3) { lines.append(diagram_lines(edit rng, diagram)) }
  lines.join("\n")
}
