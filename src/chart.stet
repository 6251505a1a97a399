// The time-distance chart. Distance runs across and time runs down, so a timetable of any length
// fits a terminal. It's drawn in Braille characters, which each have two columns of four dots.
import unicode
import ./outcome { Outcome, Run }
import ./passing { order_name }
import ./plan { Plan }
import ./railway { Line }
import ./timetable { Service }
import ./units

pub type Width = Int where 20 <= it <= 1000
pub type Minutes = Int where 1 <= it <= 24 * 60

// The columns that the line takes, and the time that a row covers.
pub data Scale { width: Width, minutes: Minutes }

// The labels name the trains that leave or reach the first station and the second.
data Row { cells: List<u8>, labels: [List<Text>; 2] = [[], []] }

// Only the rows that have something in them are kept, by their number since the first midnight.
type Canvas { scale: Scale, line_length: Int, rows: Map<Int, Row> = Map() }

const blank_braille: u32 = 0x2800
const dot_bits: [[u8; 2]; 4] = [[0x01, 0x08], [0x02, 0x10], [0x04, 0x20], [0x40, 0x80]]

pub fn draw(plan: Plan, outcome: Outcome, scale: Scale) -> Text {
  line = plan.line
  var canvas = Canvas { scale, line_length: line.length() }
  for run in outcome.runs { canvas.add_run(plan.services[run.service], run) }

  var rows: List<List<Text>> = [
    ["", "", canvas.section_names(line)],
    ["", line.first_station, canvas.track(line), line.second_station],
  ]

  ends = [
    canvas.column(line.start_of(line.shared_from)),
    canvas.column(line.start_of(line.shared_to)),
  ]
  entries = canvas.rows.entry_list().sorted_by(entry => entry.key)
  for index, entry in entries {
    if index > 0 and entry.key > entries[index - 1].key + 1 { rows.push(["  ⋮"]) }
    time = units.minute_text(entry.key * scale.minutes * 60)
    [left, right] = entry.value.labels
    rows.push([time, left.join(" "), cells_text(entry.value.cells, ends), right.join(" ")])
  }

  key = "The shared track is between the ┊ lines. > and < are departures, and +N is minutes late."
  var text = "TIME AND DISTANCE ({order_name(outcome.group)})\n{key}\n"
  for row in unicode.format_table(rows, [:left, :right]).lines() { text.add("{row.trim_end()}\n") }
  text
}

// A train's front runs on into the far station, which is drawn as the edge of the chart.
fn Canvas.dot_column(self, distance: Int) -> Int {
  dots = @scale.width * 2
  (distance * dots / @line_length).clamp(0, dots - 1)
}

fn Canvas.column(self, distance: Int) -> Int { @dot_column(distance) / 2 }

fn Canvas.row_at(edit self, time: Int) -> edit Row {
  width = @scale.width
  @rows.get_or_insert_by(time / (@scale.minutes * 60), () => Row {
    cells: List.filled(width, u8(0)),
  })
}

fn Canvas.add_run(edit self, service: Service, run: Run) {
  is_down = service.direction is :down
  for elapsed, position in run.positions {
    time = run.departed + elapsed + 1
    across = @dot_column(if is_down { position } else { @line_length - position })
    dot = dot_bits[time / (@scale.minutes * 15) % 4][across % 2]
    @row_at(time).cells[across / 2] |= dot
  }

  (origin, departure) = if is_down { (0, "{service.name}>") } else { (1, "<{service.name}") }
  lateness = if run.delay >= 60 { "+{run.delay / 60}" } else { "" }
  @row_at(run.departed).labels[origin].push(departure)
  @row_at(run.arrived()).labels[1 - origin].push("{service.name}{lateness}")
}

fn cells_text(cells: [u8], ends: [Int]) -> Text {
  var text = ""
  for column, dots in cells {
    if dots != 0 {
      text.push_char(
        Char.of(blank_braille + dots) else panic("every Braille pattern is a character")
      )
    } else {
      text.add(if ends.has(column) { "┊" } else { " " })
    }
  }

  text
}

// Draws double and single track, with a mark at each signal.
fn Canvas.track(self, line: Line) -> Text {
  var marks: List<Str> = List.filled(@scale.width, "═")
  (from, to) = (@column(line.start_of(line.shared_from)), @column(line.start_of(line.shared_to)))
  for column in from..to { marks[column] = "─" }
  for section in 1..line.sections.size {
    column = @column(line.start_of(section))
    marks[column] = if from < column < to { "┼" } else { "╪" }
  }

  marks[from] = "╡"
  marks[to] = "╞"
  marks.join("")
}

// A name is left out if its section is too narrow for it.
fn Canvas.section_names(self, line: Line) -> Text {
  var text = ""
  for index, section in line.sections {
    room = @column(line.start_of(index + 1)) - @column(line.start_of(index))
    name = if unicode.display_width(section.name) < room { " {section.name}" } else { "" }
    text.add(unicode.center(name, room))
  }

  text
}
