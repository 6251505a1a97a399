// Reads the statements of a plan file, one line at a time. Plan.parse checks that they fit
// together. README.md describes the format.
import ./railway { Direction, Gradient, Limit, Section, Stock }
import ./units { BadValue, Distance, Seconds }

// What's wrong with a plan, and the line of the file if one is to blame.
pub data Mistake { line_number: Int?, message: Text }

pub data Numbered<T> { line_number: Int, value: T }

// A mistake that no one line is to blame for.
pub fn lacks(what: Str) -> Mistake {
  Mistake { line_number: none, message: "the plan needs {what}" }
}

pub fn blame<T>(entry: Numbered<T>, message: Str) -> Mistake {
  Mistake { line_number: entry.line_number, message }
}

pub data SectionEntry { section: Section, is_shared: Bool }

pub data ServiceEntry {
  name: Text,
  direction: Direction,
  stock: Text,
  departure: Seconds,
  arrival: Seconds?,
  returns_as: Text?,
  late_start: Seconds,
}

pub type Promise = keep | gap(Seconds) | balance

pub table Promise.keyword(self) -> Keyword {
  :keep    => :keep
  :gap(_)  => :gap
  :balance => :balance
}

// `name` is a service's for `keep`, and otherwise a kind of train's.
pub data CommitmentEntry { name: Text, promise: Promise }

pub data Draft {
  first_station: Text? = none,
  second_station: Text? = none,
  sections: List<Numbered<SectionEntry>> = [],
  gradients: List<Numbered<Gradient>> = [],
  limits: List<Numbered<Limit>> = [],
  stocks: Map<Text, Stock> = Map(),
  services: List<Numbered<ServiceEntry>> = [],
  turnaround: Seconds? = none,
  changeover: Seconds? = none,
  tolerance: Seconds? = none,
  clear_by: List<Numbered<Seconds>> = [],
  commitments: List<Numbered<CommitmentEntry>> = [],
  priorities: List<Numbered<Text>> = [],  // each names a kind of train
}

pub table Keyword | word: Str    | operands: Str {
  from            | "from"       | "STATION"
  to              | "to"         | "STATION"
  section         | "section"    | "NAME LENGTH SPEED [shared]"
  gradient        | "gradient"   | "FROM TO PERCENT"
  limit           | "limit"      | "FROM TO SPEED [down|up]"
  train           | "train"      | "NAME length=LENGTH speed=SPEED accel=RATE brake=RATE [power=POWER]"
  service         | "service"    | "NAME down|up TRAIN DEPARTURE [arrives=TIME] [returns=SERVICE] [late=DURATION]"
  turnaround      | "turnaround" | "DURATION"
  changeover      | "changeover" | "DURATION"
  tolerance       | "tolerance"  | "DURATION"
  clear_by        | "clear-by"   | "TIME"
  keep            | "keep"       | "SERVICE"
  gap             | "gap"        | "TRAIN DURATION"
  balance         | "balance"    | "TRAIN"
  priority        | "priority"   | "TRAIN"
}

// The words of one line that haven't been read yet. An option is written as name=value.
type Statement { line_number: Int, keyword: Keyword, words: List<Text> }

pub fn Draft.parse(text: Str) -> Draft {
  var draft = Draft {}
  for index, line in text.trim_prefix("\u{feff}").lines() {
    var statement = Statement.split(index + 1, line.cut('#').0) else continue
    draft.add(edit statement) catch BadValue(bad) {
      fail statement.mistake("expected {bad.expected}, but found '{bad.word}'")
    }

    if statement.words.first() is some(word) { fail statement.misuse("didn't expect '{word}'") }
  }

  draft
}

// Returns none for a blank line.
fn Statement.split(line_number: Int, line: Str) -> Statement? {
  // Names are printed, so they mustn't be able to drive the terminal.
  if line.char_list().any(c => c != '\t' and c.is_unsafe_to_print()) {
    fail Mistake { line_number, message: "the line has a control character" }
  }

  var words: List<Text> = line.words().map(word => "{word}")
  if words.is_empty() { return none }
  first = words.remove(0)
  keyword = Keyword.all.first_where(each => each.word == first) else {
    known = Keyword.all.map(each => each.word).join(", ")
    fail Mistake { line_number, message: "'{first}' isn't one of: {known}" }
  }

  Statement { line_number, keyword, words }
}

fn Draft.add(edit self, edit statement: Statement) {
  line_number = statement.line_number
  match statement.keyword {
    :from => statement.set_once(edit @first_station, rest => rest.station())
    :to => statement.set_once(edit @second_station, rest => rest.station())
    :section => @sections.push(Numbered { line_number, value: statement.section() })
    :gradient => @gradients.push(Numbered { line_number, value: statement.gradient() })
    :limit => @limits.push(Numbered { line_number, value: statement.limit() })
    :service => @services.push(Numbered { line_number, value: statement.service() })
    :train => {
      stock = statement.stock()
      if @stocks.has(stock.name) {
        fail statement.mistake("there's already a train {stock.name}")
      }

      @stocks[stock.name] = stock
    }
    :turnaround => statement.set_once(edit @turnaround, rest => units.span(rest.next()))
    :changeover => statement.set_once(edit @changeover, rest => units.span(rest.next()))
    :tolerance => statement.set_once(edit @tolerance, rest => units.span(rest.next()))
    :clear_by => @clear_by.push(Numbered { line_number, value: units.clock(statement.next()) })
    :keep => @commitments.push(statement.commitment(_ => :keep))
    :gap => @commitments.push(statement.commitment(rest => :gap(units.span(rest.next()))))
    :balance => @commitments.push(statement.commitment(_ => :balance))
    :priority => @priorities.push(Numbered { line_number, value: statement.next() })
  }
}

fn Statement.mistake(self, message: Str) -> Mistake {
  Mistake { line_number: @line_number, message }
}

fn Statement.misuse(self, problem: Str) -> Mistake {
  @mistake("{problem}; write: {@keyword.word} {@keyword.operands}")
}

fn Statement.set_once<T, E>(edit self, edit setting: T?, parse: fn(edit Statement) -> T fails E) {
  if setting is not none { fail @mistake("'{@keyword.word}' is given twice") }
  setting = parse(edit self)
}

fn Statement.next(edit self) -> Text {
  if @words.is_empty() { fail @misuse("the line ends too soon") }
  @words.remove(0)
}

fn Statement.flag(edit self, name: Str) -> Bool {
  index = @words.find_where(word => word == name) else return false
  _ = @words.remove(index)
  true
}

fn Statement.option(edit self, name: Str) -> Text? {
  index = try @words.find_where(word => word.starts_with("{name}="))
  word = @words.remove(index)
  word.trim_prefix("{name}=")
}

fn Statement.required(edit self, name: Str) -> Text {
  @option(name) else fail @misuse("{name}= is missing")
}

fn Statement.station(edit self) -> Text {
  var name = @next()
  while not @words.is_empty() { name.add(" {@next()}") }
  name
}

fn Statement.direction(edit self) -> Direction {
  word = @next()
  Direction.from_name(word) else fail BadValue { word, expected: "down or up" }
}

fn Statement.extent(edit self) -> (Distance, Distance) {
  from = units.distance(@next())
  to = units.distance(@next())
  if from >= to {
    fail @mistake("the second distance has to be greater than the first")
  }

  (from, to)
}

fn Statement.section(edit self) -> SectionEntry {
  section = Section {
    name: @next(),
    length: units.length(@next()),
    speed: units.speed_limit(@next()),
  }

  SectionEntry { section, is_shared: @flag("shared") }
}

fn Statement.gradient(edit self) -> Gradient {
  (from, to) = @extent()
  Gradient { from, to, grade: units.grade(@next()) }
}

fn Statement.limit(edit self) -> Limit {
  (from, to) = @extent()
  speed = units.speed_limit(@next())
  Limit { from, to, speed, direction: if @words.is_empty() { none } else { @direction() } }
}

fn Statement.stock(edit self) -> Stock {
  Stock {
    name: @next(),
    length: units.length(@required("length")),
    top_speed: units.speed_limit(@required("speed")),
    acceleration: units.rate(@required("accel")),
    braking: units.rate(@required("brake")),
    power: @option("power").map(word => units.power(word)),
  }
}

fn Statement.service(edit self) -> ServiceEntry {
  ServiceEntry {
    name: @next(),
    direction: @direction(),
    stock: @next(),
    departure: units.clock(@next()),
    arrival: @option("arrives").map(word => units.clock(word)),
    returns_as: @option("returns"),
    late_start: units.span(@option("late") else "0s"),
  }
}

fn Statement.commitment<E>(
  edit self,
  parse: fn(edit Statement) -> Promise fails E,
) -> Numbered<CommitmentEntry> {
  name = @next()
  promise = parse(edit self)
  Numbered { line_number: @line_number, value: CommitmentEntry { name, promise } }
}
