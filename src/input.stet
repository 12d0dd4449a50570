// Reads the planner's CSV files.
import csv
import ./demand { TimeOfDay, Window }
import ./simulation { Satellite, Terminal }
import ./sky { Altitude, Angle, Inclination, Latitude, Longitude, Orbit, Site }

pub data Invalid { message: Text }

// A name as it was written, which may have invisible direction marks.
pub type WrittenName = Text where not without_marks(it).is_blank(), "can't be blank"

// The report's tables leave these marks out, so they can't be what tells two names apart.
pub fn without_marks(name: Str) -> Text {
  name.replace("\u{61c}", "").replace("\u{200e}", "").replace("\u{200f}", "")
}

const cell_padding = ascii_set(" \t")

// A mark at either end of a cell keeps the reader from trimming the spaces next to it.
fn read_name(cell: WrittenName) -> Text { without_marks(cell).trim_chars(cell_padding) }

data OrbitRow {
  name: WrittenName,
  altitude_km: Altitude,
  inclination_deg: Inclination,
  node_deg: Angle,
  phase_deg: Angle,
}

data TerminalRow { name: WrittenName, latitude_deg: Latitude, longitude_deg: Longitude }
data DemandRow { terminal: WrittenName, from: Text, until: Text }

OrbitRow is csv.Csv
TerminalRow is csv.Csv
DemandRow is csv.Csv

pub fn parse_satellites(text: Str) -> List<Satellite> {
  parse_rows<OrbitRow>(text, row => read_name(row.name)).map(row => {
    OrbitRow { name, altitude_km, inclination_deg, node_deg, phase_deg } = row
    orbit = Orbit { altitude_km, inclination_deg, node_deg, phase_deg }
    Satellite { name: read_name(name), orbit }
  })
}

pub fn parse_terminals(text: Str) -> List<Terminal> {
  parse_rows<TerminalRow>(text, row => read_name(row.name)).map(row => {
    Terminal { name: read_name(row.name), site: Site(row.latitude_deg, row.longitude_deg) }
  })
}

// Returns the terminals with the windows that this file gives them.
pub fn parse_demand(text: Str, take terminals: List<Terminal>) -> List<Terminal> {
  var positions = Map<Text, Size>()
  for position, terminal in terminals { positions[terminal.name] = position }

  each_row<DemandRow>(text, (row, line) => {
    name = read_name(row.terminal)
    position =
      positions.get(name) else fail bad_cell("terminal", name, "isn't a terminal's name", line)
    terminals[position].windows.push(parse_window(row, line))
  })

  terminals
}

fn parse_window(row: DemandRow, line: Size) -> Window {
  from = parse_time(row.from, latest: 24h - 1s)
    else fail bad_cell("from", row.from, "isn't HH:MM or HH:MM:SS, from 00:00 to 23:59:59", line)
  until = parse_time(row.until, latest: 24h)
    else fail bad_cell("until", row.until, "isn't HH:MM or HH:MM:SS, from 00:00 to 24:00", line)
  if from == until {
    fail bad_cell("until", row.until, "is the same time as from, \"{row.from}\"", line)
  }

  Window { from, until }
}

// Reads HH:MM or HH:MM:SS. The hour may have one digit.
fn parse_time(text: Str, latest: TimeOfDay) -> TimeOfDay? {
  (hours, some(rest)) = text.cut(':') else return none
  (minutes, seconds) = rest.cut(':')
  if hours.size > 2 { return none }
  time = 1h * Int(try hours.parse_digits(10))
    + 1m * (try parse_below_sixty(minutes))
    + 1s * (try parse_below_sixty(seconds else "00"))
  if time <= latest { time } else { none }
}

fn parse_below_sixty(digits: Str) -> Int? {
  number = try digits.parse_digits(10)
  if digits.size == 2 and number < 60 { Int(number) } else { none }
}

fn bad_cell(column: Str, value: Str, problem: Str, line: Size) -> Invalid {
  Invalid { message: "{column}: \"{value}\" {problem}, on line {line}" }
}

// Names have to differ, since the report and a replay go by them.
fn parse_rows<Row: csv.Csv + Owned>(text: Str, name_of: fn(Row) -> Text) -> List<Row> {
  var rows = List<Row>(), first_lines = Map<Text, Size>()
  each_row<Row>(text, (row, line) => {
    name = name_of(row)
    if first_lines.get(name) is some(first) {
      fail Invalid { message: "name: {name} is used on line {first}, and again on line {line}" }
    }

    first_lines[name] = line
    rows.push(row)
  })

  rows
}

// Passes on each row with its line number. A file with no rows is refused, or an export that went
// wrong would be reported as a run in which nobody was dropped, or nobody was idle.
fn each_row<Row: csv.Csv + Owned>(text: Str, handle: fn(take Row, Size) fails Invalid) {
  var has_rows = false
  {
    var reader = csv.named_reader(text, ',')
    reader.rename_columns(column => column.trim())
    while reader.next() {
      handle(reader.decode<Row>(csv.RecordOptions { trim_cells: true }), reader.line)
      has_rows = true
    }
  } catch e {
    fail match e {
      Invalid(invalid) => invalid
      csv.ParseError(error) => Invalid { message: "{error}" }
      csv.RecordError(error) => Invalid { message: "{error}" }
    }
  }

  if not has_rows {
    fail Invalid { message: "expected a header and at least one row" }
  }
}
