// Reads the planner's two CSV files.
import csv
import ./simulation { Satellite, Terminal }
import ./sky { Altitude, Angle, Inclination, Latitude, Longitude, Orbit, Site }

pub data Invalid { message: Text }

type Name = Text where not it.is_blank(), "can't be blank"

data OrbitRow {
  name: Name,
  altitude_km: Altitude,
  inclination_deg: Inclination,
  node_deg: Angle,
  phase_deg: Angle,
}

data TerminalRow { name: Name, latitude_deg: Latitude, longitude_deg: Longitude }

OrbitRow is csv.Csv
TerminalRow is csv.Csv

pub fn parse_satellites(text: Str) -> List<Satellite> {
  parse_rows<OrbitRow>(text, row => row.name).map(row => {
    OrbitRow { name, altitude_km, inclination_deg, node_deg, phase_deg } = row
    Satellite { name, orbit: Orbit { altitude_km, inclination_deg, node_deg, phase_deg } }
  })
}

pub fn parse_terminals(text: Str) -> List<Terminal> {
  parse_rows<TerminalRow>(text, row => row.name).map(row => {
    Terminal { name: row.name, site: Site(row.latitude_deg, row.longitude_deg) }
  })
}

// Names have to differ, since the report and a replay go by them. A file with no rows is refused,
// or an export that went wrong would be reported as a run in which nobody was dropped.
fn parse_rows<Row: csv.Csv + Owned>(text: Str, name_of: fn(Row) -> Text) -> List<Row> {
  var rows = List<Row>(), first_lines = Map<Text, Size>()
  {
    var reader = csv.named_reader(text, ',')
    reader.rename_columns(column => column.trim())
    while reader.next() {
      row = reader.decode<Row>(csv.RecordOptions { trim_cells: true })
      name = name_of(row)
      if first_lines.get(name) is some(first) {
        fail Invalid {
          message: "name: {name} is used on line {first}, and again on line {reader.line}",
        }
      }

      first_lines[name] = reader.line
      rows.push(row)
    }
  } catch e {
    fail match e {
      Invalid(invalid) => invalid
      csv.ParseError(error) => Invalid { message: "{error}" }
      csv.RecordError(error) => Invalid { message: "{error}" }
    }
  }

  if rows.is_empty() {
    fail Invalid { message: "expected a header and at least one row" }
  }

  rows
}
