const orbit_header = "name,altitude_km,inclination_deg,node_deg,phase_deg\n"
const terminal_header = "name,latitude_deg,longitude_deg\n"

fn orbit_error(row: Str) -> Text {
  _ = parse_satellites("{orbit_header}{row}") catch e { return e.message }
  "accepted"
}

fn terminal_error(text: Str) -> Text {
  _ = parse_terminals(text) catch e { return e.message }
  "accepted"
}

test "an orbit's columns go to their own fields" {
  orbit = Orbit { altitude_km: 550.5, inclination_deg: 53, node_deg: -20, phase_deg: 300 }
  expect parse_satellites("{orbit_header}a,550.5,53,-20,300\n") == [Satellite { name: "a", orbit }]
}

test "columns are found by name, and spaces, blank lines and other columns are ignored" {
  terminals =
    parse_terminals("longitude_deg, owner, name, latitude_deg\r\n\r\n10.7, Ann, Oslo 1, 59.9\r\n")
  expect terminals.map(terminal => terminal.name) == ["Oslo 1"]
  expect terminals[0].site == Site(59.9, 10.7)
}

test "a number that's out of range is refused with its line and column" {
  expect orbit_error("a,0,53,0,0")
    == "altitude_km: must be above 0 and at most 1,000,000, on line 2"
  expect orbit_error("a,550,181,0,0").contains("inclination_deg")
  expect orbit_error("a,550,53,361,0").contains("node_deg")
  expect orbit_error("a,550,53,0,-361").contains("phase_deg")
  expect terminal_error("{terminal_header}a,90.1,0").contains("latitude_deg")
  expect terminal_error("{terminal_header}a,0,-180.1").contains("longitude_deg")
  expect terminal_error("{terminal_header}a,-90,180") == "accepted"
}

test "a cell that isn't a usable number is refused" {
  expect orbit_error("a,{each("", "high", "NaN", "inf", "1e300")},53,0,0").contains("altitude_km")
}

test "a name can't be blank or repeated" {
  expect terminal_error("{terminal_header} ,0,0").contains("can't be blank")
  expect terminal_error("{terminal_header}a,0,0\nb,0,0\na,1,1")
    == "name: a is used on line 2, and again on line 4"
}

test "a missing column, a short row and an empty file are refused" {
  expect terminal_error("name,lat,longitude_deg\na,0,0").contains("latitude_deg")
  expect terminal_error("{terminal_header}a,0").ends_with("on line 2")
  expect terminal_error(each("", terminal_header)) == "expected a header and at least one row"
}

test "damaged input is read or refused, and never panics" (position: u16, new_byte: u8?) {
  var bytes = copy "{orbit_header}\"a,1\",550,53,-2e1,0.5\nb,600,97,0,0\n".bytes
  index = Int(position) % bytes.size
  if new_byte is some(byte) { bytes[index] = byte } else { bytes.truncate(index) }
  satellites = parse_satellites(bytes.utf8_lossy()) catch Invalid { .. } { return }
  expect 1 <= satellites.size <= 2
}

const demand_header = "terminal,from,until\n"

// Returns the windows of the terminals a, b and c.
fn windows(text: Str) -> List<List<(Duration, Duration)>> {
  terminals = parse_demand(text, parse_terminals("{terminal_header}a,0,0\nb,0,0\nc,0,0"))
  terminals.map(terminal => terminal.windows.map(window => (window.from, window.until)))
}

fn demand_error(rows: Str) -> Text {
  _ = windows("{demand_header}{rows}") catch e { return e.message }
  "accepted"
}

test "each window goes to its terminal, and the file is read like the others" {
  text =
    "until, note, terminal, from\r\n\r\n2:00,,c,22:00\r\n24:00, x , a , 0:00\r\n23:59:59,,c,9:05:07"
  expect windows(text) == [[(0h, 24h)], [], [(22h, 2h), (9h + 5m + 7s, 24h - 1s)]]
}

test "every second of the day can be written as a time" (seconds: u32) {
  time = Int(seconds) % 86_400
  text = "{time / 3600}:{(time / 60 % 60).zero_pad(2)}:{(time % 60).zero_pad(2)}"
  expect windows("{demand_header}a,{text},24:00")[0] == [(1s * time, 24h)]
  expect windows("{demand_header}a,{text.pad_start(8, '0')},24:00:00")[0] == [(1s * time, 24h)]
}

test "a bad time is refused with its column, value and line" {
  time = each(
    "",
    "9",
    "9:",
    ":30",
    "9:5",
    "009:00",
    "9:000",
    "9:60",
    "9:00:",
    "9:00:5",
    "9:00:60",
    "24:01",
    "24:00:01",
    "25:00",
    "+9:00",
    "-0:00",
    "9:+5",
    "9: 5",
    "9:00:00.5",
    "9:00:00:00",
    "9:00pm",
    "٩:00",
  )

  expect demand_error("a,1:00,2:00\nb,{time},2:00")
    == "from: \"{time}\" isn't HH:MM or HH:MM:SS, from 00:00 to 23:59:59, on line 3"
  expect demand_error("a,1:00,{time}")
    == "until: \"{time}\" isn't HH:MM or HH:MM:SS, from 00:00 to 24:00, on line 2"
}

test "a window can't begin at 24:00, or end when it begins" {
  expect demand_error("a,24:00,1:00").starts_with(`from: "24:00" isn't`)
  expect demand_error("a,0:00,00:00:00")
    == `until: "00:00:00" is the same time as from, "0:00", on line 2`
}

test "an unknown terminal, a missing column and a demand file with no rows are refused" {
  expect demand_error("A,1:00,2:00") == `terminal: "A" isn't a terminal's name, on line 2`
  expect windows("terminal,from\na,1:00") fails Invalid { .. }
  expect windows(each("", demand_header)) fails Invalid {
    message: "expected a header and at least one row",
  }
}

test "a damaged demand file is read or refused, and never panics" (position: u16, new_byte: u8?) {
  var bytes = copy "{demand_header}a,9:00,17:30:15\nb,22:00,24:00\n".bytes
  index = Int(position) % bytes.size
  if new_byte is some(byte) { bytes[index] = byte } else { bytes.truncate(index) }
  found = windows(bytes.utf8_lossy()) catch Invalid { .. } { return }
  expect 1 <= found.flatten().size <= 2
  expect found.flatten().all(((from, until)) => from < 24h and from != until)
}
