const orbit_header = "name,altitude_km,inclination_deg,node_deg,phase_deg\n"
const terminal_header = "name,latitude_deg,longitude_deg\n"

fn orbit_error(row: Str) -> Text {
  _ = parse_satellites("{orbit_header}{row}") catch e { return e.message }
  "accepted"
}

fn terminal_error(text: Str) -> Text {
  _ = parse_terminals(text) catch e { return e.message }
  "accepted"
}

test "an orbit's columns go to their own fields" {
  orbit = Orbit { altitude_km: 550.5, inclination_deg: 53, node_deg: -20, phase_deg: 300 }
  expect parse_satellites("{orbit_header}a,550.5,53,-20,300\n") == [Satellite { name: "a", orbit }]
}

test "columns are found by name, and spaces, blank lines and other columns are ignored" {
  terminals =
    parse_terminals("longitude_deg, owner, name, latitude_deg\r\n\r\n10.7, Ann, Oslo 1, 59.9\r\n")
  expect terminals.map(terminal => terminal.name) == ["Oslo 1"]
  expect terminals[0].site == Site(59.9, 10.7)
}

test "a number that's out of range is refused with its line and column" {
  expect orbit_error("a,0,53,0,0")
    == "altitude_km: must be above 0 and at most 1,000,000, on line 2"
  expect orbit_error("a,550,181,0,0").contains("inclination_deg")
  expect orbit_error("a,550,53,361,0").contains("node_deg")
  expect orbit_error("a,550,53,0,-361").contains("phase_deg")
  expect terminal_error("{terminal_header}a,90.1,0").contains("latitude_deg")
  expect terminal_error("{terminal_header}a,0,-180.1").contains("longitude_deg")
  expect terminal_error("{terminal_header}a,-90,180") == "accepted"
}

test "a cell that isn't a usable number is refused" {
  expect orbit_error("a,{each("", "high", "NaN", "inf", "1e300")},53,0,0").contains("altitude_km")
}

test "a name can't be blank or repeated" {
  expect terminal_error("{terminal_header} ,0,0").contains("can't be blank")
  expect terminal_error("{terminal_header}a,0,0\nb,0,0\na,1,1")
    == "name: a is used on line 2, and again on line 4"
}

test "a missing column, a short row and an empty file are refused" {
  expect terminal_error("name,lat,longitude_deg\na,0,0").contains("latitude_deg")
  expect terminal_error("{terminal_header}a,0").ends_with("on line 2")
  expect terminal_error(each("", terminal_header)) == "expected a header and at least one row"
}

test "damaged input is read or refused, and never panics" (position: u16, new_byte: u8?) {
  var bytes = copy "{orbit_header}\"a,1\",550,53,-2e1,0.5\nb,600,97,0,0\n".bytes
  index = Int(position) % bytes.size
  if new_byte is some(byte) { bytes[index] = byte } else { bytes.truncate(index) }
  satellites = parse_satellites(bytes.utf8_lossy()) catch Invalid { .. } { return }
  expect 1 <= satellites.size <= 2
}
