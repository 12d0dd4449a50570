import math { pi }
import ./beams { LockedTable }
import ./sky { Orbit }
import ./slots { SlotTable }

// Returns a table in which each terminal holds a slot on the satellite that's listed for it.
pub fn table_with(links: [Size?], satellites: Size, slots: Size) -> LockedTable {
  var table = SlotTable(satellites, links.size, slots)
  for terminal, link in links {
    if link is some(satellite) { table.occupy(terminal, satellite) }
  }

  LockedTable { table }
}

pub fn connected_count(table: SlotTable) -> Int { table.links.count(link => link is not none) }

// No satellite is over its limit, and the occupied slots match the connected terminals.
pub fn slots_add_up(table: SlotTable) -> Bool {
  table.occupied.all(used => used <= table.slots_per_satellite)
    and table.occupied.sum() == connected_count(table)
}

// Finds an elevation by spherical trigonometry, from the point on the ground below the satellite.
pub fn textbook_elevation(
  orbit: Orbit,
  seconds: F64,
  latitude_deg: F64,
  longitude_deg: F64,
) -> F64 {
  radius = 6371 + orbit.altitude_km
  period = 2 * pi * (radius * radius * radius / 398_600.4418).sqrt()
  along = orbit.phase_deg.to_radians() + 2 * pi * seconds / period
  tilt = orbit.inclination_deg.to_radians()
  ground_latitude = (tilt.sin() * along.sin()).asin()
  ground_longitude = orbit.node_deg.to_radians()
    + (tilt.cos() * along.sin()).atan2(along.cos())
    - 2 * pi * seconds / 86_164.1

  latitude = latitude_deg.to_radians()
  apart = ground_longitude - longitude_deg.to_radians()
  cos_arc =
    latitude.sin() * ground_latitude.sin() + latitude.cos() * ground_latitude.cos() * apart.cos()
  sin_arc = max(1 - cos_arc * cos_arc, 0).sqrt()
  (cos_arc - 6371 / radius).atan2(sin_arc).to_degrees()
}
