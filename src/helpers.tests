import math { pi }
import random
import ./beams { LockedTable }
import ./demand { Window }
import ./handover { Request }
import ./simulation { Satellite, Scenario, Seconds, Terminal }
import ./sky { Orbit, Site }
import ./slots { SlotTable }

// Returns the request of a terminal that has to leave this satellite, or that has no slot.
pub fn asks(terminal: Size, leaving: Size?, sees: [Size], since: Duration = 0s) -> Request {
  Request { terminal, leaving, visible: sees, needed_since: since }
}

// Returns a table in which each terminal holds a slot on the satellite that's listed for it.
pub fn table_with(links: [Size?], satellites: Size, slots: Size) -> LockedTable {
  var table = SlotTable(satellites, links.size, slots)
  for terminal, link in links {
    if link is some(satellite) { expect table.move(terminal, [satellite]) == satellite }
  }

  LockedTable { table }
}

pub fn connected_count(table: SlotTable) -> Int { table.links.count(link => link is not none) }

// No satellite is over its limit, and the occupied slots match the connected terminals.
pub fn slots_add_up(table: SlotTable) -> Bool {
  table.occupied.all(used => used <= table.slots_per_satellite)
    and table.occupied.sum() == connected_count(table)
}

// Finds an elevation by spherical trigonometry, from the point on the ground below the satellite.
pub fn textbook_elevation(
  orbit: Orbit,
  seconds: F64,
  latitude_deg: F64,
  longitude_deg: F64,
) -> F64 {
  radius = 6371 + orbit.altitude_km
  period = 2 * pi * (radius * radius * radius / 398_600.4418).sqrt()
  along = orbit.phase_deg.to_radians() + 2 * pi * seconds / period
  tilt = orbit.inclination_deg.to_radians()
  ground_latitude = (tilt.sin() * along.sin()).asin()
  ground_longitude = orbit.node_deg.to_radians()
    + (tilt.cos() * along.sin()).atan2(along.cos())
    - 2 * pi * seconds / 86_164.1

  latitude = latitude_deg.to_radians()
  apart = ground_longitude - longitude_deg.to_radians()
  cos_arc =
    latitude.sin() * ground_latitude.sin() + latitude.cos() * ground_latitude.cos() * apart.cos()
  sin_arc = max(1 - cos_arc * cos_arc, 0).sqrt()
  (cos_arc - 6371 / radius).atan2(sin_arc).to_degrees()
}

// A scenario with terminals crowded under a few planes of satellites, and where they stand.
pub data World { scenario: Scenario, places: List<(F64, F64)> }

pub fn random_world(seed: u64, terminals: Size, slots: Size, duration: Seconds) -> World {
  var rng = random.new(seed)
  satellites = List.filled_by(36, n => {
    orbit = Orbit {
      altitude_km: 900 + 600 * rng.float(),
      inclination_deg: 15 * rng.float(),
      node_deg: 360 * rng.float(),
      phase_deg: 360 * rng.float(),
    }

    Satellite { name: "s{n}", orbit }
  })

  places = List.filled_by(terminals, _ => (40 * rng.float() - 20, 90 * rng.float()))
  scenario = Scenario {
    satellites,
    terminals: places.map(((latitude, longitude)) => Terminal {
      name: "t",
      site: Site(latitude, longitude),
    }),
    slots_per_satellite: slots,
    min_elevation_deg: 10,
    duration,
    step: 2m,
  }

  World { scenario, places }
}

// A world whose seed chooses the options too. Its steps needn't fit the minutes or the duration,
// and half of its satellites go west, so that terminals come to need each other's slots.
pub fn varied_world(seed: u64) -> World {
  var rng = random.new(seed)
  steps = [25s, 40s, 1m, 90s, 5m, 7m]
  step = steps[rng.below(steps.size)]
  duration = step * (5 + rng.below(15)) + 1s * (1 + rng.below(step.seconds()))
  var world = random_world(seed, terminals: 8 + rng.below(20), slots: 1 + rng.below(3), duration)
  world.scenario.step = step
  world.scenario.min_elevation_deg = 20 * rng.float()
  for index, edit terminal in world.scenario.terminals { terminal.name = "t{index}" }
  for index, edit satellite in world.scenario.satellites {
    if index % 2 == 1 {
      satellite.orbit.inclination_deg = 180 - satellite.orbit.inclination_deg
    }
  }

  world
}

// Gives each terminal up to three windows, whose times come from `draw_time`. About one in eight
// ends at 24:00.
pub fn add_windows(
  edit world: World,
  edit rng: random.Rng,
  draw_time: fn(edit random.Rng) -> Duration,
) {
  for edit terminal in world.scenario.terminals {
    for _ in 0..rng.below(4) {
      from = draw_time(edit rng)
      until = if rng.below(8) == 0 { 24h } else { draw_time(edit rng) }
      if from != until { terminal.windows.push(Window { from, until }) }
    }
  }
}

// A varied world in which most terminals come and go. Windows begin and end on a step or between
// two, and about half run past midnight. Some of these runs last for days.
pub fn busy_world(seed: u64) -> World {
  var rng = random.new(~seed), world = varied_world(seed)
  if seed % 4 == 1 {
    world.scenario.step *= 200
    world.scenario.duration *= 200
  }

  half_step = (world.scenario.step / 2).round_down(1s)
  choices = min(world.scenario.duration + half_step * 2, 24h) / half_step
  add_windows(edit world, edit rng, (edit source) => half_step * source.below(choices))
  world
}

// A varied or a busy world in which terminals look ahead. A pass takes up to about 20 minutes, so
// most of these stays are shorter than that.
pub fn look_ahead_world(seed: u64) -> World {
  var rng = random.new(seed ^ 1)
  var world = if rng.below(2) == 0 { varied_world(seed) } else { busy_world(seed) }
  longest = if rng.below(4) == 0 { 1h } else { 15m }
  world.scenario.min_stay = 1s * (1 + rng.below(longest.seconds()))
  world
}

// Returns the seed's plain world, the one with windows, and the one with a minimum stay.
pub fn all_worlds(seed: u64) -> List<World> {
  [varied_world(seed), busy_world(seed), look_ahead_world(seed)]
}
