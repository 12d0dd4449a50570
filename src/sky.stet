// Where the satellites are, and which of them a terminal can see.
//
// Positions are in kilometers from the Earth's center, on axes that turn with it: x points to
// longitude 0 on the equator, and z to the north pole. The Earth is a sphere, and orbits are
// circles.
import vectors { vec3 }
import extra/space

const earth_radius_km = 6371.0
const earth_gravity = 398_600.4418  // GM, in km³/s².
const earth_spin = 7.292115e-5      // In radians per second.

type Vector = vectors.Vec3<F64>

// Much further out, the Sun would pull a satellite away from the Earth.
pub type Altitude = F64 where 0 < it <= 1_000_000, "must be above 0 and at most 1,000,000"
pub type Inclination = F64 where 0 <= it <= 180, "must be from 0 to 180"
pub type Angle = F64 where -360 <= it <= 360, "must be from -360 to 360"
pub type Latitude = F64 where -90 <= it <= 90, "must be from -90 to 90"
pub type Longitude = F64 where -180 <= it <= 180, "must be from -180 to 180"
pub type MinElevation = F64 where 0 <= it <= 90, "must be from 0 to 90"

// A satellite's orbit, as it is when the run starts.
pub data Orbit {
  altitude_km: Altitude,
  inclination_deg: Inclination,
  node_deg: Angle,   // The longitude where the orbit crosses the equator going north.
  phase_deg: Angle,  // How far past that crossing the satellite is.
}

fn Orbit.position(self, time: Duration) -> Vector {
  seconds = time.float_seconds()
  radius = earth_radius_km + @altitude_km
  phase = @phase_deg.to_radians() + (earth_gravity / radius.powi(3)).sqrt() * seconds

  // The orbit's plane stays still while the Earth turns east below it.
  node = @node_deg.to_radians() - earth_spin * seconds
  rotation = space.Quat.from_euler(:zxz, node, @inclination_deg.to_radians(), phase)
  rotation.rotate(vec3(radius, 0, 0))
}

// The place where a terminal stands.
pub type Site { up: Vector }

pub fn Site.new(latitude_deg: Latitude, longitude_deg: Longitude) -> Site {
  rotation = space.Quat.from_euler(:zyx, longitude_deg.to_radians(), -latitude_deg.to_radians(), 0)
  Site { up: rotation.rotate(vec3(1.0, 0, 0)) }
}

// Returns how far above the site's horizon a point is, in degrees.
fn Site.elevation_deg(self, point: Vector) -> F64 {
  90 - space.angle_between(@up, point - @up * earth_radius_km).to_degrees()
}

// Whether a satellite in this orbit is higher than `minimum_deg` from the site at this time.
pub spec fn Orbit.is_above(self, minimum_deg: F64, site: Site, time: Duration) -> Bool {
  site.elevation_deg(@position(time)) > minimum_deg
}

// Returns how far along a site's vertical, from the Earth's center, a satellite in this orbit is
// when it's at this elevation. It's further along when it's higher in the sky.
fn Orbit.height_at_elevation(self, elevation_deg: F64) -> F64 {
  radius = earth_radius_km + @altitude_km
  elevation = elevation_deg.to_radians()
  arc = (earth_radius_km / radius * elevation.cos()).acos() - elevation
  radius * arc.cos()
}

// A satellite that's less far than this along a site's vertical is too low. Testing that first is
// far cheaper than an angle. It errs on the low side, so that the angle decides close cases.
fn Orbit.min_height_km(self, minimum_deg: F64) -> F64 { @height_at_elevation(minimum_deg) - 0.01 }

// Whether it's above the minimum, and passes the cheap test. That the first implies the second is
// only tested.
pub spec fn Orbit.is_in_view(self, minimum_deg: F64, site: Site, time: Duration) -> Bool {
  @is_above(minimum_deg, site, time) and @position(time).dot(site.up) > @min_height_km(minimum_deg)
}

// All the satellites at one time.
pub type Sky {
  positions: List<Vector>,
  a_second_later: List<Vector>,
  after_min_stay: List<Vector>?,  // Only if terminals look ahead.
  min_elevation_deg: F64,
  min_heights_km: List<F64>,
}
  claim @a_second_later.size == @positions.size and @min_heights_km.size == @positions.size
  claim if @after_min_stay is some(later) { later.size == @positions.size }

// Whether the sky has these satellites where they are at this time, and has this minimum.
pub spec fn Sky.shows(self, orbits: [Orbit], time: Duration, min_elevation_deg: F64) -> Bool {
  identical(@min_elevation_deg, min_elevation_deg)
    and @positions.size == orbits.size
    and every satellite, orbit in orbits {
      identical(@positions[satellite], orbit.position(time))
        and identical(@min_heights_km[satellite], orbit.min_height_km(min_elevation_deg))
    }
}

// Whether the sky has these satellites where they'll be when a stay that begins at this time is
// over.
pub spec fn Sky.foresees(self, orbits: [Orbit], time: Duration, min_stay: Duration?) -> Bool {
  stay = min_stay else return @after_min_stay is none
  @after_min_stay is some(later)
    and later.size == orbits.size
    and every satellite, orbit in orbits {
      identical(later[satellite], orbit.position(time + stay))
    }
}

pub fn Sky.new(
  orbits: [Orbit],
  time: Duration,
  min_elevation_deg: MinElevation,
  min_stay: Duration? = none,
) -> Sky {
  claim result.shows(orbits, time, min_elevation_deg)
  claim result.foresees(orbits, time, min_stay)

  Sky {
    positions: orbits.map(orbit => orbit.position(time)),
    a_second_later: orbits.map(orbit => orbit.position(time + 1s)),
    after_min_stay: min_stay.map(stay => orbits.map(orbit => orbit.position(time + stay))),
    min_elevation_deg,
    min_heights_km: orbits.map(orbit => orbit.min_height_km(min_elevation_deg)),
  }
}

// Returns how far above the site's horizon the satellite is, in degrees.
pub fn Sky.elevation_deg(self, site: Site, satellite: Size) -> F64 {
  site.elevation_deg(@positions[satellite])
}

// Whether the satellite is above the minimum elevation from the site.
pub fn Sky.is_visible(self, site: Site, satellite: Size) -> Bool {
  claim if result { @elevation_deg(site, satellite) > @min_elevation_deg }

  @positions[satellite].dot(site.up) > @min_heights_km[satellite]
    and @elevation_deg(site, satellite) > @min_elevation_deg
}

// Whether the satellite will be above the minimum elevation from the site when the minimum stay is
// over. If there's no minimum stay, any satellite will do.
pub fn Sky.is_lasting(self, site: Site, satellite: Size) -> Bool {
  later = @after_min_stay else return true
  site.elevation_deg(later[satellite]) > @min_elevation_deg
}

// Whether these satellites include all that are visible from the site.
pub spec fn Sky.has_no_other_visible(self, site: Site, satellites: [Size]) -> Bool {
  every satellite in 0..@positions.size {
    if @is_visible(site, satellite) { satellites.has(satellite) }
  }
}

// Returns the visible satellites, best first. Lasting ones come before short-lived ones. Then one
// that's rising comes before one that's setting, since it should stay up for longer, and after that
// the higher one is better, and then the earlier.
pub fn Sky.visible_from(self, site: Site) -> List<Size> {
  claim every satellite in result { satellite < @positions.size and @is_visible(site, satellite) }
  claim every satellite in 0..@positions.size {
    if @is_visible(site, satellite) { result.has(satellite) }
  }

  claim every place, satellite in result {
    if @is_lasting(site, satellite) {
      every better in result[..place] { @is_lasting(site, better) }
    }
  }

  var sightings = List<Sighting>()
  for satellite in 0..@positions.size {
    invariant every earlier in 0..satellite {
      if @is_visible(site, earlier) { sightings.any(seen => seen.satellite == earlier) }
    }

    if not @is_visible(site, satellite) { continue }
    elevation_deg = @elevation_deg(site, satellite)
    is_rising = site.elevation_deg(@a_second_later[satellite]) > elevation_deg
    is_lasting = @is_lasting(site, satellite)

    // Without rounding, an error in the last bit would choose between two that are equally high.
    microdegrees = (elevation_deg * 1e6).round()
    sightings.push(Sighting { satellite, microdegrees, is_rising, is_lasting })
  }

  sightings.sort_by(seen => (not seen.is_rising, -seen.microdegrees))

  // The sort is stable. It's a separate one since the prover can't follow a key that holds a float.
  sightings.sort_by(seen => not seen.is_lasting)
  prove every seen in sightings { seen.is_lasting == @is_lasting(site, seen.satellite) }

  sightings.map(seen => seen.satellite)
}

type Sighting { satellite: Size, microdegrees: F64, is_rising: Bool, is_lasting: Bool }
