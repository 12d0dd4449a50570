import random
import ./helpers { textbook_elevation }

fn over_equator(longitude_deg: Angle) -> Orbit {
  Orbit { altitude_km: 550, inclination_deg: 0, node_deg: 0, phase_deg: longitude_deg }
}

fn is_near(a: F64, b: F64, tolerance: F64) -> Bool { (a - b).abs() <= tolerance }

type LowAltitude = Int where 160 <= it <= 2000

test "elevations match the textbook's formula" (
  altitude: LowAltitude,
  inclination_deg: Inclination,
  node_deg: Angle,
  phase_deg: Angle,
  latitude: Latitude,
  longitude: Longitude,
  seconds: u16,
) {
  orbit = Orbit { altitude_km: F64(altitude), inclination_deg, node_deg, phase_deg }
  found = Site(latitude, longitude).elevation_deg(orbit.position(1s * Int(seconds)))
  expect is_near(found, textbook_elevation(orbit, F64(seconds), latitude, longitude), 0.001)
}

test "every satellite above the minimum is seen, and no other" (
  latitude: Latitude,
  longitude: Longitude,
  minimum: MinElevation,
  seconds: u16,
) {
  orbits = List.filled_by(200, n => {
    Orbit {
      altitude_km: 1200,
      inclination_deg: 80,
      node_deg: F64(n / 20 * 36),
      phase_deg: F64(n % 20 * 18),
    }
  })

  seen = Sky(orbits, 1s * Int(seconds), minimum).visible_from(Site(latitude, longitude))
  for satellite, orbit in orbits {
    elevation = textbook_elevation(orbit, F64(seconds), latitude, longitude)
    if is_near(elevation, minimum, 0.001) { continue }  // Rounding decides this one.
    expect seen.count(each => each == satellite) == if elevation > minimum { 1 } else { 0 }
  }
}

test "a geostationary satellite stays overhead" {
  orbit = Orbit { altitude_km: 35_793.2, inclination_deg: 0, node_deg: 30, phase_deg: 45 }
  expect is_near(Site(0, 75).elevation_deg(orbit.position(each(0s, 7h, 24h))), 90, 0.01)
}

test "a polar satellite reaches the north pole a quarter of an orbit after its node" {
  orbit = Orbit { altitude_km: 550, inclination_deg: 90, node_deg: 10, phase_deg: 0 }
  expect is_near(Site(90, 0).elevation_deg(orbit.position(1432.5s)), 90, 0.1)
}

test "a satellite exactly at the minimum isn't above it" {
  expect Sky([over_equator(0)], 0s, 90).visible_from(Site(0, 0)).is_empty()
  expect Sky([over_equator(0)], 0s, 89.9).visible_from(Site(0, 0)).size == 1
}

test "rising satellites come first, then higher ones, and a tie goes by the input's order" {
  // They move east, so those to the west are rising.
  orbits = [6.0, -8, 1, 90, -3, -8].map(longitude => over_equator(longitude))
  expect Sky(orbits, 0s, 10).visible_from(Site(0, 0)) == [4, 1, 5, 2, 0]
}

test "a satellite is rising until the last second before its highest point" {
  // They move 0.059° a second, so the first has just passed overhead, and the third is 1.2 s short.
  orbits = [0.01, -3, -0.07].map(longitude => over_equator(longitude))
  expect Sky(orbits, 0s, 10).visible_from(Site(0, 0)) == [2, 1, 0]
}

test "lasting satellites come first, and each kind is in the usual order" {
  // They move 3.52° a minute, and set 14.97° to the east. So only those at -8° and -3° last
  // for five minutes. All of them last for a second, and none for an hour.
  orbits = [12.0, -8, 1, 9, -1, 6, -3, -8].map(longitude => over_equator(longitude))
  (min_stay, order) = each(
    (1s, [4, 6, 1, 7, 2, 5, 3, 0]),
    (5m, [6, 1, 7, 4, 2, 5, 3, 0]),
    (1h, [4, 6, 1, 7, 2, 5, 3, 0]),
  )

  expect Sky(orbits, 0s, 10, min_stay).visible_from(Site(0, 0)) == order
}

test "a lasting satellite that's setting comes before a short-lived one that's rising" {
  orbits = [over_equator(-2), Orbit { ..over_equator(10), altitude_km: 8000 }]
  expect Sky(orbits, 0s, 25).visible_from(Site(0, 0)) == [0, 1]
  expect Sky(orbits, 0s, 25, min_stay: 3m).visible_from(Site(0, 0)) == [1, 0]
}

test "a satellite that will be exactly at the minimum isn't lasting" {
  orbits = [over_equator(-1)]
  site = Site(0, 0)
  later = Sky(orbits, 3m, 0).elevation_deg(site, 0)
  expect not Sky(orbits, 1m, later, min_stay: 2m).is_lasting(site, 0)
  expect Sky(orbits, 1m, later - 1e-9, min_stay: 2m).is_lasting(site, 0)
}

test "a satellite that will rise during the minimum stay isn't in view yet" {
  expect Sky([over_equator(-15)], 0s, 25, min_stay: 4m).visible_from(Site(0, 0)).is_empty()
}

test "the cheap test never hides a satellite that's just above the minimum" (
  altitude_km: Altitude,
  phase_deg: Angle,
  latitude: Latitude,
) {
  orbits = [Orbit { altitude_km, inclination_deg: 0, node_deg: 0, phase_deg: phase_deg / 10 }]
  site = Site(latitude / 10, 0)
  minimum = MinElevation.of(Sky(orbits, 0s, 0).elevation_deg(site, 0) - 1e-9) else return
  expect Sky(orbits, 0s, minimum).is_visible(site, 0)
}

type Tilt = Int where 0 <= it <= 180
type Offset = Int where 1 <= it <= 12
type FewSeconds = Int where 0 <= it <= 30

test "satellites that are equally high keep the input's order, however their orbits are written" (
  altitude: LowAltitude,
  tilt: Tilt,
  offset: Offset,
  is_rising: Bool,
  seconds: FewSeconds,
  seed: u64,
) {
  // These are one orbit and its mirror image in the equator, each written in four ways.
  phase = F64(if is_rising { -offset } else { offset })
  var orbits = List<Orbit>()
  for (node_deg, phase_deg) in [(0.0, phase), (180.0, phase + 180)] {
    for node in [node_deg, node_deg - 360] {
      for turned in [phase_deg, phase_deg - 360 * phase_deg.sign()] {
        orbits.push(Orbit {
          altitude_km: F64(altitude) + 200,
          inclination_deg: F64(tilt),
          node_deg: node,
          phase_deg: turned,
        })
      }
    }
  }

  var rng = random.new(seed)
  rng.shuffle(edit orbits)
  expect Sky(orbits, 1s * seconds, 0).visible_from(Site(0, 0)) == [0, 1, 2, 3, 4, 5, 6, 7]
}

test "elevations are compared to the nearest millionth of a degree" (seed: u64) {
  // These are all rising, and span a few millionths of a degree.
  var rng = random.new(seed)
  middle = -1 - 10 * rng.float()
  orbits = List.filled_by(12, _ => over_equator(middle + 1e-6 * rng.float()))
  sky = Sky(orbits, 0s, 0)
  site = Site(0, 0)
  ranks = sky.visible_from(site).map(satellite => {
    digits = sky.elevation_deg(site, satellite).to_fixed(6).replace(".", "")
    (-(digits.to_int() else panic("it's a number")), satellite)
  })

  expect ranks.size == 12 and ranks.is_sorted()
}
