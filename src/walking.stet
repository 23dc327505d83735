// Whether there's time to walk from one place to another.
import ./spans { Span }

const earth_radius = 6_371_000

type Coordinate = Int where -earth_radius <= it <= earth_radius

// A point in whole meters from the Earth's center, which makes distances exact arithmetic, with no
// special cases at the poles or the date line.
pub data Place { x: Coordinate, y: Coordinate, z: Coordinate }

pub fn place_at(latitude: F64, longitude: F64) -> Place {
  (north, east) = (latitude.to_radians(), longitude.to_radians())
  Place {
    x: coordinate(north.cos() * east.cos()),
    y: coordinate(north.cos() * east.sin()),
    z: coordinate(north.sin()),
  }
}

fn coordinate(radii: F64) -> Coordinate {
  meters = (radii * F64(earth_radius)).round()
  meters.to_int(-earth_radius, earth_radius) else panic("an angle isn't finite")
}

// Someone is at this place for this long.
pub data Visit { place: Place, time: Span }

// Whether one person can make both visits, in either order.
pub fn can_make_both(a: Visit, b: Visit) -> Bool {
  claim result == (leaves_time_to_walk(a, b) or leaves_time_to_walk(b, a))
  claim if result { not a.time.overlaps(b.time) }

  can_follow(a, b) or can_follow(b, a)
}

// A student covers 9 decimeters of the straight line each second, which is 4.5 km/h on a route
// that's 40% longer. Both sides are squared, to avoid a root.
pub spec fn leaves_time_to_walk(first: Visit, second: Visit) -> Bool {
  micros = second.time.start.micros() - first.time.end.micros()
  reach = 9 * (micros / 1_000_000)
  (a, b) = (first.place, second.place)
  squared_meters = (a.x - b.x) * (a.x - b.x) + (a.y - b.y) * (a.y - b.y) + (a.z - b.z) * (a.z - b.z)
  micros >= 0 and reach * reach >= 100 * squared_meters
}

fn can_follow(first: Visit, second: Visit) -> Bool {
  claim result == leaves_time_to_walk(first, second)

  if second.time.start < first.time.end { return false }
  decimeters = i128(9 * (second.time.start - first.time.end).seconds())
  (from, to) = (first.place, second.place)
  (x, y, z) = (from.x - to.x, from.y - to.y, from.z - to.z)
  decimeters * decimeters >= i128(100 * (x * x + y * y + z * z))
}
