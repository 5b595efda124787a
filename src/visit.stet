// Where and when somebody looks for birds. A checklist and a question both have one.
import time

// These are in millionths of a degree, and north and east are positive.
pub type Latitude = Int where -90_000_000 <= it <= 90_000_000
pub type Longitude = Int where -180_000_000 <= it <= 180_000_000

// This is in meters, from below the Dead Sea's shore to above Everest.
pub type Elevation = Int where -500 <= it <= 9_000

pub data Visit { latitude: Latitude, longitude: Longitude, elevation: Elevation, date: time.Date }

// An outing, at one place and date. Its checklists needn't all have the same ones.
pub data OutingVisit { outing: u64, visit: Visit }

// The order in which a reviewer gets the checklists.
pub spec fn OutingVisit.comes_before(self, other: OutingVisit) -> Bool {
  (a, b) = (@visit, other.visit)
  (a.date, @outing, a.latitude, a.longitude, a.elevation)
    < (b.date, other.outing, b.latitude, b.longitude, b.elevation)
}

pub fn OutingVisit.rank(self) -> (time.Date, u64, Int, Int, Int) {
  (@visit.date, @outing, @visit.latitude, @visit.longitude, @visit.elevation)
}

// A date is local, and the last time zone is 12 hours behind UTC.
pub fn has_ended(date: time.Date, now: Moment) -> Bool {
  // That's at 12:00 UTC on the next day.
  claim result == (now.micros() >= ((date.day_number() + 1) * 24 + 12) * 3_600_000_000)

  date.start_of_day() + 36h <= now
}

// ## Distances

const earth_radius = 6_371_000

pub type Coordinate = Int where -earth_radius <= it <= earth_radius

// A position at sea level, in meters from the Earth's center. Unlike a latitude and a longitude, it
// needs no special cases at the poles or the 180th meridian.
pub data Point { x: Coordinate, y: Coordinate, z: Coordinate }

pub fn Visit.point(self) -> Point {
  latitude = radians(@latitude)
  longitude = radians(@longitude)
  Point {
    x: coordinate(latitude.cos() * longitude.cos()),
    y: coordinate(latitude.cos() * longitude.sin()),
    z: coordinate(latitude.sin()),
  }
}

fn radians(microdegrees: Int) -> F64 { (F64(microdegrees) / 1e6).to_radians() }

fn coordinate(radii: F64) -> Coordinate {
  (radii * F64(earth_radius)).round().to_int(-earth_radius, earth_radius)
    else panic("a sine or a cosine is between -1 and 1")
}

// This is in a straight line, which over 100 km is a meter shorter than the way along the ground.
fn meters_between(a: Point, b: Point) -> Size {
  claim (a.x - b.x).abs() <= result, (a.y - b.y).abs() <= result, (a.z - b.z).abs() <= result

  dx = a.x - b.x
  dy = a.y - b.y
  dz = a.z - b.z
  (dx * dx + dy * dy + dz * dz).isqrt()
}

// Every date gets its place in a leap year, so that it's the same season in any year.
fn day_in_season(date: time.Date) -> Int {
  (time.Date.of(2000, date.month, date.day) else panic("a leap year has every day")).day_of_year()
}

// This goes the shorter way around the year, so December is close to January.
fn season_days_between(a: time.Date, b: time.Date) -> Size {
  days = (day_in_season(a) - day_in_season(b)).abs()
  min(days, 366 - days)
}

// How two visits differ: in meters across the map, in meters of height, and in days of the season.
pub data Gaps { distance: Size, height: Size, days: Size }

pub fn gaps_between(a: Visit, b: Visit) -> Gaps {
  // So a cube around `a` has every visit that's closer than half its width.
  claim (a.point().x - b.point().x).abs() <= result.distance
    and (a.point().y - b.point().y).abs() <= result.distance
    and (a.point().z - b.point().z).abs() <= result.distance

  claim result.height == (a.elevation - b.elevation).abs()

  Gaps {
    distance: meters_between(a.point(), b.point()),
    height: (a.elevation - b.elevation).abs(),
    days: season_days_between(a.date, b.date),
  }
}
