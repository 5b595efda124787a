// Where and when somebody looks for birds. A checklist and a question both have one.
import time

// These are in millionths of a degree, and north and east are positive.
pub type Latitude = Int where -90_000_000 <= it <= 90_000_000
pub type Longitude = Int where -180_000_000 <= it <= 180_000_000

// This is in meters, from below the Dead Sea's shore to above Everest.
pub type Elevation = Int where -500 <= it <= 9_000

pub data Visit { latitude: Latitude, longitude: Longitude, elevation: Elevation, date: time.Date }
