import ./phone { monteverde }

fn at(latitude: Latitude, longitude: Longitude) -> Visit {
  Visit { ..monteverde, latitude, longitude }
}

fn on(date: Str) -> Visit {
  Visit { ..monteverde, date: time.Date.parse(date) else panic("that's not a date") }
}

test "a tenth of a degree is 11.1 km, even across a pole or the 180th meridian" {
  (a, b) = each(
    (at(10_300_000, -84_800_000), at(10_400_000, -84_800_000)),
    (at(60_000_000, 10_000_000), at(60_000_000, 10_200_000)),  // Meridians are half as far apart.
    (at(0, 179_950_000), at(0, -179_950_000)),
    (at(89_950_000, 0), at(89_950_000, 180_000_000)),
  )

  // It's 11,119.5 m, and each coordinate is rounded to a meter.
  expect 11_118 <= gaps_between(a, b).distance <= 11_121
}

test "seasons wrap around the new year, and are the same in any year" {
  expect gaps_between(on("2019-12-30"), on("2026-01-02")).days == 3
  expect gaps_between(on("2023-03-01"), on("2024-03-01")).days == 0
  expect gaps_between(on("2024-02-29"), on("2025-03-01")).days == 1
  expect gaps_between(on("2024-01-01"), on("2024-07-02")).days == 183
}

test "gaps are the same both ways, and there are none between a visit and itself" (
  a: Visit,
  b: Visit,
) {
  expect gaps_between(a, b) == gaps_between(b, a)
  expect gaps_between(a, a) == Gaps { distance: 0, height: 0, days: 0 }
}
