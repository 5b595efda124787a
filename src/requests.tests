test "a date is in the future until it has begun somewhere" {
  date = time.Date { year: 2027, month: 1, day: 10 }
  expect is_in_future(date, time.parse("2027-01-09T09:59:59Z") else panic("that's a time"))
  expect not is_in_future(date, time.parse("2027-01-09T10:00:00Z") else panic("that's a time"))
}
