expect stretches_of([]) == []

expect stretches_of([1800, 1801, 1802, 1804, 2999]) == [
  Years { from: 1800, to: 1802 },
  Years { from: 1804, to: 1804 },
  Years { from: 2999, to: 2999 },
]

test "a stretch's years join up again" (years: Years) {
  expect stretches_of(years.list()) == [years]
}

test "a year ends at midnight in UTC" (year: Year) {
  midnight = time.parse("{year + 1}-01-01T00:00:00Z") else panic("that's a time")
  only = Years { from: year, to: year }
  expect only.ended_at(midnight - 1us) is none and only.ended_at(midnight) == only
}
