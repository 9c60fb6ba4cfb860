expect stretches_of([]) == []

expect stretches_of([1800, 1801, 1802, 1804, 2999]) == [
  Years { from: 1800, to: 1802 },
  Years { from: 1804, to: 1804 },
  Years { from: 2999, to: 2999 },
]

test "a stretch's years join up again" (years: Years) {
  expect stretches_of(years.list()) == [years]
}
