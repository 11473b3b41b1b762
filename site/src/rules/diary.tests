import ./fixtures { fresh_pour, minute_of }

test "what the rows follow from stays the same as the clock runs, covered or bare" {
  var pour = fresh_pour(blankets: each(0, 3))
  before = Diary(pour)
  pour.run_until(minute_of(3, "08:00"))
  expect Diary(pour) == before
}
