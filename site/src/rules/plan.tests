import ./fixtures { plan_of, step_on }

test "steps are kept in order of time, and a new one replaces any at its time" {
  (early, middle, late) = (step_on(4, 8, 40, 24), step_on(6, 8, 40, 17), step_on(7, 20, 30, 8))
  plan = plan_of([step_on(6, 8, 0, 5), late, early, middle])
  expect plan.steps == [early, middle, late]
  expect plan.without_step_at(middle.minute).steps == [early, late]
  expect plan.without_step_at(middle.minute + 60) == plan
}
