const sealed = Surroundings { air: 0.0, face_transfer: 0.0, water: 0.0, pipe_transfer: 0.0 }
const inert = Mix { placed_at: 50.0, full_rise: 0.0 }

fn after_hours(slab: Slab, surroundings: Surroundings, hours: Int) -> Slab {
  var later = slab
  for _ in 0..hours * clock.hour / clock.step { later.advance(surroundings) }
  later
}

// In joules for each meter of the slab's length. A node on an edge stands for half a cell.
fn heat_in(slab: Slab) -> F64 {
  var total = 0.0
  for row in 0..rows {
    for column in 0..columns {
      width = if column == 0 or column == side_column { spacing / 2.0 } else { spacing }
      height = if row == 0 { spacing / 2.0 } else { spacing }
      total += slab.degrees_at(Node { column, row }) * width * height * heat_capacity
    }
  }

  total
}

test "a sealed slab that makes no heat stays as it is" {
  slab = after_hours(Slab(inert, 50.0), sealed, 48)
  expect slab.degrees.all(degrees => degrees.is_near(50.0, 0.000001))
}

// Incropera gives the face of a deep solid that's cooled by air as exp(b²) erfc(b) of the way from
// the air's temperature to its first one, where b is h √(αt) / k.
test "a bare face cools as the textbook's exact solution does" {
  hours = each(12, 24, 72)
  slab =
    after_hours(Slab(inert, 50.0), Surroundings { ..sealed, air: 10.0, face_transfer: 15.0 }, hours)
  b = 15.0 * (2.3 / 2_400_000.0 * F64(hours) * 3600.0).sqrt() / 2.3
  exact = 10.0 + 40.0 * (b * b).exp() * b.erfc()
  expect slab.degrees_at(node_of(:top)).is_near(exact, 1.0)
  expect slab.degrees_at(Node { column: side_column, row: 8 }).is_near(exact, 1.0)
}

test "the pipes take the heat that their transfer says, and conduction loses none" {
  start = Slab(inert, 50.0)
  var cooled = copy start
  cooled.advance(Surroundings { ..sealed, water: 10.0, pipe_transfer: 8.0 })

  // That's six pipes in each of four rows, 40 degrees colder, for 900 seconds.
  expect (heat_in(start) - heat_in(cooled)).is_near(24.0 * 8.0 * 40.0 * 900.0, 1.0)
  expect heat_in(after_hours(cooled, sealed, 6)).is_near(heat_in(cooled), 100.0)
}

test "the core heats itself for days, but never by more than the mix's full rise" {
  fresh = Slab(Mix { placed_at: 20.0, full_rise: 50.0 }, 20.0)
  rises =
    [24, 48, 96].map(hours => after_hours(fresh, sealed, hours).degrees_at(node_of(:core)) - 20.0)
  expect 10.0 < rises[0] < rises[1] < rises[2] < 50.0 and rises[2] > 35.0
}
