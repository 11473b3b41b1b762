// How heat is made and moves in the cross-section, by finite differences on a square grid.
//
// The section is symmetrical, so the grid holds just its right half. Column 0 is the center line
// and the last column is the side face. Row 0 is the top face, and the rows below the base are
// bedrock.
import ./clock
import ./jobs { Mix }
import ./sensors { Sensor }

// These are in meters.
pub const spacing = 0.25
pub const half_width = 6.0
pub const thickness = 4.0

pub const side_column = 24
pub const base_row = 16
const columns = side_column + 1
const rows = base_row + 6
const concrete_nodes = (base_row + 1) * columns

// These are in W/(m·K) and J/(m³·K), and are taken to be the same for the rock.
const conductivity = 2.3
const heat_capacity = 2_400_000.0

const step_seconds = F64(clock.step) * 60.0

// The share of the difference from a neighbor that crosses in one step. It's far below the quarter
// at which the method becomes unstable.
const conduction = conductivity * step_seconds / (heat_capacity * spacing * spacing)

pub type Column = Int where 0 <= it <= side_column
pub type Row = Int where 0 <= it < rows
pub data Node { column: Column, row: Row }

pub const pipes: List<Node> =
  [2, 6, 10, 14].flat_map(row => [2, 6, 10, 14, 18, 22].map(column => Node { column, row }))

pub table node_of(sensor: Sensor) -> Node {
  :core => Node { column: 0, row: 8 }
  :top  => Node { column: 0, row: 0 }
  :side => Node { column: side_column, row: 2 }
  :pipe => Node { column: 10, row: 10 }
}

// What the slab can lose heat to. `face_transfer` is in W/(m²·K), and `pipe_transfer` in W/K for
// each meter of pipe.
pub data Surroundings { air: F64, face_transfer: F64, water: F64, pipe_transfer: F64 }

pub type Slab {
  degrees: List<F64>,
  // How much of its heat the cement at each node of the concrete has released, from 0 to 1.
  hydration: List<F64>,
  full_rise: F64,
  // Room for a copy of `degrees` during a step.
  scratch: List<F64> = List.filled(rows * columns, 0.0),
}
  claim @degrees.size == @scratch.size == rows * columns and @hydration.size == concrete_nodes

pub fn Slab.new(mix: Mix, rock: F64) -> Slab {
  Slab {
    degrees: List.filled_by(rows * columns, at => if at < concrete_nodes {
      mix.placed_at
    } else {
      rock
    }),
    hydration: List.filled(concrete_nodes, 0.0),
    full_rise: mix.full_rise,
  }
}

pub fn Slab.degrees_at(self, node: Node) -> F64 { @degrees[node.row * columns + node.column] }

// Moves on by one step of the clock. A search does this tens of thousands of times, so it allocates
// nothing, and its parts work on slices, which are quicker to write to than a record's lists.
pub fn Slab.advance(edit self, surroundings: Surroundings) {
  conduct(edit @degrees, edit @scratch)
  hydrate(edit @hydration, edit @degrees, @full_rise)
  cool_faces(edit @degrees, surroundings)
  cool_pipes(edit @degrees, surroundings)
}

// A node on an edge has no neighbor beyond it, and mirroring the one inside lets no heat out there.
// The deepest row of rock stays as it is.
fn conduct(edit degrees: [F64], edit before: [F64]) {
  for at in 0..rows * columns { before[at] = degrees[at] }
  for row in 0..rows - 1 {
    up = if row == 0 { columns } else { -columns }
    for column in 0..columns {
      at = row * columns + column
      left = before[if column == 0 { at + 1 } else { at - 1 }]
      right = before[if column == side_column { at - 1 } else { at + 1 }]
      neighbors = left + right + before[at + up] + before[at + columns]
      degrees[at] += conduction * (neighbors - 4.0 * before[at])
    }
  }
}

fn hydrate(edit hydration: [F64], edit degrees: [F64], full_rise: F64) {
  for at in 0..concrete_nodes {
    progress = hydration_per_hour(hydration[at], degrees[at]) * (step_seconds / 3600.0)
    hydration[at] += progress

    // A node on the base is half rock.
    share = if at >= base_row * columns { 0.5 } else { 1.0 }
    degrees[at] += share * progress * full_rise
  }
}

// Cement starts slowly, speeds up and then runs out. Warmth hurries it, and it stops at -15 °C.
fn hydration_per_hour(hydration: F64, degrees: F64) -> F64 {
  warmth = max(degrees + 15.0, 0.0) / 35.0
  left = 1.0 - hydration
  0.10 * (hydration + 0.08) * left * left * left * warmth * warmth
}

fn cool_faces(edit degrees: [F64], surroundings: Surroundings) {
  // A node on a face stands for only half as much concrete as one inside.
  share = surroundings.face_transfer * step_seconds / (heat_capacity * spacing / 2.0)
  for column in 0..columns {
    pull(edit degrees, Node { column, row: 0 }, surroundings.air, share)
  }

  for row in 0..base_row {
    pull(edit degrees, Node { column: side_column, row }, surroundings.air, share)
  }
}

fn cool_pipes(edit degrees: [F64], surroundings: Surroundings) {
  share = surroundings.pipe_transfer * step_seconds / (heat_capacity * spacing * spacing)
  for pipe in pipes { pull(edit degrees, pipe, surroundings.water, share) }
}

// Moves a node's temperature a share of the way to another.
fn pull(edit degrees: [F64], node: Node, toward: F64, share: F64) {
  at = node.row * columns + node.column
  degrees[at] += share * (toward - degrees[at])
}
