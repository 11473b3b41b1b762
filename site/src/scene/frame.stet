// Where things are in the scene's drawing, which has 50 units to the meter.
import ../rules/slab { Node }

const units_per_meter = 50.0

pub const width = 920.0
pub const height = 370.0

pub const center = width / 2.0
pub const left = center - slab.half_width * units_per_meter
pub const right = center + slab.half_width * units_per_meter
pub const top = 126.0
pub const base = top + slab.thickness * units_per_meter

pub fn x_of(node: Node) -> F64 { center + F64(node.column) * slab.spacing * units_per_meter }

pub fn y_of(node: Node) -> F64 { top + F64(node.row) * slab.spacing * units_per_meter }

// These place an HTML element over the drawing, as percentages.
pub fn across(x: F64) -> F64 { 100.0 * x / width }

pub fn down(y: F64) -> F64 { 100.0 * y / height }
