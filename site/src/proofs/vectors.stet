// Flat geometry for the proofs, whose numbers have no limit. Nothing here is ever run.
import ../rules/geometry { Point }

pub spec data Vector { x: Int, y: Int }

pub spec fn exactly(point: Point) -> Vector { Vector { x: point.x, y: point.y } }

pub spec fn minus(a: Vector, b: Vector) -> Vector { Vector { x: a.x - b.x, y: a.y - b.y } }

pub spec fn dot(a: Vector, b: Vector) -> Int { a.x * b.x + a.y * b.y }

// This is positive if `b` points to the left of `a`.
pub spec fn cross(a: Vector, b: Vector) -> Int { a.x * b.y - a.y * b.x }
