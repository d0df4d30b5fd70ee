// Where the parts of the chest go in the drawing. Ribs hang from the spine, a bead for each letter,
// so the old word reads along her back and the new one along her belly.
import ./shape { RibLength }

pub data Point { x: F64, y: F64 }

pub const middle = 352.0
const spine_y = 204.0
const bead_pitch = 40.0
const half_width = 166.0
const floor_y = 548.0
const corner = 34.0

// `index` counts the letters of the rib from 0. Ribs bow outward, like the staves of a barrel.
pub fn bead(rib_count: Int, place: Int, index: Int) -> Point {
  spacing = 2.0 * half_width / (F64(rib_count) + 0.5)
  from_middle = F64(place) - F64(rib_count - 1) / 2.0
  bow = 1.0 + 0.09 * (F64(index) * 0.52).sin()
  Point { x: middle + from_middle * spacing * bow, y: spine_y + F64(index) * bead_pitch }
}

pub fn tips(shape: [RibLength]) -> List<Point> {
  List.filled_by(shape.size, place => bead(shape.size, place, shape[place] - 1))
}

pub fn rib_path(rib_count: Int, place: Int, length: Int) -> Text {
  line_through(List.filled_by(length, index => bead(rib_count, place, index)))
}

pub fn line_through(points: [Point]) -> Text { "M " + points.map(it => pair(it)).join(" L ") }

// The outline of everything from the spine down to a fold of the bellows. At 0 that's the hollow
// that the ribs hang in, and at 1 it's the floor of her belly.
pub fn fold_path(shape: [RibLength], fraction: F64) -> Text {
  (left, right, top) = (middle - half_width, middle + half_width, spine_y - corner)
  under_tips = tips(shape).map(tip => Point { x: tip.x + (tip.x - middle) * 0.06, y: tip.y + 38.0 })
  [first, .., last] = under_tips else return ""
  hollow =
    [Point { x: left, y: first.y - 52.0 }] + under_tips + [Point { x: right, y: last.y - 52.0 }]
  edge = [Point { x: left, y: spine_y }]
    + hollow.map(point => sagged(point, fraction))
    + [Point { x: right, y: spine_y }]

  curve_through(edge)
    + " Q {right} {top} {right - corner} {top}"
    + " H {left + corner} Q {left} {top} {left} {spine_y} Z"
}

// Moves a point some of the way down to the floor, which is a bowl.
fn sagged(point: Point, fraction: F64) -> Point {
  across = (point.x - middle) / half_width
  floor = floor_y - 30.0 * across * across - 110.0 * across * across * across * across
  Point { x: point.x, y: point.y + max(floor - point.y, 0.0) * fraction }
}

// A smooth curve, which at each point heads from the one before toward the one after.
fn curve_through(points: [Point]) -> Text {
  var path = "M {pair(points[0])}"
  for i in 1..points.size {
    path += " C {pair(handle(points, i - 1, 1.0))} {pair(handle(points, i, -1.0))} {pair(points[i])}"
  }

  path
}

fn handle(points: [Point], at: Int, direction: F64) -> Point {
  (before, after) = (points[max(at - 1, 0)], points[min(at + 1, points.size - 1)])
  reach = direction / 7.0
  Point {
    x: points[at].x + (after.x - before.x) * reach,
    y: points[at].y + (after.y - before.y) * reach,
  }
}

fn pair(point: Point) -> Text { "{point.x.to_fixed(1)} {point.y.to_fixed(1)}" }
