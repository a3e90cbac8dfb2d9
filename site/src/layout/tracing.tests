// Follows a tree's lines as they're drawn, from the text of their SVG paths.
import ./tree { Spot, card_height, card_width }

pub data Point { x: F64, y: F64 }

// A crown stands this far above its card.
const crown_height = 10

// Points along a path of moves, lines and curves, a few pixels apart at most.
pub fn points_on(path: Str) -> List<Point> {
  var points = List<Point>()
  for piece in path.replace(" L", "|").replace(" C", "|").replace("M", "").split('|') {
    numbers = piece.words().list().map(word => word.to_float() else panic("it has M, L and C"))
    given = numbers.chunks(2).map(pair => Point { x: pair[0], y: pair[1] })
    controls = [points.last() else given[0]].list() + given
    steps = controls.sum(it => distance(it, controls[0])).to_int_clamped(1, 100_000)
    for step in 0..=steps { points.push(along(controls, F64(step) / F64(steps))) }
  }

  points
}

fn along(controls: [Point], part: F64) -> Point {
  if controls.size == 1 { return controls[0] }
  (a, b) = (along(controls[..controls.size - 1], part), along(controls[1..], part))
  Point { x: a.x + (b.x - a.x) * part, y: a.y + (b.y - a.y) * part }
}

pub fn distance(a: Point, b: Point) -> F64 { (a.x - b.x).abs() + (a.y - b.y).abs() }

// This allows for the width of a thick line, and of the card's border.
pub fn touches(points: [Point], card: Spot) -> Bool {
  points.any(point => {
    (point.x - F64(card.x)).abs() <= F64(card_width / 2 + 3)
      and F64(card.y - crown_height) <= point.y <= F64(card.y + card_height + 3)
  })
}
