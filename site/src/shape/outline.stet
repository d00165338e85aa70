// Traces the edge of a silhouette, so that it's one clean shape and not hundreds that overlap.
import json { Json }
import ./field { Field }
import ./figure { Bounds, Figure, Point, area_within, thinnest }
import ./paths { polygon_path }

// Loops go clockwise around ink, and counterclockwise around holes.
pub data Outline { width: Int, height: Int, loops: List<List<Point>> }
pub Outline is Json

// A sample in the ink, and a side of it where the ink ends. Sides count clockwise from the top.
data Edge { column: Int, row: Int, side: Int }

const column_steps = [0, 1, 0, -1]
const row_steps = [-1, 0, 1, 0]

pub fn Outline.of_figure(figure: Figure) -> Outline {
  Outline.of_field(Field.of_figure(figure, thinnest), thinnest)
}

// `step` is the number of ticks between samples. Specks and pinholes are left out.
pub fn Outline.of_field(field: Field, step: Int) -> Outline {
  var loops = List<List<Point>>()
  var visited = Set<Edge>()
  for row in 0..field.height {
    for column in 0..field.width {
      if not field.is_ink(column, row) or field.is_ink(column, row - 1) { continue }
      var edge = Edge { column, row, side: 0 }, points = List<Point>()
      while not visited.has(edge) {
        visited.add(edge)
        points.push(edge.crossing(field, step))
        edge = edge.next(field)
      }

      if area_within(points).abs() > 4 * step * step {
        loops.push(simplified(points, F64(step) / 8))
      }
    }
  }

  Outline { width: field.width * step, height: field.height * step, loops }
}

pub fn Outline.bounds(self) -> Bounds? { Bounds.of_points(@loops.flat_map(points => points)) }

pub fn Outline.corner_count(self) -> Int { @loops.sum(points => points.size) }

// How much of its page is within its outer edges, counting any holes.
pub fn Outline.enclosed_share(self) -> F64 {
  F64(@loops.sum(points => max(area_within(points), 0))) / F64(@width * @height)
}

pub fn Outline.path(self) -> Text { @loops.map(points => polygon_path(points)).join("") }

// The same side of the neighboring sample.
fn Edge.moved(self, toward: Int) -> Edge {
  Edge { ..self, column: @column + column_steps[toward], row: @row + row_steps[toward] }
}

// Walks on with the ink to the right.
fn Edge.next(self, field: Field) -> Edge {
  onward = (@side + 1) % 4
  ahead = @moved(onward)
  if not field.is_ink(ahead.column, ahead.row) { return Edge { ..self, side: onward } }
  corner = ahead.moved(@side)
  if field.is_ink(corner.column, corner.row) {
    Edge { ..corner, side: (@side + 3) % 4 }
  } else {
    ahead
  }
}

// Where the depth passes through zero, on the way to the sample outside.
fn Edge.crossing(self, field: Field, step: Int) -> Point {
  outside = @moved(@side)
  depth = field.depth(@column, @row)
  share = depth / (depth - field.depth(outside.column, outside.row))
  distance = (share * F64(step)).round().to_int_clamped(0, step)
  Point {
    x: @column * step + step / 2 + column_steps[@side] * distance,
    y: @row * step + step / 2 + row_steps[@side] * distance,
  }
}

// Drops each point that a straight line would pass within `tolerance` of.
fn simplified(points: [Point], tolerance: F64) -> List<Point> {
  var kept: List<Point> = [points[0]], anchor = 0
  for end in 2..=points.size {
    (from, to) = (points[anchor], points[end % points.size])
    if points[anchor + 1..end].any(point => distance_to_line(point, from, to) > tolerance) {
      anchor = end - 1
      kept.push(points[anchor])
    }
  }

  kept
}

fn distance_to_line(point: Point, from: Point, to: Point) -> F64 {
  (run, rise) = (to.x - from.x, to.y - from.y)
  cross = run * (point.y - from.y) - rise * (point.x - from.x)
  F64(cross.abs()) / F64(max(run * run + rise * rise, 1)).sqrt()
}
