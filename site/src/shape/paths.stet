// Turns a figure into SVG path data. Every shape is wound clockwise, so that those which overlap
// fill as one.
import math { pi }
import ../rules/genome { Part }
import ./figure { Bone, Bounds, Figure, Point, area_within }

pub fn path_of(figure: Figure, parts: [Part] = Part.all) -> Text {
  var path = ""
  for bone in figure.bones {
    if parts.has(bone.part) { path.add(bone_path(bone)) }
  }

  for web in figure.webs {
    if parts.has(web.part) { path.add(web_path(figure.corners_of(web))) }
  }

  path
}

pub fn polygon_path(points: [Point]) -> Text {
  "M{points.map(point => "{point.x} {point.y}").join(" ")}Z"
}

pub fn view_box(bounds: Bounds) -> Text {
  "{bounds.left} {bounds.top} {bounds.width()} {bounds.height()}"
}

fn web_path(corners: [Point]) -> Text {
  if area_within(corners) > 0 { polygon_path(corners) } else { polygon_path(corners.reversed()) }
}

// Two round caps, joined by the lines that touch both.
fn bone_path(bone: Bone) -> Text {
  (run, rise) = (F64(bone.end.x - bone.start.x), F64(bone.end.y - bone.start.y))
  ahead = rise.atan2(run)
  taper = F64(bone.start_radius - bone.end_radius) / max(run.hypot(rise), 1)
  half_cap = taper.clamp(-0.95, 0.95).acos()
  end_cap = cap_path(bone.end, bone.end_radius, ahead, half_cap)
  start_cap = cap_path(bone.start, bone.start_radius, ahead + pi, pi - half_cap)
  "M{end_cap}L{start_cap}Z"
}

// A cap is drawn as two arcs, since rounding the ends of a half circle would visibly flatten it.
fn cap_path(center: Point, radius: Int, facing: F64, half_width: F64) -> Text {
  points = [facing - half_width, facing, facing + half_width].map(angle => {
    x = center.x + (F64(radius) * angle.cos()).round().to_int_clamped(-radius, radius)
    y = center.y + (F64(radius) * angle.sin()).round().to_int_clamped(-radius, radius)
    "{x} {y}"
  })

  points.join("A{radius} {radius} 0 0 1 ")
}
