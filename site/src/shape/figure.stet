// A figure is a tree of tapered bones, some of which have skin stretched between them. The only way
// to add a bone is to grow it from the end of another, so nothing can come loose.
import json { Json }
import ../rules/genome { Part }

// Points are whole numbers of ticks, so a part has exactly the same shape wherever it's attached.
// A creature is a few hundred units long, and y grows downward.
pub const ticks_per_unit = 10.0

pub data Point { x: Int, y: Int }
pub Point is Json

// Even the tip of a horn has some width, or it would break up when it's traced.
pub const thinnest = 12
pub type Radius = Int where it >= thinnest

// A bone covers the circles at its two ends and all that's between them.
pub data Bone {
  part: Part,
  parent: Int,
  start: Point,
  end: Point,
  start_radius: Radius,
  end_radius: Radius,
}

// A patch of skin whose corners are the ends of bones, which are given by their positions.
pub data Web { part: Part, corners: List<Int> }

// The end of a bone. What grows from it belongs to `part`.
pub data Joint { bone: Int, part: Part }

pub data Bounds { left: Int, top: Int, right: Int, bottom: Int }

pub type Figure { pub readonly bones: List<Bone>, pub readonly webs: List<Web> }
  claim @bones.size >= 1 and @bones[0].part == :body
  claim every i in 1..@bones.size {
    0 <= @bones[i].parent < i and @bones[i].start == @bones[@bones[i].parent].end
  }
  claim every web in @webs {
    every corner in web.corners { 0 <= corner < @bones.size }
  }

// Every figure starts as this one joint.
pub const hip = Joint { bone: 0, part: :body }

// Whether a chain of bones, each starting where the last one ends, leads from the hip to this one.
spec fn is_attached(bones: [Bone], index: Int) -> Bool {
  decreases max(index, 0)

  bone = bones.get(index) else return false
  if index == 0 { return bone.part == :body }
  0 <= bone.parent < index
    and bone.start == bones[bone.parent].end
    and is_attached(bones, bone.parent)
}

pub proof fn every_bone_is_attached(figure: Figure, index: Int) {
  require 0 <= index < figure.bones.size
  claim is_attached(figure.bones, index)
  decreases index

  if index > 0 { every_bone_is_attached(figure, figure.bones[index].parent) }
}

pub fn Figure.new() -> Figure {
  origin = Point { x: 0, y: 0 }
  root = Bone {
    part: :body,
    parent: 0,
    start: origin,
    end: origin,
    start_radius: thinnest,
    end_radius: thinnest,
  }

  Figure { bones: [root], webs: [] }
}

pub fn Figure.grow(
  edit self,
  from: Joint,
  offset: Point,
  start_radius: Radius,
  end_radius: Radius,
) -> Joint {
  start = @bones[from.bone].end
  end = Point { x: start.x + offset.x, y: start.y + offset.y }
  @bones.push(Bone { part: from.part, parent: from.bone, start, end, start_radius, end_radius })
  Joint { bone: @bones.size - 1, part: from.part }
}

// Bones should run all round a web, since they give it its edge.
pub fn Figure.web(edit self, joints: [Joint]) {
  var corners = List<Int>()
  for joint in joints {
    if not (0 <= joint.bone < @bones.size) { panic("the joint is from another figure") }
    corners.push(joint.bone)
  }

  @webs.push(Web { part: joints[0].part, corners })
}

pub fn Figure.corners_of(self, web: Web) -> List<Point> {
  web.corners.map(corner => @bones[corner].end)
}

// The same place, as the start of another part.
pub fn Joint.socket_for(self, part: Part) -> Joint { Joint { bone: @bone, part } }

// This is negative if the corners go counterclockwise on the screen.
pub fn area_within(corners: [Point]) -> Int {
  var doubled = 0
  for i, corner in corners {
    next = corners[(i + 1) % corners.size]
    doubled += corner.x * next.y - corner.y * next.x
  }

  doubled / 2
}

pub fn Bone.bounds(self) -> Bounds {
  Bounds.around(@start, @start_radius).joined(Bounds.around(@end, @end_radius))
}

pub fn Figure.bounds(self) -> Bounds { bounds_of_all(@bones) else panic("a figure has a hip") }

// Returns none for a part with no bones, such as a bare back.
pub fn Figure.bounds_of(self, part: Part) -> Bounds? {
  bounds_of_all(@bones.filter(bone => bone.part == part))
}

fn bounds_of_all(bones: [Bone]) -> Bounds? {
  var bounds = (try bones.first()).bounds()
  for bone in bones { bounds = bounds.joined(bone.bounds()) }
  bounds
}

pub fn Bounds.around(center: Point, reach: Int) -> Bounds {
  Bounds { left: center.x, top: center.y, right: center.x, bottom: center.y }.padded(reach)
}

pub fn Bounds.of_points(points: [Point]) -> Bounds? {
  var bounds = Bounds.around(try points.first(), 0)
  for point in points { bounds = bounds.joined(Bounds.around(point, 0)) }
  bounds
}

pub fn Bounds.padded(self, margin: Int) -> Bounds {
  Bounds {
    left: @left - margin,
    top: @top - margin,
    right: @right + margin,
    bottom: @bottom + margin,
  }
}

pub fn Bounds.joined(self, other: Bounds) -> Bounds {
  Bounds {
    left: min(@left, other.left),
    top: min(@top, other.top),
    right: max(@right, other.right),
    bottom: max(@bottom, other.bottom),
  }
}

pub fn Bounds.width(self) -> Int { @right - @left }
pub fn Bounds.height(self) -> Int { @bottom - @top }
