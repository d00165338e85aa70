// Legs come in pairs, one a stride ahead of the other. Their soles are `height` below their socket.
import json { Json }
import ../rules/genome { Gene, between }
import ../shape/figure { Figure, Joint }
import ../shape/strokes { Curve, curve, mix, reach, rod, spread, thorn }

pub table LegForm | label: Str {
  paws            | "Paws"
  hooves          | "Hooves"
  pillars         | "Pillars"
  talons          | "Talons"
  haunches        | "Haunches"
  stilts          | "Spider legs"
  tentacles       | "Tentacles"
  flippers        | "Flippers"
  absent          | "None"
}

pub LegForm is Json

const dialed_forms = LegForm.all.filter(form => form.stands())

pub fn LegForm.stands(self) -> Bool { self is not :flippers | :absent }

pub fn LegForm.of(gene: Gene) -> LegForm {
  special = gene.special else return gene.pick(dialed_forms)
  match special {
    :flippers => :flippers
    :absent => :absent
  }
}

// `outward` is 1 for forelegs and -1 for hind legs.
pub data Stance { height: F64, outward: F64 }

// A joint's place, as shares of the leg's height, and its radius in units.
data Knee { forward: F64, down: F64, radius: F64 }

fn knee(forward: F64, down: F64, radius: F64) -> Knee { Knee { forward, down, radius } }

pub const lowest_hip = 80.0
pub const highest_hip = 185.0

pub fn hind_height(gene: Gene) -> F64 { between(gene.length, lowest_hip, highest_hip) }

pub fn grow_hind_legs(edit figure: Figure, socket: Joint, gene: Gene) {
  stance = Stance { height: hind_height(gene), outward: -1 }
  match LegForm.of(gene) {
    :absent => {}
    :flippers => grow_flippers(edit figure, socket, gene, -112, 0.88)
    form => grow_legs(edit figure, socket, gene, form, stance)
  }
}

// Two paddles, which are narrow at the root and sweep back to a point.
pub fn grow_flippers(edit figure: Figure, socket: Joint, gene: Gene, heading: F64, size: F64) {
  girth = between(gene.girth, 15, 21) * size
  for (lead, share) in [(0.0, 1.0), (34.0, 0.9)] {
    curve(edit figure, socket, Curve {
      heading: heading + lead + between(gene.bend, -8, 8),
      length: between(gene.length, 120, 155) * size * share,
      radii: [0.8, 0.65, 1, 0.72, 0].map(width => width * girth * share),
      turn: -between(gene.flair, 45, 70),
      steps: 12,
    })
  }
}

pub fn grow_legs(edit figure: Figure, socket: Joint, gene: Gene, form: LegForm, stance: Stance) {
  require form.stands()

  if form == :stilts { return grow_stilts(edit figure, socket, gene, stance) }
  if form == :tentacles { return grow_tentacles(edit figure, socket, gene, stance) }
  girth = between(gene.girth, 0.75, 1.3)
  crouch = between(gene.bend, 0.6, 1.4) * min(stance.height, 150)
  stride = between(gene.flair, if form == :pillars { 34 } else { 22 }, 42)
  joints = if stance.outward > 0 { fore_knees(form) } else { hind_knees(form) }
  for step in [-stride, stride * 0.8] {
    var joint = socket
    for i in 1..joints.size {
      (upper, lower) = (joints[i - 1], joints[i])
      fall = lower.down - upper.down
      forward = (lower.forward - upper.forward) * crouch + fall * step
      sole = if i == joints.size - 1 { lower.radius * girth } else { 0.0 }
      up = sole - fall * stance.height
      joint = reach(edit figure, joint, forward, up, upper.radius * girth, lower.radius * girth)
    }

    grow_foot(edit figure, joint, form, joints[3].radius * girth)
  }
}

table hind_knees(form: LegForm) -> [Knee; 4] {
  :hooves   => [knee(0, 0, 25), knee(0.1, 0.33, 12), knee(-0.14, 0.6, 5.5), knee(-0.07, 1, 4)]
  :pillars  => [knee(0, 0, 28), knee(0.07, 0.45, 17), knee(-0.03, 0.75, 12), knee(-0.02, 1, 14)]
  :talons   => [knee(0, 0, 21), knee(0.16, 0.25, 12), knee(-0.16, 0.55, 4.5), knee(0.05, 1, 3.5)]
  :haunches => [knee(0, 0, 30), knee(0.36, 0.36, 15), knee(-0.24, 0.7, 6.5), knee(0, 1, 5)]
  else      => [knee(0, 0, 25), knee(0.16, 0.38, 13), knee(-0.14, 0.68, 7), knee(-0.06, 1, 6.5)]
}

table fore_knees(form: LegForm) -> [Knee; 4] {
  :hooves  => [knee(0, 0, 19), knee(-0.07, 0.3, 10), knee(0.05, 0.62, 5.5), knee(0, 1, 4)]
  :pillars => [knee(0, 0, 26), knee(-0.1, 0.42, 13), knee(0.03, 0.7, 19), knee(0.1, 1, 14)]
  :talons  => [knee(0, 0, 15), knee(-0.24, 0.42, 7), knee(0.06, 0.82, 4), knee(0.12, 1, 3.5)]
  else     => [knee(0, 0, 21), knee(-0.12, 0.42, 12), knee(0.02, 0.84, 6.5), knee(0.07, 1, 6.5)]
}

fn grow_foot(edit figure: Figure, ankle: Joint, form: LegForm, radius: F64) {
  match form {
    :hooves | :pillars => {
      top = rod(edit figure, ankle, 90, radius + 8, 0, 0)
      drop = -2 * radius - 6
      heel = reach(edit figure, top, -radius, drop, radius * 0.6, 2)
      toe = reach(edit figure, top, radius + 7, drop, radius * 0.6, 2)
      rod(edit figure, heel, 0, 2 * radius + 7, 2, 2)
      figure.web([top, heel, toe])
    }
    :talons | :haunches => {
      thorn(edit figure, ankle, 25, 32, radius, turn: -58)
      thorn(edit figure, ankle, 160, 16, radius, turn: 55)
    }
    else => {
      toes = rod(edit figure, ankle, 0, 11, radius, radius)
      thorn(edit figure, toes, 10, radius + 8, radius * 0.6, turn: -60)
    }
  }
}

fn grow_stilts(edit figure: Figure, socket: Joint, gene: Gene, stance: Stance) {
  girth = between(gene.girth, 5, 9)
  splay = between(gene.flair, 55, 95) * stance.outward
  for share in [1.0, 0.5, -0.3] {
    lift = between(gene.bend, 15, 50) * share - 20
    knee_cap = reach(edit figure, socket, splay * share, lift, girth * 1.2, girth * 0.7)
    thorn(edit figure, knee_cap, 90 - 25 * share * stance.outward, 16, girth * 0.6)
    drop = stance.height + lift - 1
    shin = reach(edit figure, knee_cap, splay * share * 0.35, -drop * 0.45, girth * 0.7, girth)
    reach(edit figure, shin, splay * share * 0.05, -drop * 0.55, girth * 0.8, 0)
  }
}

fn grow_tentacles(edit figure: Figure, socket: Joint, gene: Gene, stance: Stance) {
  girth = between(gene.girth, 11, 18)
  sway = between(gene.bend, 6, 16)
  for share in [1.0, 0.3, -0.4] {
    splay = between(gene.flair, 55, 95) * stance.outward * share
    var joint = socket, last = knee(0, 0, girth)
    for along in spread(0.0625, 1, 16) {
      forward = splay * along + sway * splay.sign() * (360 * along).to_radians().sin()
      next = knee(
        forward,
        (stance.height - 4.5) * (90 * along).to_radians().sin(),
        mix(girth, 4.5, along),
      )
      joint = reach(
        edit figure,
        joint,
        next.forward - last.forward,
        last.down - next.down,
        last.radius,
        next.radius,
      )
      last = next
    }

    side = splay.sign()
    coil = Curve {
      heading: 90 - 90 * side,
      length: 42,
      radii: [4.5, 0],
      turn: 130 * side,
      curl: 130 * side,
    }

    curve(edit figure, joint, coil)
  }
}
