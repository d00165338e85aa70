import json { Json }
import ../rules/genome { Gene, between }
import ../shape/figure { Figure, Joint }
import ../shape/strokes {
  Curve, ball, bristle, curve, heading_at, leaf, membrane, rod, spread, thorn, tip,
}

pub table TailForm | label: Str | span: F64 | turn: F64 | curl: F64 | tip_radius: F64 {
  stub             | "Stub"     | 85        | -50       | 0         | 0
  whip             | "Whip"     | 220       | 60        | -190      | 0
  club             | "Club"     | 145       | 25        | -70       | 5
  stinger          | "Stinger"  | 215       | -150      | -25       | 6
  brush            | "Brush"    | 165       | -110      | 130       | 0
  fin              | "Fin"      | 135       | 35        | -70       | 4
  ridged           | "Ridged"   | 190       | 30        | -85       | 0
  forked           | "Forked"   | 165       | -70       | 150       | 0
  spiral           | "Spiral"   | 280       | -80       | -430      | 2
  plumes           | "Plumes"   | 45        | -25       | 0         | 9
}

pub TailForm is Json

// This is about how thick a tail is near its root.
pub fn tail_radius(gene: Gene) -> F64 { between(gene.girth, 12, 22) }

pub fn grow_tail(edit figure: Figure, socket: Joint, gene: Gene) {
  form = gene.pick(TailForm.all)
  radius = tail_radius(gene)
  flair = between(gene.flair, 0.75, 1.2)
  path = Curve {
    heading: between(gene.bend, 158, 192),
    length: form.span * between(gene.length, 0.8, 1.25),
    radii: radii_of(form, radius),
    turn: form.turn * flair,
    curl: form.curl * flair,
    steps: if form == :spiral { 36 } else { 16 },
  }

  joints = curve(edit figure, socket, path)
  match form {
    :ridged =>
      bristle(edit figure, [3, 5, 7, 9, 11, 13].map(i => joints[i]), -70, 19 * flair, turn: 25)
    :stinger => for i in 4..16 by 2 { ball(edit figure, joints[i], radius * F64(30 - i) / 30) }
    :forked => for fan in [-32.0, 32.0] {
      curve(edit figure, socket, Curve { ..copy path, heading: path.heading + fan })
    }
    else => {}
  }

  grow_tail_tip(edit figure, tip(joints), form, flair)
}

fn radii_of(form: TailForm, radius: F64) -> List<F64> {
  match form {
    :brush => [8, radius * 0.7, radius * 1.35, radius * 1.05, 0]
    :forked => [8, radius * 0.35, radius * 0.55, radius * 0.6, 0]
    else => [radius * 1.15, radius * 0.45 + form.tip_radius * 0.4, form.tip_radius]
  }
}

fn grow_tail_tip(edit figure: Figure, end: Joint, form: TailForm, size: F64) {
  onward = heading_at(figure, end)
  match form {
    :club => {
      ball(edit figure, end, 18 * size)
      for fan in spread(-110, 110, 5) { thorn(edit figure, end, onward + fan, 34 * size, 10) }
    }
    :stinger => _ = thorn(edit figure, end, onward, 52 * size, 14, turn: -75)
    :fin => {
      ribs = spread(-50, 50, 4)
        .map(fan => thorn(edit figure, end, onward + fan, (45 + fan.abs() / 2) * size, 4))
      membrane(edit figure, end, ribs, sag: 0.18)
    }
    :plumes => for fan in spread(-42, 42, 5) {
      leaf(edit figure, end, onward + fan, (125 - fan.abs() / 2) * size, 9, turn: 30)
    }
    else => {}
  }
}
