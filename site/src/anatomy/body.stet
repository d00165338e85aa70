// The body is a spine from the hip to the shoulder, with sockets for the other parts.
import json { Json }
import ../rules/genome { Gene, between }
import ../shape/figure { Figure, Joint, hip }
import ../shape/strokes { Curve, curve, rod, tip }

// The spine is `span` long, and climbs at `least_pitch` to `most_pitch` degrees as it bows by
// `arch`.
pub table BodyForm | label: Str | span: F64 | least_pitch: F64 | most_pitch: F64 | arch: F64 {
  barrel           | "Barrel"   | 115       | -4               | 18              | 20
  lean             | "Lean"     | 135       | -6               | 16              | 35
  hulking          | "Hulking"  | 115       | 12               | 38              | 45
  sinuous          | "Sinuous"  | 200       | -3               | 14              | 95
  waisted          | "Waisted"  | 135       | -4               | 28              | -25
  round            | "Round"    | 70        | 0                | 35              | 30
  hunched          | "Hunched"  | 130       | 28               | 58              | 100
  upright          | "Upright"  | 110       | 38               | 64              | -35
}

pub BodyForm is Json

table profile(form: BodyForm) -> [F64; 5] {
  :barrel  => [33, 39, 43, 41, 34]
  :lean    => [26, 19, 23, 35, 31]
  :hulking => [23, 26, 39, 53, 46]
  :sinuous => [20, 21, 23, 22, 20]
  :waisted => [42, 36, 11, 27, 22]
  :round   => [38, 52, 57, 50, 34]
  :hunched => [23, 18, 28, 40, 32]
  :upright => [42, 44, 36, 28, 24]
}

// These run from the hip to the shoulder.
pub fn body_radii(gene: Gene) -> List<F64> {
  profile(gene.pick(BodyForm.all)).map(radius => radius * between(gene.girth, 0.75, 1.2))
}

pub data Sockets { shoulder: Joint, withers: Joint }

pub fn grow_body(edit figure: Figure, gene: Gene) -> Sockets {
  form = gene.pick(BodyForm.all)
  pitch = between(gene.bend, form.least_pitch, form.most_pitch)
  arch = form.arch * between(gene.flair, 0.3, 1.4)
  radii = body_radii(gene)
  length = form.span * between(gene.length, 0.75, 1.25)
  path = Curve { heading: pitch + arch / 2, length, radii, turn: -arch, steps: 16 }
  spine = curve(edit figure, hip, path)

  // What grows on the back starts just under the skin, so that a thick body doesn't bury it.
  withers = rod(edit figure, spine[10], pitch + 90, radii[2] * 0.5, 0, 0)
  Sockets { shoulder: tip(spine), withers }
}
