import json { Json }
import ../rules/genome { Gene, between }
import ../shape/figure { Figure, Joint }
import ../shape/strokes { Curve, bristle, curve, tip }

pub table NeckForm | label: Str | span: F64 | heading: F64 | turn: F64 | curl: F64 | radius: F64 {
  stout            | "Stout"    | 58        | 32           | -15       | 0         | 26
  proud            | "Proud"    | 78        | 50           | 30        | -50       | 22
  swan             | "Swan"     | 130       | 15           | 190       | -220      | 17
  tall             | "Tall"     | 135       | 45           | 45        | -30       | 19
  slung            | "Slung"    | 92        | -20          | 45        | 0         | 21
  maned            | "Maned"    | 82        | 60           | -35       | 0         | 25
  ruff             | "Ruff"     | 70        | 28           | 25        | 0         | 24
}

pub NeckForm is Json

// These run from the shoulder to the head.
pub fn neck_radii(gene: Gene) -> List<F64> {
  radius = gene.pick(NeckForm.all).radius * between(gene.girth, 0.8, 1.2)
  [radius * 1.1, radius * 0.7, radius * 0.55]
}

// Returns the joint that the head grows from.
pub fn grow_neck(edit figure: Figure, socket: Joint, gene: Gene) -> Joint {
  form = gene.pick(NeckForm.all)
  flair = between(gene.flair, 0.7, 1.15)
  joints = curve(edit figure, socket, Curve {
    heading: form.heading + between(gene.bend, -14, 14),
    length: form.span * between(gene.length, 0.8, 1.3),
    radii: neck_radii(gene),
    turn: form.turn * flair,
    curl: form.curl * flair,
    steps: 14,
  })

  tufts = [4, 6, 8, 10, 12].map(i => joints[i])
  if form is :maned | :ruff { bristle(edit figure, tufts, 85, 30 * flair, turn: 55) }
  if form is :ruff { bristle(edit figure, tufts, -80, 30 * flair, turn: -50) }
  tip(joints)
}
