// Forelimbs are legs, which reach the ground, or arms, which are held up, or flippers, or nothing.
import json { Json }
import ../rules/genome { Gene, between }
import ../shape/figure { Figure, Joint }
import ../shape/strokes { Curve, bristle, curve, rod, thorn }
import ./legs { LegForm, Stance, grow_flippers, grow_legs }

pub table ArmForm | label: Str    | legs: LegForm? {
  paws            | "Paws"        | :paws
  hooves          | "Hooves"      | :hooves
  pillars         | "Pillars"     | :pillars
  talons          | "Talons"      | :talons
  stilts          | "Spider legs" | :stilts
  tentacles       | "Tentacles"   | :tentacles
  claws           | "Claws"       | none
  scythes         | "Scythes"     | none
  pincers         | "Pincers"     | none
  flippers        | "Flippers"    | none
  absent          | "None"        | none
}

pub ArmForm is Json

const dialed_forms = ArmForm.all.filter(form => form is not :flippers | :absent)

pub fn ArmForm.of(gene: Gene) -> ArmForm {
  special = gene.special else return gene.pick(dialed_forms)
  match special {
    :flippers => :flippers
    :absent => :absent
  }
}

pub fn fore_height(gene: Gene) -> F64 { between(gene.length, 55, 310) }

pub fn grow_forelimbs(edit figure: Figure, socket: Joint, gene: Gene) {
  form = ArmForm.of(gene)
  if form == :absent { return }
  if form == :flippers { return grow_flippers(edit figure, socket, gene, -96, 1.12) }
  if form.legs is some(leg_form) {
    return grow_legs(edit figure, socket, gene, leg_form, Stance {
      height: fore_height(gene),
      outward: 1,
    })
  }

  length = between(gene.length, 42, 68)
  girth = between(gene.girth, 8, 15)
  size = between(gene.flair, 0.8, 1.3)
  for raise in [0.0, 34.0] {
    heading = between(gene.bend, -100, -78) + raise
    elbow = rod(edit figure, socket, heading, length, girth * 1.2, girth * 0.55)
    wrist = rod(edit figure, elbow, heading + 55, length * 0.85, girth * 0.7, girth * 0.45)
    match form {
      :scythes => grow_scythe(edit figure, wrist, heading + 25, size)
      :pincers => grow_pincer(edit figure, wrist, heading + 45, size)
      else => for finger in [15.0, 50.0, 85.0] {
        thorn(edit figure, wrist, heading + finger, 32 * size, girth * 0.4, turn: -65)
      }
    }
  }
}

fn grow_scythe(edit figure: Figure, wrist: Joint, heading: F64, size: F64) {
  blade =
    curve(edit figure, wrist, Curve { heading, length: 75 * size, radii: [5, 9, 6, 0], turn: -60 })
  bristle(edit figure, blade[2..6], -70, 5)
}

fn grow_pincer(edit figure: Figure, wrist: Joint, heading: F64, size: F64) {
  palm = rod(edit figure, wrist, heading, 14 * size, 6, 13 * size)
  thorn(edit figure, palm, heading + 50, 50 * size, 11 * size, turn: -90)
  thorn(edit figure, palm, heading - 60, 38 * size, 7 * size, turn: 80)
}
