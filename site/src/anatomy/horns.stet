// Horns, and whatever else grows on top of a head.
import json { Json }
import ../rules/genome { Gene, between }
import ../shape/figure { Figure, Joint }
import ../shape/strokes { Curve, ball, bristle, curve, leaf, membrane, rod, spread, thorn, tip }

pub table HornForm | label: Str {
  nubs             | "Nubs"
  crescent         | "Crescent"
  swept            | "Swept"
  coiled           | "Coiled"
  antlers          | "Antlers"
  lance            | "Lance"
  ears             | "Ears"
  antennae         | "Antennae"
  frill            | "Frill"
  lure             | "Lure"
  absent           | "None"
}

pub HornForm is Json

const dialed_forms = HornForm.all.filter(form => form != :absent)

pub fn HornForm.of(gene: Gene) -> HornForm {
  if gene.special == :absent { :absent } else { gene.pick(dialed_forms) }
}

pub fn grow_horns(edit figure: Figure, crown: Joint, gene: Gene) {
  length = between(gene.length, 55, 105)
  radius = between(gene.girth, 6, 11)
  up = between(gene.bend, 80, 112)
  flair = between(gene.flair, 0.7, 1.3)
  match HornForm.of(gene) {
    :absent => {}
    :nubs => for heading in [up - 15, up + 35] {
      thorn(edit figure, crown, heading, length * 0.38, radius, turn: 25 * flair)
    }
    :crescent => for side in [1.0, -1.0] {
      thorn(edit figure, crown, up - 10 + side * 72, length, radius, turn: -side * 105 * flair)
    }
    :swept => for heading in [up + 5, up + 32] {
      thorn(edit figure, crown, heading, length * 1.2, radius * 0.85, turn: 60 * flair)
    }
    :coiled => {
      radii: List<F64> = [radius * 1.25, radius * 0.85, 0]
      curve(edit figure, crown, Curve {
        heading: up - 15,
        length: length * 1.9,
        radii,
        turn: 230,
        curl: 170 * flair,
        steps: 20,
      })
    }
    :antlers => for side in [1.0, -1.0] {
      path = Curve {
        heading: up + 8 + side * 58,
        length: length * 1.25,
        radii: [radius * 0.65, 0],
        turn: -side * 55,
      }

      beam = curve(edit figure, crown, path)
      bristle(edit figure, [beam[3], beam[5]], -side * 50, 26 * flair, turn: -side * 25)
      bristle(edit figure, [beam[4], beam[6]], side * 50, 18 * flair, turn: -side * 25)
    }
    :lance =>
      _ = thorn(edit figure, crown, up - 55, length * 1.15, radius, turn: 70 * (flair - 0.7))
    :ears => for heading in [up + 5, up + 45] {
      leaf(edit figure, crown, heading, length * 0.9, radius * 1.1, turn: 25 * flair)
    }
    :antennae => for heading in [up - 5, up + 30] {
      grow_bobble(
        edit figure,
        crown,
        Curve { heading, length, radii: [3, 1.5], turn: -55 * flair },
        radius * 0.65,
      )
    }
    :frill => {
      ribs = spread(up - 30, up + 85 * flair, 5)
        .map(heading => thorn(edit figure, crown, heading, length * 0.8, radius * 0.5))
      membrane(edit figure, crown, ribs)
    }
    :lure => {
      stalk = Curve {
        heading: up,
        length: length * 1.5,
        radii: [4, 1.5],
        turn: -110,
        curl: -70 * flair,
        steps: 14,
      }

      grow_bobble(edit figure, crown, stalk, radius)
    }
  }
}

fn grow_bobble(edit figure: Figure, crown: Joint, stalk: Curve, radius: F64) {
  end = tip(curve(edit figure, crown, stalk))
  ball(edit figure, end, radius)
}
