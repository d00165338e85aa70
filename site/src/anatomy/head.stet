// A head is a round skull with a face. Every measure of a face is in proportion to its skull.
import json { Json }
import ../rules/genome { Gene, between }
import ../shape/figure { Figure, Joint }
import ../shape/strokes { Curve, bristle, curve, rod, spread, thorn, tip }

pub table HeadForm | label: Str {
  muzzle           | "Muzzle"
  fangs            | "Fangs"
  long_jaws        | "Long jaws"
  maw              | "Maw"
  beak             | "Beak"
  needle           | "Needle"
  tusks            | "Tusks"
  trunk            | "Trunk"
  mandibles        | "Mandibles"
  feelers          | "Feelers"
}

pub HeadForm is Json

// `length` is how far the face juts out, and `gape` how far each jaw opens.
data Face { skull: Joint, heading: F64, radius: F64, length: F64, gape: F64 }

// Returns the crown, where horns grow.
pub fn grow_head(edit figure: Figure, socket: Joint, gene: Gene) -> Joint {
  radius = between(gene.girth, 16, 25)
  heading = between(gene.bend, -32, 8)
  skull = rod(edit figure, socket, heading, radius * 0.5, radius * 0.9, radius)
  length = radius * between(gene.length, 2, 3)
  face = Face { skull, heading, radius, length, gape: between(gene.flair, 12, 26) }
  match gene.pick(HeadForm.all) {
    :muzzle => _ = grow_muzzle(edit figure, face)
    :fangs => grow_jaws(edit figure, face, 1.1, 0.62)
    :long_jaws => grow_jaws(edit figure, Face { ..face, gape: face.gape * 0.7 }, 1.75, 0.5)
    :maw => grow_jaws(edit figure, Face { ..face, gape: face.gape + 14 }, 1.25, 0.95)
    :beak => grow_beak(edit figure, face)
    :needle => _ = thorn(edit figure, skull, heading, length * 2.2, radius * 0.5, turn: -face.gape)
    :tusks => grow_tusks(edit figure, face)
    :trunk => grow_trunk(edit figure, face)
    :mandibles => grow_mandibles(edit figure, face)
    :feelers => grow_feelers(edit figure, face)
  }

  rod(edit figure, skull, heading + 110, radius * 0.55, 0, 0)
}

fn grow_muzzle(edit figure: Figure, face: Face) -> List<Joint> {
  radii = [1.0, 0.62, 0.44].map(share => share * face.radius)
  curve(edit figure, face.skull, Curve {
    heading: face.heading,
    length: face.length * 0.85,
    radii,
    turn: -face.gape,
  })
}

fn grow_jaws(edit figure: Figure, face: Face, jut: F64, bulk: F64) {
  for (side, size) in [(1.0, 1.0), (-1.0, 0.8)] {
    jaw = curve(edit figure, face.skull, Curve {
      heading: face.heading - 8 + side * (face.gape + 14 * bulk),
      length: face.length * jut * size.sqrt(),
      radii: [1.25, 0.7, 0.4].map(share => share * face.radius * bulk * size),
      turn: -side * 28 * bulk,
    })

    bristle(edit figure, jaw[5..8], -side * 90, 4)
    bristle(edit figure, jaw[8..], -side * 75, 16 * bulk, turn: -side * 25)
  }
}

fn grow_beak(edit figure: Figure, face: Face) {
  radii = [0.8, 0.55, 0.35, 0].map(share => share * face.radius)
  curve(edit figure, face.skull, Curve {
    heading: face.heading + 12,
    length: face.length * 1.35,
    radii,
    turn: -20,
    curl: -100,
  })

  thorn(
    edit figure,
    face.skull,
    face.heading - 18 - face.gape,
    face.length * 0.9,
    face.radius * 0.55,
    turn: 20,
  )
}

fn grow_tusks(edit figure: Figure, face: Face) {
  snout = grow_muzzle(edit figure, face)
  thorn(edit figure, snout[4], face.heading - 75, face.gape * 2 + 55, 7, turn: 150)
  thorn(edit figure, snout[7], face.heading + 50, face.gape + 14, 6, turn: 50)
}

fn grow_trunk(edit figure: Figure, face: Face) {
  curve(edit figure, face.skull, Curve {
    heading: face.heading + 5,
    length: face.length * 2.4,
    radii: [0.9, 0.45, 0.3, 0.2].map(share => share * face.radius),
    turn: -130,
    curl: 190 + face.gape * 7,
    steps: 18,
  })
}

fn grow_mandibles(edit figure: Figure, face: Face) {
  for side in [1.0, -1.0] {
    pincer = curve(edit figure, face.skull, Curve {
      heading: face.heading + side * (28 + face.gape),
      length: face.length * 1.6,
      radii: [face.radius * 0.42, face.radius * 0.28, 0],
      turn: -side * 55,
      curl: -side * 55,
    })

    bristle(edit figure, [pincer[4], pincer[6]], -side * 70, 7)
  }
}

fn grow_feelers(edit figure: Figure, face: Face) {
  chin = rod(
    edit figure,
    face.skull,
    face.heading - 15,
    face.radius * 0.7,
    face.radius,
    face.radius * 0.8,
  )
  for fan in spread(-55, 20, 4) {
    curve(edit figure, chin, Curve {
      heading: face.heading + fan,
      length: face.length * 1.5,
      radii: [7, 0],
      turn: -95,
      curl: 120 + face.gape * 5,
      steps: 10,
    })
  }
}
