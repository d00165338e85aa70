// Wings, and whatever else a creature carries on its back.
import json { Json }
import ../rules/genome { Gene, between }
import ../shape/figure { Figure, Joint }
import ../shape/strokes { Curve, ball, curve, leaf, membrane, mix, rod, spread, thorn, tip }

pub table BackForm | label: Str {
  bare             | "Bare"
  hump             | "Hump"
  bat_wing         | "Bat wing"
  feathers         | "Feathers"
  fly_wings        | "Fly wings"
  sail             | "Sail"
  quills           | "Quills"
  spikes           | "Spikes"
  shell            | "Shell"
  fungus           | "Fungus"
  tendrils         | "Tendrils"
}

pub BackForm is Json

pub fn grow_back(edit figure: Figure, socket: Joint, gene: Gene) {
  length = between(gene.length, 85, 135)
  girth = between(gene.girth, 0.8, 1.25)
  up = between(gene.bend, 108, 132)
  fan = between(gene.flair, 36, 54)
  match gene.pick(BackForm.all) {
    :bare => {}
    :hump => _ = rod(edit figure, socket, up, length * 0.2, 30 * girth, 19 * girth)
    :bat_wing => grow_bat_wing(edit figure, socket, up, length, fan)
    :feathers => grow_feathers(edit figure, socket, up, length, fan)
    :fly_wings => for (heading, size) in [(up - 8, 1.45), (up + fan * 0.6, 1.15)] {
      radii = [3.0, 6, 14, 18, 9].map(radius => radius * girth)
      curve(edit figure, socket, Curve {
        heading,
        length: length * size,
        radii,
        turn: 14,
        steps: 12,
      })
    }
    :sail => {
      ribs = spread(-fan, fan, 6)
        .map(off => thorn(edit figure, socket, up + off, length * 1.15 - off.abs() / 2, 5))
      membrane(edit figure, socket, ribs, sag: 0.17)
    }
    :quills => for i, off in spread(-fan, fan, 11) {
      thorn(edit figure, socket, up + off, length - F64(i % 2) * 22, 5 * girth, turn: 16)
    }
    :spikes => for off in spread(-fan, fan, 4) {
      thorn(edit figure, socket, up + off - 15, length * 0.85 - off.abs() / 3, 15 * girth, turn: 36)
    }
    :shell => {
      radius = length * 0.45
      dome = rod(edit figure, socket, up + 30, radius * 0.4, radius * 0.7, radius)
      for off in spread(-2 * fan, 2 * fan, 7) {
        thorn(edit figure, dome, up + off, radius + 16 * girth, radius * 0.5)
      }
    }
    :fungus => for (off, size) in [(-fan * 0.7, 0.62), (10.0, 1.0), (fan + 15, 0.7)] {
      grow_toadstool(edit figure, socket, up + off, length * size, girth * size)
    }
    :tendrils => for off in spread(-fan, fan, 4) {
      radii: List<F64> = [8 * girth, 0]
      curve(edit figure, socket, Curve {
        heading: up + off - 20,
        length: length * 1.35,
        radii,
        turn: 95,
        curl: -230,
        steps: 14,
      })
    }
  }
}

fn grow_bat_wing(edit figure: Figure, socket: Joint, up: F64, length: F64, fan: F64) {
  wrist = rod(edit figure, socket, up - 22, length, 10, 5)
  thorn(edit figure, wrist, up - 40, 24, 5, turn: -50)
  var ribs = spread(0, 1, 4).map(along => {
    thorn(edit figure, wrist, up + 22 + along * (fan + 40), length * mix(1.35, 0.85, along), 4.5)
  })

  ribs.push(socket)
  membrane(edit figure, wrist, ribs, sag: 0.2)
}

fn grow_feathers(edit figure: Figure, socket: Joint, up: F64, length: F64, fan: F64) {
  arm = curve(edit figure, socket, Curve { heading: up - 45, length, radii: [13, 12, 7], turn: 55 })
  for i in 2..arm.size {
    along = F64(i) / F64(arm.size - 1)
    leaf(
      edit figure,
      arm[i],
      up + mix(fan + 55, 8, along),
      length * mix(0.5, 1, along),
      9,
      turn: 14,
    )
  }
}

fn grow_toadstool(edit figure: Figure, socket: Joint, heading: F64, length: F64, size: F64) {
  top = tip(curve(edit figure, socket, Curve {
    heading,
    length,
    radii: [9 * size, 5 * size],
    turn: -25,
  }))

  for side in [1.0, -1.0] {
    radii = [15.0, 12, 4].map(radius => radius * size)
    curve(edit figure, top, Curve {
      heading: heading - 25 + side * 92,
      length: 32 * size,
      radii,
      turn: side * 45,
      steps: 5,
    })
  }
}
