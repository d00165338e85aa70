// Lays out the family tree, with a column for each generation.
import ../shape/figure { Point }
import ./family { Family }

pub const card_width = 120
pub const card_height = 124
const column_pitch = 200
const row_pitch = 160

// `centers` has the middle of each keeper's card, by its id.
pub data Pedigree { width: Int, height: Int, centers: List<Point> }

pub fn Pedigree.of(family: Family) -> Pedigree {
  generations = family.keepers.map(keeper => keeper.generation).max() else 0
  columns =
    List.filled_by(generations, i => family.keepers.filter(keeper => keeper.generation == i + 1))

  // A young family gets a wide margin, or its few cards would be enlarged to fill the screen.
  width = max(generations, 6) * column_pitch
  height = max(columns.map(column => column.size).max() else 0, 3) * row_pitch
  var centers = List.filled(family.keepers.size, Point { x: 0, y: 0 })
  for across, column in columns {
    // Fewer lines cross when children are in the same order as their parents.
    in_order = column.sorted_by(keeper => {
      parents = keeper.creature.parents
      parents.sum(id => centers[id].y) / max(parents.size, 1)
    })

    for down, keeper in in_order {
      centers[keeper.id] = Point {
        x: centered(across, generations, column_pitch, width),
        y: centered(down, column.size, row_pitch, height),
      }
    }
  }

  Pedigree { width, height, centers }
}

fn centered(index: Int, count: Int, pitch: Int, room: Int) -> Int {
  (room - (count - 1) * pitch) / 2 + index * pitch
}

// A curve from the right side of a parent's card to the left side of its child's.
pub fn Pedigree.link_path(self, parent: Int, child: Int) -> Text {
  (from, to) = (@centers[parent], @centers[child])
  (start, end) = (from.x + card_width / 2, to.x - card_width / 2)
  middle = (start + end) / 2
  "M{start} {from.y}C{middle} {from.y} {middle} {to.y} {end} {to.y}"
}

// Such a link passes behind other cards, so it's drawn faintly, or it would seem to join them.
pub fn Pedigree.skips_generations(self, parent: Int, child: Int) -> Bool {
  @centers[child].x - @centers[parent].x > column_pitch
}

// A keeper, and all that it descends from.
pub fn bloodline(family: Family, id: Int) -> Set<Int> {
  var kin = Set.of([id])
  for _, keeper in reverse family.keepers {
    if not kin.has(keeper.id) { continue }
    for parent in keeper.creature.parents { kin.add(parent) }
  }

  kin
}
