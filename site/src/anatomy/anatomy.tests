import random
import ../rules/genome { Special, absent_gene }
import ../shape/field { Field }
import ../shape/figure { Bone, Point }

fn random_genome(seed: Int) -> Genome {
  var rng = random.new(seed)
  Genome.random(edit rng)
}

// A part's bones and skin, measured from its socket.
fn shape_of(genes: Genome, part: Part) -> (List<Bone>, List<Point>) {
  sketch = figure_of(genes)
  bones = sketch.bones.filter(bone => bone.part == part)
  socket = bones.first()?.start else Point { x: 0, y: 0 }
  var corners = List<Point>()
  for web in sketch.webs {
    if web.part == part { corners.extend(sketch.corners_of(web)) }
  }

  (
    bones.map(bone => Bone {
      ..bone,
      parent: 0,
      start: from(socket, bone.start),
      end: from(socket, bone.end),
    }),
    corners.map(corner => from(socket, corner)),
  )
}

fn from(origin: Point, point: Point) -> Point {
  Point { x: point.x - origin.x, y: point.y - origin.y }
}

// Floods the ink from one spot, and sees whether any is left.
fn is_one_piece(take ink: Field) -> Bool {
  var waiting: List<Int> = [ink.depths.find_where(depth => depth > 0) else return false]
  while waiting.pop() is some(at) {
    if ink.depths[at] <= 0 { continue }
    ink.depths[at] = 0
    waiting.extend([at - 1, at + 1, at - ink.width, at + ink.width])
  }

  ink.depths.all(depth => depth <= 0)
}

test "a gene draws exactly the same part on any creature" (seed: u32, part: Part, gene: Gene) {
  var first = random_genome(seed), second = random_genome(Int(seed) + 1)
  first.set(part, gene)
  second.set(part, gene)
  expect shape_of(first, part) == shape_of(second, part)
}

test "a sail whose hem falls between two ticks is the same on two bodies" {
  var first = random_genome(0), second = random_genome(1)
  sail = Gene { form: 46, length: 25, girth: 0, bend: 4, flair: 2 }
  first.set(:back, sail)
  second.set(:back, sail)
  expect shape_of(first, :back) == shape_of(second, :back)
}

test "the ink of a random creature is one piece" {
  expect is_one_piece(Field.of_figure(figure_of(random_genome(each(0..100))), 12))
}

test "every form is one piece with its dials at either end" {
  (size, shape) = (each(0, 99), each(0, 99))
  gene = Gene { form: each(0..15) * 7, length: size, girth: 99 - size, bend: shape, flair: shape }
  expect is_one_piece(Field.of_figure(figure_of(Genome { genes: [gene; 8] }), 12))
}

test "flippers and missing parts leave one piece, on any body and with the dials at either end" {
  (size, shape, special) = (each(0, 99), each(0, 99), each(Special.flippers, Special.absent))
  gene = Gene {
    form: each(0..8) * 13,
    length: size,
    girth: 99 - size,
    bend: shape,
    flair: shape,
    special,
  }

  expect is_one_piece(Field.of_figure(figure_of(Genome { genes: [gene; 8] }), 12))
}

test "a part that's None leaves no stump, and the rest of the creature is as it was" {
  part = each(Part.horns, Part.forelimbs, Part.hindlimbs)
  whole = random_genome(each(0..10))
  var bare = copy whole
  bare.set(part, absent_gene)
  expect form_name(part, absent_gene) == "None"
  for other in Part.all {
    expect shape_of(bare, other) == if other == part { ([], []) } else { shape_of(whole, other) }
  }
}

test "flippers reach well clear of the bulkiest bodies" {
  part = each(Part.forelimbs, Part.hindlimbs)
  var genes = Genome { genes: [Gene { form: each(0..8) * 13, girth: 99 }; 8] }
  genes.set(part, absent_gene)
  without = Field.of_figure(figure_of(genes), 20).inked_count()
  genes.set(part, Gene { form: 0, length: 0, special: :flippers })
  expect form_name(part, genes.gene(part)) == "Flippers"
  expect Field.of_figure(figure_of(genes), 20).inked_count() > without + 250
}
