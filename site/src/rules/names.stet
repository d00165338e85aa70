import random
import ./genome { Genome }

const openings = "B Br Ch D Dr F G Gl Gr H J K Kr L M N P Qu R S Sk Sn T Th Tr V W Y Z"
const vowels = "a e i o u a o oo ae"
const middles = "b d g l m n r v z ld lk mb nd ng rg rn rv sk th zz"
const endings = "a ak ax el et id ix ling o ock on or ra u uk us wick yx"

// A name comes from the genes, so a different shape almost always has a different name.
pub fn creature_name(genome: Genome) -> Text {
  var digest = 0
  for gene in genome.genes {
    for dial in [gene.form, gene.length, gene.girth, gene.bend, gene.flair] {
      digest = (digest * 101 + dial) % 1_000_000_007
    }

    if gene.special is some(special) { digest = (digest * 101 + 1 + Int(special)) % 1_000_000_007 }
  }

  var rng = random.new(digest)
  var name = ""
  for sounds in [openings, vowels, middles, endings] {
    choices = sounds.words().list()
    name.add(choices[rng.below(choices.size)])
  }

  name
}
