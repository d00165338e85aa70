import random { Rng }

const openings = "B Br Ch D Dr F G Gl Gr H J K Kr L M N P Qu R S Sk Sn T Th Tr V W Y Z"
const vowels = "a e i o u a o oo ae"
const middles = "b d g l m n r v z ld lk mb nd ng rg rn rv sk th zz"
const endings = "a ak ax el et id ix ling o ock on or ra u uk us wick yx"

pub fn creature_name(edit rng: Rng) -> Text {
  var name = ""
  for sounds in [openings, vowels, middles, endings] {
    choices = sounds.words().list()
    name.add(choices[rng.below(choices.size)])
  }

  name
}
