// Sessions, creatures and other values for tests, made by the rules alone.
import ../anatomy/anatomy { figure_of }
import ../rules/cast { Cast }
import ../rules/family { Creature, Family }
import ../rules/genome { Gene, Genome }
import ../rules/likeness { Stamp }
import ../rules/scan { Scan }
import ../rules/search { Plan }
import ../rules/studio { Studio }
import ../shape/contrast { Contrast }
import ../shape/outline { Outline }
import ../shape/paths { path_of }

pub fn stock_genes(index: Int) -> Genome {
  :bred(genes) = Cast.stock().members[index].look else panic("a stock monster is bred")
  genes
}

// Keeps a creature for each list of parents. They're named A, B, C and so on.
pub fn family_of(parents_of_each: [List<Int>]) -> Family {
  var kin = Family()
  for i, parents in parents_of_each {
    genes = Genome { genes: [Gene { form: i * 10 }; 8] }
    kin.keep(Creature {
      name: "ABCDEFGHIJ"[i..i + 1],
      genome: genes,
      stamp: Stamp { words: [0; 128] },
      parents,
    })
  }

  kin
}

// A picture with those two readings, and nothing on its card.
pub fn scan_with(stamp: Stamp, filled: Stamp) -> Scan {
  Scan { stamp, filled, edge: Outline { width: 0, height: 0, loops: [] } }
}

// What the rules make of those verdicts on a fresh page. Each "k" keeps and each "d" discards.
pub fn model_after(verdicts: Str) -> Studio {
  var model = Studio(Plan { seed: "amber fox", cast: Cast.stock() })
  for letter in verdicts.bytes {
    model.judge(if letter == 'k' { :keep } else { :discard })
  }

  model
}

pub fn offer_after(verdicts: Str) -> Creature {
  model_after(verdicts).outcome.offer else panic("there's an offer")
}

pub fn drawing_of(creature: Creature) -> Text { path_of(figure_of(creature.genome)) }

// The rows are separated by spaces, and each digit is a level in ninths.
pub fn contrast_of(rows: Str) -> Contrast {
  width = rows.cut(' ').0.size
  levels = rows.replace(" ", "").bytes.map(digit => u8(Int(digit - '0') * 255 / 9))
  Contrast { width, height: levels.size / width, levels, is_opacity: false }
}
