import ../shape/outline { Outline }
import ./cast { Cast }
import ./family { Creature, Family }
import ./genome { Gene, Genome }
import ./likeness { Stamp }
import ./scan { Scan }

pub fn stock_genes(index: Int) -> Genome {
  :bred(genes) = Cast.stock().members[index].look else panic("a stock monster is bred")
  genes
}

// Keeps a creature for each list of parents. They're named A, B, C and so on.
pub fn family_of(parents_of_each: [List<Int>]) -> Family {
  var kin = Family()
  for i, parents in parents_of_each {
    genes = Genome { genes: [Gene { form: i * 10 }; 8] }
    kin.keep(Creature {
      name: "ABCDEFGHIJ"[i..i + 1],
      genome: genes,
      stamp: Stamp { words: [0; 128] },
      parents,
    })
  }

  kin
}

// A picture with those two readings, and nothing on its card.
pub fn scan_with(stamp: Stamp, filled: Stamp) -> Scan {
  Scan { stamp, filled, edge: Outline { width: 0, height: 0, loops: [] } }
}
