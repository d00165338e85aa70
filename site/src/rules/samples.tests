import ./cast { Cast }
import ./family { Creature, Family }
import ./genome { Gene, Genome }
import ./likeness { Stamp }

pub fn stock_genes(index: Int) -> Genome {
  :bred(genes) = Cast.stock().members[index].look else panic("a stock monster is bred")
  genes
}

// Keeps a creature for each list of parents. They're named A, B, C and so on.
pub fn family_of(parents_of_each: [List<Int>]) -> Family {
  var kin = Family()
  for i, parents in parents_of_each {
    genes = Genome { genes: [Gene { form: i * 10 }; 8] }
    kin.keep(Creature {
      name: "ABCDEFGHIJ"[i..i + 1],
      genome: genes,
      stamp: Stamp { words: [0; 128] },
      parents,
    })
  }

  kin
}
