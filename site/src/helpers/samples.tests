// Sessions, creatures and other values for tests, made by the rules alone.
import json
import ../anatomy/anatomy { figure_of }
import ../anatomy/forms { all_forms }
import ../rules/breeding { stamp_of }
import ../rules/brief { Brief }
import ../rules/cast { Cast, Member }
import ../rules/family { Creature, Family }
import ../rules/genome { Gene, Genome }
import ../rules/likeness { Stamp }
import ../rules/scan { Scan }
import ../rules/search { Outcome, Plan }
import ../rules/studio { Snapshot, Studio }
import ../shape/contrast { Contrast }
import ../shape/outline { Outline }
import ../shape/paths { path_of }

pub fn new_studio(seed: Str) -> Studio { Studio(Plan { seed, cast: Cast.stock() }) }

pub fn offer_in(outcome: Outcome) -> Creature { outcome.offer else panic("there's an offer") }
pub fn offer_of(session: Studio) -> Creature { offer_in(session.outcome) }

// Each "k" keeps and each "d" discards. Returns the creatures that were judged.
pub fn judge_each(edit session: Studio, verdicts: Str) -> ignorable List<Creature> {
  var judged = List<Creature>()
  for letter in verdicts.bytes {
    judged.push(offer_of(session))
    session.judge(if letter == 'k' { :keep } else { :discard })
  }

  judged
}

// What the rules make of those verdicts on a fresh page.
pub fn model_after(verdicts: Str) -> Studio {
  var model = new_studio("amber fox")
  judge_each(edit model, verdicts)
  model
}

pub fn offer_after(verdicts: Str) -> Creature { offer_of(model_after(verdicts)) }

pub fn save_text(session: Studio) -> Text {
  json.encode(Snapshot { plan: session.plan, outcome: session.outcome })
}

pub fn reloaded(session: Studio) -> Studio {
  saved = json.decode<Snapshot>(save_text(session))
  Studio.resume(saved.plan, saved.outcome)
}

pub fn all_ticked() -> Brief {
  var brief = Brief.of(:usual)
  for form in all_forms() { brief = brief.with_tick(form, true) }
  brief
}

pub fn creature_of(genome: Genome) -> Creature {
  Creature { name: "", genome, stamp: stamp_of(genome), parents: [] }
}

pub fn stock_monster(member: Member) -> Creature {
  :bred(genome) = member.look else panic("a stock monster is bred")
  Creature { name: member.name, genome, stamp: member.stamp, parents: [] }
}

pub fn stock_genes(index: Int) -> Genome { stock_monster(Cast.stock().members[index]).genome }

// Keeps a creature for each list of parents. They're named A, B, C and so on.
pub fn family_of(parents_of_each: [List<Int>]) -> Family {
  var kin = Family()
  for i, parents in parents_of_each {
    genes = Genome { genes: [Gene { form: i * 10 }; 8] }
    kin.keep(Creature {
      name: "ABCDEFGHIJ"[i..i + 1],
      genome: genes,
      stamp: Stamp { words: [0; 128] },
      parents,
    })
  }

  kin
}

// A picture with those two readings, and nothing on its card.
pub fn scan_with(stamp: Stamp, filled: Stamp) -> Scan {
  Scan { stamp, filled, edge: Outline { width: 0, height: 0, loops: [] } }
}

pub fn drawing_of(creature: Creature) -> Text { path_of(figure_of(creature.genome)) }

// The rows are separated by spaces, and each digit is a level in ninths.
pub fn contrast_of(rows: Str) -> Contrast {
  width = rows.cut(' ').0.size
  levels = rows.replace(" ", "").bytes.map(digit => u8(Int(digit - '0') * 255 / 9))
  Contrast { width, height: levels.size / width, levels, is_opacity: false }
}
