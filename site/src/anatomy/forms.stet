// The kinds that each part comes in, such as antlers or ears.
import json { Json }
import ../rules/genome { Gene, Part, Special, absent_gene, dial_steps }
import ./arms { ArmForm }
import ./back { BackForm }
import ./body { BodyForm }
import ./head { HeadForm }
import ./horns { HornForm }
import ./legs { LegForm }
import ./neck { NeckForm }
import ./tail { TailForm }

pub type Form =
  | body(BodyForm)
  | neck(NeckForm)
  | head(HeadForm)
  | horns(HornForm)
  | forelimbs(ArmForm)
  | hindlimbs(LegForm)
  | back(BackForm)
  | tail(TailForm)

pub Form is Json

pub fn all_forms() -> List<Form> {
  claim every form: Form { result.has(form) }

  BodyForm.all.map(form => Form.body(form))
    + NeckForm.all.map(form => Form.neck(form))
    + HeadForm.all.map(form => Form.head(form))
    + HornForm.all.map(form => Form.horns(form))
    + ArmForm.all.map(form => Form.forelimbs(form))
    + LegForm.all.map(form => Form.hindlimbs(form))
    + BackForm.all.map(form => Form.back(form))
    + TailForm.all.map(form => Form.tail(form))
}

pub fn form_of(part: Part, gene: Gene) -> Form {
  claim result.part() == part

  match part {
    :body => :body(gene.pick(BodyForm.all))
    :neck => :neck(gene.pick(NeckForm.all))
    :head => :head(gene.pick(HeadForm.all))
    :horns => :horns(HornForm.of(gene))
    :forelimbs => :forelimbs(ArmForm.of(gene))
    :hindlimbs => :hindlimbs(LegForm.of(gene))
    :back => :back(gene.pick(BackForm.all))
    :tail => :tail(gene.pick(TailForm.all))
  }
}

pub fn Form.part(self) -> Part {
  match self {
    :body(_) => :body
    :neck(_) => :neck
    :head(_) => :head
    :horns(_) => :horns
    :forelimbs(_) => :forelimbs
    :hindlimbs(_) => :hindlimbs
    :back(_) => :back
    :tail(_) => :tail
  }
}

pub fn Form.label(self) -> Text {
  match self {
    :body(form) => form.label
    :neck(form) => form.label
    :head(form) => form.label
    :horns(form) => form.label
    :forelimbs(form) => form.label
    :hindlimbs(form) => form.label
    :back(form) => form.label
    :tail(form) => form.label
  }
}

pub fn Form.special(self) -> Special? {
  match self {
    :forelimbs(:flippers) | :hindlimbs(:flippers) => :flippers
    :horns(:absent) | :forelimbs(:absent) | :hindlimbs(:absent) => :absent
    else => none
  }
}

// A gene of this form, with that gene's proportions.
pub fn Form.given_to(self, gene: Gene) -> Gene {
  claim form_of(@part(), result) == self

  if form_of(@part(), gene) == self { return gene }
  if @special() == :absent { return absent_gene }
  for form in 0..dial_steps {
    recast = Gene { ..gene, form, special: @special() }
    if form_of(@part(), recast) == self { return recast }
  }

  panic("every form has a gene")
}
