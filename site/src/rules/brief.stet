// Which forms the artist allows.
import json { Json }
import ../anatomy/forms { Form, all_forms, form_of }
import ./genome { Gene, Genome, Locks, Part }

pub type Brief { ticked: List<Form> }
  // Every part has a form to take.
  claim every part in Part.all {
    any form in @ticked { form.part() == part }
  }
  // The ticks are always in the same order, so it doesn't matter how they were reached.
  claim @ticked == all_forms().filter(form => @ticked.has(form))

pub Brief is Json

pub table Preset | label: Str {
  usual          | "Usual"
  beast          | "Beast"
  flier          | "Flier"
  serpent        | "Serpent"
  swimmer        | "Swimmer"
}

// What a preset doesn't name is as in Usual.
pub fn Preset.ticks(self, form: Form) -> Bool {
  is_wing = form is :back(:bat_wing | :feathers | :fly_wings)
  match (self, form) {
    (:beast, :forelimbs(limbs)) => limbs is :paws | :hooves | :pillars
    (:beast, :hindlimbs(limbs)) => limbs is :paws | :hooves | :pillars
    (:beast, :back(_)) => not is_wing
    (:flier, :back(_)) => is_wing
    (:serpent, :body(body)) => body == :sinuous
    (:serpent, :forelimbs(limbs)) => limbs == :absent
    (:serpent, :hindlimbs(limbs)) => limbs == :absent
    (:serpent, :tail(tail)) => tail != :stub
    (:swimmer, :forelimbs(limbs)) => limbs == :flippers
    (:swimmer, :hindlimbs(limbs)) => limbs is :flippers | :absent
    (:swimmer, :horns(horns)) => horns is :absent | :frill | :lure
    (:swimmer, :back(back)) => back is :bare | :sail | :spikes | :shell
    (:swimmer, :tail(tail)) => tail is :fin | :forked
    else => form.special() is none
  }
}

// This shows that no preset leaves a part without a form.
spec fn one_ticked(preset: Preset, part: Part) -> Form {
  match (preset, part) {
    (_, :body) => :body(:sinuous)
    (_, :neck) => :neck(:stout)
    (_, :head) => :head(:muzzle)
    (_, :horns) => :horns(:frill)
    (:serpent, :forelimbs) => :forelimbs(:absent)
    (:swimmer, :forelimbs) => :forelimbs(:flippers)
    (_, :forelimbs) => :forelimbs(:paws)
    (:serpent | :swimmer, :hindlimbs) => :hindlimbs(:absent)
    (_, :hindlimbs) => :hindlimbs(:paws)
    (:flier, :back) => :back(:feathers)
    (_, :back) => :back(:bare)
    (_, :tail) => :tail(:fin)
  }
}

pub fn Brief.of(preset: Preset) -> Brief {
  claim every form: Form { result.has(form) == preset.ticks(form) }

  prove every part in Part.all {
    one_ticked(preset, part).part() == part and preset.ticks(one_ticked(preset, part))
  }

  Brief { ticked: all_forms().filter(form => preset.ticks(form)) }
}

// Returns none for a custom brief.
pub fn Brief.preset(self) -> Preset? { Preset.all.first_where(preset => Brief.of(preset) == self) }

pub fn Brief.label(self) -> Text { @preset()?.label else "Custom" }

pub fn Brief.has(self, form: Form) -> Bool { @ticked.has(form) }

pub fn Brief.allows(self, part: Part, gene: Gene) -> Bool { @has(form_of(part, gene)) }

// A lock beats the brief.
pub fn Brief.admits(self, genome: Genome, locks: Locks) -> Bool {
  claim result == (every part: Part { locks.has(part) or @allows(part, genome.gene(part)) })

  Part.all.all(part => locks.has(part) or @allows(part, genome.gene(part)))
}

pub fn Brief.forms_for(self, part: Part) -> List<Form> {
  @ticked.filter(form => form.part() == part)
}

// The part's other ticked forms, as the brief lists them, going round from this one.
pub fn Brief.forms_after(self, form: Form) -> List<Form> {
  claim every other: Form {
    result.has(other) == (other != form and other.part() == form.part() and @has(other))
  }

  listed = all_forms()
  at = listed.find(form) else panic("every form is listed")
  (listed[at..] + listed[..at]).filter(
    other => other != form and other.part() == form.part() and @has(other)
  )
}

pub fn Brief.is_last_tick(self, form: Form) -> Bool {
  @has(form) and @ticked.all(other => other == form or other.part() != form.part())
}

// A part's last tick can't be removed.
pub fn Brief.with_tick(self, form: Form, is_ticked: Bool) -> Brief {
  claim has_set_tick(result, self, form, is_ticked)

  if @is_last_tick(form) { return self }
  Brief { ticked: all_forms().filter(other => if other == form { is_ticked } else { @has(other) }) }
}

// That one tick is all that changes, and it's refused only if its part would have no other.
pub spec fn has_set_tick(now: Brief, was: Brief, form: Form, is_ticked: Bool) -> Bool {
  has_another = any other: Form {
    other != form and other.part() == form.part() and was.has(other)
  }

  now.has(form) == (is_ticked or not has_another)
    and (every other: Form { other == form or now.has(other) == was.has(other) })
}

// Shares a random gene's form dial among the ticked forms. Usual's are the ones that the dial
// already chooses from, so that leaves the gene as it is.
pub fn Brief.fitted(self, part: Part, gene: Gene) -> Gene {
  claim @allows(part, result)

  gene.pick(@forms_for(part)).given_to(gene)
}

// Briefs that have the same ticks are the same brief, so they breed the same creatures.
pub proof fn only_the_ticks_matter(one: Brief, other: Brief) {
  require every form: Form { one.has(form) == other.has(form) }
  claim identical(one, other)

  filter_same(all_forms(), form => one.ticked.has(form), form => other.ticked.has(form))
}
