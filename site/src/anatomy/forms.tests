test "any gene can be given any form, and keeps its proportions" (gene: Gene) {
  for form in all_forms() {
    given = form.given_to(gene)
    expect form_of(form.part(), given) == form
    expect given == absent_gene or Gene { ..given, form: gene.form, special: gene.special } == gene
  }
}

test "every form is listed once, and no two of a part's forms share a name" (form: Form) {
  expect all_forms().count(other => other.part() == form.part() and other.label() == form.label())
    == 1
  expect all_forms().has(form)
}
