// Why `rewrite` fails, and the checks on its notations, units and labels.

part of digit_detective

pub type Refusal =
  | no_candidates
  | flawed_notation(Text, Flaw)
  | flawed_unit(Text, UnitFlaw)
  | flawed_label(Text, LabelFlaw)
  | conflict(Conflict)

pub Refusal is Shown {
  fn text(self) -> Text {
    match self {
      :no_candidates => "there are no candidate notations"
      :flawed_notation(name, flaw) => "the notation {name} can't be used: {flaw.description}"
      :flawed_unit(listed, flaw) => "the unit {quoted(listed)} can't be used: {flaw.description}"
      :flawed_label(listed, flaw) => "the label {quoted(listed)} can't be used: {flaw.description}"
      :conflict(found) => "{found}"
    }
  }
}

fn refuse_if_flawed(given: Notation) fails Refusal {
  claim fails == not is_usable(given)

  if given.flaw() is some(flaw) { fail :flawed_notation(given.name, flaw) }
}

fn refuse_flawed_terms(units: [Term], labels: [Term], given: [Notation]) fails Refusal {
  proved require given.all(is_usable)

  claim if units.find_where(term => not is_usable_unit(term.chars, given)) is some(at) {
    fails :flawed_unit(listed, _) and listed == units[at].listed
  } else if labels.find_where(term => not is_usable_label(term, units, given)) is some(at) {
    fails :flawed_label(listed, _) and listed == labels[at].listed
  } else {
    succeeds
  }

  for term in units {
    if unit_flaw(term.chars, given) is some(flaw) { fail :flawed_unit(term.listed, flaw) }
  }

  for term in labels {
    if label_flaw(term, units, given) is some(flaw) { fail :flawed_label(term.listed, flaw) }
  }
}
