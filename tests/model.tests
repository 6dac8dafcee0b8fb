// A slow, plain reader to compare the package with. It calls none of the package's code.

import unicode
import ../notations { Notation, Sign }

// Returns the entry in the form "-1234.50", or none if the notation has no such number. The only
// padding that it knows is white space, and the only dash is "-".
pub fn model_value(entry: Str, notation: Notation) -> Text? {
  for (signs, prefix) in [(notation.positives, ""), (notation.negatives, "-")] {
    for sign in signs {
      if signed_value(entry, sign, notation) is some(value) { return "{prefix}{value}" }
    }
  }

  none
}

fn signed_value(entry: Str, sign: Sign, notation: Notation) -> Text? {
  rest = try unicode.trim(entry).strip_prefix(sign.before.trim())
  body = unicode.trim(try rest.strip_suffix(sign.after.trim()))
  var shape = ""
  for char in body.chars { shape.add(try in_english(char, notation)) }

  if shape == "" or shape == "." or (shape.ends_with(".") and sign.after.has('-')) { return none }

  (whole, after_mark) = shape.cut('.')
  has_lone_zero = whole.split(',').list() is ["0", _]
  if has_lone_zero and after_mark is none and (body.has(',') or body.has('.')) { return none }

  fraction = after_mark else ""
  if fraction.has('.') or fraction.has(',') or not is_whole(whole, notation) { return none }
  whole.replace(",", "") + if fraction == "" { "" } else { ".{fraction}" }
}

fn in_english(char: Char, notation: Notation) -> Text? {
  if char == notation.decimal_mark { return "." }
  if notation.group_marks.has(char) { return "," }
  "{try notation.digits.chars.find(char)}"
}

fn is_whole(whole: Str, notation: Notation) -> Bool {
  pattern = notation.grouping
  groups = whole.split(',').list()
  if groups.size == 1 {
    is_short = whole.size <= pattern.last_size or whole.size < pattern.min_digits
    return is_short
      or whole.starts_with("0")
      or not pattern.is_required
      or notation.group_marks.is_empty()
  }

  1 <= groups[0].size <= pattern.other_size
    and groups[1..groups.size - 1].all(group => group.size == pattern.other_size)
    and groups[groups.size - 1].size == pattern.last_size
}

// Returns the entry's value or its label, and its unit, or none if the entry is unreadable.
pub fn model_value_and_unit(
  entry: Str,
  units: [Str],
  labels: [Str],
  notation: Notation,
) -> (Text, Text?)? {
  text = unicode.trim(entry)
  if labels.has(text) { return (text, none) }
  if model_value(text, notation) is some(value) { return (value, none) }

  for unit in units.sorted_by(unit => -unit.char_count()) {
    for beside in [text.strip_prefix(unit), text.strip_suffix(unit)] {
      if beside is some(rest) and labels.has(unicode.trim(rest)) {
        return (unicode.trim(rest), unit)
      }
    }

    if value_with_unit(text, unit, notation) is some(value) { return (value, unit) }
  }

  none
}

// Tries the unit in each of its four places, with each sign. The only letters are those of ASCII.
fn value_with_unit(text: Str, unit: Str, notation: Notation) -> Text? {
  if unit[unit.size - 1].is_letter() and text.contains("{unit}{notation.decimal_mark}") {
    return none
  }

  for sign in notation.positives + notation.negatives {
    (before, after) = (sign.before.trim(), sign.after.trim())
    for (left, right) in [(unit, ""[..]), (""[..], unit)] {
      if left.starts_with("-") or left.ends_with("-") { continue }
      if right.ends_with(".") and text.contains("{right}-") { continue }
      for layers in [[(left, right), (before, after)], [(before, after), (left, right)]] {
        body = peeled(text, layers) else continue
        if model_value("{before}{body}{after}", notation) is some(value) { return value }
      }
    }
  }

  none
}

fn peeled(text: Str, layers: [(Str, Str)]) -> Text? {
  var rest = text
  for (before, after) in layers {
    inner = try rest.strip_prefix(before)
    rest = unicode.trim(try inner.strip_suffix(after))
  }

  rest
}
