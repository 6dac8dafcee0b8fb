// What `rewrite` returns, and how that becomes one column of text.

part of digit_detective

pub data Report {
  // One for each entry, in the same order.
  outcomes: List<Outcome>,
  // The candidates that no entry contradicts, in the order that they were given.
  survivors: List<Notation>,
  // The entries that settled the question. By themselves they rule out all the other candidates.
  clues: List<Clue>,
  // Each entry's unit as it was listed, or none.
  units: List<Text?>,
  // Whether the numbers in `outcomes` are written with their units.
  shows_units: Bool = false,
} where units.size == outcomes.size

// The first entry of a batch that the survivors disagree on.
pub data Ambiguity { index: Size, readings: List<Reading> }

pub Ambiguity is Shown {
  fn text(self) -> Text {
    choices = @readings.map(reading => "{reading.text} if it's {reading.notation}")
    "the entry at index {@index} is {choices.join(", or ")}"
  }
}

// A unit, and the place in the batch of a number that carries it.
pub data UnitUse { index: Size, unit: Text }

// The first number of a batch that has a unit, and the first that has another.
pub data MixedUnits { first: UnitUse, other: UnitUse }

pub MixedUnits is Shown {
  fn text(self) -> Text {
    named = [@first, @other].map(found => quoted_at(found.unit, found.index))
    "the numbers have different units: {named.join(" and ")}"
  }
}

// Returns the whole batch as text, with "" for a blank entry and each label in its row. It fails if
// any entry is ambiguous, or else if two numbers have different units that the text doesn't show.
pub fn Report.texts(self) -> List<Text> fails Ambiguity | MixedUnits {
  claim (fails Ambiguity { .. }) == @outcomes.any(outcome => outcome is :ambiguous(_))
  claim if fails Ambiguity { index, readings } {
    @outcomes.find_where(outcome => outcome is :ambiguous(_)) == index
      and @outcomes[index] == :ambiguous(readings)
  }

  claim fails
    == (@outcomes.any(outcome => outcome is :ambiguous(_))
      or (not @shows_units and @has_mixed_units()))
  claim if fails MixedUnits { first, other } { @are_first_to_differ(first, other) }

  claim if succeeds {
    result.size == @outcomes.size and every index, outcome in @outcomes {
      if outcome is :converted(text) | :label(text) {
        result[index] == text
      } else {
        result[index] == ""
      }
    }
  }

  var texts = List<Text>()
  for index, outcome in @outcomes {
    match outcome {
      :converted(text) | :label(text) => texts.push(text)
      :blank => texts.push("")
      :ambiguous(readings) => fail Ambiguity { index, readings }
    }
  }

  if not @shows_units and @mixed_units() is some(mixed) { fail mixed }
  texts
}

fn Report.mixed_units(self) -> MixedUnits? {
  claim (result is not none) == @has_mixed_units()
  claim if result is some(mixed) { @are_first_to_differ(mixed.first, mixed.other) }

  first = try @first_unit_except(none)
  MixedUnits { first, other: try @first_unit_except(first.unit) }
}

fn Report.first_unit_except(self, known: Text?) -> UnitUse? {
  for index, found in @units {
    if found is some(unit) and found != known and @outcomes[index] is :converted(_) {
      return UnitUse { index, unit }
    }
  }

  none
}

// The unit of the entry at this index, if that entry is a converted number.
pub spec fn Report.unit_of_number(self, index: Int) -> Text? {
  if 0 <= index < @outcomes.size and @outcomes[index] is :converted(_) {
    @units[index]
  } else {
    none
  }
}

pub spec fn Report.has_mixed_units(self) -> Bool {
  any one in 0..@outcomes.size {
    any other in 0..@outcomes.size {
      @unit_of_number(one) is some(a) and @unit_of_number(other) is some(b) and a != b
    }
  }
}

pub spec fn Report.are_first_to_differ(self, first: UnitUse, other: UnitUse) -> Bool {
  @unit_of_number(first.index) == first.unit
    and @unit_of_number(other.index) == other.unit
    and first.index < other.index
    and first.unit != other.unit
    and every index in 0..other.index {
      @unit_of_number(index) is none
        or (index >= first.index and @unit_of_number(index) == first.unit)
    }
}
