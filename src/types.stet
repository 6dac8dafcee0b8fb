// The data that the code and the definitions both speak of. It has no functions, so sharing it
// shares no logic.

// `bare` is all that the notations get to see: a number without its unit, nothing for a label, and
// any other entry as it stands. `unit_start` counts the characters before a number's unit.
pub data Cell { bare: Text, unit: Text? = none, unit_start: Size = 0, label: Text? = none }

// A unit or a label. `listed` is what reports give, and `chars` is what an entry has to match.
pub data Term { listed: Text, chars: List<Char> }

// The side of the digits that a unit is on.
pub type Side = before | after

// Where spaces may be added to keep a number from being misread, in the order that they're tried.
pub table Spacing | before_mark: Bool | beside_sign: Bool {
  tight           | false             | false
  from_mark       | true              | false
  from_sign       | false             | true
  from_both       | true              | true
}
