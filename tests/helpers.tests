// What several test files share.

import ../notations { Notation, english, german }

// Each of these takes the other's decimal mark for a group mark.
pub const both: List<Notation> = [english, german]

// The tests' own list, which the code's is checked against.
pub const dashes =
  "-\u{2010}\u{2011}\u{2012}\u{2013}\u{2014}\u{2015}\u{2212}\u{fe58}\u{fe63}\u{ff0d}"
