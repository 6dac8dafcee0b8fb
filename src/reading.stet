// What becomes of one entry. The code and the definitions share these, as they do types.stet.
// They're public, so they have to stay in this module, or a program that saves them stops
// compiling.

// What an entry would become if it were in the notation with this name.
pub data Reading { notation: Text, text: Text }

// An ambiguous entry has a reading for each surviving notation. A label is named as it was listed.
pub type Outcome = converted(Text) | ambiguous(List<Reading>) | blank | label(Text)
