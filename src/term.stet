// A unit or a label that the caller listed.

import ./sign { is_padding }

// `listed` is what reports give, and `chars` is what an entry has to match.
pub data Term { listed: Text, chars: List<Char> }

pub fn Term.new(listed: Str) -> Term { Term { listed, chars: trim(listed.char_list()) } }

// Returns the text without the padding at its ends.
pub fn trim(text: [Char]) -> [Char] {
  first = text.find_where(char => not is_padding(char)) else return []
  last = text.find_last_where(char => not is_padding(char)) else return []
  text[first..last + 1]
}
