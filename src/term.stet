// A unit or a label that the caller listed.

import ./cleaning { trimmed }
import ./grammar { chars_of }
import ./sign { is_padding }

// `listed` is what reports give, and `chars` is what an entry has to match.
pub data Term { listed: Text, chars: List<Char> }

pub spec fn are_as_listed(terms: [Term]) -> Bool {
  every term in terms { term.chars == trimmed(chars_of(term.listed)) }
}

pub fn terms_of(list: [Str]) -> List<Term> {
  claim result.size == list.size and every at, term in result {
    term.listed == list[at] and term.chars == trimmed(chars_of(list[at]))
  }

  list.map(listed => Term { listed, chars: trim(listed.char_list()) })
}

// Returns the text without the padding at its ends.
pub fn trim(text: [Char]) -> [Char] {
  claim result == trimmed(text)

  first = text.find_where(char => not is_padding(char)) else return []
  last = text.find_last_where(char => not is_padding(char)) else return []
  text[first..last + 1]
}
