// Trims the units and labels that the caller listed, and looks them up.

import ./characters { is_padding }
import ./definitions/cleaning { trimmed }
import ./definitions/grammar { chars_of }
import ./types { Term }

pub fn terms_of(list: [Str]) -> List<Term> {
  claim result.size == list.size and every at, term in result {
    term.listed == list[at] and term.chars == trimmed(chars_of(list[at]))
  }

  list.map(listed => Term { listed, chars: trim(listed.char_list()) })
}

// Returns the text without the padding at its ends.
pub fn trim(text: [Char]) -> [Char] {
  claim result == trimmed(text)

  first = text.find_where(char => not is_padding(char)) else return []
  last = text.find_last_where(char => not is_padding(char)) else return []
  text[first..last + 1]
}

// Finds a term by its characters, in a time that doesn't grow with the list.
pub type TermIndex { pub readonly terms: [Term], listed_by_chars: Map<List<Char>, Text> }
  claim every term in @terms { @listed_by_chars.has(term.chars) }
  claim every chars, listed in @listed_by_chars {
    any term in @terms { term.chars == chars and term.listed == listed }
  }

pub fn TermIndex.new(terms: [Term]) -> TermIndex {
  claim result.terms == terms

  var listed_by_chars = Map<List<Char>, Text>()
  for term in terms { _ = listed_by_chars.get_or_insert(term.chars, term.listed) }
  TermIndex { terms, listed_by_chars }
}

// Returns the first term that has just these characters, as it was listed.
pub fn TermIndex.find(self, chars: [Char]) -> Str? {
  claim if result is some(listed) {
    any term in @terms { term.chars == chars and term.listed == listed }
  } else {
    every term in @terms { term.chars != chars }
  }

  (try @listed_by_chars.get(chars))[..]
}
