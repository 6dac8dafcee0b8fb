// Shows that a text's codes give the characters that a loop over it does.

part of grammar

proof fn codes_are_chars(text: Str) {
  require text.size <= max_text_size

  claim utf8_chars(text).map(char_with_code) == text.chars.remaining()
}
