// What a search looks for, and where that stands in a text.
//
// A phrase is compared word by word, and never with what's between the words. So it's found in the
// same words however they're wrapped and quoted.
import unicode
import ./body { Span }
import ./conventions
import ./splitting

const quote_marks = ascii_set("> ")

pub type Phrase {
  // Each of its words, as `fold` returns it.
  pub readonly keys: List<Text>,
  // Whether it has a space at that end. If not, it may start or end inside a word.
  starts_word: Bool,
  ends_word: Bool,
} where keys.size > 0

// Returns none if nothing but spaces was typed.
pub fn Phrase.parse(typed: Str) -> Phrase? {
  // Quote marks with a space after them count as a space, but those in ">= 5" are its first word.
  marks = typed[..typed.bytes.skip(0, quote_marks)]
  start = if typed[marks.size..].is_blank() { 0 } else { marks.find_last(' ') else 0 }
  words = splitting.find_words(typed, start)
  Phrase {
    starts_word: (try words.first()).start > 0,
    ends_word: (try words.last()).end < typed.size,
    keys: words.map(word => fold(typed[word.start..word.end])),
  }
}

// Whether a word of a sender's name starts with `typed`. Punctuation ends a word here, as it does
// in "Jean-Luc" or an address.
pub fn starts_word_in(name: Str, typed: Str) -> Bool {
  (folded, key) = (fold(name), fold(typed))
  var starts_word = true
  for (at, char) in unicode.char_indices(folded) {
    if starts_word and folded[at..].starts_with(key) { return true }
    starts_word =
      char.is_space() or unicode.is_punctuation_or_symbol(char) or conventions.is_unspaced(char)
  }

  false
}

// Returns a word without the differences that a search ignores.
pub fn fold(word: Str) -> Text {
  if word.is_ascii() { return word.lower_ascii() }

  var folded = ""
  for char in unicode.name_key(word).chars {
    // Unicode's lower case of the Turkish İ is an i with a second dot.
    if char != '\u{307}' or not folded.ends_with("i") { folded.push_char(plain(char)) }
  }

  folded
}

table plain(char: Char) -> Char {
  '‘' or '’' or '‚' or '‛'        => '\''
  '“' or '”' or '„' or '\u{201f}' => '"'
  'ı'                             => 'i'
  else                            => char
}

// Returns where the phrase's word at `offset` starts in a folded word of the text.
fn Phrase.find_in_word(self, offset: Size, folded: Str) -> Int? {
  key = @keys[offset]
  match (offset > 0 or @starts_word, offset < @keys.size - 1 or @ends_word) {
    (true, true) => if folded == key { 0 } else { none }
    (true, false) => if folded.starts_with(key) { 0 } else { none }
    (false, true) => folded.strip_suffix(key)?.size
    (false, false) => folded.bytes.find_bytes(key)
  }
}

// Whether a word of the text can be the phrase's word at `offset`.
pub fn Phrase.fits(self, offset: Size, word: Str) -> Bool {
  @find_in_word(offset, fold(word)) is not none
}

// Whether the phrase starts in the word at `first`. `words` has each word's bytes in `text`.
pub fn Phrase.is_at(self, text: Str, words: [Span], first: Size) -> Bool {
  claim result
    == (first + @keys.size <= words.size and every offset in 0..@keys.size {
      text.bytes.slice(words[first + offset].start, words[first + offset].end)?.utf8() is some(word)
        and @fits(offset, word)
    })

  if first + @keys.size > words.size { return false }

  for offset in 0..@keys.size {
    word = words[first + offset]
    if not @fits(offset, text[word.start..word.end]) { return false }
  }

  true
}

// Returns the bytes of the match that starts in the word at `first`.
pub fn Phrase.bytes_at(self, text: Str, words: [Span], first: Size) -> Span {
  last = @keys.size - 1
  Span {
    start: @bytes_in(0, text, words[first]).start,
    end: @bytes_in(last, text, words[first + last]).end,
  }
}

// Folding can change a character's size, so this counts its way to the match, by whole graphemes.
fn Phrase.bytes_in(self, offset: Size, text: Str, word: Span) -> Span {
  written = text[word.start..word.end]
  start = @find_in_word(offset, fold(written)) else panic("the phrase is there")
  end = start + @keys[offset].size
  if written.is_ascii() {
    return Span { start: word.start + start, end: word.start + end }
  }

  var found = Span { ..word, end: word.start }, passed = 0
  for grapheme in unicode.graphemes(written) {
    if passed >= end { break }
    if passed <= start { found.start = found.end }
    found.end += grapheme.size
    passed += fold(grapheme).size
  }

  found
}
