// Recognizes a greeting, such as "Hi Ann and Carla,".
import ./body { Span }
import ./conventions { has_prose, has_sentence_break, is_capitalized }

// A greeting that's only known by its comma has no more words, with all of its names as one.
const max_greeting_words = 3

const stops = ascii_set(",.!:")

const hellos = ["hi", "hello", "hey", "dear"]
const times_of_day = ["morning", "afternoon", "evening"]
const groups = ["all", "everyone", "everybody", "folks", "team", "there"]
const joiners = ["and", "&", "und", "et", "y"]

// Whether these words of a text are on one line, and only say hello and to whom.
pub fn is_greeting(text: Str, words: [Span]) -> Bool {
  line = text[words[0].start..words[words.size - 1].end]

  // Few texts start or end as a greeting does, and that's quick to see.
  (line.ends_with(",") or count_hello_words(line) > 0)
    and not line.has('\n')
    and only_greets(line, words.map(word => text[word.start..word.end]))
}

fn only_greets(line: Str, words: [Str]) -> Bool {
  has_comma = line.ends_with(",")
  if has_prose(words) { return false }
  if has_comma and words.size <= max_greeting_words { return true }
  if has_sentence_break(words) { return false }

  first_name = (words.find_last_where(word => not is_addressee(word)) else 0) + 1
  if has_comma { return first_name < max_greeting_words }

  // After a comma, what looks like another name may be the reply, as in "Hi Ann, Approved."
  hello_size = count_hello_words(line)
  first_name <= hello_size and not words[hello_size..].any(word => word.ends_with(","))
}

// Returns how many of the first words are a hello, such as "Hi" or "Good morning".
fn count_hello_words(text: Str) -> Size {
  first = text.words().first() else return 0
  if is_one_of(first, hellos) { return 1 }
  is_good = first.equals_no_case_ascii("good")
  if is_good and is_one_of(text.words().get(1) else "", times_of_day) { 2 } else { 0 }
}

fn is_one_of(word: Str, known: [Str]) -> Bool {
  bare = word.trim_chars(stops)
  known.any(each => bare.equals_no_case_ascii(each))
}

// Whether a word could be in a list of people, such as "Ann, dear Bob and team".
fn is_addressee(word: Str) -> Bool {
  bare = word.trim_chars(stops)
  (is_capitalized(bare) and bare is not "Yes" | "No")
    or groups.has(bare)
    or joiners.has(bare)
    or hellos.has(bare)
}
