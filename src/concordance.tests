type Word = a | b | c  // With only three, runs often repeat.

fn plain_search(posts: [List<Word>], quote: [Word]) -> Position? {
  for post, words in posts {
    for word in 0..words.size {
      if words[word..].first_items(quote.size) == quote { return Position { post, word } }
    }
  }

  none
}

fn written(words: [Word], separator: Str) -> Body {
  Body.new(words.map(word => word.name).join(separator))
}

test "a search finds the first place that a plain one does" (
  posts: List<List<Word>>,
  first: Word,
  rest: List<Word>,
) {
  quoted = [first] + rest.first_items(4)
  bodies = posts.map(words => written(words, " ")) + [written(quoted, "\n> ")]
  index = Concordance.new(bodies)

  quote = Passage { post: posts.size, words: Span { start: 0, end: quoted.size } }
  found = index.search(bodies, quote, Position { post: 0, word: 0 }, posts.size, _ => true)
  expect found?.start() == plain_search(posts, quoted)
}
