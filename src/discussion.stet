// Everything that's known about the messages, whatever the screen shows of it.
import ./body { Body, Span }
import ./concordance { Passage }
import ./mail { Message }
import ./quotes { Repeat }
import ./thread { Thread }
import ./typeset

const max_greeting_words = 3

// Each list has an item for each of the thread's posts.
pub type Discussion {
  pub readonly thread: Thread,
  pub readonly replies: List<List<Size>>,
  pub readonly bodies: List<Body>,
  // What each of a post's paragraphs repeats.
  pub readonly repeats: List<List<Repeat?>>,
}

pub fn Discussion.new(messages: [Message]) -> Discussion {
  whole = Thread.new(messages)
  bodies = whole.posts.map(post => Body.new(post.message.text))
  repeats = quotes.find_repeats(whole.posts, bodies)
  Discussion { replies: whole.replies(), thread: whole, bodies, repeats }
}

pub fn Discussion.sender(self, post: Size) -> Str { @thread.posts[post].message.sender }

// Returns the paragraph that best stands for a post.
pub fn Discussion.gist(self, post: Size) -> Passage? {
  said = @bodies[post].paragraphs.filter(paragraph => paragraph.is_own_remark())
  @first_after_greeting(said.map(paragraph => Passage { post, words: paragraph.words }))
}

// Returns the passage that best stands for some quoted paragraphs, which all have to be repeats.
pub fn Discussion.gist_of_fold(self, post: Size, paragraphs: Span) -> Passage {
  repeats = @repeats[post][paragraphs.start..paragraphs.end].filter_map(repeat => repeat)
  @first_after_greeting(quotes.addressed_remarks(@bodies, repeats)) else repeats[0].origin
}

fn Discussion.first_after_greeting(self, passages: [Passage]) -> Passage? {
  if passages is [first, second, ..] and first.words.size() <= max_greeting_words {
    if @bodies[first.post].text_of(first.words).ends_with(",") { return second }
  }

  passages.first()
}

// Returns a passage on one line, with … wherever it cuts into a sentence.
pub fn Discussion.preview(self, passage: Passage, columns: Size) -> Text {
  source = @bodies[passage.post]
  before = if source.is_between_sentences(passage.words.start) { "" } else { "…" }
  after = if source.is_between_sentences(passage.words.end) { "" } else { "…" }
  "{before}{typeset.preview(source, passage.words, columns)}{after}"
}
