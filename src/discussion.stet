// Everything that's known about the messages, whatever the screen shows of it.
import ./body { Body, Span }
import ./mail { Message }
import ./thread { Thread }

// Each list has an item for each of the thread's posts.
pub type Discussion {
  pub readonly thread: Thread,
  pub readonly replies: List<List<Size>>,
  pub readonly bodies: List<Body>,
}

pub fn Discussion.new(messages: [Message]) -> Discussion {
  whole = Thread.new(messages)
  bodies = whole.posts.map(post => Body.new(post.message.text))
  Discussion { replies: whole.replies(), thread: whole, bodies }
}

pub fn Discussion.sender(self, post: Size) -> Str { @thread.posts[post].message.sender }

// Returns the paragraph that best stands for a post: the first that says more than hello.
pub fn Discussion.gist(self, post: Size) -> Span? {
  source = @bodies[post]
  said = source.paragraphs.filter(each => each.depth == 0 and each.role is :remark)
  if said is [first, second, ..] and is_greeting(source, first.words) { return second.words }
  said.first()?.words
}

fn is_greeting(source: Body, words: Span) -> Bool {
  words.size() <= 3 and source.text_of(words).ends_with(",")
}
