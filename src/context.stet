// What the reading of one post goes by. The bodies are passed beside it, since reading a post may
// split its paragraphs.
import ./concordance { Concordance }
import ./findings { Finding }
import ./thread { Post }

pub data Context {
  index: read Concordance,
  posts: [Post],
  // The post that's being read.
  post: Size,
  // The earlier post that stands in for its parent, if that's missing.
  quoter: Size?,
  // The findings of each post before it.
  earlier: [List<Finding?>],
}

pub fn Context.parent(self) -> Size? { @posts[@post].parent }

pub fn Context.direct_parent(self) -> Size? { @posts[@post].direct_parent() }
