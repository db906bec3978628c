// Works out which message replies to which, and the order in which they were written and are read.
import ./doubles { are_shown_once, without_copies }
import ./mail { Message }

pub data Post {
  message: Message,
  // The nearest ancestor that's in the thread, as an index of `Thread.posts`.
  parent: Size?,
  // Whether the message that this one directly replies to couldn't be made its parent.
  is_orphan: Bool,
}

// Returns the post that this one replies to, and never an ancestor that has taken its place.
pub fn Post.direct_parent(self) -> Size? {
  if @is_orphan { none } else { @parent }
}

pub type Thread {
  // In the order of writing, so a lower index means an earlier message.
  pub readonly posts: List<Post>,
  // The indexes of the posts, with each one followed by all that descends from it.
  pub readonly reading_order: List<Size>,
}
  // A reply comes after its parent, so there are no circles.
  claim every index, post in @posts {
    if post.parent is some(parent) { parent < index }
  }

  // Every post is read exactly once.
  claim @reading_order.size == @posts.size
  claim every index in 0..@posts.size { @reading_order.count_of(index) == 1 }

pub fn Thread.new(messages: [Message]) -> Thread {
  claim are_shown_once(messages, result.posts.map(post => post.message))

  posts = link(in_writing_order(without_copies(messages)))
  Thread { reading_order: reading_order(posts), posts }
}

// Returns the direct replies to each post, oldest first.
pub fn Thread.replies(self) -> List<List<Size>> {
  var replies = List.filled(@posts.size, List<Size>())
  for index, post in @posts {
    if post.parent is some(parent) { replies[parent].push(index) }
  }

  replies
}

// Returns the index of the first message that has each id.
fn index_by_id(messages: [Message]) -> Map<Text, Size> {
  var indexes = Map<Text, Size>()
  for index, message in messages {
    if message.id is some(id) and not indexes.has(id) { indexes[id] = index }
  }

  indexes
}

// Returns the nearest of a message's ancestors that's present, and that `is_allowed`.
fn nearest_ancestor(
  message: Message,
  indexes: Map<Text, Size>,
  is_allowed: fn(Size) -> Bool,
) -> Size? {
  for id in reverse message.references {
    if indexes.get(id) is some(index) and is_allowed(index) { return index }
  }

  none
}

// A message that has no date stays after the one that it followed in the input.
fn sorted_by_date(messages: [Message]) -> List<Message> {
  claim is_permutation(result, messages)

  var dates = List<Int>(), date = Int.min_value()
  for message in messages {
    if message.date is some(known) { date = known.micros() }
    dates.push(date)
  }

  sorted_by_keys(messages, dates)
}

// Sorts by date, but a wrong clock can't put a reply before the message that it replies to.
fn in_writing_order(unsorted: [Message]) -> List<Message> {
  claim is_permutation(result, unsorted)

  messages = sorted_by_date(unsorted)
  indexes = index_by_id(messages)
  var ranks = List.filled(messages.size, 0), is_ranked = List.filled(messages.size, false)
  var next_rank = 0
  for index in 0..messages.size {
    // Stopping at a message that has been seen also cuts references that go round in a circle.
    var lineage = List<Size>(), next: Size? = index
    while next is some(current) and not is_ranked[current] {
      is_ranked[current] = true
      lineage.push(current)
      next = nearest_ancestor(messages[current], indexes, ancestor => ancestor != current)
    }

    for member in reverse lineage {
      ranks[member] = next_rank
      next_rank += 1
    }
  }

  sorted_by_keys(messages, ranks)
}

fn sorted_by_keys(messages: [Message], keys: [Int]) -> List<Message> {
  claim is_permutation(result, messages)

  var keyed = List.filled_by(messages.size, index => (keys[index], messages[index]))
  spec unsorted = keyed
  keyed.sort_by(pair => pair.0)
  prove identical(unsorted.map(pair => pair.1), messages)

  // Moving the messages out saves a copy of all their text.
  var sorted = List<Message>()
  spec ordered = keyed.map(pair => pair.1)
  for at, (_, message) in take keyed {
    invariant identical(sorted, ordered[..at])

    sorted.push(message)
  }

  sorted
}

fn link(messages: [Message]) -> List<Post> {
  claim identical(result.map(post => post.message), messages)
  claim every index, post in result {
    if post.parent is some(parent) { parent < index }
  }

  indexes = index_by_id(messages)
  var posts = List<Post>()
  for index, message in messages {
    parent = nearest_ancestor(message, indexes, ancestor => ancestor < index)
    is_orphan =
      message.references.last() is some(id) and (parent is none or indexes.get(id) != parent)
    posts.push(Post { message, parent, is_orphan })
  }

  posts
}

// This doesn't recurse, since a chain of replies can be of any length.
fn reading_order(posts: [Post]) -> List<Size> {
  claim result.size == posts.size
  claim every index in 0..posts.size { result.count_of(index) == 1 }

  var branch_sizes = List.filled(posts.size, 1)
  for index, post in reverse posts {
    if post.parent is some(parent) { branch_sizes[parent] += branch_sizes[index] }
  }

  // Each post takes the next free place in its parent's branch, and leaves room for its own.
  var places = List<Int>(), free_in_branch = List<Int>(), free_at_top = 0
  for index, post in posts {
    edit free = if post.parent is some(parent) { free_in_branch[parent] } else { free_at_top }
    place = copy free
    free += branch_sizes[index]
    places.push(place)
    free_in_branch.push(place + 1)
  }

  var order = List.filled_by(posts.size, index => Size(index))
  order.sort_by(index => places[index])
  order
}
