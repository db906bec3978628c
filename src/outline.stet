// Draws the thread as a tree, with one row for each message.
//
// An only reply goes straight below its parent, so a long exchange doesn't drift to the right.
import ./discussion { Discussion }
import ./page { Row }
import ./row_rules { start_count }
import ./thread { Post }

// The tree may take a quarter of the screen, at two columns for each fork.
const columns_per_fork = 8

// The lines to the left of a branch, one for each fork above it.
type Rails {
  // The outermost forks, for which there's no room.
  hidden: Int = 0,
  // Whether each of the others has a later branch, which its line runs on to.
  continues: List<Bool> = [],
}

fn Rails.add_fork(edit self, has_later_branch: Bool, max_forks: Int) {
  @continues.push(has_later_branch)
  if @continues.size > max_forks {
    _ = @continues.remove(0)
    @hidden += 1
  }
}

fn Rails.draw(self, starts_branch: Bool) -> Text {
  var drawn = if @hidden > 0 { "+{@hidden} " } else { "" }
  for fork, continues in @continues {
    drawn.add(rail(starts_branch and fork == @continues.size - 1, continues))
  }

  drawn
}

table rail(is_fork: Bool, continues: Bool) -> Str {
  true  | true  => "├─"
  true  | false => "└─"
  false | true  => "│ "
  false | false => "  "
}

fn bullet(post: Post) -> Str {
  if post.parent is none { "◆ " } else { "• " }
}

// Returns what a message's row says after its sender's name.
pub fn wording(whole: Discussion, post: Size, columns: Size) -> Text {
  gist = whole.gist(post).map(words => whole.preview(words, columns)) else ""
  if whole.thread.posts[post].is_orphan { "(parent missing) {gist}" } else { gist }
}

pub fn rows(whole: Discussion, columns: Size) -> List<Row> {
  claim every row in result {
    row.kind is :entry and row.post < whole.bodies.size and row.words.size() == 0
  }

  claim every post in 0..whole.bodies.size { start_count(result, post) == 1 }

  posts = whole.thread.posts
  var rails = List.filled(posts.size, Rails {}), entries = List<Row>()
  order = whole.thread.reading_order
  for at, index in order {
    invariant every post in 0..posts.size {
      start_count(entries, post) == order[..at].count_of(post)
    }

    post = posts[index]
    var starts_branch = false
    if post.parent is some(parent) {
      rails[index] = rails[parent]
      starts_branch = whole.replies[parent].size > 1
      if starts_branch {
        rails[index].add_fork(
          whole.replies[parent].last() != index,
          max(columns / columns_per_fork, 1),
        )
      }
    }

    entries.push(Row {
      kind: :entry,
      post: index,
      lead: "{rails[index].draw(starts_branch)}{bullet(post)}",
      name: post.message.sender,
      text: wording(whole, index, columns),
      trailer: page.date_label(post.message.date),
    })
  }

  entries
}
