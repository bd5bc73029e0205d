// Why a set of posts makes up just one log, and a save adds one post to it.
part of posts

proof fn make_up_one_log(posts_a: [Post], posts_b: [Post], id: Id, a: SearchLog, b: SearchLog) {
  require make_up_log(posts_a, id, a), make_up_log(posts_b, id, b)
  require is_subset(posts_a, posts_b), is_subset(posts_b, posts_a)

  claim a == b

  prove a.clicked == b.clicked and a.booked == b.booked

  if a.search is some(first) and b.search is some(second) {
    prove first.results == second.results
    prove every listing: Id {
      first.displayed.has(listing) == second.displayed.has(listing)
    }

    prove first.displayed == second.displayed
  }
}

pub proof fn follow_a_save(before: State, after: State, post: Post, log: SearchLog) {
  spec id = post.search_id()

  require (after.logs.row(id) else SearchLog {}) == log
  require every other: Id {
    other == id or identical(after.logs.row(other), before.logs.row(other))
  }

  claim every earlier: List<Post> {
    if make_up(earlier, before) and make_up_log(earlier + [post], id, log) {
      make_up(earlier + [post], after)
    }
  } by {
    make_up_an_equal_log(earlier + [post], id, log, after.logs.row(id) else SearchLog {})
  }
}

proof fn make_up_an_equal_log(posts: [Post], id: Id, log: SearchLog, other: SearchLog) {
  require make_up_log(posts, id, log), other == log

  claim make_up_log(posts, id, other)
}
