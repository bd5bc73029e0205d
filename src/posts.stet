// What the site posts, and the proof that the order of the posts that are accepted doesn't matter.
// `State.record` keeps the logs equal to the set of those posts, and the logs decide the totals.
part lemmas/posts

import ./join { Action, SearchLog }
import ./recount
import ./searches { Id, Search }
import ./state { State }

// Each begins with the search's id.
pub type Post = search(Id, Search) | action(Id, Action, Id)

pub fn Post.search_id(self) -> Id {
  match self {
    :search(id, _) | :action(id, _, _) => id
  }
}

// Returns false if the log already had this search, or this action.
pub fn Post.add_to(self, edit log: SearchLog) -> Bool {
  claim fails == @is_refused_by(old log)
  claim log.extends(old log)
  claim every earlier: List<Post> {
    if succeeds and make_up_log(earlier, @search_id(), old log) {
      make_up_log(earlier + [self], @search_id(), log)
    }
  }

  match self {
    :search(_, search) => {
      is_new = log.search is none
      log.add_search(search)
      is_new
    }
    :action(_, action, listing) => log.add_action(action, listing)
  }
}

pub spec fn Post.is_refused_by(self, log: SearchLog) -> Bool {
  match self {
    :search(_, search) => log.search is some(kept) and kept.merged(search) is none
    :action(_, action, listing) => log.is_over_quota(action, listing)
  }
}

// Whether the saved logs have all that these posts said, and nothing else.
pub spec fn make_up(posts: [Post], state: State) -> Bool {
  every id: Id { make_up_log(posts, id, state.logs.row(id) else SearchLog {}) }
}

pub spec fn make_up_log(posts: [Post], id: Id, log: SearchLog) -> Bool {
  has_the_actions = every action: Action {
    every listing: Id {
      log.has_action(action, listing) == posts.has(:action(id, action, listing))
    }
  }

  has_each_search = every post in posts {
    if post is :search(of, posted) and of == id {
      log.search is some(kept) and kept.extends(posted)
    }
  }

  kept = log.search else return has_the_actions and has_each_search
  has_posted_results = any post in posts {
    post is :search(of, posted) and of == id and posted.results == kept.results
  }

  shows_no_more = every listing in kept.displayed {
    any post in posts {
      post is :search(of, posted) and of == id and posted.displayed.has(listing)
    }
  }

  has_a_posted_day = any post in posts {
    post is :search(of, posted) and of == id and posted.day == kept.day
  }

  has_the_actions and has_each_search and has_posted_results and shows_no_more and has_a_posted_day
}

// Two servers that accepted the same posts, in any order and with any repeats, have the same logs
// and the same totals.
pub proof fn order_is_ignored(a: State, posts_a: [Post], b: State, posts_b: [Post]) {
  require recount.agrees_with(a), make_up(posts_a, a)
  require recount.agrees_with(b), make_up(posts_b, b)
  require is_subset(posts_a, posts_b), is_subset(posts_b, posts_a)

  claim recount.are_alike(a.logs.contents(), b.logs.contents())
  claim recount.have_the_same_totals(a, b)

  prove every id: Id {
    (a.logs.row(id) else SearchLog {}) == (b.logs.row(id) else SearchLog {})
  } by {
    make_up_one_log(
      posts_a,
      posts_b,
      id,
      a.logs.row(id) else SearchLog {},
      b.logs.row(id) else SearchLog {},
    )
  }

  recount.logs_decide_totals(a, b)
}

pub spec fn is_subset(posts: [Post], others: [Post]) -> Bool {
  every post in posts { others.has(post) }
}
