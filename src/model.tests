// Sends the server generated posts, in any order and with repeats and contradictions, and compares
// its replies and reports with a plain count and a plain fit of those posts.
import json
import random
import server/scenarios
import ./made_up { Step, made_up_posts, made_up_span, shuffled_with_repeats }
import ./plain_count { Post, Span, devices, fit_of, showings_in }
import ./plain_replies { expect_appeal, expect_positions, expect_reports_to_match, send_all }
import ./scenes { reader, with_server }

test "the reports agree with a plain count of what was posted" (steps: [Step; 16]) with scenarios {
  set_time_limit(120s)
  with_server(() => {
    accepted = send_all(steps.map(it => it.post()))
    expect_reports_to_match(accepted)
    expect_reports_to_match(accepted, Span { since: 2, until: 2 })
  })
}

fn reports_on(span: Span) -> List<Text> {
  var paths: List<Text> = ["/quality?", "/dead-ends?min_times=1&"]
  for device in devices {
    for report in ["positions", "appeal", "daily"] { paths.push("/{report}?device={device}&") }
  }

  paths.map(path => "{reader().get("{path}{span.filters()}").body}")
}

fn every_report() -> List<Text> {
  reports_on(Span {})
    + reports_on(Span { since: 2 })
    + List.filled_by(16, number => "{reader().get("/searches/s{number}").body}")
}

test "made-up traffic is counted right, and reported the same in another order" (seed: u64)
    with scenarios {
  set_time_limit(120s)
  var rng = random.new(seed), accepted = List<Post>(), reports = List<Text>()
  with_server(() => {
    accepted = send_all(made_up_posts(edit rng))
    expect_reports_to_match(accepted)
    reports = every_report()
  })

  // This server never sees the posts that the first refused.
  with_server(() => {
    again = shuffled_with_repeats(edit rng, accepted)
    expect send_all(again) == again
    expect every_report() == reports
  })
}

// Over all of its days, a ranker has just the counts that `/quality` gives it.
fn expect_days_to_add_up(span: Span) {
  quality = json.parse(reader().get("/quality?{span.filters()}").body)
  for whole in quality.at("rankers").items() {
    filters = "device={whole.at("device").text()}&ranker={whole.at("ranker").text()}"
    daily = json.parse(reader().get("/daily?{filters}&{span.filters()}").body)
    for count in ["searches", "nothing_displayed", "clicks", "bookings", "adjusted_clicks"] {
      expect daily.at("days").items().map(it => it.at(count).int()).sum() == whole.at(count).int()
    }
  }
}

test "a range is reported as if nothing else had been posted, and its days add up" (seed: u64)
    with scenarios {
  set_time_limit(120s)
  var rng = random.new(seed), accepted = List<Post>(), reports = List<Text>()
  span = made_up_span(edit rng)
  with_server(() => {
    accepted = send_all(made_up_posts(edit rng))
    expect_reports_to_match(accepted, span)
    expect_days_to_add_up(span)
    expect_days_to_add_up(Span {})
    reports = reports_on(span)
  })

  with_server(() => {
    _ = send_all(span.posts_among(accepted))
    expect reports_on(Span {}) == reports
  })
}

test "any baseline gives the plain count, and the plain fit around that position" (seed: u64)
    with scenarios {
  set_time_limit(120s)
  var rng = random.new(seed)
  with_server(() => {
    accepted = send_all(made_up_posts(edit rng))
    for span in [Span {}, made_up_span(edit rng)] {
      showings = showings_in(span.posts_among(accepted)).filter(it => it.search.device == "mobile")
      grouped = fit_of(showings).estimates.keys()

      // No search has a seventh result.
      for baseline in 1..=7 {
        filters = "device=mobile&{span.filters()}&baseline={baseline}"
        fit = fit_of(showings, baseline)
        expect_positions(filters, showings, fit, grouped)
        expect_appeal(filters, showings, fit)
        expect_appeal("{filters}&ranker=v1", showings.filter(it => it.search.ranker == "v1"), fit)
      }
    }
  })
}
